// How much evidence a grouping has.

// The votes for a grouping's pairs, totaled by how many parts each pair covers, as (parts, votes).
// The longest comes first and no total is 0, so `<` compares two of these as the rule requires: a
// vote for a longer group outweighs any number for shorter ones.
pub type Support = List<(Size, Int)>

pub fn of_pair(parts: Size, votes: Int) -> Support {
  if votes == 0 { [] } else { [(parts, votes)] }
}

pub fn add(edit total: Support, more: Support) {
  for (parts, votes) in more {
    at = total.partition_point(tally => tally.0 > parts)
    if at < total.size and total[at].0 == parts {
      total[at].1 += votes
    } else {
      total.insert(at, (parts, votes))
    }
  }
}

// As in "1 vote for 3 parts, 4 votes for 2 parts".
pub fn describe(total: Support) -> Text {
  if total.is_empty() { return "no votes" }
  total.map(((parts, votes)) => "{votes.with_noun("vote", "votes")} for {parts} parts").join(", ")
}

test "votes are totaled by length, and a longer group outweighs many short ones" {
  var total = of_pair(2, 1)
  for (parts, votes) in [(4, 1), (3, 0), (2, 3)] { add(edit total, of_pair(parts, votes)) }
  expect describe(total) == "1 vote for 4 parts, 4 votes for 2 parts"
  expect of_pair(2, 1000) < of_pair(3, 1) < of_pair(4, 1) < total
}

// How much evidence a grouping has.
part proofs/support

// The votes for a grouping's pairs, totaled by how many parts each pair covers, as (parts, votes).
// The longest comes first and no total is 0, so `<` compares two of these as the rule requires: a
// vote for a longer group outweighs any number for shorter ones.
pub type Support = List<(Size, Int)>

// In a proof, a Support is a list of these, whose numbers have no limit.
pub type Tally = (Int, Int)

// Whether the longest comes first, and no total is 0.
pub spec fn is_tidy(total: [Tally]) -> Bool {
  every at, tally in total {
    tally.1 > 0 and every later in at + 1..total.size { total[later].0 < tally.0 }
  }
}

// The votes for pairs that cover this many parts.
pub spec fn votes_for(total: [Tally], parts: Int) -> Int {
  total.sum(tally => if tally.0 == parts { tally.1 } else { 0 })
}

pub spec fn single(parts: Int, votes: Int) -> [Tally] {
  claim is_tidy(result)

  if votes <= 0 { [] } else { [(parts, votes)] }
}

pub spec fn plus(a: [Tally], b: [Tally]) -> [Tally] {
  decreases a.size + b.size

  if a.is_empty() { return b }
  if b.is_empty() { return a }
  if a[0].0 > b[0].0 { return [a[0]] + plus(a[1..], b) }
  if a[0].0 < b[0].0 { return [b[0]] + plus(a, b[1..]) }
  [(a[0].0, a[0].1 + b[0].1)] + plus(a[1..], b[1..])
}

pub fn of_pair(parts: Size, votes: Int) -> Support {
  require votes >= 0
  claim result == single(parts, votes)

  if votes == 0 { [] } else { [(parts, votes)] }
}

pub fn add(edit total: Support, more: Support) {
  proved require is_tidy(total) and is_tidy(more)
  claim total == plus(old total, more)

  for done, (parts, votes) in more {
    // The tallies that are done have been added.
    invariant total == plus(old total, more[..done])

    proof plus_is_tidy(old total, more[..done])
    at = total.partition_point(tally => tally.0 > parts)
    proof adds_one(total, at, (parts, votes))
    proof adds_in_turn(old total, more[..done], (parts, votes))
    if at < total.size and total[at].0 == parts {
      total[at].1 += votes
    } else {
      total.insert(at, (parts, votes))
    }
  }
}

// As in "1 vote for 3 parts, 4 votes for 2 parts".
pub fn describe(total: Support) -> Text {
  if total.is_empty() { return "no votes" }
  total.map(((parts, votes)) => "{votes.with_noun("vote", "votes")} for {parts} parts").join(", ")
}

test "votes are totaled by length, and a longer group outweighs many short ones" {
  var total = of_pair(2, 1)
  for (parts, votes) in [(4, 1), (3, 0), (2, 3)] { add(edit total, of_pair(parts, votes)) }
  expect describe(total) == "1 vote for 4 parts, 4 votes for 2 parts"
  expect of_pair(2, 1000) < of_pair(3, 1) < of_pair(4, 1) < total
}

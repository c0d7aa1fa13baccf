import ./samples { all_trees, word_of }

data Voted { pairs: [Pair] }

Voted is Votes {
  fn for_pair(self, pair: Pair) -> Int { @pairs.count(other => other == pair) }
}

fn ranked(cut: Str, voted: [Pair]) -> List<Proposal> {
  rank(word_of(cut).parts, 100, Voted { pairs: voted }).proposals()
}

const first_two = Pair { start: 0, split: 1, end: 2 }
const next_two = Pair { start: 1, split: 2, end: 3 }

test "the grouping with more votes leads" {
  expect leader(ranked("a+b+c", [first_two, next_two, next_two]))?.tree.bracketed() == "[a [b c]]"
}

test "with equal votes, or with none, both groupings are listed and neither leads" {
  for proposals in [ranked("a+b+c", []), ranked("a+b+c", [first_two, next_two])] {
    expect proposals.map(proposal => proposal.tree.bracketed()) == ["[[a b] c]", "[a [b c]]"]
    expect leader(proposals) is none
  }
}

test "a word with only one grouping needs no votes" {
  expect leader(ranked(each("a", "a+b"), [])) is not none
}

type PartCount = Int where 1 <= it <= 7
type Limit = Int where 1 <= it <= 140

// The votes for each length of group, from the longest down, with a 0 for a length that has none.
fn plain_support(tree: Tree, votes: any Votes) -> List<Int> {
  var totals = List.filled(8, 0)
  for pair in tree.pairs() { totals[7 - (pair.end - pair.start)] += votes.for_pair(pair) }
  totals
}

data SomeVotes { seeds: [u8] }

SomeVotes is Votes {
  fn for_pair(self, pair: Pair) -> Int {
    if @seeds.is_empty() { return 0 }
    Int(@seeds[(pair.start * 49 + pair.split * 7 + pair.end) % @seeds.size]) % 3
  }
}

test "the chart agrees with sorting every grouping" (
  count: PartCount,
  limit: Limit,
  seeds: List<u8>,
) {
  parts = word_of("a+b+c+d+e+f+g").parts[..count]
  votes = SomeVotes { seeds }
  proposals = rank(parts, limit, votes).best
  every_support = all_trees(parts).map(tree => plain_support(tree, votes))
  expect proposals.map(proposal => plain_support(proposal.tree, votes))
    == every_support.sorted().reversed().first_items(limit)
  expect proposals.all(proposal => proposal.tree.parts() == parts)
  expect Set.of(proposals.map(proposal => proposal.tree.bracketed())).size == proposals.size
  expect rank(parts, limit * 2, votes).best.starts_with(proposals)
}

// Each pick is an approved group of two to four parts.
fn pairs_of_picks(parts: [Part], picks: [(u8, u8, u8)]) -> List<Pair> {
  var voted = List<Pair>()
  for (place, length, shape) in picks {
    start = Int(place) % parts.size
    shapes = all_trees(parts[start..].first_items(2 + Int(length) % 3))
    _ = shapes[Int(shape) % shapes.size].add_pairs(start, edit voted)
  }

  voted
}

// With so few votes, most of these words are tied.
test "known brackets are the voted groups that all the best groupings have, whatever the limit" (
  count: PartCount,
  picks: [(u8, u8, u8); 4],
) {
  parts = word_of("a+b+c+d+e+f+g").parts[..count]
  voted = pairs_of_picks(parts, picks)
  votes = Voted { pairs: voted }
  scored = all_trees(parts).map(tree => (plain_support(tree, votes), tree.pairs()))
  top = scored.map(one => one.0).max()
  best = scored.filter(one => one.0 == top).map(one => one.1)
  unsettled = best[0].filter(pair => not voted.has(pair) or best.any(other => not other.has(pair)))
  settled = best[0].filter(pair => {
    not unsettled.any(inner => pair.start <= inner.start and inner.end <= pair.end)
  })

  for limit in [2, 32] {
    known = rank(parts, limit, votes).known_brackets()
    expect known.pairs() == if best.size > 1 { settled } else { [] }
    expect known.groups.flat_map(group => group.parts()) == parts
  }
}

test "if a tie has another side it comes second, and the ranks stay, whatever the limit" (
  count: PartCount,
  limit: Limit,
  picks: [(u8, u8, u8); 4],
) {
  parts = word_of("a+b+c+d+e+f+g").parts[..count]
  voted = pairs_of_picks(parts, picks)
  votes = Voted { pairs: voted }
  whole = rank(parts, 132, votes)
  (all, shown) = (whole.best, whole.proposals())
  expect shown.map(one => one.support) == all.map(one => one.support)
  expect all.all(one => shown.has(one))
  expect rank(parts, limit, votes).proposals() == shown.first_items(limit)

  best = shown.filter(one => one.support == all[0].support)
  sides = best.map(one => one.tree.pairs().filter(pair => voted.has(pair)))
  expect if Set.of(sides).size > 1 { sides[1] != sides[0] } else { shown == all }
}

test "where a word has two ties, the second proposal takes the other side of both" {
  parts = word_of("a+b+c+d+e+f").parts
  voted = [0, 1, 3, 4].map(start => Pair { start, split: start + 1, end: start + 2 })
  votes = Voted { pairs: voted }
  expect rank(parts, 2, votes).proposals().map(one => one.tree.bracketed())
    == ["[[[[a b] c] [d e]] f]", "[[[a [b c]] d] [e f]]"]
}

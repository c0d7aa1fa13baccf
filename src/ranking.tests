import ./samples { all_trees, word_of }

fn ranked(cut: Str, voted: [Pair]) -> List<Proposal> {
  rank(word_of(cut).parts, 100, pair => voted.count(other => other == pair))
}

const first_two = Pair { start: 0, split: 1, end: 2 }
const next_two = Pair { start: 1, split: 2, end: 3 }

test "the grouping with more votes leads" {
  expect leader(ranked("a+b+c", [first_two, next_two, next_two]))?.tree.bracketed() == "[a [b c]]"
}

test "with equal votes, or with none, both groupings are listed and neither leads" {
  for proposals in [ranked("a+b+c", []), ranked("a+b+c", [first_two, next_two])] {
    expect proposals.map(proposal => proposal.tree.bracketed()) == ["[[a b] c]", "[a [b c]]"]
    expect leader(proposals) is none
  }
}

test "a word with only one grouping needs no votes" {
  expect leader(ranked(each("a", "a+b"), [])) is not none
}

type PartCount = Int where 1 <= it <= 7
type Limit = Int where 1 <= it <= 140

// The votes for each length of group, from the longest down, with a 0 for a length that has none.
fn plain_support(tree: Tree, votes: fn(Pair) -> Int) -> List<Int> {
  var totals = List.filled(8, 0)
  for pair in tree.pairs() { totals[7 - (pair.end - pair.start)] += votes(pair) }
  totals
}

fn some_votes(pair: Pair, seeds: [u8]) -> Int {
  if seeds.is_empty() { return 0 }
  Int(seeds[(pair.start * 49 + pair.split * 7 + pair.end) % seeds.size]) % 3
}

test "the chart agrees with sorting every grouping" (
  count: PartCount,
  limit: Limit,
  seeds: List<u8>,
) {
  parts = word_of("a+b+c+d+e+f+g").parts[..count]
  proposals = rank(parts, limit, pair => some_votes(pair, seeds))
  every_support = all_trees(parts).map(tree => plain_support(tree, pair => some_votes(pair, seeds)))
  expect proposals.map(proposal => plain_support(proposal.tree, pair => some_votes(pair, seeds)))
    == every_support.sorted().reversed().first_items(limit)
  expect proposals.all(proposal => proposal.tree.parts() == parts)
  expect Set.of(proposals.map(proposal => proposal.tree.bracketed())).size == proposals.size
  expect rank(parts, limit * 2, pair => some_votes(pair, seeds)).starts_with(proposals)
}

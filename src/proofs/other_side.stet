// Why listing a tie's other side second changes no rank.
part of ranking

// Where a run is divided, or 0 if that hasn't been found.
spec fn split_of(splits: SideSplits, start: Int, end: Int) -> Int {
  if 0 <= start < splits.size and 0 <= end < splits[start].size {
    splits[start][end].split
  } else {
    0
  }
}

spec fn are_best_splits(rows: Rows, splits: SideSplits, votes: any Votes) -> Bool {
  every start: Int, end: Int {
    split_of(splits, start, end) == 0
      or divides_best(rows, start, split_of(splits, start, end), end, votes)
  }
}

// Whether each pair of a tree that begins at part `start` is divided where `splits` says.
spec fn follows(tree: Tree, start: Int, splits: SideSplits) -> Bool {
  :pair(left, right) = tree else return true
  split = start + leaves(left).size
  split == split_of(splits, start, split + leaves(right).size)
    and follows(left, start, splits)
    and follows(right, split, splits)
}

proof fn side_tree_is_best(
  rows: Rows,
  splits: SideSplits,
  parts: [Part],
  tree: Tree,
  start: Int,
  limit: Int,
  votes: any Votes,
) {
  require is_complete(rows, parts, limit, votes), are_best_splits(rows, splits, votes)
  require follows(tree, start, splits), 0 <= start <= parts.size - leaves(tree).size
  claim support_of(tree, start, votes) == best_support(rows, start, start + leaves(tree).size)

  if tree is :pair(left, right) {
    side_tree_is_best(rows, splits, parts, left, start, limit, votes)
    side_tree_is_best(rows, splits, parts, right, start + leaves(left).size, limit, votes)
  }
}

proof fn side_takes_its_place(
  proposals: [Proposal],
  shown: [Proposal],
  side: Proposal,
  at: Int,
  parts: [Part],
  limit: Int,
  votes: any Votes,
) {
  require are_best(proposals, parts, limit, votes), 1 <= at < proposals.size
  require leaves(side.tree) == parts, side.support == support_of(side.tree, 0, votes)
  require side.support == proposals[0].support
  require proposals[at] == side or (at == proposals.size - 1 and not proposals.has(side))
  require shown == [proposals[0], side] + proposals[1..at] + proposals[at + 1..]
  claim has_same_ranks(shown, proposals)
  claim are_best(shown, parts, limit, votes)

  prove proposals[at].support == side.support
}

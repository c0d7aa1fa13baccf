// Why listing a tie's other side second changes no rank.
part of ranking

// Where a run is divided, or 0 if that hasn't been found.
spec fn split_of(departures: Departures, start: Int, end: Int) -> Int {
  if 0 <= start < departures.size and 0 <= end < departures[start].size {
    departures[start][end].split
  } else {
    0
  }
}

spec fn are_best_splits(rows: Rows, departures: Departures, votes: any Votes) -> Bool {
  every start: Int, end: Int {
    split_of(departures, start, end) == 0
      or divides_best(rows, start, split_of(departures, start, end), end, votes)
  }
}

// Whether each pair of a tree that begins at part `start` is divided as its run's departure is.
spec fn follows(tree: Tree, start: Int, departures: Departures) -> Bool {
  :pair(left, right) = tree else return true
  split = start + leaves(left).size
  split == split_of(departures, start, split + leaves(right).size)
    and follows(left, start, departures)
    and follows(right, split, departures)
}

proof fn departing_tree_is_best(
  rows: Rows,
  departures: Departures,
  parts: [Part],
  tree: Tree,
  start: Int,
  limit: Int,
  votes: any Votes,
) {
  require is_complete(rows, parts, limit, votes), are_best_splits(rows, departures, votes)
  require follows(tree, start, departures), 0 <= start <= parts.size - leaves(tree).size
  claim support_of(tree, start, votes) == best_support(rows, start, start + leaves(tree).size)

  cell_is_ranked(rows, parts.size, start, start + 1, limit, votes)
  if tree is :pair(left, right) {
    departing_tree_is_best(rows, departures, parts, left, start, limit, votes)
    departing_tree_is_best(rows, departures, parts, right, start + leaves(left).size, limit, votes)
  }
}

proof fn rival_takes_its_place(
  proposals: [Proposal],
  shown: [Proposal],
  rival: Proposal,
  at: Int,
  parts: [Part],
  limit: Int,
  votes: any Votes,
) {
  require are_best(proposals, parts, limit, votes), 1 <= at < proposals.size
  require leaves(rival.tree) == parts, rival.support == support_of(rival.tree, 0, votes)
  require rival.support == proposals[0].support
  require proposals[at] == rival or (at == proposals.size - 1 and not proposals.has(rival))
  require shown == [proposals[0], rival] + proposals[1..at] + proposals[at + 1..]
  claim has_same_ranks(shown, proposals)
  claim are_best(shown, parts, limit, votes)

  prove proposals[at].support == rival.support
}

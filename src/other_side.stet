// The other side of a tie. A long word's best groupings may be hundreds, most of which differ only
// in brackets that have no votes. So one that has its votes from other groups is listed second.
part of ranking

// Where the other side divides a run, and how many voted pairs it has there that the first lacks.
data SideSplit { split: Size = 0, new_pairs: Size = 0 }

// For each run, by its start and its end.
type SideSplits = List<List<SideSplit>>

spec fn has_same_ranks(shown: [Proposal], ranked: [Proposal]) -> Bool {
  shown.size == ranked.size
    and shown.first() == ranked.first()
    and every at, proposal in shown { proposal.support == ranked[at].support }
}

// Only equal proposals change places. If the other side wasn't among them, the last makes room.
fn Ranking.with_other_side_second(self) -> List<Proposal> {
  claim are_best(result, @parts, @limit, @votes) and has_same_ranks(result, @best)

  if not @is_tied() { return @best }
  first = @best[0]
  splits = @chart.side_splits(@parts.size, first.tree.pairs(), @votes)
  side = Proposal { tree: side_tree(splits, @parts, 0, @parts.size), support: first.support }

  at = @best.find(side) else (@best.size - 1)
  if at == 0 { return @best }  // All of the best have their votes from the same groups.

  spec shown = [first, side] + @best[1..at] + @best[at + 1..]
  prove are_best(shown, @parts, @limit, @votes) and has_same_ranks(shown, @best) by {
    side_tree_is_best(@chart.cells, splits, @parts, side.tree, 0, @limit, @votes)
    none_beats_the_first(@chart.cells, @parts, 0, @parts.size, first.tree, @limit, @votes)
    prove is_listed_or_beaten(side.tree, @best, @limit, @votes)
    prove support_of(side.tree, 0, @votes) == best_support(@chart.cells, 0, @parts.size)
    prove support_of(side.tree, 0, @votes) <= first.support
    side_takes_its_place(@best, shown, side, at, @parts, @limit, @votes)
  }

  [first, side].list() + @best[1..at] + @best[at + 1..]
}

// Among the best groupings of each run, finds the one with the most voted pairs that `first_side`
// lacks. Of equal ones it takes the last split, as `is_before` does.
fn Chart.side_splits(self, count: Size, first_side: [Pair], votes: any Votes) -> SideSplits {
  claim are_best_splits(@cells, result, votes)

  var found = List.filled(count, List.filled(count + 1, SideSplit {}))

  // Each run comes after all those that it holds.
  for start in reverse 0..count {
    for end in start + 2..count + 1 {
      for split in start + 1..end {
        pair = Pair { start, split, end }
        if not @is_best_split(pair, votes) { continue }
        is_new = votes.for_pair(pair) > 0 and not first_side.has(pair)
        new_pairs = found[start][split].new_pairs + found[split][end].new_pairs + Int(is_new)
        if new_pairs >= found[start][end].new_pairs {
          found[start][end] = SideSplit { split, new_pairs }
        }
      }
    }
  }

  found
}

fn side_tree(splits: SideSplits, parts: [Part], start: Size, end: Size) -> Tree {
  require start < end <= parts.size
  claim leaves(result) == parts[start..end] and follows(result, start, splits)

  if end - start == 1 { return :part(parts[start]) }
  split = splits[start][end].split
  :pair(side_tree(splits, parts, start, split), side_tree(splits, parts, split, end))
}

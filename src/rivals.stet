// The other side of a tie. A long word's best groupings may be hundreds, most of which differ only
// in brackets that have no votes. So one that has its votes from other groups is listed second.
part of ranking

// Where a run is divided, and how many pairs with votes it then has that the first proposal lacks.
data Departure { split: Size = 0, new_pairs: Size = 0 }

// For each run, by its start and its end.
type Departures = List<List<Departure>>

// Only equal proposals change places. If the rival wasn't among them, the last makes room for it.
pub fn with_rival_second(
  take proposals: List<Proposal>,
  parts: [Part],
  votes: any Votes,
) -> List<Proposal> {
  [first, second, ..] = proposals else return proposals
  if second.support != first.support or first.support.is_empty() { return proposals }
  departures = Chart(parts, 1, votes).departures(parts.size, first.tree.pairs(), votes)
  if departures[0][parts.size].new_pairs == 0 { return proposals }
  rival = Proposal {
    tree: departing_tree(departures, parts, 0, parts.size),
    support: first.support,
  }

  place_second(edit proposals, rival)
  proposals
}

fn place_second(edit proposals: List<Proposal>, rival: Proposal) {
  _ = proposals.remove(proposals.find(rival) else (proposals.size - 1))
  proposals.insert(1, rival)
}

// Among the best groupings of each run, finds the one with the most voted pairs outside `usual`.
fn Chart.departures(self, count: Size, usual: [Pair], votes: any Votes) -> Departures {
  var found = List.filled(count, List.filled(count + 1, Departure {}))

  // Each run comes after all those that it holds.
  for start in reverse 0..count {
    for end in start + 2..count + 1 {
      for split in start + 1..end {
        pair = Pair { start, split, end }
        if not @is_best_split(pair, votes) { continue }
        is_new = votes.for_pair(pair) > 0 and not usual.has(pair)
        new_pairs = found[start][split].new_pairs + found[split][end].new_pairs + Int(is_new)
        if new_pairs >= found[start][end].new_pairs {
          found[start][end] = Departure { split, new_pairs }
        }
      }
    }
  }

  found
}

fn departing_tree(departures: Departures, parts: [Part], start: Size, end: Size) -> Tree {
  if end - start == 1 { return :part(parts[start]) }
  split = departures[start][end].split
  :pair(
    departing_tree(departures, parts, start, split),
    departing_tree(departures, parts, split, end),
  )
}

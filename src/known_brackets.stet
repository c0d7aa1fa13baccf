// A tied word's known brackets: the groups with votes that all of its best groupings share.
//
// The best groupings can be far too many to compare. But each of them has just one pair at each gap
// between the parts. So if all of them have two neighboring groups, and none has a longer pair at
// the gap between those, then all of them join the two.
part of ranking

// `known` is the word's parts in their known brackets. They're all loose unless it's tied.
pub data Ranked { proposals: List<Proposal>, known: Draft }

// The known brackets come with the proposals, so that a word is ranked only once.
pub fn rank_with_brackets(parts: [Part], limit: Size, votes: any Votes) -> Ranked {
  require parts.size > 0 and limit >= 2

  chart = Chart(parts, limit, votes)
  proposals = chart.proposals(parts)
  known = if leader(proposals) is none and not proposals[0].support.is_empty() {
    Draft.of_groups(shared_groups(proposals[0].tree, 0, chart.longest_pairs(parts, votes), votes))
  } else {
    Draft.flat(parts)
  }

  Ranked { proposals, known }
}

// What the pairs that have been found in the best groupings come to.
type Survey {
  is_group: List<List<Bool>>,  // for each run, by its start and its end
  longest: List<Size>,         // for each gap, the most parts that a pair there covers
}

fn Survey.add(edit self, pair: Pair) {
  @is_group[pair.start][pair.split] = true
  @is_group[pair.split][pair.end] = true
  @longest[pair.split] = max(@longest[pair.split], pair.end - pair.start)
}

// Whether adding the pair would change nothing.
fn Survey.covers(self, pair: Pair) -> Bool {
  @is_group[pair.start][pair.split]
    and @is_group[pair.split][pair.end]
    and @longest[pair.split] >= pair.end - pair.start
}

// For each gap, the most parts that a pair at that gap covers in any of the word's best groupings.
fn Chart.longest_pairs(self, parts: [Part], votes: any Votes) -> List<Size> {
  count = parts.size
  var survey = Survey {
    is_group: List.filled(count, List.filled(count + 1, false)),
    longest: List.filled(count, 0),
  }

  survey.is_group[0][count] = true

  // Each run comes after all those that hold it.
  for start in 0..count {
    for end in reverse start + 1..count + 1 {
      if not survey.is_group[start][end] { continue }
      for split in start + 1..end {
        pair = Pair { start, split, end }

        // Among loose parts every split is a best one, and few of them need their votes counted.
        if not survey.covers(pair) and @is_best_split(pair, votes) { survey.add(pair) }
      }
    }
  }

  take survey.longest
}

// Whether one of the best groupings of the pair's run is divided where the pair is.
fn Chart.is_best_split(self, pair: Pair, votes: any Votes) -> Bool {
  left = @cell(pair.start, pair.split)[0]
  right = @cell(pair.split, pair.end)[0]
  joined_support(pair, left, right, votes) == @cell(pair.start, pair.end)[0].support
}

// Takes a best grouping apart, down to the groups with votes that the others have too. `tree` is
// the part of it that begins at `start`.
fn shared_groups(tree: Tree, start: Size, longest: [Size], votes: any Votes) -> List<Tree> {
  :pair(left, right) = tree else return [tree]
  split = start + left.part_count()
  pair = Pair { start, split, end: split + right.part_count() }
  inside = shared_groups(left, start, longest, votes) + shared_groups(right, split, longest, votes)
  is_shared = inside.size == 2 and longest[split] == pair.end - start
  if is_shared and votes.for_pair(pair) > 0 { [tree] } else { inside }
}

// A tied word's known brackets: the groups with votes that all of its best groupings share.
//
// The best groupings can be far too many to compare. But each of them has just one pair at each gap
// between the parts. So if all of them have two neighboring groups, and none has a longer pair at
// the gap between those, then all of them join the two.
part of ranking

// `known` is the word's parts in their known brackets. They're all loose unless it's tied.
pub data Ranked { proposals: List<Proposal>, known: List<Tree> }

// The known brackets come with the proposals, so that a word is ranked only once.
pub fn rank_with_brackets(parts: [Part], limit: Size, votes: any Votes) -> Ranked {
  require parts.size > 0 and limit >= 2

  chart = Chart(parts, limit, votes)
  proposals = chart.proposals(parts)
  known = if leader(proposals) is none and not proposals[0].support.is_empty() {
    shared_groups(proposals[0].tree, 0, chart.longest_pairs(parts, votes), votes)
  } else {
    parts.map(part => Tree.part(part))
  }

  Ranked { proposals, known }
}

// For each gap, the most parts that a pair at that gap covers in any of the word's best groupings.
fn Chart.longest_pairs(self, parts: [Part], votes: any Votes) -> List<Size> {
  var longest: List<Size> = List.filled(parts.size, 0)

  // The runs that are a group in some best grouping, and those whose halves are still to be found.
  var pending: List<(Size, Size)> = [(0, parts.size)]
  var found = Set.of(pending)
  while pending.pop() is some((start, end)) {
    for split in start + 1..end {
      if not @is_best_split(Pair { start, split, end }, votes) { continue }
      longest[split] = max(longest[split], end - start)
      if found.add((start, split)) { pending.push((start, split)) }
      if found.add((split, end)) { pending.push((split, end)) }
    }
  }

  longest
}

// Whether one of the best groupings of the pair's run is divided where the pair is.
fn Chart.is_best_split(self, pair: Pair, votes: any Votes) -> Bool {
  left = @cell(pair.start, pair.split)[0]
  right = @cell(pair.split, pair.end)[0]
  joined_support(pair, left, right, votes) == @cell(pair.start, pair.end)[0].support
}

// Takes a best grouping apart, down to the groups with votes that the others have too. `tree` is
// the part of it that begins at `start`.
fn shared_groups(tree: Tree, start: Size, longest: [Size], votes: any Votes) -> List<Tree> {
  :pair(left, right) = tree else return [tree]
  split = start + left.part_count()
  pair = Pair { start, split, end: split + right.part_count() }
  inside = shared_groups(left, start, longest, votes) + shared_groups(right, split, longest, votes)
  is_shared = inside.size == 2 and longest[split] == pair.end - start
  if is_shared and votes.for_pair(pair) > 0 { [tree] } else { inside }
}

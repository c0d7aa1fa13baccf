// A tied word's known brackets: the groups with votes that all of its best groupings share.
//
// The best groupings can be far too many to compare. But each of them has just one pair at each gap
// between the parts. So if all of them have two neighboring groups, and none has a longer pair at
// the gap between those, then all of them join the two.
part of ranking

// Whether no grouping of the parts has more support than this one.
pub spec fn is_best(tree: Tree, parts: [Part], votes: any Votes) -> Bool {
  leaves(tree) == parts and every other: Tree {
    leaves(other) != parts or support_of(other, 0, votes) <= support_of(tree, 0, votes)
  }
}

// Whether a tree that begins at part `start` has this group, with its nesting, at part `at`.
pub spec fn holds(tree: Tree, start: Int, group: Tree, at: Int) -> Bool {
  claim if result {
    start <= at and at + leaves(group).size <= start + leaves(tree).size
  }

  claim if result and leaves(group).size == leaves(tree).size { group == tree }

  if start == at and tree == group { return true }
  :pair(left, right) = tree else return false
  holds(left, start, group, at) or holds(right, start + leaves(left).size, group, at)
}

// Whether each of the tree's pairs has a vote.
pub spec fn is_voted(tree: Tree, start: Int, votes: any Votes) -> Bool {
  :pair(left, right) = tree else return true
  split = start + leaves(left).size
  own_votes(start, split, split + leaves(right).size, votes) > 0
    and is_voted(left, start, votes)
    and is_voted(right, split, votes)
}

// Whether the group has votes, and takes no side in a tie.
pub spec fn is_known(group: Tree, at: Int, parts: [Part], votes: any Votes) -> Bool {
  is_voted(group, at, votes)
    and every tree: Tree { not is_best(tree, parts, votes) or holds(tree, 0, group, at) }
}

// The same, for a row of groups that begins at part `at`.
pub spec fn are_known(groups: [Tree], at: Int, parts: [Part], votes: any Votes) -> Bool {
  first = groups.first() else return true
  is_known(first, at, parts, votes)
    and are_known(groups[1..], at + leaves(first).size, parts, votes)
}

// Whether any grouping of the parts has a vote.
pub spec fn has_evidence(parts: [Part], votes: any Votes) -> Bool {
  any tree: Tree {
    leaves(tree) == parts and not support_of(tree, 0, votes).is_empty()
  }
}

// The word's parts in their known brackets. They're all loose unless it's tied.
pub fn Ranking.known_brackets(self) -> Draft {
  require @limit >= 2
  claim all_leaves(result.groups) == @parts
  claim are_known(result.groups, 0, @parts, @votes)
  claim has_evidence(@parts, @votes) or result.groups.all(group => group is :part(_))

  // They never make a whole grouping, which Enter could approve.
  claim has_leader(@parts, @votes) or result.groups.size > 1

  if not @is_tied() {
    loose = Draft.flat(@parts)
    proof loose_parts_are_known(loose.groups, 0, @parts, @votes)
    return loose
  }

  survey = @chart.survey(@parts.size, @votes)
  proof every_best_grouping_fits(@chart.cells, @parts, survey, @limit, @votes)
  groups = shared_groups(@best[0].tree, 0, survey.longest, @votes)
  proof shared_groups_are_known(@best[0].tree, 0, survey.longest, @parts, @votes)
  proof a_tie_is_unfinished(@best, groups, @parts, @limit, @votes)
  Draft.of_groups(groups)
}

// What the pairs that have been found in the best groupings come to.
type Survey {
  is_group: List<List<Bool>>,  // for each run, by its start and its end
  longest: List<Size>,         // for each gap, the most parts that a pair there covers
}

fn Survey.add(edit self, pair: Pair) {
  claim every start: Int, end: Int {
    is_found(self, start, end)
      == (is_found(old self, start, end)
        or (start == pair.start and end == pair.split)
        or (start == pair.split and end == pair.end))
  }

  claim every gap: Int { longest_at(@longest, gap) >= longest_at(old @longest, gap) }
  claim is_covered(self, pair.start, pair.split, pair.end)

  @is_group[pair.start][pair.split] = true
  @is_group[pair.split][pair.end] = true
  @longest[pair.split] = max(@longest[pair.split], pair.end - pair.start)
}

// Whether adding the pair would change nothing.
fn Survey.covers(self, pair: Pair) -> Bool {
  @is_group[pair.start][pair.split]
    and @is_group[pair.split][pair.end]
    and @longest[pair.split] >= pair.end - pair.start
}

// Finds the pairs of all the best groupings, in a word of `count` parts.
fn Chart.survey(self, count: Size, votes: any Votes) -> Survey {
  claim is_found(result, 0, count)
  claim every pair: Pair { pair.end > count or is_followed(result, @cells, pair, votes) }

  var survey = Survey {
    is_group: List.filled(count, List.filled(count + 1, false)),
    longest: List.filled(count, 0),
  }

  survey.is_group[0][count] = true

  // Each run comes after all those that hold it.
  for start in 0..count {
    for end in reverse start + 1..count + 1 {
      if not survey.is_group[start][end] { continue }
      for split in start + 1..end {
        invariant every done: Pair {
          if done.end <= count and is_earlier(done, start, split, end) {
            is_followed(survey, @cells, done, votes)
          }
        }

        pair = Pair { start, split, end }

        // Among loose parts every split is a best one, and few of them need their votes counted.
        if not survey.covers(pair) and @is_best_split(pair, votes) { survey.add(pair) }
      }
    }
  }

  survey
}

// Whether one of the best groupings of the pair's run is divided where the pair is.
fn Chart.is_best_split(self, pair: Pair, votes: any Votes) -> Bool {
  claim result == divides_best(@cells, pair.start, pair.split, pair.end, votes)

  left = @cell(pair.start, pair.split)[0]
  right = @cell(pair.split, pair.end)[0]
  joined_support(pair, left, right, votes) == @cell(pair.start, pair.end)[0].support
}

// Takes a best grouping apart, down to the groups with votes that the others have too. `tree` is
// the part of it that begins at `start`.
fn shared_groups(tree: Tree, start: Size, longest: [Size], votes: any Votes) -> List<Tree> {
  claim result == taken_apart(tree, start, longest, votes)

  :pair(left, right) = tree else return [tree]
  split = start + left.part_count()
  pair = Pair { start, split, end: split + right.part_count() }
  inside = shared_groups(left, start, longest, votes) + shared_groups(right, split, longest, votes)
  is_shared = inside.size == 2 and longest[split] == pair.end - start
  if is_shared and votes.for_pair(pair) > 0 { [tree] } else { inside }
}

// Why every one of a word's best groupings has each of its known brackets.
//
// The halves of a best grouping are best groupings of their own runs, so the survey reaches all of
// its pairs. Then, if it has two neighboring groups and no longer pair between them, it joins them.
part of ranking

spec fn best_support(rows: Rows, start: Int, end: Int) -> [Tally] {
  support_at(cell_in(rows, start, end), 0)
}

// What `Chart.is_best_split` returns.
spec fn divides_best(rows: Rows, start: Int, split: Int, end: Int, votes: any Votes) -> Bool {
  with_left = plus(own_support(start, split, end, votes), best_support(rows, start, split))
  plus(with_left, best_support(rows, split, end)) == best_support(rows, start, end)
}

spec fn is_found(survey: Survey, start: Int, end: Int) -> Bool {
  0 <= start < survey.is_group.size
    and 0 <= end < survey.is_group[start].size
    and survey.is_group[start][end]
}

spec fn longest_at(longest: [Size], gap: Int) -> Int { longest.get(gap) else 0 }

spec fn is_covered(survey: Survey, start: Int, split: Int, end: Int) -> Bool {
  is_found(survey, start, split)
    and is_found(survey, split, end)
    and longest_at(survey.longest, split) >= end - start
}

// If the pair's run has been found, and is best divided there, then the survey has the pair.
spec fn is_followed(survey: Survey, rows: Rows, pair: Pair, votes: any Votes) -> Bool {
  not is_found(survey, pair.start, pair.end)
    or not divides_best(rows, pair.start, pair.split, pair.end, votes)
    or is_covered(survey, pair.start, pair.split, pair.end)
}

// Whether the survey gets to the pair before it gets to this split of this run.
spec fn is_earlier(pair: Pair, start: Int, split: Int, end: Int) -> Bool {
  (pair.start, -pair.end, pair.split) < (start, -end, split)
}

// Whether none of the tree's pairs is longer than its gap allows.
spec fn fits(tree: Tree, start: Int, longest: [Size]) -> Bool {
  :pair(left, right) = tree else return true
  split = start + leaves(left).size
  leaves(tree).size <= longest_at(longest, split)
    and fits(left, start, longest)
    and fits(right, split, longest)
}

spec fn all_best_fit(longest: [Size], parts: [Part], votes: any Votes) -> Bool {
  every tree: Tree { not is_best(tree, parts, votes) or fits(tree, 0, longest) }
}

proof fn none_beats_the_first(
  rows: Rows,
  parts: [Part],
  start: Int,
  end: Int,
  tree: Tree,
  limit: Int,
  votes: any Votes,
) {
  require is_complete(rows, parts, limit, votes), 0 <= start < end <= parts.size
  require leaves(tree) == parts[start..end]
  claim support_of(tree, start, votes) <= best_support(rows, start, end)

  nothing_better_is_missed(rows, parts, start, end, tree, limit, votes)
  cell_is_ranked(rows, parts.size, start, end, limit, votes)
}

proof fn a_worse_half_joins_worse(
  own: [Tally],
  left: [Tally],
  right: [Tally],
  better_left: [Tally],
  better_right: [Tally],
) {
  require is_tidy(own), is_tidy(left), is_tidy(right), is_tidy(better_left), is_tidy(better_right)
  require left <= better_left, right <= better_right
  claim (left == better_left and right == better_right)
    or plus(plus(own, left), right) < plus(plus(own, better_left), better_right)

  support.plus_is_tidy(own, left)
  if left < better_left {
    support.plus_commutes(own, left)
    support.plus_keeps_order(left, better_left, own)
    support.plus_keeps_order(plus(own, left), plus(own, better_left), right)
    better_halves_join_better(own, better_left, right, better_left, better_right)
  } else if right < better_right {
    support.plus_keeps_order(right, better_right, plus(own, left))
  }
}

proof fn halves_of_the_best_are_best(
  rows: Rows,
  parts: [Part],
  pair: Pair,
  left: Tree,
  right: Tree,
  limit: Int,
  votes: any Votes,
) {
  spec start = pair.start
  spec split = pair.split
  spec end = pair.end

  require is_complete(rows, parts, limit, votes), end <= parts.size
  require leaves(left) == parts[start..split], leaves(right) == parts[split..end]
  require support_of(:pair(left, right), start, votes) == best_support(rows, start, end)

  claim support_of(left, start, votes) == best_support(rows, start, split)
  claim support_of(right, split, votes) == best_support(rows, split, end)
  claim divides_best(rows, start, split, end, votes)

  best_left = grouping(rows, parts, start, split, 0)
  best_right = grouping(rows, parts, split, end, 0)
  grouping_is_right(rows, parts, start, split, 0, limit, votes)
  grouping_is_right(rows, parts, split, end, 0, limit, votes)
  none_beats_the_first(rows, parts, start, end, :pair(best_left, best_right), limit, votes)
  none_beats_the_first(rows, parts, start, split, left, limit, votes)
  none_beats_the_first(rows, parts, split, end, right, limit, votes)
  support_is_tidy(left, start, votes)
  a_worse_half_joins_worse(
    own_support(start, split, end, votes),
    support_of(left, start, votes),
    support_of(right, split, votes),
    best_support(rows, start, split),
    best_support(rows, split, end),
  )
}

proof fn a_best_grouping_fits(
  rows: Rows,
  parts: [Part],
  survey: Survey,
  start: Size,
  end: Size,
  tree: Tree,
  limit: Int,
  votes: any Votes,
) {
  require is_complete(rows, parts, limit, votes), start < end <= parts.size
  require every pair: Pair {
    pair.end > parts.size or is_followed(survey, rows, pair, votes)
  }

  require leaves(tree) == parts[start..end], is_found(survey, start, end)
  require support_of(tree, start, votes) == best_support(rows, start, end)
  decreases end - start
  claim fits(tree, start, survey.longest)

  if tree is :pair(left, right) {
    split = start + leaves(left).size
    pair = Pair { start, split, end }
    halves_of_the_best_are_best(rows, parts, pair, left, right, limit, votes)
    a_best_grouping_fits(rows, parts, survey, start, split, left, limit, votes)
    a_best_grouping_fits(rows, parts, survey, split, end, right, limit, votes)
  }
}

proof fn every_best_grouping_fits(
  rows: Rows,
  parts: [Part],
  survey: Survey,
  limit: Int,
  votes: any Votes,
) {
  require is_complete(rows, parts, limit, votes), parts.size > 0, is_found(survey, 0, parts.size)
  require every pair: Pair {
    pair.end > parts.size or is_followed(survey, rows, pair, votes)
  }

  claim all_best_fit(survey.longest, parts, votes)

  grouping_is_right(rows, parts, 0, parts.size, 0, limit, votes)
  prove every tree: Tree {
    if is_best(tree, parts, votes) { fits(tree, 0, survey.longest) }
  } by {
    none_beats_the_first(rows, parts, 0, parts.size, tree, limit, votes)
    a_best_grouping_fits(rows, parts, survey, 0, parts.size, tree, limit, votes)
  }
}

proof fn holds_each_part(tree: Tree, start: Int, at: Int) {
  require start <= at < start + leaves(tree).size
  claim holds(tree, start, :part(leaves(tree)[at - start]), at)

  if tree is :pair(left, right) {
    split = start + leaves(left).size
    if at < split { holds_each_part(left, start, at) } else { holds_each_part(right, split, at) }
  }
}

proof fn joins_neighbors(
  tree: Tree,
  start: Int,
  first: Tree,
  second: Tree,
  at: Int,
  longest: [Size],
) {
  spec gap = at + leaves(first).size

  require holds(tree, start, first, at), holds(tree, start, second, gap), fits(tree, start, longest)
  require longest_at(longest, gap) == leaves(first).size + leaves(second).size

  claim holds(tree, start, :pair(first, second), at)

  if tree is :pair(left, right) {
    split = start + leaves(left).size
    if gap < split { joins_neighbors(left, start, first, second, at, longest) }
    if gap > split { joins_neighbors(right, split, first, second, at, longest) }
  }
}

proof fn known_side_by_side(
  first: [Tree],
  second: [Tree],
  start: Int,
  parts: [Part],
  votes: any Votes,
) {
  require are_known(first, start, parts, votes)
  require are_known(second, start + all_leaves(first).size, parts, votes)
  decreases first.size
  claim are_known(first + second, start, parts, votes)

  if first.size > 0 {
    known_side_by_side(first[1..], second, start + leaves(first[0]).size, parts, votes)
  }
}

proof fn a_part_is_known(at: Int, parts: [Part], votes: any Votes) {
  require 0 <= at < parts.size
  claim is_known(:part(parts[at]), at, parts, votes)

  prove every tree: Tree {
    if is_best(tree, parts, votes) { holds(tree, 0, :part(parts[at]), at) }
  } by {
    holds_each_part(tree, 0, at)
  }
}

proof fn loose_parts_are_known(groups: [Tree], start: Int, parts: [Part], votes: any Votes) {
  require start >= 0, start + groups.size == parts.size
  require every at, group in groups { group == :part(parts[start + at]) }
  decreases groups.size
  claim are_known(groups, start, parts, votes)

  if groups.size > 0 {
    a_part_is_known(start, parts, votes)
    loose_parts_are_known(groups[1..], start + 1, parts, votes)
  }
}

// What `shared_groups` returns.
spec fn taken_apart(tree: Tree, start: Int, longest: [Size], votes: any Votes) -> [Tree] {
  claim all_leaves(result) == leaves(tree)
  claim result.size > 1 or result == [tree]

  :pair(left, right) = tree else return [tree]
  split = start + leaves(left).size
  end = split + leaves(right).size
  inside = taken_apart(left, start, longest, votes) + taken_apart(right, split, longest, votes)
  is_shared = inside.size == 2 and longest_at(longest, split) == end - start
  if is_shared and own_votes(start, split, end, votes) > 0 { [tree] } else { inside }
}

proof fn shared_groups_are_known(
  tree: Tree,
  start: Int,
  longest: [Size],
  parts: [Part],
  votes: any Votes,
) {
  spec end = start + leaves(tree).size

  require all_best_fit(longest, parts, votes)
  require 0 <= start, end <= parts.size, leaves(tree) == parts[start..end]

  claim are_known(taken_apart(tree, start, longest, votes), start, parts, votes)

  if tree is :pair(left, right) {
    split = start + leaves(left).size
    shared_groups_are_known(left, start, longest, parts, votes)
    shared_groups_are_known(right, split, longest, parts, votes)
    first = taken_apart(left, start, longest, votes)
    second = taken_apart(right, split, longest, votes)
    if taken_apart(tree, start, longest, votes).size == 1 {
      prove is_known(left, start, parts, votes) and is_known(right, split, parts, votes)
      prove every best: Tree {
        if is_best(best, parts, votes) { holds(best, 0, tree, start) }
      } by {
        joins_neighbors(best, 0, left, right, start, longest)
      }
    } else {
      known_side_by_side(first, second, start, parts, votes)
    }
  } else {
    a_part_is_known(start, parts, votes)
  }
}

// If the known brackets made a whole grouping, both sides of the tie would be that grouping.
proof fn a_tie_is_unfinished(
  proposals: [Proposal],
  groups: [Tree],
  parts: [Part],
  limit: Int,
  votes: any Votes,
) {
  require are_best(proposals, parts, limit, votes)
  require all_leaves(groups) == parts, are_known(groups, 0, parts, votes)
  claim if starts_with_tie(proposals) { groups.size > 1 }

  prove every tree: Tree {
    if leaves(tree) == parts { support_of(tree, 0, votes) <= proposals[0].support }
  } by {
    prove is_listed_or_beaten(tree, proposals, limit, votes)
  }

  // The prover finds this step itself, but it's the contradiction that the lemma rests on.
  if starts_with_tie(proposals) and groups.size == 1 {
    prove holds(proposals[0].tree, 0, groups[0], 0) and holds(proposals[1].tree, 0, groups[0], 0)
  }
}

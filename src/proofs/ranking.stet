// Why the chart finds the best of all a word's groupings.
//
// First, `Chart.best` picks the best ways to join the candidates of two shorter runs. Then, by
// induction on a tree, no grouping that the chart left out is better than the last that it kept.
part of ranking

type Rows = [List<List<Candidate>>]

spec fn cell_in(rows: Rows, start: Int, end: Int) -> [Candidate] {
  size = end - start
  if 1 <= size <= rows.size and 0 <= start < rows[size - 1].size {
    rows[size - 1][start]
  } else {
    []
  }
}

spec fn support_at(cell: [Candidate], rank: Int) -> [Tally] {
  claim is_tidy(result)

  if 0 <= rank < cell.size { cell[rank].support } else { [] }
}

spec fn is_in_order(cell: [Candidate]) -> Bool {
  every at in 0..cell.size {
    every later in at..cell.size { cell[later].support <= cell[at].support }
  }
}

// A run that's being ranked, and the rows of the chart for the shorter ones.
spec data Run { rows: List<List<List<Candidate>>>, start: Int, end: Int }

// One way to join two halves of a run.
spec data Way { split: Int, left_rank: Int, right_rank: Int }

spec fn way_of(candidate: Candidate) -> Way {
  Way { split: candidate.split, left_rank: candidate.left_rank, right_rank: candidate.right_rank }
}

spec fn lefts(run: Run, split: Int) -> [Candidate] { cell_in(run.rows, run.start, split) }
spec fn rights(run: Run, split: Int) -> [Candidate] { cell_in(run.rows, split, run.end) }

spec fn halves_are_ranked(run: Run) -> Bool {
  every split in run.start + 1..run.end {
    lefts(run, split).size > 0
      and rights(run, split).size > 0
      and is_in_order(lefts(run, split))
      and is_in_order(rights(run, split))
  }
}

spec fn exists(run: Run, way: Way) -> Bool {
  run.start < way.split < run.end
    and 0 <= way.left_rank < lefts(run, way.split).size
    and 0 <= way.right_rank < rights(run, way.split).size
}

spec fn joined(run: Run, way: Way, votes: any Votes) -> [Tally] {
  plus(
    plus(
      own_support(run.start, way.split, run.end, votes),
      support_at(lefts(run, way.split), way.left_rank),
    ),
    support_at(rights(run, way.split), way.right_rank),
  )
}

spec fn is_sound(run: Run, candidate: Candidate, votes: any Votes) -> Bool {
  exists(run, way_of(candidate)) and candidate.support == joined(run, way_of(candidate), votes)
}

spec fn copies(candidates: [Candidate], way: Way) -> Int {
  candidates.count(candidate => way_of(candidate) == way)
}

spec fn is_first(way: Way) -> Bool { way.left_rank == 0 and way.right_rank == 0 }

// The way whose taking puts this one in the queue.
spec fn forerunner(way: Way) -> Way {
  if way.right_rank > 0 {
    Way { ..way, right_rank: way.right_rank - 1 }
  } else {
    Way { ..way, left_rank: way.left_rank - 1 }
  }
}

// A way is queued exactly once, when its turn comes.
spec fn is_accounted_for(run: Run, best: [Candidate], queue: [Candidate], way: Way) -> Bool {
  copies(best, way) + copies(queue, way)
    == Int(exists(run, way) and (is_first(way) or copies(best, forerunner(way)) > 0))
}

// A candidate comes after those that join better halves at its split, so its rank is at least the
// sum of theirs.
spec fn are_picked(run: Run, best: [Candidate], votes: any Votes) -> Bool {
  is_in_order(best) and every rank, candidate in best {
    is_sound(run, candidate, votes)
      and candidate.left_rank + candidate.right_rank <= rank
      and every earlier in 0..rank { way_of(best[earlier]) != way_of(candidate) }
  }
}

spec fn is_waiting(run: Run, best: [Candidate], candidate: Candidate, votes: any Votes) -> Bool {
  is_sound(run, candidate, votes)
    and candidate.left_rank + candidate.right_rank <= best.size
    and (best.is_empty() or candidate.support <= best[best.size - 1].support)
}

spec fn is_kept_or_beaten(
  run: Run,
  best: [Candidate],
  limit: Int,
  way: Way,
  votes: any Votes,
) -> Bool {
  copies(best, way) > 0
    or (best.size == limit and joined(run, way, votes) <= support_at(best, best.size - 1))
}

// What `Chart.best` returns.
spec fn is_settled(run: Run, best: [Candidate], limit: Int, votes: any Votes) -> Bool {
  1 <= best.size <= limit and are_picked(run, best, votes) and every way: Way {
    not exists(run, way) or is_kept_or_beaten(run, best, limit, way, votes)
  }
}

proof fn is_valid_order(candidates: [Candidate]) {
  claim is_strict_weak_order(candidates, is_before)
}

proof fn better_halves_join_better(
  own: [Tally],
  left: [Tally],
  right: [Tally],
  better_left: [Tally],
  better_right: [Tally],
) {
  require is_tidy(own), is_tidy(left), is_tidy(right), is_tidy(better_left), is_tidy(better_right)
  require left <= better_left, right <= better_right
  claim plus(plus(own, left), right) <= plus(plus(own, better_left), better_right)

  support.plus_is_tidy(own, left)
  support.plus_is_tidy(own, better_left)
  support.plus_commutes(own, left)
  support.plus_commutes(own, better_left)
  if left < better_left {
    support.plus_keeps_order(left, better_left, own)
    support.plus_keeps_order(plus(own, left), plus(own, better_left), right)
  }

  support.plus_commutes(plus(own, better_left), right)
  support.plus_commutes(plus(own, better_left), better_right)
  if right < better_right {
    support.plus_keeps_order(right, better_right, plus(own, better_left))
  }
}

proof fn forerunner_is_no_worse(run: Run, way: Way, votes: any Votes) {
  require halves_are_ranked(run)
  claim if exists(run, way) and not is_first(way) {
    exists(run, forerunner(way)) and joined(run, way, votes) <= joined(run, forerunner(way), votes)
  }

  if exists(run, way) and not is_first(way) {
    better_halves_join_better(
      own_support(run.start, way.split, run.end, votes),
      support_at(lefts(run, way.split), way.left_rank),
      support_at(rights(run, way.split), way.right_rank),
      support_at(lefts(run, way.split), forerunner(way).left_rank),
      support_at(rights(run, way.split), forerunner(way).right_rank),
    )
  }
}

// A way that wasn't taken is in the queue, or comes after one that is.
proof fn rest_are_beaten(
  run: Run,
  best: [Candidate],
  queue: [Candidate],
  limit: Int,
  way: Way,
  votes: any Votes,
) {
  require halves_are_ranked(run), exists(run, way), limit > 0
  require best.size == limit or queue.is_empty()
  require every other: Way { is_accounted_for(run, best, queue, other) }
  require every candidate in queue { is_waiting(run, best, candidate, votes) }
  decreases way.left_rank + way.right_rank
  claim is_kept_or_beaten(run, best, limit, way, votes)

  prove is_accounted_for(run, best, queue, way)

  if not is_first(way) {
    forerunner_is_no_worse(run, way, votes)
    rest_are_beaten(run, best, queue, limit, forerunner(way), votes)
  }
}

proof fn picks_one_more(run: Run, best: [Candidate], taken: Candidate, votes: any Votes) {
  require are_picked(run, best, votes), is_waiting(run, best, taken, votes)
  require copies(best, way_of(taken)) == 0
  claim are_picked(run, best + [taken], votes)

  prove every earlier in best {
    way_of(earlier) != way_of(taken) and taken.support <= earlier.support
  }
}

spec fn run_in(rows: Rows, start: Int, end: Int) -> Run {
  Run { rows: rows[..(end - start - 1).clamp(0, rows.size)], start, end }
}

spec fn is_cell_right(rows: Rows, start: Int, end: Int, limit: Int, votes: any Votes) -> Bool {
  cell = cell_in(rows, start, end)
  if end - start == 1 { return cell.size == 1 and cell[0].support.is_empty() }
  is_settled(run_in(rows, start, end), cell, limit, votes)
}

// Whether every run of up to `rows.size` parts is settled, in a word of `count` parts.
spec fn is_filled(rows: Rows, count: Int, limit: Int, votes: any Votes) -> Bool {
  opaque
  limit > 0 and every start in 0..count {
    every end in start + 1..=min(count, start + rows.size) {
      is_cell_right(rows, start, end, limit, votes)
    }
  }
}

proof fn cell_is_ranked(
  rows: Rows,
  count: Int,
  start: Int,
  end: Int,
  limit: Int,
  votes: any Votes,
) {
  require is_filled(rows, count, limit, votes), 0 <= start < end <= count, end - start <= rows.size
  claim is_cell_right(rows, start, end, limit, votes)
  claim 1 <= cell_in(rows, start, end).size <= limit and is_in_order(cell_in(rows, start, end))
}

proof fn fills_one_more(
  rows: Rows,
  row: [List<Candidate>],
  count: Int,
  limit: Int,
  votes: any Votes,
) {
  require is_filled(rows, count, limit, votes), rows.size > 0, row.size == count - rows.size
  require every start, cell in row {
    is_settled(Run { rows, start, end: start + rows.size + 1 }, cell, limit, votes)
  }

  claim is_filled(rows + [row], count, limit, votes)
}

// What `Chart.tree` returns.
spec fn grouping(rows: Rows, parts: [Part], start: Int, end: Int, rank: Int) -> Tree {
  require 0 <= start < end <= parts.size
  decreases end - start

  cell = cell_in(rows, start, end)
  if not (0 <= rank < cell.size and start < cell[rank].split < end) { return :part(parts[start]) }
  way = way_of(cell[rank])
  :pair(
    grouping(rows, parts, start, way.split, way.left_rank),
    grouping(rows, parts, way.split, end, way.right_rank),
  )
}

spec fn is_complete(rows: Rows, parts: [Part], limit: Int, votes: any Votes) -> Bool {
  rows.size == parts.size and is_filled(rows, parts.size, limit, votes)
}

proof fn shorter_cells_are_the_same(rows: Rows, start: Int, split: Int, end: Int) {
  require start < split < end, end - start <= rows.size
  claim identical(lefts(run_in(rows, start, end), split), cell_in(rows, start, split))
  claim identical(rights(run_in(rows, start, end), split), cell_in(rows, split, end))
}

proof fn candidate_is_sound(
  rows: Rows,
  parts: [Part],
  start: Int,
  end: Int,
  rank: Int,
  limit: Int,
  votes: any Votes,
) {
  require is_complete(rows, parts, limit, votes), 0 <= start, start + 1 < end <= parts.size
  require 0 <= rank < cell_in(rows, start, end).size

  spec candidate = cell_in(rows, start, end)[rank]
  claim is_sound(run_in(rows, start, end), candidate, votes)
  claim candidate.left_rank + candidate.right_rank <= rank
  claim identical(
    lefts(run_in(rows, start, end), candidate.split),
    cell_in(rows, start, candidate.split),
  )
  claim identical(
    rights(run_in(rows, start, end), candidate.split),
    cell_in(rows, candidate.split, end),
  )
}

// A candidate's tree has the run's parts, and the support that the chart gives it.
proof fn grouping_is_right(
  rows: Rows,
  parts: [Part],
  start: Int,
  end: Int,
  rank: Int,
  limit: Int,
  votes: any Votes,
) {
  require is_complete(rows, parts, limit, votes), 0 <= start < end <= parts.size
  require 0 <= rank < cell_in(rows, start, end).size
  decreases end - start

  spec tree = grouping(rows, parts, start, end, rank)
  claim leaves(tree) == parts[start..end]
  claim support_of(tree, start, votes) == support_at(cell_in(rows, start, end), rank)

  if end - start > 1 {
    way = way_of(cell_in(rows, start, end)[rank])
    candidate_is_sound(rows, parts, start, end, rank, limit, votes)
    grouping_is_right(rows, parts, start, way.split, way.left_rank, limit, votes)
    grouping_is_right(rows, parts, way.split, end, way.right_rank, limit, votes)
  }
}

proof fn groupings_differ(
  rows: Rows,
  parts: [Part],
  start: Int,
  end: Int,
  rank: Int,
  other_rank: Int,
  limit: Int,
  votes: any Votes,
) {
  require is_complete(rows, parts, limit, votes), 0 <= start < end <= parts.size
  require 0 <= rank < cell_in(rows, start, end).size,
    0 <= other_rank < cell_in(rows, start, end).size
  require rank != other_rank
  decreases end - start
  claim grouping(rows, parts, start, end, rank) != grouping(rows, parts, start, end, other_rank)

  cell_is_ranked(rows, parts.size, start, end, limit, votes)
  prove are_picked(run_in(rows, start, end), cell_in(rows, start, end), votes)
  one = way_of(cell_in(rows, start, end)[rank])
  other = way_of(cell_in(rows, start, end)[other_rank])
  if one.split != other.split {
    grouping_is_right(rows, parts, start, one.split, one.left_rank, limit, votes)
    grouping_is_right(rows, parts, start, other.split, other.left_rank, limit, votes)
  } else if one.left_rank != other.left_rank {
    groupings_differ(rows, parts, start, one.split, one.left_rank, other.left_rank, limit, votes)
  } else {
    groupings_differ(rows, parts, one.split, end, one.right_rank, other.right_rank, limit, votes)
  }
}

// A tree's rank in its cell. One that was left out gets the last, which is at least as good.
spec fn rank_of(rows: Rows, tree: Tree, start: Int) -> Int {
  :pair(left, right) = tree else return 0
  split = start + leaves(left).size
  way = Way {
    split,
    left_rank: rank_of(rows, left, start),
    right_rank: rank_of(rows, right, split),
  }

  cell = cell_in(rows, start, split + leaves(right).size)
  cell.find_where(candidate => way_of(candidate) == way) else (cell.size - 1)
}

proof fn nothing_better_is_missed(
  rows: Rows,
  parts: [Part],
  start: Int,
  end: Int,
  tree: Tree,
  limit: Int,
  votes: any Votes,
) {
  require is_complete(rows, parts, limit, votes), 0 <= start < end <= parts.size
  require leaves(tree) == parts[start..end]
  decreases end - start

  spec rank = rank_of(rows, tree, start)
  spec cell = cell_in(rows, start, end)
  claim 0 <= rank < cell.size
  claim support_of(tree, start, votes) <= support_at(cell, rank)
  claim grouping(rows, parts, start, end, rank) == tree or rank == limit - 1

  cell_is_ranked(rows, parts.size, start, end, limit, votes)
  if tree is :pair(left, right) {
    split = start + leaves(left).size
    prove end == split + leaves(right).size
    prove leaves(left) == parts[start..split] and leaves(right) == parts[split..end]
    nothing_better_is_missed(rows, parts, start, split, left, limit, votes)
    nothing_better_is_missed(rows, parts, split, end, right, limit, votes)
    shorter_cells_are_the_same(rows, start, split, end)
    run = run_in(rows, start, end)
    way = Way {
      split,
      left_rank: rank_of(rows, left, start),
      right_rank: rank_of(rows, right, split),
    }

    prove exists(run, way)
    prove is_kept_or_beaten(run, cell, limit, way, votes)
    support_is_tidy(left, start, votes)
    support_is_tidy(right, split, votes)
    better_halves_join_better(
      own_support(start, split, end, votes),
      support_of(left, start, votes),
      support_of(right, split, votes),
      support_at(lefts(run, split), way.left_rank),
      support_at(rights(run, split), way.right_rank),
    )
    prove support_of(tree, start, votes) <= joined(run, way, votes)
    if cell.find_where(candidate => way_of(candidate) == way) is some(found) {
      prove rank == found and way_of(cell[rank]) == way
      candidate_is_sound(rows, parts, start, end, rank, limit, votes)
    } else {
      prove copies(cell, way) == 0
      prove rank == cell.size - 1
    }
  }
}

proof fn support_counts_votes(tree: Tree, start: Int, length: Int, votes: any Votes) {
  claim support.votes_for(support_of(tree, start, votes), length)
    == votes_at_length(tree, start, length, votes)

  if tree is :pair(left, right) {
    split = start + leaves(left).size
    own = own_support(start, split, split + leaves(right).size, votes)
    support_counts_votes(left, start, length, votes)
    support_counts_votes(right, split, length, votes)
    support.plus_adds(own, support_of(left, start, votes), length)
    support.plus_adds(
      plus(own, support_of(left, start, votes)),
      support_of(right, split, votes),
      length,
    )
  }
}

proof fn support_is_tidy(tree: Tree, start: Int, votes: any Votes) {
  claim is_tidy(support_of(tree, start, votes))

  if tree is :pair(left, right) {
    split = start + leaves(left).size
    own = own_support(start, split, split + leaves(right).size, votes)
    support_is_tidy(left, start, votes)
    support_is_tidy(right, split, votes)
    support.plus_is_tidy(own, support_of(left, start, votes))
  }
}

proof fn whole_word_is_ranked(
  rows: Rows,
  parts: [Part],
  proposals: [Proposal],
  limit: Int,
  votes: any Votes,
) {
  require is_complete(rows, parts, limit, votes), parts.size > 0

  spec cell = cell_in(rows, 0, parts.size)

  require proposals.size == cell.size
  require every rank, proposal in proposals {
    proposal.tree == grouping(rows, parts, 0, parts.size, rank)
      and proposal.support == cell[rank].support
  }

  claim are_best(proposals, parts, limit, votes)

  cell_is_ranked(rows, parts.size, 0, parts.size, limit, votes)
  prove every rank, proposal in proposals {
    leaves(proposal.tree) == parts and proposal.support == support_of(proposal.tree, 0, votes)
  } by {
    grouping_is_right(rows, parts, 0, parts.size, rank, limit, votes)
  }

  prove every rank, proposal in proposals {
    every earlier in 0..rank {
      proposals[earlier].tree != proposal.tree and proposal.support <= proposals[earlier].support
    }
  } by {
    groupings_differ(rows, parts, 0, parts.size, earlier, rank, limit, votes)
  }

  prove every tree: Tree {
    if leaves(tree) == parts { is_listed_or_beaten(tree, proposals, limit, votes) }
  } by {
    nothing_better_is_missed(rows, parts, 0, parts.size, tree, limit, votes)
  }
}

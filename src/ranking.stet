// Ranks the groupings of a word by their support.
//
// A word of 13 parts has 208,012 groupings, so they aren't all tried. The best groupings of a run
// of parts are made from the best of its shorter runs, which a chart keeps.
part known_brackets, other_side, proofs/known_brackets, proofs/ranking, proofs/other_side

import ./drafts { Draft, all_leaves }
import ./support { Support, Tally, is_tidy, plus }
import ./trees { Pair, Tree, leaves }
import ./words { Part }

pub data Proposal { tree: Tree, support: Support }

// The votes for each pair that a word could have. This isn't a closure, since a proof can't tell
// that the closure in a claim is the same as the one in the code.
pub trait Votes { for_pair(self, pair: Pair) -> Int }

// To a proof this is none if the call doesn't return, as for a pair that's outside the word.
pub fn counted_votes(pair: Pair, votes: any Votes) -> Int? { votes.for_pair(pair) }

// The votes for one pair. No word is so long that its places don't fit in a Pair.
pub spec fn own_votes(start: Int, split: Int, end: Int, votes: any Votes) -> Int {
  if 0 <= start < split < end <= 1 << 56 {
    max(counted_votes(Pair { start, split, end }, votes) else 0, 0)
  } else {
    0
  }
}

pub spec fn own_support(start: Int, split: Int, end: Int, votes: any Votes) -> [Tally] {
  support.single(end - start, own_votes(start, split, end, votes))
}

// The votes for all the pairs of a tree that begins at part `start`.
pub spec fn support_of(tree: Tree, start: Int, votes: any Votes) -> [Tally] {
  :pair(left, right) = tree else return []
  split = start + leaves(left).size
  own = own_support(start, split, split + leaves(right).size, votes)
  plus(plus(own, support_of(left, start, votes)), support_of(right, split, votes))
}

// Whether the proposals are different groupings of the parts, each with its true support, from the
// best down, and no better grouping is left out.
pub spec fn are_best(proposals: [Proposal], parts: [Part], limit: Int, votes: any Votes) -> Bool {
  1 <= proposals.size <= limit
    and (every proposal in proposals {
      leaves(proposal.tree) == parts and proposal.support == support_of(proposal.tree, 0, votes)
    })
    and (every rank, proposal in proposals {
      every earlier in 0..rank {
        proposals[earlier].tree != proposal.tree and proposal.support <= proposals[earlier].support
      }
    })
    and every tree: Tree {
      leaves(tree) != parts or is_listed_or_beaten(tree, proposals, limit, votes)
    }
}

// A grouping is left out only if the list is full, and it's no better than the last.
pub spec fn is_listed_or_beaten(
  tree: Tree,
  proposals: [Proposal],
  limit: Int,
  votes: any Votes,
) -> Bool {
  proposals.any(proposal => proposal.tree == tree)
    or (0 < limit
      and limit == proposals.size
      and support_of(tree, 0, votes) <= proposals[limit - 1].support)
}

// The votes for those of a tree's pairs that cover this many parts.
pub spec fn votes_at_length(tree: Tree, start: Int, length: Int, votes: any Votes) -> Int {
  :pair(left, right) = tree else return 0
  split = start + leaves(left).size
  end = split + leaves(right).size
  own = if end - start == length { own_votes(start, split, end, votes) } else { 0 }
  own + votes_at_length(left, start, length, votes) + votes_at_length(right, split, length, votes)
}

// What more support means, with no mention of how it's stored: more votes for groups of some
// length, and the same votes for any that are longer.
pub proof fn longer_groups_outweigh(weaker: Tree, stronger: Tree, longer: Int, votes: any Votes) {
  spec less = support_of(weaker, 0, votes)
  spec more = support_of(stronger, 0, votes)
  spec length = support.deciding_length(less, more)
  claim if less < more {
    votes_at_length(weaker, 0, length, votes) < votes_at_length(stronger, 0, length, votes)
  }

  claim if less == more or (less < more and longer > length) {
    votes_at_length(weaker, 0, longer, votes) == votes_at_length(stronger, 0, longer, votes)
  }

  support_is_tidy(weaker, 0, votes)
  if less < more { support.longest_decides(less, more, longer) }
  support_counts_votes(weaker, 0, length, votes)
}

// One grouping of a run. Its halves are named by their ranks in their own cells of the chart.
type Candidate { split: Size, left_rank: Size, right_rank: Size, support: Support }
  claim is_tidy(@support)

// `cells[size - 1][start]` has the best groupings of the run of `size` parts from `start`.
type Chart { cells: List<List<List<Candidate>>> }

// A word's best `limit` groupings, or all if there are fewer. A higher limit only adds to the end.
//
// Its leader, its proposals and its known brackets all come from the one chart. Each is worked out
// only if it's asked for, since the start asks about every word, and needs just its leader.
pub type Ranking<V: Votes> {
  pub readonly parts: [Part],
  pub readonly limit: Size,
  pub readonly votes: V,
  chart: Chart,
  best: List<Proposal>,
}
  claim @parts.size > 0 and is_complete(@chart.cells, @parts, @limit, @votes)
  claim are_best(@best, @parts, @limit, @votes)

pub fn rank<V: Votes>(parts: [Part], limit: Size, take votes: V) -> Ranking<V> {
  require parts.size > 0 and limit > 0
  claim result.parts == parts and result.limit == limit and identical(result.votes, votes)

  chart = Chart(parts, limit, votes)
  best = chart.proposals(parts)

  proof whole_word_is_ranked(chart.cells, parts, best, limit, votes)
  Ranking { parts, limit, votes, chart, best }
}

// The grouping with more support than every other, if there is one.
pub fn Ranking.leader(self) -> Proposal? {
  require @limit >= 2
  claim if result is some(chosen) {
    leads(chosen.tree, @parts, @votes)
  } else {
    not has_leader(@parts, @votes)
  }

  proof best_two_decide(@best, @parts, @limit, @votes)
  leader(@best)
}

// Whether the best two have votes, and equal support. A word with no votes at all isn't tied.
pub fn Ranking.is_tied(self) -> Bool {
  @best is [first, second, ..] and first.support == second.support and not first.support.is_empty()
}

// The groupings as they're listed on the screen, where a tie begins with two of its sides.
pub fn Ranking.proposals(self) -> List<Proposal> {
  claim are_best(result, @parts, @limit, @votes)
  claim if starts_with_tie(result) { @parts.size > 1 and not has_leader(@parts, @votes) }
  claim if @limit >= 2 and not starts_with_tie(result) { leads(result[0].tree, @parts, @votes) }

  shown = @with_other_side_second()
  proof best_two_decide(shown, @parts, @limit, @votes)
  shown
}

// Keeps the best `limit` groupings of each run.
fn Chart.new(parts: [Part], limit: Size, votes: any Votes) -> Chart {
  require parts.size > 0 and limit > 0
  claim is_complete(result.cells, parts, limit, votes)

  single = Candidate { split: 0, left_rank: 0, right_rank: 0, support: [] }
  var chart = Chart { cells: [List.filled(parts.size, [single])] }
  for size in 2..parts.size + 1 {
    invariant chart.cells.size == size - 1 and is_filled(chart.cells, parts.size, limit, votes)

    prove every start in 0..parts.size - size + 1 {
      halves_are_ranked(Run { rows: chart.cells, start, end: start + size })
    }

    row = List.filled_by(
      parts.size - size + 1,
      start => chart.best(start, start + size, limit, votes),
    )
    proof fills_one_more(chart.cells, row, parts.size, limit, votes)
    chart.cells.push(row)
  }

  chart
}

fn Chart.proposals(self, parts: [Part]) -> List<Proposal> {
  best = @cell(0, parts.size)
  List.filled_by(best.size, at => Proposal {
    tree: @tree(parts, 0, parts.size, at),
    support: best[at].support,
  })
}

// Whether this grouping of the parts has more support than every other that there could be.
pub spec fn leads(tree: Tree, parts: [Part], votes: any Votes) -> Bool {
  leaves(tree) == parts and every other: Tree {
    leaves(other) != parts
      or other == tree
      or support_of(other, 0, votes) < support_of(tree, 0, votes)
  }
}

pub spec fn has_leader(parts: [Part], votes: any Votes) -> Bool {
  any tree: Tree { leads(tree, parts, votes) }
}

// Whether the first two proposals are different groupings with equal support.
pub spec fn starts_with_tie(proposals: [Proposal]) -> Bool {
  proposals.size >= 2
    and proposals[0].tree != proposals[1].tree
    and proposals[0].support == proposals[1].support
}

// The best two are enough to judge a word by. Either the first leads all of the word's groupings,
// or the two tie and no grouping leads.
proof fn best_two_decide(proposals: [Proposal], parts: [Part], limit: Int, votes: any Votes) {
  require are_best(proposals, parts, limit, votes)
  claim starts_with_tie(proposals)
    == not every at in 1..proposals.size { proposals[at].support < proposals[0].support }
  claim if starts_with_tie(proposals) { parts.size > 1 }
  claim if limit >= 2 and not starts_with_tie(proposals) { leads(proposals[0].tree, parts, votes) }
  claim if starts_with_tie(proposals) {
    every tree: Tree { not leads(tree, parts, votes) }
  }

  prove every tree: Tree {
    if leaves(tree) == parts { support_of(tree, 0, votes) <= proposals[0].support }
  } by {
    prove is_listed_or_beaten(tree, proposals, limit, votes)
  }
}

// The first proposal, if it has more support than any other. In a tie there's no leader.
pub fn leader(proposals: [Proposal]) -> Proposal? {
  claim (result is not none)
    == (proposals.size > 0
      and every at in 1..proposals.size { proposals[at].support < proposals[0].support })
  claim if result is some(chosen) { chosen == proposals[0] }

  // Whatever their order, a proposal is never chosen over another with the same support.
  claim if result is some(chosen) {
    every at in 1..proposals.size { proposals[at].support != chosen.support }
  }

  first = try proposals.first()
  if proposals[1..].all(other => other.support < first.support) { first } else { none }
}

fn Chart.cell(self, start: Size, end: Size) -> [Candidate] { @cells[end - start - 1][start] }

// For each split, a candidate is queued only once a better one with that split has been taken.
fn Chart.best(self, start: Size, end: Size, limit: Size, votes: any Votes) -> List<Candidate> {
  spec run = Run { rows: @cells, start, end }
  proved require halves_are_ranked(run) and limit > 0 and end - start > 1
  claim is_settled(run, result, limit, votes)

  var queue = Heap<Candidate>(), best = List<Candidate>()
  for split in start + 1..end {
    invariant is_heap(queue.items(), is_before)
    invariant every candidate in queue.items() { is_waiting(run, [], candidate, votes) }
    invariant every way: Way {
      copies(queue.items(), way) == Int(exists(run, way) and is_first(way) and way.split < split)
    }

    @offer(edit queue, Pair { start, split, end }, 0, 0, votes)
  }

  while best.size < limit {
    invariant best.size <= limit and is_heap(queue.items(), is_before)
    invariant are_picked(run, best, votes)
    invariant every candidate in queue.items() { is_waiting(run, best, candidate, votes) }
    invariant every way: Way { is_accounted_for(run, best, queue.items(), way) }

    spec queued = queue.items()
    spec picked = best
    proof is_valid_order(queued)
    taken = queue.pop(is_before) else break
    spec next = way_of(taken)
    prove queued.has(taken) and is_waiting(run, best, taken, votes)
    prove every way: Way {
      copies(queued, way) == copies(queue.items(), way) + Int(way == next)
    }

    prove is_accounted_for(run, best, queued, next)
    proof picks_one_more(run, best, taken, votes)
    prove every candidate in queue.items() { is_waiting(run, best + [taken], candidate, votes) }
    proof forerunner_is_no_worse(run, Way { ..next, right_rank: taken.right_rank + 1 }, votes)
    proof forerunner_is_no_worse(run, Way { ..next, left_rank: taken.left_rank + 1 }, votes)
    pair = Pair { start, split: taken.split, end }
    @offer(edit queue, pair, taken.left_rank, taken.right_rank + 1, votes)
    if taken.right_rank == 0 { @offer(edit queue, pair, taken.left_rank + 1, 0, votes) }
    best.push(taken)
    prove every way: Way { is_accounted_for(run, best, queue.items(), way) } by {
      prove is_accounted_for(run, picked, queued, way)
      prove copies(best, way) == copies(picked, way) + Int(way == next)
      prove copies(best, forerunner(way))
        == copies(picked, forerunner(way)) + Int(forerunner(way) == next)
    }
  }

  prove every way: Way {
    if exists(run, way) { is_kept_or_beaten(run, best, limit, way, votes) }
  } by {
    rest_are_beaten(run, best, queue.items(), limit, way, votes)
  }

  prove exists(run, Way { split: start + 1, left_rank: 0, right_rank: 0 })
  best
}

// Queues the candidate that joins the halves of these ranks, unless a half has no such grouping.
fn Chart.offer(
  self,
  edit queue: Heap<Candidate>,
  pair: Pair,
  left_rank: Size,
  right_rank: Size,
  votes: any Votes,
) {
  spec run = Run { rows: @cells, start: pair.start, end: pair.end }
  spec offered = Way { split: pair.split, left_rank, right_rank }
  claim if is_heap((old queue).items(), is_before) { is_heap(queue.items(), is_before) }
  claim every way: Way {
    copies(queue.items(), way)
      == copies((old queue).items(), way) + Int(way == offered and exists(run, way))
  }

  claim every candidate in queue.items() {
    (old queue).items().has(candidate)
      or (way_of(candidate) == offered and is_sound(run, candidate, votes))
  }

  left = @cell(pair.start, pair.split).get(left_rank) else return
  right = @cell(pair.split, pair.end).get(right_rank) else return
  total = joined_support(pair, left, right, votes)
  candidate = Candidate { split: pair.split, left_rank, right_rank, support: total }
  proof is_valid_order(queue.items() + [candidate])
  queue.push(candidate, is_before)
}

fn joined_support(pair: Pair, left: Candidate, right: Candidate, votes: any Votes) -> Support {
  var total = support.of_pair(pair.end - pair.start, votes.for_pair(pair))
  proof support.plus_is_tidy(total, left.support)
  support.add(edit total, left.support)
  proof support.plus_is_tidy(total, right.support)
  support.add(edit total, right.support)
  total
}

// Equal candidates get a fixed order, which decides only where they're listed.
fn is_before(a: Candidate, b: Candidate) -> Bool {
  if a.support != b.support { return a.support > b.support }
  (-a.split, a.left_rank, a.right_rank) < (-b.split, b.left_rank, b.right_rank)
}

fn Chart.tree(self, parts: [Part], start: Size, end: Size, rank: Size) -> Tree {
  require start < end <= parts.size
  claim leaves(result) == parts[start..end]
  claim result == grouping(@cells, parts, start, end, rank)

  if end - start == 1 { return :part(parts[start]) }
  candidate = @cell(start, end)[rank]
  :pair(
    @tree(parts, start, candidate.split, candidate.left_rank),
    @tree(parts, candidate.split, end, candidate.right_rank),
  )
}

// Ranks the groupings of a word by their support.
//
// A word of 13 parts has 208,012 groupings, so they aren't all tried. The best groupings of a run
// of parts are made from the best of its shorter runs, which a chart keeps.
import ./support { Support }
import ./trees { Pair, Tree, leaves }
import ./words { Part }

pub data Proposal { tree: Tree, support: Support }

// One grouping of a run. Its halves are named by their ranks in their own cells of the chart.
data Candidate { split: Size, left_rank: Size, right_rank: Size, support: Support }

// `cells[size - 1][start]` has the best groupings of the run of `size` parts from `start`.
type Chart { cells: List<List<List<Candidate>>> }

// Returns the best `limit` groupings, or all if there are fewer. A higher limit only adds to the
// end.
pub fn rank(parts: [Part], limit: Size, votes: fn(Pair) -> Int) -> List<Proposal> {
  require parts.size > 0 and limit > 0
  claim every proposal in result { leaves(proposal.tree) == parts }

  single = Candidate { split: 0, left_rank: 0, right_rank: 0, support: [] }
  var chart = Chart { cells: [List.filled(parts.size, [single])] }
  for size in 2..=parts.size {
    row = List.filled_by(
      parts.size - size + 1,
      start => chart.best(start, start + size, limit, votes),
    )
    chart.cells.push(row)
  }

  chart.cell(0, parts.size)
    .map(best => Proposal { tree: chart.tree(parts, 0, parts.size, best), support: best.support })
}

// The first proposal, if it has more support than any other. In a tie there's no leader.
pub fn leader(proposals: [Proposal]) -> Proposal? {
  claim (result is not none)
    == (proposals.size > 0
      and every at in 1..proposals.size { proposals[at].support < proposals[0].support })
  claim if result is some(chosen) { chosen == proposals[0] }

  // Whatever their order, a proposal is never chosen over another with the same support.
  claim if result is some(chosen) {
    every at in 1..proposals.size { proposals[at].support != chosen.support }
  }

  first = try proposals.first()
  if proposals[1..].all(other => other.support < first.support) { first } else { none }
}

fn Chart.cell(self, start: Size, end: Size) -> [Candidate] { @cells[end - start - 1][start] }

// For each split, a candidate is queued only once a better one with that split has been taken.
fn Chart.best(
  self,
  start: Size,
  end: Size,
  limit: Size,
  votes: fn(Pair) -> Int,
) -> List<Candidate> {
  var queue = Heap<Candidate>(), best = List<Candidate>()
  for split in start + 1..end {
    pair = Pair { start, split, end }
    if @join(pair, 0, 0, votes) is some(first) { queue.push(first, is_before) }
  }

  while best.size < limit and queue.pop(is_before) is some(taken) {
    pair = Pair { start, split: taken.split, end }
    if @join(pair, taken.left_rank, taken.right_rank + 1, votes) is some(next) {
      queue.push(next, is_before)
    }

    if taken.right_rank == 0 and @join(pair, taken.left_rank + 1, 0, votes) is some(next) {
      queue.push(next, is_before)
    }

    best.push(taken)
  }

  best
}

// Returns none if a half has no grouping of that rank.
fn Chart.join(
  self,
  pair: Pair,
  left_rank: Size,
  right_rank: Size,
  votes: fn(Pair) -> Int,
) -> Candidate? {
  left = try @cell(pair.start, pair.split).get(left_rank)
  right = try @cell(pair.split, pair.end).get(right_rank)
  var total = support.of_pair(pair.end - pair.start, votes(pair))
  support.add(edit total, left.support)
  support.add(edit total, right.support)
  Candidate { split: pair.split, left_rank, right_rank, support: total }
}

// Equal candidates get a fixed order, which decides only where they're listed.
fn is_before(a: Candidate, b: Candidate) -> Bool {
  if a.support != b.support { return a.support > b.support }
  (-a.split, a.left_rank, a.right_rank) < (-b.split, b.left_rank, b.right_rank)
}

fn Chart.tree(self, parts: [Part], start: Size, end: Size, candidate: Candidate) -> Tree {
  require start < end <= parts.size
  claim leaves(result) == parts[start..end]

  if end - start == 1 { return :part(parts[start]) }
  split = candidate.split
  :pair(
    @tree(parts, start, split, @cell(start, split)[candidate.left_rank]),
    @tree(parts, split, end, @cell(split, end)[candidate.right_rank]),
  )
}

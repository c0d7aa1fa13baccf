// The words that are clear unless they'd contradict something. A contender is a listed, unapproved
// word of three or more parts, whose leader has all of the evidence.
//
// Their leaders' pairs are counted by phrase, as votes are, so that asking about one word takes no
// longer when very many others share its groups.
import ./phrases { PhraseId, Phrases }
import ./ranking { Votes }
import ./trees { Pair, Tree }

// One pair of a leader. `left_size` is the parts in its left half.
data Division { phrase: PhraseId, left_size: Size }

pub type Contenders {
  divisions: Map<Size, List<Division>> = Map(),  // each contender's, by its place in the lexicon
  totals: Map<PhraseId, List<Size>> = Map(),     // how often each phrase is divided, by `left_size`
}

pub fn Contenders.new() -> Contenders { Contenders {} }

// Whether each of the leader's inner pairs has a vote, and no pair outside the leader has one. A
// word of one or two parts has no inner pair, and is left to the key for short words.
pub fn has_all_evidence(leader: Tree, votes: any Votes) -> Bool {
  pairs = leader.pairs()
  if pairs.size < 2 { return false }
  if pairs[..pairs.size - 1].any(inner => votes.for_pair(inner) == 0) { return false }
  part_count = pairs.size + 1
  for end in 2..=part_count {
    for split in 1..end {
      for start in 0..split {
        pair = Pair { start, split, end }
        if votes.for_pair(pair) > 0 and not pairs.has(pair) { return false }
      }
    }
  }

  true
}

pub fn Contenders.has(self, at: Size) -> Bool { @divisions.has(at) }

pub fn Contenders.add(edit self, at: Size, leader: Tree, index: Phrases) {
  require not @has(at)

  divisions = leader.pairs().map(pair => Division {
    phrase: index.id(at, pair.start, pair.end),
    left_size: pair.split - pair.start,
  })

  for division in divisions {
    size = index.all[division.phrase].size
    @totals.get_or_insert_by(division.phrase, () => List.filled(size, 0))[division.left_size] += 1
  }

  @divisions[at] = divisions
}

pub fn Contenders.remove(edit self, at: Size) {
  divisions = @divisions.swap_remove(at) else return
  for division in divisions { @totals[division.phrase][division.left_size] -= 1 }
}

// Whether another contender's leader divides one of this one's groups elsewhere.
pub fn Contenders.is_contradicted(self, at: Size, index: Phrases) -> Bool {
  own = @divisions[at]
  own.any(division => {
    matches = index.all[division.phrase].matches
    against = matches.sum(phrase => {
      if @totals.get(phrase) is some(totals) {
        totals.sum() - totals[division.left_size]
      } else {
        0
      }
    })

    against
      > own.count(other => other.left_size != division.left_size and matches.has(other.phrase))
  })
}

// The votes that approved analyses cast. Each of their pairs is a vote for dividing its phrase
// there.
import ./lexicon { Approval }
import ./phrases { PhraseId, Phrases }
import ./trees { Pair }

// `start` is the phrase's place in the voter's word, and `left_size` is the parts in its left half.
data Vote { phrase: PhraseId, start: Size, left_size: Size, is_intended: Bool = false }

// `must_agree` leaves out the votes of entries that are meant to differ.
data Total { all: Size = 0, must_agree: Size = 0 }

pub type Evidence {
  pub readonly index: Phrases,
  ballots: List<List<Vote>>,  // each entry's votes
  totals: List<List<Total>>,  // the votes for each phrase, by `left_size`
}

// The entries that divide a pair's parts where it does, and those that divide them elsewhere.
pub data Witnesses { agreeing: List<Size> = [], differing: List<Size> = [] }

pub fn Evidence.new(take index: Phrases, entry_count: Size) -> Evidence {
  totals = index.all.map(phrase => List.filled(phrase.size, Total {}))
  Evidence { index, ballots: List.filled(entry_count, []), totals }
}

// Replaces an entry's votes. Returns the phrases whose votes may have changed.
pub fn Evidence.record(edit self, at: Size, approval: Approval?) -> List<PhraseId> {
  pairs = if approval is some(given) { given.tree.pairs() } else { [] }
  is_intended = approval?.is_intended else false
  ballot = pairs.map(pair => Vote { ..@vote_for(at, pair), is_intended })
  withdrawn = replace(edit @ballots[at], ballot)
  for vote in withdrawn { @count(vote, -1) }
  for vote in ballot { @count(vote, 1) }
  (withdrawn + ballot).map(vote => vote.phrase)
}

fn Evidence.count(edit self, vote: Vote, change: Int) {
  edit total = @totals[vote.phrase][vote.left_size]
  total.all += change
  if not vote.is_intended { total.must_agree += change }
}

fn Evidence.vote_for(self, at: Size, pair: Pair) -> Vote {
  phrase = @index.id(at, pair.start, pair.end)
  Vote { phrase, start: pair.start, left_size: pair.split - pair.start }
}

// The entries that hold a match for any of these phrases.
pub fn Evidence.entries_with(self, changed: Set<PhraseId>) -> Set<Size> {
  var entries = Set<Size>()
  for phrase in changed {
    for place in @index.matching_places(phrase) { entries.add(place.at) }
  }

  entries
}

// The votes for a pair in one entry's word. An entry isn't evidence for itself.
pub fn Evidence.votes(self, at: Size, pair: Pair) -> Int {
  wanted = @vote_for(at, pair)
  matches = @index.all[wanted.phrase].matches
  own = @ballots[at].count(vote => vote.left_size == wanted.left_size and matches.has(vote.phrase))
  matches.sum(phrase => @totals[phrase][wanted.left_size].all) - own
}

// Whether one of this entry's groups is divided elsewhere by another entry, with neither of the two
// meant to differ.
pub fn Evidence.is_contradicted(self, at: Size) -> Bool {
  @ballots[at].any(vote => not vote.is_intended and @votes_against(at, vote) > 0)
}

fn Evidence.votes_against(self, at: Size, vote: Vote) -> Int {
  matches = @index.all[vote.phrase].matches
  own = @ballots[at].count(other => other.left_size != vote.left_size and matches.has(other.phrase))
  against = matches.sum(phrase => {
    totals = @totals[phrase]
    totals.sum(total => total.must_agree) - totals[vote.left_size].must_agree
  })

  against - own
}

// The other entries that have a vote on this pair's parts, in the lexicon's order.
pub fn Evidence.witnesses(self, at: Size, pair: Pair) -> Witnesses {
  claim not result.differing.has(at)

  wanted = @vote_for(at, pair)
  var agreeing = Set<Size>(), differing = Set<Size>()
  for phrase in @index.all[wanted.phrase].matches {
    invariant not differing.has(at)

    for place in @index.all[phrase].places {
      if place.at == at { continue }
      for vote in @ballots[place.at] {
        if vote.phrase != phrase or vote.start != place.start { continue }
        if vote.left_size == wanted.left_size {
          agreeing.add(place.at)
        } else {
          differing.add(place.at)
        }
      }
    }
  }

  Witnesses { agreeing: agreeing.keys().sorted(), differing: differing.keys().sorted() }
}

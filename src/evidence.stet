// The votes that approved analyses cast. Each of their pairs is a vote for dividing its phrase
// there.
import ./ballots { Ballots, vote_for }
import ./lexicon { Approval }
import ./phrases { PhraseId, Phrases }
import ./trees { Pair }

pub type Evidence { pub readonly index: Phrases, ballots: Ballots }

// The entries that divide a pair's parts where it does, and those that divide them elsewhere.
pub data Witnesses { agreeing: List<Size> = [], differing: List<Size> = [] }

pub fn Evidence.new(take index: Phrases, entry_count: Size) -> Evidence {
  Evidence { ballots: Ballots(index, entry_count), index }
}

// Replaces an entry's votes. Returns the phrases whose votes may have changed.
pub fn Evidence.record(edit self, at: Size, approval: Approval?) -> List<PhraseId> {
  withdrawn = @phrases_voted_on(at)
  @ballots.remove(at)
  if approval is some(given) { @ballots.add(@index, at, given.tree, given.is_intended) }
  withdrawn + @phrases_voted_on(at)
}

fn Evidence.phrases_voted_on(self, at: Size) -> List<PhraseId> {
  @ballots.by_entry[at].map(vote => vote.phrase)
}

// The entries that hold a match for any of these phrases.
pub fn Evidence.entries_with(self, changed: Set<PhraseId>) -> Set<Size> {
  var entries = Set<Size>()
  for phrase in changed {
    for place in @index.matching_places(phrase) { entries.add(place.at) }
  }

  entries
}

// The votes for a pair in one entry's word. An entry isn't evidence for itself.
pub fn Evidence.votes(self, at: Size, pair: Pair) -> Int { @ballots.votes(@index, at, pair) }

pub fn Evidence.is_contradicted(self, at: Size) -> Bool { @ballots.is_contradicted(@index, at) }

// The other entries that have a vote on this pair's parts, in the lexicon's order.
pub fn Evidence.witnesses(self, at: Size, pair: Pair) -> Witnesses {
  claim not result.differing.has(at)

  wanted = vote_for(@index, at, pair)
  var agreeing = Set<Size>(), differing = Set<Size>()
  for phrase in @index.all[wanted.phrase].matches {
    invariant not differing.has(at)

    for place in @index.all[phrase].places {
      if place.at == at { continue }
      for vote in @ballots.by_entry[place.at] {
        if vote.phrase != phrase or vote.start != place.start { continue }
        if vote.left_size == wanted.left_size {
          agreeing.add(place.at)
        } else {
          differing.add(place.at)
        }
      }
    }
  }

  Witnesses { agreeing: agreeing.keys().sorted(), differing: differing.keys().sorted() }
}

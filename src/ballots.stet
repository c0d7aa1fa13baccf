// Counts how the entries' groupings divide each phrase. Each pair of a grouping is one vote.
//
// The votes are totaled by phrase, so that asking about one word takes no longer when very many
// others share its groups.
import ./phrases { PhraseId, Phrases }
import ./trees { Pair, Tree }

// `start` is the phrase's place in the voter's word, and `left_size` is the parts in its left half.
pub data Vote { phrase: PhraseId, start: Size, left_size: Size, is_intended: Bool = false }

// `must_agree` leaves out the votes of entries that are meant to differ.
data Total { all: Size = 0, must_agree: Size = 0 }

pub type Ballots {
  pub readonly by_entry: List<List<Vote>>,

  // For each phrase, by `left_size`. Most phrases never get a vote, and their lists stay empty.
  totals: List<List<Total>>,
}

pub fn Ballots.new(index: Phrases, entry_count: Size) -> Ballots {
  Ballots { by_entry: List.filled(entry_count, []), totals: List.filled(index.all.size, []) }
}

pub fn vote_for(index: Phrases, at: Size, pair: Pair) -> Vote {
  phrase = index.id(at, pair.start, pair.end)
  Vote { phrase, start: pair.start, left_size: pair.split - pair.start }
}

pub fn Ballots.has(self, at: Size) -> Bool { not @by_entry[at].is_empty() }

pub fn Ballots.add(edit self, index: Phrases, at: Size, tree: Tree, is_intended: Bool = false) {
  require not @has(at)

  ballot = tree.pairs().map(pair => Vote { ..vote_for(index, at, pair), is_intended })
  for vote in ballot {
    if @totals[vote.phrase].is_empty() {
      @totals[vote.phrase] = List.filled(index.all[vote.phrase].size, Total {})
    }

    @count(vote, 1)
  }

  @by_entry[at] = ballot
}

pub fn Ballots.remove(edit self, at: Size) {
  for vote in replace(edit @by_entry[at], []) { @count(vote, -1) }
}

fn Ballots.count(edit self, vote: Vote, change: Int) {
  edit total = @totals[vote.phrase][vote.left_size]
  total.all += change
  if not vote.is_intended { total.must_agree += change }
}

// The other entries' votes for a pair in one entry's word.
pub fn Ballots.votes(self, index: Phrases, at: Size, pair: Pair) -> Int {
  wanted = vote_for(index, at, pair)
  matches = index.all[wanted.phrase].matches
  own = @by_entry[at].count(vote => vote.left_size == wanted.left_size and matches.has(vote.phrase))
  everyone = matches.sum(phrase => {
    totals = @totals[phrase]
    if totals.is_empty() { 0 } else { totals[wanted.left_size].all }
  })

  everyone - own
}

// Whether one of this entry's groups is divided elsewhere by another entry, with neither of the two
// meant to differ.
pub fn Ballots.is_contradicted(self, index: Phrases, at: Size) -> Bool {
  @by_entry[at].any(vote => not vote.is_intended and @votes_against(index, at, vote) > 0)
}

fn Ballots.votes_against(self, index: Phrases, at: Size, vote: Vote) -> Int {
  matches = index.all[vote.phrase].matches
  own = @by_entry[at].count(
    other => other.left_size != vote.left_size and matches.has(other.phrase)
  )
  everyone = matches.sum(phrase => {
    totals = @totals[phrase]
    if totals.is_empty() { return 0 }
    totals.sum(total => total.must_agree) - totals[vote.left_size].must_agree
  })

  everyone - own
}

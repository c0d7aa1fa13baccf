// An index of phrases, which are the runs of neighboring parts in the words. It says which phrases
// match and where each is found. Approvals don't affect it, so it's built once.
import ./forms { Forms }
import ./lexicon { Entry }

pub type PhraseId = Size

// A phrase's place: the entry's position in the lexicon, and the first part's in the word.
pub data Place { at: Size, start: Size }

pub data Phrase {
  size: Size,

  // The phrases that match this one part for part, including itself. Matching isn't transitive,
  // since a form can have two base words, so phrases can't simply be merged by a key.
  matches: List<PhraseId> = [],
  places: List<Place> = [],
}

pub type Phrases {
  pub readonly all: List<Phrase> = [],

  // For each entry, the phrase that each run of its parts makes, by `run_index`.
  runs: List<List<PhraseId>> = [],
}

// Leads from a phrase and a single part to the phrase that they make together.
type Extensions = Map<(PhraseId, PhraseId), PhraseId>

pub fn Phrases.new(entries: [Entry], known: Forms) -> Phrases {
  var index = Phrases {}, longer: Extensions = Map()
  for singles in index.add_singles(entries, known) { index.add_runs(singles, edit longer) }
  index.match_runs(longer)
  index
}

// Runs are ordered by where they end, and then by where they start.
fn run_index(start: Size, end: Size) -> Size { end * (end - 1) / 2 + start }

fn Phrases.add_phrase(edit self, size: Size) -> PhraseId {
  @all.push(Phrase { size })
  @all.size - 1
}

// Returns the phrase that each part of each entry makes by itself.
fn Phrases.add_singles(edit self, entries: [Entry], known: Forms) -> List<List<PhraseId>> {
  var ids = Map<Text, PhraseId>()
  singles = entries.map(entry => {
    entry.word.parts.map(part => ids.get_or_insert_by(part, () => @add_phrase(1)))
  })

  var by_base = Map<Text, List<PhraseId>>()
  for part, id in ids {
    for base in known.base_keys(part) { by_base.get_or_insert(base, []).push(id) }
  }

  for _, family in by_base {
    for id in family {
      for other in family { @all[id].matches.push_unique(other) }
    }
  }

  singles
}

// Adds the next entry.
fn Phrases.add_runs(edit self, singles: [PhraseId], edit longer: Extensions) {
  var runs = List<PhraseId>()
  for last, single in singles {
    for start in 0..last {
      prefix = runs[run_index(start, last)]
      id = longer.get_or_insert_by((prefix, single), () => @add_phrase(last - start + 1))
      @all[id].places.push(Place { at: @runs.size, start })
      runs.push(id)
    }

    runs.push(single)
  }

  @runs.push(runs)
}

// A phrase is added after its prefix, so the prefix's matches are known by the time they're needed.
fn Phrases.match_runs(edit self, longer: Extensions) {
  for (prefix, last), id in longer {
    var matches = List<PhraseId>()
    for other_prefix in @all[prefix].matches {
      for other_last in @all[last].matches {
        if longer.get((other_prefix, other_last)) is some(other) { matches.push(other) }
      }
    }

    @all[id].matches = matches
  }
}

// The phrase that the parts `start..end` of an entry make.
pub fn Phrases.id(self, at: Size, start: Size, end: Size) -> PhraseId {
  @runs[at][run_index(start, end)]
}

// Every place that has this phrase or one that matches it.
pub fn Phrases.matching_places(self, id: PhraseId) -> List<Place> {
  @all[id].matches.flat_map(other => @all[other].places)
}

// An index of phrases, which are the runs of neighboring parts in the words. It says which phrases
// match and where each is found. Approvals don't affect it, so it's built once.
import ./forms { Forms }
import ./lexicon { Entry }

pub type PhraseId = Size

// A phrase's place: the entry's position in the lexicon, and the first part's in the word.
pub data Place { at: Size, start: Size }

pub data Phrase {
  size: Size,

  // The phrases that match this one part for part, including itself. Matching isn't transitive,
  // since a form can have two base words, so phrases can't simply be merged by a key.
  matches: List<PhraseId> = [],
  places: List<Place> = [],
}

pub type Phrases {
  pub readonly all: List<Phrase> = [],

  // For each entry, the phrase that each of its parts makes by itself.
  singles: List<List<PhraseId>> = [],

  // Leads from a phrase and a single part to the phrase that they make together.
  longer: Map<(PhraseId, PhraseId), PhraseId> = Map(),
}

pub fn Phrases.new(entries: [Entry], known: Forms) -> Phrases {
  var index = Phrases {}
  index.add_singles(entries, known)
  for at in 0..entries.size { index.add_runs(at) }
  index.match_runs()
  index
}

fn Phrases.add_phrase(edit self, size: Size) -> PhraseId {
  @all.push(Phrase { size })
  @all.size - 1
}

fn Phrases.add_singles(edit self, entries: [Entry], known: Forms) {
  var ids = Map<Text, PhraseId>()
  for entry in entries {
    singles = entry.word.parts.map(part => ids.get_or_insert_by(part, () => @add_phrase(1)))
    @singles.push(singles)
  }

  var by_base = Map<Text, List<PhraseId>>()
  for part, id in ids {
    for base in known.base_keys(part) { by_base.get_or_insert(base, []).push(id) }
  }

  for _, family in by_base {
    for id in family {
      for other in family { @all[id].matches.push_unique(other) }
    }
  }
}

fn Phrases.add_runs(edit self, at: Size) {
  singles = copy @singles[at]
  for start in 0..singles.size {
    var id = singles[start]
    for last in start + 1..singles.size {
      step = (id, singles[last])
      id = @longer.get(step) else @add_phrase(last - start + 1)
      @longer[step] = id
      @all[id].places.push(Place { at, start })
    }
  }
}

// A phrase is added after its prefix, so the prefix's matches are known by the time they're needed.
fn Phrases.match_runs(edit self) {
  for (prefix, last), id in @longer {
    var matches = List<PhraseId>()
    for other_prefix in @all[prefix].matches {
      for other_last in @all[last].matches {
        if @longer.get((other_prefix, other_last)) is some(other) { matches.push(other) }
      }
    }

    @all[id].matches = matches
  }
}

// The phrase that the parts `start..end` of an entry make.
pub fn Phrases.id(self, at: Size, start: Size, end: Size) -> PhraseId {
  singles = @singles[at]
  var id = singles[start]
  for single in singles[start + 1..end] { id = @longer[(id, single)] }
  id
}

// Every place that has this phrase or one that matches it.
pub fn Phrases.matching_places(self, id: PhraseId) -> List<Place> {
  @all[id].matches.flat_map(other => @all[other].places)
}

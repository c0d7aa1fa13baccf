// The words whose last change was taken back, because its save failed or may have.
import ./lexicon { Decision, Lexicon }

// How many words the report names. The rest are counted.
const named_words = 20

// `entries` has their positions in the lexicon, in the order in which they became unsaved.
// `reason` is that of the latest failure.
pub type Unsaved { pub readonly entries: Set<Size> = Set(), pub readonly reason: Text = "" }

pub fn Unsaved.new() -> Unsaved { Unsaved {} }

// A word that's unsaved already keeps its place. The rest are sorted, since an undo runs backward.
pub fn Unsaved.add(edit self, taken_back: [Decision], reason: Str) {
  claim every at: Size {
    @entries.has(at) == ((old @entries).has(at) or taken_back.any(decision => decision.at == at))
  }

  claim @entries.keys().starts_with((old @entries).keys()) and @reason == reason

  @entries.extend(taken_back.map(decision => decision.at).sorted())
  @reason = reason
}

pub fn Unsaved.remove(edit self, saved: [Decision]) {
  claim every at: Size {
    @entries.has(at) == ((old @entries).has(at) and not saved.any(decision => decision.at == at))
  }

  @entries.remove_all(Set.of(saved.map(decision => decision.at)))
}

// What the screen shows for as long as any word is unsaved.
pub fn Unsaved.warning(self) -> Text? {
  if @entries.is_empty() { return none }
  "Not saved: changes to {@entries.size.with_noun("word", "words")}."
}

// What's printed on quitting: the reason, and then a line for each word.
pub fn Unsaved.report(self, lexicon: Lexicon) -> Text? {
  if @entries.is_empty() { return none }
  var text = copy @reason
  for at in @entries.keys().first_items(named_words) {
    text.add("\n{lexicon.entries[at].word.spelling}")
  }

  if @entries.size > named_words { text.add("\nand {@entries.size - named_words} more") }
  text
}

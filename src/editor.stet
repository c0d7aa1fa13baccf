// The word that's open for editing. Nothing here is kept unless it's approved.
import ./drafts { Draft }
import ./lexicon { Entry }

pub type Editor {
  pub readonly at: Size,  // the entry's position in the lexicon
  pub readonly draft: Draft,
  pub readonly gap: Size,  // the cursor, which is before the part with this index
  last_gap: Size,
}

pub fn Editor.new(at: Size, entry: Entry) -> Editor {
  draft = if entry.approval is some(approval) {
    Draft.of(approval.tree)
  } else {
    Draft.flat(entry.word.parts)
  }

  Editor { at, draft, gap: 1, last_gap: entry.word.parts.size - 1 }
}

pub fn Editor.move_cursor(edit self, by: Int) {
  if 1 <= @gap + by <= @last_gap { @gap += by }
}

pub fn Editor.toggle(edit self, gap: Size) {
  if not (1 <= gap <= @last_gap) { return }
  @gap = gap
  @draft.toggle(gap)
}

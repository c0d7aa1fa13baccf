// The page of keys.
import extra/term_ui as ui
import extra/tui { Style }

const list_keys = [
  ("↑ ↓  ← →", "Choose a word, and a queue"),
  ("Enter", "Open the word, to nest it or pick a proposal"),
  ("a", "Approve the leading proposal, if one leads"),
  ("A", "Approve all remaining words of one or two parts"),
  ("b", "Open a sheet of the clear words, to approve them"),
  ("c", "Open a sheet that carries this word's correction"),
  ("w", "Withdraw the word's approval"),
  ("o", "Go to an entry that contradicts this one"),
  ("i", "Mark this entry as meant to differ, or unmark it"),
  ("u", "Undo the last change to the approvals"),
  ("/", "Find words in this queue"),
  ("e", "Export the bracketed list"),
  ("q", "Quit. Each approval is saved as it's made"),
]

const editor_keys = [
  ("← →  Space", "Choose a gap, and join its neighbors or part them"),
  ("1 to 9", "Join or part at that gap"),
  ("↑ ↓", "Pick a proposal. Those marked = have equal support"),
  ("j k", "Scroll the evidence down and up"),
  ("Enter  Esc", "Approve the grouping, or go back without it"),
]

const sheet_keys = [
  ("↑ ↓  Space", "Choose a row, and tick or untick it"),
  ("a", "Tick all rows, or untick them if all are ticked"),
  ("Enter  Esc", "Approve the ticked rows, or leave with no change"),
]

pub fn show_keys() {
  key_rows("In the list", list_keys)
  key_rows("In an open word", editor_keys)
  key_rows("In a sheet", sheet_keys)
}

// The title is beside its keys, since a window of 24 rows has none to spare.
fn key_rows(title: Str, keys: [(Str, Str)]) {
  ui.row(gap: 1, () => {
    ui.text(title, style: Style { bold: true }, width: :fixed(11))
    ui.column(width: :fill, () => {
      for (key, meaning) in keys { key_row(key, meaning) }
    })
  })
}

fn key_row(key: Str, meaning: Str) {
  ui.row(() => {
    ui.label(key, style: Style { color: :cyan }, width: :fixed(12))
    ui.text(meaning, width: :fill)
  })
}

// What the screen shows of an open sheet, and what its keys do.
import extra/term_ui as ui
import extra/tui { Style }
import ./app { App }
import ./details { muted }
import ./lexicon { Lexicon }
import ./panels
import ./sheets { Row, Sheet }

pub fn show(edit app: App) {
  :checking_sheet(sheet) = edit app.mode else panic("only an open sheet can be checked")
  heading(sheet)
  sheet.selected = ui.list("sheet", sheet.rows.size, sheet.selected, takes_focus: false, index => {
    short_row(sheet.rows[index])
  })

  whole_row(app.dictionary.lexicon, sheet.rows[sheet.selected])
  if ui.is_pressed(:char(' ')) { sheet.toggle_selected() }
  if ui.is_pressed(:char('a')) { sheet.toggle_all() }
  if ui.is_pressed(:enter) { app.approve_sheet() }
}

// The counts come first, since a long title is cut short.
fn heading(sheet: Sheet) {
  counts = "{sheet.rows.size.with_noun("row", "rows")}, {sheet.tick_count()} ticked"
  ui.label(" {counts}. {sheet.title}", style: Style { bold: true })
  if sheet.left_off > 0 {
    ui.label(" {sheet.left_off_note()}", style: Style { color: :yellow })
  }
}

fn short_row(row: Row) {
  ui.row(gap: 1, padding: (1, 0), () => {
    ui.label(if row.is_ticked { "[x]" } else { "[ ]" }, width: :fixed(3))
    ui.label(row.tree.bracketed(), width: :fill)
  })
}

// This takes as many rows as its groupings need, and the list gets the rest.
fn whole_row(lexicon: Lexicon, row: Row) {
  entry = lexicon.entries[row.at]
  panels.padded(entry.word.spelling, height: :fit, () => {
    if entry.bracketed() is some(replaced) { grouping("Has", replaced) }
    grouping("Gets", row.tree.bracketed())
  })
}

fn grouping(caption: Str, bracketed: Str) {
  ui.row(gap: 1, () => {
    ui.label(caption, style: muted, width: :fixed(4))
    ui.text(bracketed, width: :fill)
  })
}

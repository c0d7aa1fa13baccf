// What the screen shows, and what each key does. It all runs again after every key, so the state
// changes only inside a handler.
import extra/term_ui as ui
import extra/tui { Style }
import ./app { App }
import ./diagram
import ./editor { Editor }

const muted = Style { dim: true }

pub fn show(edit app: App) {
  // A notice lasts until the next key.
  ui.intercept_keys(_ => {
    app.notice = none
    false
  })

  if app.editor is none { browse_screen(edit app) } else { edit_screen(edit app) }
  if ui.is_pressed(:char('q')) { ui.quit() }
}

fn browse_screen(edit app: App) {
  ui.panel("Words", () => {
    app.select(ui.list("words", app.lexicon.entries.size, app.selected, row => {
      entry = app.lexicon.entries[row]
      ui.label(entry.bracketed() else entry.word.cut())
    }))
  })

  if ui.is_pressed(:enter) { app.open_editor() }
  footer(app, "↑↓ word  Enter edit  q quit")
}

fn edit_screen(edit app: App) {
  if edit app.editor is some(open) {
    word = app.lexicon.entries[open.at].word
    ui.panel(word.spelling, padding: (1, 0), () => {
      ui.canvas(height: :at_most(word.parts.size), (edit frame) => {
        diagram.draw(edit frame, open.draft, open.gap)
      })

      ui.text(open.draft.bracketed())
    })

    ui.spacer()
    draft_keys(edit open)
  }

  if ui.is_pressed(:enter) { app.approve_draft() }
  if ui.is_pressed(:escape) { app.editor = none }
  footer(app, "←→ gap  Space/1-9 join or part  Enter approve  Esc back")
}

fn draft_keys(edit open: Editor) {
  if ui.is_pressed(:left) { open.move_cursor(-1) }
  if ui.is_pressed(:right) { open.move_cursor(1) }
  if ui.is_pressed(:char(' ')) { open.toggle(open.gap) }
  for index, digit in "123456789".char_list() {
    if ui.is_pressed(:char(digit)) { open.toggle(index + 1) }
  }
}

fn footer(app: App, keys: Str) {
  match app.notice {
    some(:done(message)) => ui.text(message, style: Style { color: :green })
    some(:refused(reason)) => ui.text(reason, style: Style { color: :red, bold: true })
    none => ui.label("")
  }

  ui.label(keys, style: muted)
}

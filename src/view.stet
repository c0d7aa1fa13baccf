// Chooses the screen, and has the footer and the keys that all screens share. A view runs again
// after every key, so the state changes only inside a handler.
import extra/term_ui as ui
import extra/tui { Style }
import ./app { App, Mode }
import ./details { muted }
import ./editor_view
import ./help
import ./list_view
import ./sheet_view

const alarming = Style { color: :red, bold: true }

table hints(mode: Mode) -> Str {
  :browsing          => "↑↓ word  ←→ queue  Enter edit  a approve  e export  ? all keys  q quit"
  :searching         => "Type a part of a word.  Enter keep  Esc clear"
  :editing           => "←→ gap  Space or 1-9 join/part  ↑↓ proposal  Enter approve  Esc back  ? keys"
  :checking_sheet(_) => "↑↓ row  Space tick  a all/none  Enter approve ticked  Esc back  ? keys"
}

pub fn show(edit app: App) {
  ui.intercept_keys(event => {
    app.notice = none  // A notice lasts until the next key.
    if not is_escape(event) { return false }
    go_back(edit app)
    true
  })

  // This gets only the rows that the footer leaves, so a notice is never pushed off the screen.
  ui.with_size((columns, rows) => {
    match app.mode {
      :browsing | :searching => list_view.show(edit app, columns, rows)
      :editing => editor_view.show(edit app, columns, rows)
      :checking_sheet(_) => {
        // Their counts stay in sight, but the queue can't be changed.
        _ = list_view.queue_tabs(app)
        sheet_view.show(edit app)
      }
    }
  })

  footer(app)
  if ui.is_pressed(:char('q')) { ui.quit() }
  if ui.is_pressed(:char('?')) { app.shows_help = true }
  if app.shows_help { help_dialog(edit app) }
}

// Esc and a quick `[` or `O` begin an arrow's code. If no arrow follows, they arrive as an Alt key,
// even with `uses_alt` off. Neither character is a command, so only the Esc has to act.
fn is_escape(event: tui.Event) -> Bool {
  event is :key(:escape, :plain) | :key(:char('[' | 'O'), :alt)
}

// What Esc does, on every screen.
fn go_back(edit app: App) {
  if app.shows_help {
    app.shows_help = false
    return
  }

  if app.mode is :browsing | :searching { app.set_search("") }
  app.browse()
}

fn help_dialog(edit app: App) {
  ui.dialog("help", "Keys (Esc closes)", width: :fixed(80), () => {
    unsaved_warning(app)  // since this page may cover the footer
    help.show_keys()
    if ui.is_pressed(:char('?')) or ui.is_pressed(:char('q')) { app.shows_help = false }
  })
}

fn footer(app: App) {
  match app.notice {
    some(:done(message)) => ui.text(message, style: Style { color: :green })
    some(:unconfirmed_save(warning) | :outdated_export(warning)) => {
      ui.text(warning, style: Style { color: :yellow, bold: true })
    }
    some(:refused(reason)) => ui.text(reason, style: alarming)
    none => if app.unsaved.entries.is_empty() { ui.label("") }
  }

  unsaved_warning(app)
  ui.label(hints(app.mode), style: muted)
}

fn unsaved_warning(app: App) {
  if app.unsaved.warning() is some(warning) { ui.text(warning, style: alarming) }
}

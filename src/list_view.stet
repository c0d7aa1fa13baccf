// What the screen shows of the queues and their words, and what the keys do there.
import extra/term_ui as ui
import ./app { App }
import ./details { muted }
import ./dictionary { Dictionary }
import ./preview
import ./queues { Queue }

pub fn show(edit app: App, columns: Size, rows: Size) {
  app.show_queue(queue_tabs(app))
  if app.mode is :searching { search_input(edit app) } else { browse_keys(edit app) }
  queue_rows(edit app)
  if app.editor is some(open) { preview.show(app.dictionary, open, columns, rows) }
}

// Returns the queue that's chosen.
pub fn queue_tabs(app: App) -> Queue {
  titles = Queue.all.map(queue => "{queue.title} {app.queue_sizes[Int(queue)]}")
  var tab: Size = Int(app.queue)
  ui.tabs("queues", titles.map(title => title[..]), edit tab, takes_focus: false)
  Queue.all[tab]
}

fn search_input(edit app: App) {
  var typed = copy app.search
  ui.row(gap: 1, padding: (1, 0), () => {
    ui.label("Find:")
    if ui.text_input("search", edit typed) { app.browse() }
  })

  app.set_search(typed)
}

fn browse_keys(edit app: App) {
  if app.search.is_empty() { ui.separator() } else { ui.label(" Find: {app.search}  (Esc clears)") }
  if ui.is_pressed(:enter) { app.open_editor() }
  if ui.is_pressed(:char('/')) { app.start_search() }
  if ui.is_pressed(:char('a')) { app.approve_leader() }
  if ui.is_pressed(:char('A')) { app.approve_short_words() }
  if ui.is_pressed(:char('b')) { app.open_clear_words() }
  if ui.is_pressed(:char('c')) { app.open_correction() }
  if ui.is_pressed(:char('w')) { app.withdraw() }
  if ui.is_pressed(:char('i')) { app.toggle_intended() }
  if ui.is_pressed(:char('u')) { app.undo() }
  if ui.is_pressed(:char('e')) { app.export_list() }
  if ui.is_pressed(:char('o')) { app.go_to_opponent() }
}

fn queue_rows(edit app: App) {
  if app.rows.is_empty() {
    reason = if app.search.is_empty() {
      app.queue.when_empty
    } else {
      "No word in this queue matches."
    }

    ui.label(" {reason}", style: muted)
    return ui.spacer()
  }

  app.select(ui.list("words", app.rows.size, app.selected, takes_focus: false, row => {
    word_row(app.dictionary, app.rows[row])
  }))
}

fn word_row(dictionary: Dictionary, at: Size) {
  entry = dictionary.lexicon.entries[at]
  standing = dictionary.standings[at]
  ui.row(gap: 1, padding: (1, 0), () => {
    ui.label(standing.name, style: details.standing_style(standing), width: :fixed(9))
    ui.label(entry.bracketed() else entry.word.cut(), width: :fill)
  })
}

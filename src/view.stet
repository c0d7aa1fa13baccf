// What the screen shows, and what each key does. It all runs again after every key, so the state
// changes only inside a handler.
import extra/term_ui as ui
import extra/tui { Style }
import ./app { App, Mode }
import ./details { muted }
import ./dictionary { Dictionary }
import ./editor { Editor }
import ./editor_view
import ./help
import ./panels { border }
import ./queues { Queue }
import ./ranking { Proposal }
import ./sheet_view

// How many proposals are shown below the list of words.
const previewed_proposals = 3

// The preview gets this share of the rows, unless a tie needs more.
const preview_percent = 55

// It always leaves these, for the tabs, the line below them and the selected word.
const rows_above_preview = 3

const base_words_rows = 1

const alarming = Style { color: :red, bold: true }

table hints(mode: Mode) -> Str {
  :browsing       => "↑↓ word  ←→ queue  Enter edit  a approve  e export  ? all keys  q quit"
  :searching      => "Type a part of a word.  Enter keep  Esc clear"
  :editing        => "←→ gap  Space or 1-9 join/part  ↑↓ proposal  Enter approve  Esc back  ? keys"
  :checking_sheet => "↑↓ row  Space tick  a all/none  Enter approve ticked  Esc back  ? keys"
}

pub fn show(edit app: App) {
  ui.intercept_keys(event => {
    app.notice = none  // A notice lasts until the next key.
    if not is_escape(event) { return false }
    go_back(edit app)
    true
  })

  // This gets only the rows that the footer leaves, so a notice is never pushed off the screen.
  ui.with_size((columns, rows) => {
    match app.mode {
      :browsing | :searching => browse_screen(edit app, columns, rows)
      :editing => editor_view.show(edit app, columns, rows)
      :checking_sheet => {
        _ = queue_tabs(app)  // Their counts stay in sight, but the queue can't be changed.
        sheet_view.show(edit app)
      }
    }
  })

  footer(app)
  if ui.is_pressed(:char('q')) { ui.quit() }
  if ui.is_pressed(:char('?')) { app.shows_help = true }
  if app.shows_help { help_dialog(edit app) }
}

// Esc and a quick `[` or `O` begin an arrow's code. If no arrow follows, they arrive as an Alt key,
// even with `uses_alt` off. Neither character is a command, so only the Esc has to act.
fn is_escape(event: tui.Event) -> Bool {
  event is :key(:escape, :plain) | :key(:char('[' | 'O'), :alt)
}

// What Esc does, on every screen.
fn go_back(edit app: App) {
  if app.shows_help {
    app.shows_help = false
    return
  }

  if app.mode is :browsing | :searching { app.set_search("") }
  app.browse()
}

fn help_dialog(edit app: App) {
  ui.dialog("help", "Keys (Esc closes)", width: :fixed(80), () => {
    unsaved_warning(app)  // since this page may cover the footer
    help.show_keys()
    if ui.is_pressed(:char('?')) or ui.is_pressed(:char('q')) { app.shows_help = false }
  })
}

fn browse_screen(edit app: App, columns: Size, rows: Size) {
  app.show_queue(queue_tabs(app))
  if app.mode is :searching { search_input(edit app) } else { browse_keys(edit app) }
  queue_rows(edit app)
  if app.editor is some(open) {
    preview(app.dictionary, open, preview_height(app.dictionary, open, columns, rows))
  }
}

// Returns the queue that's chosen.
fn queue_tabs(app: App) -> Queue {
  titles = Queue.all.map(queue => "{queue.title} {app.queue_sizes[Int(queue)]}")
  var tab: Size = Int(app.queue)
  ui.tabs("queues", titles.map(title => title[..]), edit tab, takes_focus: false)
  Queue.all[tab]
}

fn search_input(edit app: App) {
  var typed = copy app.search
  ui.row(gap: 1, padding: (1, 0), () => {
    ui.label("Find:")
    if ui.text_input("search", edit typed) { app.browse() }
  })

  app.set_search(typed)
}

fn browse_keys(edit app: App) {
  if app.search.is_empty() { ui.separator() } else { ui.label(" Find: {app.search}  (Esc clears)") }
  if ui.is_pressed(:enter) { app.open_editor() }
  if ui.is_pressed(:char('/')) { app.start_search() }
  if ui.is_pressed(:char('a')) { app.approve_leader() }
  if ui.is_pressed(:char('A')) { app.approve_short_words() }
  if ui.is_pressed(:char('b')) { app.open_clear_words() }
  if ui.is_pressed(:char('c')) { app.open_correction() }
  if ui.is_pressed(:char('w')) { app.withdraw() }
  if ui.is_pressed(:char('i')) { app.toggle_intended() }
  if ui.is_pressed(:char('u')) { app.undo() }
  if ui.is_pressed(:char('e')) { app.export_list() }
  if ui.is_pressed(:char('o')) { app.go_to_opponent() }
}

fn queue_rows(edit app: App) {
  if app.rows.is_empty() {
    reason = if app.search.is_empty() {
      app.queue.when_empty
    } else {
      "No word in this queue matches."
    }

    ui.label(" {reason}", style: muted)
    return ui.spacer()
  }

  app.select(ui.list("words", app.rows.size, app.selected, takes_focus: false, row => {
    word_row(app.dictionary, app.rows[row])
  }))
}

fn word_row(dictionary: Dictionary, at: Size) {
  entry = dictionary.lexicon.entries[at]
  standing = dictionary.standings[at]
  ui.row(gap: 1, padding: (1, 0), () => {
    ui.label(standing.name, style: details.standing_style(standing), width: :fixed(9))
    ui.label(entry.bracketed() else entry.word.cut(), width: :fill)
  })
}

fn preview_height(dictionary: Dictionary, open: Editor, columns: Size, rows: Size) -> ui.Length {
  usual: ui.Length = :percent(preview_percent)
  if dictionary.lexicon.entries[open.at].approval is not none { return usual }

  sides = details.tie_height(open.proposals, panels.inner_width(columns)) else return usual
  needed = min(border + base_words_rows + sides, rows - rows_above_preview)
  if needed > rows * preview_percent / 100 { :fixed(needed) } else { usual }
}

fn preview(dictionary: Dictionary, open: Editor, height: ui.Length) {
  entry = dictionary.lexicon.entries[open.at]
  panels.padded(entry.word.spelling, height, () => {
    details.base_words(dictionary, open.at)
    if entry.approval is some(approval) {
      details.ranked_row("✓", approval.tree.bracketed(), dictionary.standings[open.at].name)
      in_spare_rows(() => details.evidence_rows(dictionary, open.at, approval.tree.pairs()))
    } else {
      if dictionary.is_clear(open.at) {
        ui.label(
          "This word is clear: all of its evidence is for one grouping.",
          style: details.standing_style(:proposed),
        )
      }

      preview_proposals(dictionary, open)
    }
  })
}

// When a column overflows, all that wraps in it is cut short. This keeps its other children whole.
fn in_spare_rows(children: fn()) { ui.column(height: :fill, children) }

// The best two come first for room, since they may be the two sides of a tie.
fn preview_proposals(dictionary: Dictionary, open: Editor) {
  shown = open.proposals.first_items(previewed_proposals)
  for index in 0..min(shown.size, 2) { details.proposal_row(open.proposals, index) }
  in_spare_rows(() => {
    for index in 2..shown.size { details.proposal_row(open.proposals, index) }
    if shown.size < open.proposals.size { details.ranked_row("…", "", "Enter lists the rest.") }
    best_evidence(dictionary, open.at, shown)
  })
}

// In a tie, this gives the evidence for each side.
fn best_evidence(dictionary: Dictionary, at: Size, shown: [Proposal]) {
  best = shown.filter(proposal => proposal.support == shown[0].support)
  if best.size > 1 {
    ui.label(
      "The best groupings have equal support, so none is chosen.",
      style: details.standing_style(:tied),
    )
  }

  pairs = Set.of(best.flat_map(proposal => proposal.tree.pairs()))
  details.evidence_rows(dictionary, at, pairs.keys())
}

fn footer(app: App) {
  match app.notice {
    some(:done(message)) => ui.text(message, style: Style { color: :green })
    some(:unconfirmed(warning)) => ui.text(warning, style: Style { color: :yellow, bold: true })
    some(:refused(reason)) => ui.text(reason, style: alarming)
    none => if app.unsaved.entries.is_empty() { ui.label("") }
  }

  unsaved_warning(app)
  ui.label(hints(app.mode), style: muted)
}

fn unsaved_warning(app: App) {
  if app.unsaved.warning() is some(warning) { ui.text(warning, style: alarming) }
}

// What the screen shows of an open word, and what its keys do.
import extra/term_ui as ui
import ./app { App }
import ./details
import ./diagram
import ./dictionary { Dictionary }
import ./editor { Editor }
import ./evidence_panel
import ./panels { border }

// A deeper diagram is cut off, to leave room for the proposals, which show the whole grouping.
const max_diagram_rows = 7

// An open word's evidence gets a quarter of the rows if it needs them, or this many if that's more.
const usual_evidence_rows = 5

const scroll_bar_columns = 1

const by_hand_remark = "by hand"

// The rows inside the diagram's panel and the evidence's. The proposals fill the rest.
data Layout { diagram_rows: Size, has_diagram_border: Bool, evidence_rows: Size }

pub fn show(edit app: App, columns: Size, rows: Size) {
  edit open = app.editor else panic("only a selected word can be edited")
  word = app.dictionary.lexicon.entries[open.at].word
  layout = share_rows(rows, least_list_height(open, columns), word.parts.size)
  if layout.has_diagram_border {
    panels.padded(word.spelling, () => draft_diagram(open, layout.diagram_rows))
  } else {
    panels.unframed(() => draft_diagram(open, layout.diagram_rows))
  }

  // Without its border the diagram has no title, so the proposals name the word.
  after_title = if layout.has_diagram_border { "" } else { " for {word.spelling}" }
  proposal_list(app.dictionary, edit open, after_title)
  evidence_panel.show(app.dictionary, edit open, columns, layout.evidence_rows)
  draft_keys(edit open)
  if ui.is_pressed(:enter) { app.approve_draft() }
}

// The proposals get their `list_rows` first. As the window gets shorter, these give way in turn:
// 1. the evidence, down to one row
// 2. the diagram's border
// 3. the diagram, down to its row of parts
fn share_rows(rows: Size, list_rows: Int, part_count: Size) -> Layout {
  spare_rows = rows - list_rows - 2 * border  // The proposals and the evidence keep their borders.
  full_diagram = min(part_count, (rows / 3).clamp(1, max_diagram_rows))
  diagram_room = spare_rows - 1
  diagram_rows = diagram_room.clamp(1, full_diagram)
  has_diagram_border = full_diagram + border <= diagram_room

  evidence_room = spare_rows - diagram_rows - if has_diagram_border { border } else { 0 }
  evidence_rows = evidence_room.clamp(1, max(rows / 4, usual_evidence_rows))
  Layout { diagram_rows, has_diagram_border, evidence_rows }
}

// One row for the selection, or in a tie, enough for the draft by hand and both sides.
fn least_list_height(open: Editor, columns: Size) -> Int {
  width = columns - border - scroll_bar_columns
  sides = details.tie_height(open.proposals, width) else return 1
  details.ranked_height(open.by_hand.bracketed(), by_hand_remark, width) + sides
}

fn draft_diagram(open: Editor, rows: Size) {
  ui.canvas(height: :fixed(rows), (edit frame) => diagram.draw(edit frame, open.draft(), open.gap))
}

fn proposal_list(dictionary: Dictionary, edit open: Editor, after_title: Str) {
  title = if open.may_have_more() { "Proposals" } else { "Proposals ({open.proposals.size})" }
  ui.panel(title + after_title, () => {
    row = ui.list("proposals", open.proposals.size + 1, open.row, row => {
      if row == 0 {
        details.ranked_row("", open.by_hand.bracketed(), by_hand_remark)
      } else {
        details.proposal_row(open.proposals, row - 1)
      }
    })

    open.select(row, dictionary)
  })
}

fn draft_keys(edit open: Editor) {
  if ui.is_pressed(:left) { open.move_cursor(-1) }
  if ui.is_pressed(:right) { open.move_cursor(1) }
  if ui.is_pressed(:char(' ')) { open.toggle(open.gap) }
  for index, digit in "123456789".char_list() {
    if ui.is_pressed(:char(digit)) { open.toggle(index + 1) }
  }
}

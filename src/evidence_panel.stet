// The evidence for an open word's draft, which scrolls. It has keys of its own, since a widget that
// scrolls would need the arrows or Page Down, and those pick a proposal.
import extra/term_ui as ui
import extra/tui { Run }
import ./details { muted }
import ./dictionary { Dictionary }
import ./editor { Editor }
import ./panels

// `columns` is the panel's whole width, and `max_rows` is how much evidence it shows at once.
pub fn show(dictionary: Dictionary, edit open: Editor, columns: Size, max_rows: Size) {
  // Reading the evidence never changes what Enter would approve, or moves the cursor.
  claim open.draft() == (old open).draft() and open.at == (old open).at
  claim open.row == (old open).row and open.gap == (old open).gap

  width = max(panels.inner_width(columns), 1)
  rows = lines(dictionary, open).flat_map(line => tui.wrap(line, width))
  hidden = max(rows.size - max_rows, 0)
  above = min(open.evidence_top, hidden)  // The window may have grown since it was scrolled.
  below = hidden - above
  panels.padded(title(above, below), height: :at_most(max_rows + panels.border), () => {
    for row in rows[above..rows.size - below] { show_row(row) }
  })

  if below > 0 and ui.is_pressed(:char('j')) { open.scroll_evidence(above + 1) }
  if above > 0 and ui.is_pressed(:char('k')) { open.scroll_evidence(above - 1) }
}

fn lines(dictionary: Dictionary, open: Editor) -> List<List<Run>> {
  draft = open.draft()
  if draft.pairs().is_empty() and draft.finished() is none {
    return [
      [Run { text: "Join two parts, or pick a proposal, to see its evidence.", style: muted }],
    ]
  }

  details.evidence_lines(dictionary, open.at, draft.pairs())
}

fn title(above: Size, below: Size) -> Text {
  var hints = List<Text>()
  if above > 0 {
    hints.push("{above.with_noun("more row", "more rows")} above (press k)")
  }

  if below > 0 {
    hints.push("{below.with_noun("more row", "more rows")} below (press j)")
  }

  if hints.is_empty() { "Evidence" } else { "Evidence: {hints.join(", ")}" }
}

// A space that's left at the end of a full row would get it cut short, with an ellipsis.
fn show_row(take row: List<Run>) {
  tui.trim_row_end(edit row)
  ui.styled_text(row, wraps: false)
}

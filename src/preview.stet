// The panel below the list, which describes the selected word.
import extra/term_ui as ui
import ./details
import ./dictionary { Dictionary }
import ./editor { Editor }
import ./panels { border }
import ./ranking { Proposal }

// How many proposals are shown below the list of words.
const previewed_proposals = 3

// The preview gets this share of the rows, unless a tie needs more.
const preview_percent = 55

// It always leaves these, for the tabs, the line below them and the selected word.
const rows_above_preview = 3

const base_words_rows = 1

// `columns` and `rows` are what it shares with the list.
pub fn show(dictionary: Dictionary, open: Editor, columns: Size, rows: Size) {
  entry = dictionary.lexicon.entries[open.at]
  panels.padded(entry.word.spelling, height(dictionary, open, columns, rows), () => {
    details.base_words(dictionary, open.at)
    if entry.approval is some(approval) {
      details.ranked_row("✓", approval.tree.bracketed(), dictionary.standings[open.at].name)
      in_spare_rows(() => details.evidence_rows(dictionary, open.at, approval.tree.pairs()))
    } else {
      if dictionary.is_clear(open.at) {
        ui.label(
          "This word is clear: all of its evidence is for one grouping.",
          style: details.standing_style(:proposed),
        )
      }

      best_proposals(dictionary, open)
    }
  })
}

fn height(dictionary: Dictionary, open: Editor, columns: Size, rows: Size) -> ui.Length {
  usual: ui.Length = :percent(preview_percent)
  if dictionary.lexicon.entries[open.at].approval is not none { return usual }

  sides = details.tie_height(open.proposals, panels.inner_width(columns)) else return usual
  needed = min(border + base_words_rows + sides, rows - rows_above_preview)
  if needed > rows * preview_percent / 100 { :fixed(needed) } else { usual }
}

// When a column overflows, all that wraps in it is cut short. This keeps its other children whole.
fn in_spare_rows(children: fn()) { ui.column(height: :fill, children) }

// The best two come first for room, since they may be the two sides of a tie.
fn best_proposals(dictionary: Dictionary, open: Editor) {
  shown = open.proposals.first_items(previewed_proposals)
  for index in 0..min(shown.size, 2) { details.proposal_row(open.proposals, index) }
  in_spare_rows(() => {
    for index in 2..shown.size { details.proposal_row(open.proposals, index) }
    if shown.size < open.proposals.size { details.ranked_row("…", "", "Enter lists the rest.") }
    best_evidence(dictionary, open.at, shown)
  })
}

// In a tie, this gives the evidence for each side.
fn best_evidence(dictionary: Dictionary, at: Size, shown: [Proposal]) {
  best = shown.filter(proposal => proposal.support == shown[0].support)
  if best.size > 1 {
    ui.label(
      "The best groupings have equal support, so none is chosen.",
      style: details.standing_style(:tied),
    )
  }

  pairs = Set.of(best.flat_map(proposal => proposal.tree.pairs()))
  details.evidence_rows(dictionary, at, pairs.keys())
}

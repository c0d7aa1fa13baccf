// The parts of the screen that describe one word: its base words, its proposals and its evidence.
import extra/term_ui as ui
import extra/tui { Run, Style }
import ./dictionary { Dictionary, Standing }
import ./drafts { Draft }
import ./ranking { Proposal }
import ./support
import ./trees { Pair }

pub const muted = Style { dim: true }

// How many witnesses are named. The rest are counted.
const named_witnesses = 3

pub table standing_style(standing: Standing) -> Style {
  :open     => muted
  :tied     => Style { color: :yellow }
  :proposed => Style { color: :cyan }
  :approved => Style { color: :green }
}

pub fn base_words(dictionary: Dictionary, at: Size) {
  bases = dictionary.lexicon.entries[at].word.parts.map(part => {
    known = dictionary.known_forms.bases(part)
    if known.is_empty() { part } else { known.join("/") }
  })

  ui.label("Base words: {bases.join(" + ")}", style: muted)
}

// Proposals with equal support share a rank, which is marked with "=".
fn rank_label(proposals: [Proposal], index: Size) -> Text {
  own = proposals[index].support
  first = proposals.partition_point(other => other.support > own)
  is_shared = proposals.get(first + 1) is some(next) and next.support == own
  "{if is_shared { "=" } else { "" }}{first + 1}"
}

pub fn proposal_row(proposals: [Proposal], index: Size) {
  proposal = proposals[index]
  ranked_row(
    rank_label(proposals, index),
    proposal.tree.bracketed(),
    support.describe(proposal.support),
  )
}

// The grouping wraps, since two long ones may differ only at their ends.
pub fn ranked_row(rank: Str, grouping: Str, remark: Str) {
  ui.row(gap: 1, () => {
    ui.label(rank, align: :right, width: :fixed(4))
    ui.styled_text([Run { text: grouping }, Run { text: "  {remark}", style: muted }], width: :fill)
  })
}

// Says who votes for and against each pair of the draft, from the longest down.
pub fn evidence_rows(dictionary: Dictionary, at: Size, draft: Draft) {
  var has_any = false
  for pair in draft.pairs().sorted_by(pair => pair.start - pair.end) {
    witnesses = dictionary.evidence.witnesses(at, pair)
    evidence_row(
      dictionary,
      at,
      pair,
      Run { text: "as in", style: Style { color: :green } },
      witnesses.agreeing,
    )
    evidence_row(
      dictionary,
      at,
      pair,
      Run { text: "but not in", style: Style { color: :red } },
      witnesses.differing,
    )
    if not witnesses.agreeing.is_empty() or not witnesses.differing.is_empty() { has_any = true }
  }

  if not has_any {
    ui.label("No other approved word has these groups.", style: muted)
  }
}

fn evidence_row(dictionary: Dictionary, at: Size, pair: Pair, verdict: Run, witnesses: [Size]) {
  if witnesses.is_empty() { return }
  entries = dictionary.lexicon.entries
  parts = entries[at].word.parts
  halves = "{parts[pair.start..pair.split].join("")}|{parts[pair.split..pair.end].join("")}"
  names = witnesses.first_items(named_witnesses).filter_map(other => entries[other].bracketed())
  rest = if witnesses.size > names.size { " and {witnesses.size - names.size} more" } else { "" }
  ui.styled_text([Run { text: "{halves} " }, verdict, Run { text: " {names.join(", ")}{rest}" }])
}

// The parts of the screen that describe one word: its base words, its proposals and its evidence.
import extra/term_ui as ui
import extra/tui { Color, Run, Style }
import ./dictionary { Dictionary, Standing }
import ./ranking { Proposal }
import ./support
import ./trees { Pair }
import ./words { Word }

pub const muted = Style { dim: true }

// How many witnesses are named. The rest are counted.
const named_witnesses = 3

// The columns for a rank, before the space that sets it apart from its grouping.
const rank_columns = 4

table Verdict | wording: Str              | color: Color {
  other_cut   | "is cut otherwise in"     | :red
  differing   | "is divided otherwise in" | :red
  agreeing    | "as in"                   | :green
}

data Finding { subject: Text, verdict: Verdict, witnesses: List<Size> }

pub table standing_style(standing: Standing) -> Style {
  :open                  => muted
  :tied                  => Style { color: :yellow }
  :proposed              => Style { color: :cyan }
  :approved or :intended => Style { color: :green }
  :disputed              => Style { color: :red, bold: true }
}

pub fn base_words(dictionary: Dictionary, at: Size) {
  bases = dictionary.lexicon.entries[at].word.parts.map(part => {
    known = dictionary.known_forms.bases(part)
    if known.is_empty() { part } else { known.join("/") }
  })

  ui.label("Base words: {bases.join(" + ")}", style: muted)
}

// Proposals with equal support share a rank, which is marked with "=".
fn rank_label(proposals: [Proposal], index: Size) -> Text {
  own = proposals[index].support
  first = proposals.partition_point(other => other.support > own)
  is_shared = proposals.get(first + 1) is some(next) and next.support == own
  "{if is_shared { "=" } else { "" }}{first + 1}"
}

pub fn proposal_row(proposals: [Proposal], index: Size) {
  proposal = proposals[index]
  ranked_row(
    rank_label(proposals, index),
    proposal.tree.bracketed(),
    support.describe(proposal.support),
  )
}

// The grouping wraps, since two long ones may differ only at their ends.
pub fn ranked_row(rank: Str, grouping: Str, remark: Str) {
  ui.row(gap: 1, () => {
    ui.label(rank, align: :right, width: :fixed(rank_columns))
    ui.styled_text(remarked(grouping, remark), width: :fill)
  })
}

fn remarked(grouping: Str, remark: Str) -> List<Run> {
  [Run { text: grouping }, Run { text: "  {remark}", style: muted }]
}

// The rows that a `ranked_row` of this width takes.
pub fn ranked_height(grouping: Str, remark: Str, columns: Int) -> Size {
  tui.wrap(remarked(grouping, remark), max(columns - rank_columns - 1, 1)).size
}

// The same for the two sides of a tie, or none if the word has a leader.
pub fn tie_height(proposals: [Proposal], columns: Int) -> Int? {
  if ranking.leader(proposals) is not none { return none }
  proposals[..2].sum(
    side => ranked_height(side.tree.bracketed(), support.describe(side.support), columns)
  )
}

pub fn evidence_rows(dictionary: Dictionary, at: Size, pairs: [Pair]) {
  for line in evidence_lines(dictionary, at, pairs) { ui.styled_text(line) }
}

// Says who is against each of the pairs, and then who is for it, from the longest pair down.
pub fn evidence_lines(dictionary: Dictionary, at: Size, pairs: [Pair]) -> List<List<Run>> {
  word = dictionary.lexicon.entries[at].word
  longest_first = pairs.sorted_by(pair => pair.start - pair.end)
  found = longest_first.map(pair => (halves(word, pair), dictionary.evidence.witnesses(at, pair)))
  var rows = [
    Finding { subject: word.cut(), verdict: :other_cut, witnesses: dictionary.other_cuts(at) },
  ].list()
  for (subject, witnesses) in found {
    rows.push(Finding { subject, verdict: :differing, witnesses: witnesses.differing })
  }

  for (subject, witnesses) in found {
    rows.push(Finding { subject, verdict: :agreeing, witnesses: witnesses.agreeing })
  }

  rows.retain(row => not row.witnesses.is_empty())
  if rows.is_empty() {
    return [[Run { text: "No other approved word has these groups.", style: muted }]]
  }

  rows.map(row => finding_line(dictionary, row))
}

// As in "barnabóka|safn".
fn halves(word: Word, pair: Pair) -> Text {
  "{word.parts[pair.start..pair.split].join("")}|{word.parts[pair.split..pair.end].join("")}"
}

fn finding_line(dictionary: Dictionary, finding: Finding) -> List<Run> {
  entries = dictionary.lexicon.entries
  names = finding.witnesses.first_items(named_witnesses).filter_map(at => entries[at].bracketed())
  unnamed = finding.witnesses.size - names.size
  [
    Run { text: finding.subject },
    Run { text: " {finding.verdict.wording} ", style: Style { color: finding.verdict.color } },
    Run { text: names.join(", ") + if unnamed > 0 { " and {unnamed} more" } else { "" } },
  ]
}

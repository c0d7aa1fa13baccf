// A sheet of suggested changes, as it's being checked. Nothing here is kept unless it's approved.
import ./corrections { Correction }
import ./dictionary { Dictionary }
import ./lexicon { Approval, Decision, approval_after }
import ./trees { Tree }

// `tree` is the grouping that the entry at `at` would get.
pub data Row { at: Size, tree: Tree, is_ticked: Bool }

pub type Sheet {
  pub readonly title: Text,
  pub readonly rows: List<Row>,
  pub readonly left_off: Size = 0,  // how many entries a correction couldn't make agree
  pub selected: Size = 0,
}
  // No word has two rows, so none can be both ticked and unticked, or shown with two groupings.
  claim @rows.all_distinct(row => row.at)

  // Ticking changes neither the words nor their groupings.
  claim every method {
    @rows.size == (old @rows).size and every index, row in old @rows {
      @rows[index].at == row.at and @rows[index].tree == row.tree
    }
  }

// Whether an entry has the grouping of its row, if that's ticked, and otherwise what it had.
pub spec fn is_outcome(had: Approval?, at: Int, rows: [Row], has: Approval?) -> Bool {
  (has == had or rows.any(row => row.at == at and row.is_ticked)) and every row in rows {
    if row.at == at and row.is_ticked { has == Approval { tree: row.tree } }
  }
}

// The clear words among these entries, with their leaders.
pub fn Sheet.of_clear_words(dictionary: Dictionary, entries: [Size]) -> Sheet {
  proved require entries.all_distinct(at => at)

  // So approving it can neither settle a tie nor change an approved analysis.
  claim every row in result.rows {
    dictionary.leads(row.at, row.tree) and dictionary.lexicon.entries[row.at].approval is none
  }

  var rows = List<Row>()
  for done, at in entries {
    invariant rows.all_distinct(row => row.at) and every row in rows { entries[..done].has(row.at) }

    if not dictionary.is_clear(at) { continue }
    leader = dictionary.leader(at) else panic("a clear word has a leader")
    rows.push(Row { at, tree: take leader.tree, is_ticked: true })
  }

  Sheet { title: "Clear words", rows }
}

// Those of these entries that contradict the one at `source`, each regrouped to agree with it.
pub fn Sheet.of_correction(dictionary: Dictionary, source: Size, entries: [Size]) -> Sheet {
  proved require entries.all_distinct(at => at)
  claim every row in result.rows {
    not row.is_ticked
      and row.at != source
      and row.at < dictionary.lexicon.entries.size
      and dictionary.lexicon.entries[row.at].must_agree()
  }

  opponents = Set.of(dictionary.opponents(source))
  correction = Correction(dictionary, source)
  var rows = List<Row>()
  for done, at in entries {
    invariant rows.all_distinct(row => row.at) and every row in rows { entries[..done].has(row.at) }

    if opponents.has(at) and correction.regrouped(dictionary, at) is some(tree) {
      rows.push(Row { at, tree, is_ticked: false })
    }
  }

  analysis = dictionary.lexicon.entries[source].bracketed() else panic("its source is approved")
  Sheet { title: "Regrouped to agree with {analysis}", rows, left_off: opponents.size - rows.size }
}

pub fn Sheet.left_off_note(self) -> Text {
  count = @left_off.with_noun("entry is", "entries are")
  "{count} left off, which would still contradict this word."
}

pub fn Sheet.tick_count(self) -> Size { @rows.count(row => row.is_ticked) }

pub fn Sheet.toggle_selected(edit self) {
  edit row = @rows[@selected]
  row.is_ticked = not row.is_ticked
}

// Ticks every row, or unticks them if all are ticked.
pub fn Sheet.toggle_all(edit self) {
  is_ticked = not @rows.all(row => row.is_ticked)
  for edit row in @rows { row.is_ticked = is_ticked }
}

// Approvals for the ticked rows.
pub fn Sheet.decisions(self) -> List<Decision> {
  claim result.is_empty() == not @rows.any(row => row.is_ticked)
  claim every had: Approval?, at: Int {
    is_outcome(had, at, @rows, approval_after(had, at, result))
  }

  var decisions = List<Decision>()
  for row in @rows {
    if row.is_ticked {
      decisions.push(Decision { at: row.at, approval: Approval { tree: row.tree } })
    }
  }

  decisions
}

// Why each saved line is read as one row, with the cells that were written.
part of approvals

spec fn cells_of(entry: Entry) -> [[u8]] {
  approval = entry.approval else return []
  named = [entry.word.spelling.bytes, written(approval.tree)]
  if approval.is_intended { named + ["intended".bytes] } else { named }
}

proof fn letters_fit_a_cell(parts: [Part]) {
  require parts.size > 0
  claim letters(parts).size > 0 and letters(parts).all(byte => byte > ' ')
  claim letters(parts) == parts[0].bytes + letters(parts[1..])

  words.part_has_no_white_space(parts[0])
  if parts.size > 1 { letters_fit_a_cell(parts[1..]) }
}

proof fn brackets_fit_a_cell(tree: Tree) {
  claim rows.is_cell(written(tree)) and is_utf8(written(tree))

  if tree is :part(part) { words.part_has_no_white_space(part) }
  if tree is :pair(left, right) {
    brackets_fit_a_cell(left)
    brackets_fit_a_cell(right)
  }
}

proof fn line_is_a_row(entry: Entry) {
  require entry.approval is not none
  claim not line_of(entry).has('\n')
  claim line_of(entry).parts('\t') == cells_of(entry)
  claim rows.is_row(line_of(entry))

  if entry.approval is some(approval) {
    spelling = entry.word.spelling.bytes
    bracketed = written(approval.tree)
    letters_fit_a_cell(entry.word.parts)
    brackets_fit_a_cell(approval.tree)
    parts_join(spelling, '\t', bracketed)
    parts_join(spelling + ['\t'] + bracketed, '\t', "intended".bytes)
    after = ['\t'] + bracketed + mark_of(approval)
    prove line_of(entry) == spelling + after
    utf8_chars_join(spelling, after)
    prove is_utf8(line_of(entry))
    prove every cell in cells_of(entry) { rows.is_cell(cell) }
  }
}

proof fn grouping_is_visible(tree: Tree) {
  claim is_all_visible(letters(trees.leaves(tree))) and is_all_visible(written(tree))

  if tree is :pair(left, right) {
    grouping_is_visible(left)
    grouping_is_visible(right)
    visible_texts_join(['['] + written(left) + [' '], written(right))
  }
}

proof fn line_is_visible(entry: Entry) {
  claim is_all_visible(line_of(entry))

  if entry.approval is some(approval) {
    spelling = entry.word.spelling.bytes
    grouping_is_visible(approval.tree)
    invisible.ascii_is_visible(mark_of(approval))
    visible_texts_join(spelling, ['\t'])
  }
}

proof fn splits_into_lines(saved: [Entry]) {
  require every entry in saved { entry.approval is not none }
  claim file_text(saved).parts('\n') == saved.map(line_of) + [[]]

  if saved.size > 0 {
    line_is_a_row(saved[0])
    splits_into_lines(saved[1..])
    prove file_text(saved) == line_of(saved[0]) + ['\n'] + file_text(saved[1..])
  }
}

proof fn has_no_byte_order_mark(saved: [Entry]) {
  require every entry in saved { entry.approval is not none }
  claim not file_text(saved).starts_with("\u{feff}".bytes)

  if saved.size > 0 {
    first = saved[0].word.parts[0]
    letters_fit_a_cell(saved[0].word.parts)
    prove file_text(saved) == line_of(saved[0]) + ['\n'] + file_text(saved[1..])
    invisible.has_no_byte_order_mark(first.bytes)
  }
}

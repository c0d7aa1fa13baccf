// Every input is UTF-8 text, with a row on each line and tabs between its cells.
import ./invisible { is_all_visible }

// What's wrong with a row. The reader of a row fails with this, and `each_row` adds the line.
pub data BadRow { reason: Text }
pub data BadLine { number: Int, reason: Text }

// Calls `handle` with the cells of each line that isn't blank.
pub fn each_row(contents: [u8], handle: fn([Str]) fails BadRow) {
  var number = 0
  for line in without_byte_order_mark(contents).split('\n') {
    number += 1
    require_visible(line, number)
    row = cells(line, number) else continue
    handle(row) catch problem { fail BadLine { number, reason: problem.reason } }
  }
}

pub fn without_byte_order_mark(contents: [u8]) -> [u8] {
  contents.strip_prefix("\u{feff}") else contents
}

// This goes for a line that looks blank too. Bytes that aren't UTF-8 are left for `cells` to
// report.
pub fn require_visible(line: [u8], number: Int) {
  claim if is_utf8(line) { succeeds == is_all_visible(line.trim_end()) }

  text = line.utf8() else return
  char = invisible.first_in(text.trim_end()) else return
  code = Int(char).hex(4).upper_ascii()
  fail BadLine { number, reason: "there's an invisible character, U+{code}" }
}

// Whether the text has no tab or line ending, and nothing to trim.
pub spec fn is_cell(text: [u8]) -> Bool {
  text.size > 0 and text[0] > ' ' and text[text.size - 1] > ' ' and text.all(byte => byte >= ' ')
}

// Whether a line is read exactly as it's written.
pub spec fn is_row(line: [u8]) -> Bool {
  is_utf8(line)
    and utf8_chars(line).any(char => not is_blank_char(char))
    and line.size > 0
    and line[line.size - 1] > ' '
    and every cell in line.parts('\t') { is_cell(cell) }
}

// Returns none for a blank line.
pub fn cells(line: [u8], number: Int) -> List<Str>? {
  claim if line.is_empty() { succeeds and result is none }
  claim if is_row(line) {
    succeeds and result is some(found) and found.map(cell => cell.bytes) == line.parts('\t')
  }

  text = line.utf8() else fail BadLine { number, reason: "this isn't UTF-8 text" }
  if text.is_blank() { return none }
  text.trim_end().split('\t').map(cell => cell.trim())
}

// Every input is UTF-8 text, with a row on each line and tabs between its cells.

// What's wrong with a row. The reader of a row fails with this, and `each_row` adds the line.
pub data BadRow { reason: Text }
pub data BadLine { number: Int, reason: Text }

// Calls `handle` with the cells of each line that isn't blank.
pub fn each_row(contents: [u8], handle: fn([Str]) fails BadRow) {
  var number = 0
  for line in (contents.strip_prefix("\u{feff}") else contents).split('\n') {
    number += 1
    text = line.utf8() else fail BadLine { number, reason: "this isn't UTF-8 text" }
    if text.is_blank() { continue }
    handle(text.trim_end().split('\t').map(cell => cell.trim())) catch problem {
      fail BadLine { number, reason: problem.reason }
    }
  }
}

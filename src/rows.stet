// Every input is UTF-8 text, with a row on each line and tabs between its cells.
import ./invisible { is_all_visible }

// What's wrong with a row. The reader of a row fails with this, and `each_row` adds the line.
pub data BadRow { reason: Text }
pub data BadLine { number: Int, reason: Text }

// What to do about a line with an invisible character, even a line that looks blank.
pub type OnInvisible = refuse | allow

// Calls `handle` with the number and the cells of each line that isn't blank. The number lets a
// proof follow the lines, as the one in approvals.stet does.
pub fn each_row(
  contents: [u8],
  on_invisible: OnInvisible = :refuse,
  handle: fn(Int, [Str]) fails BadRow,
) {
  unmarked = contents.strip_prefix("\u{feff}") else contents
  var number = 1
  for line in unmarked.split('\n') {
    invariant 1 <= number <= unmarked.parts('\n').size + 1
      and _rest.remaining() == unmarked.parts('\n')[number - 1..]

    {
      if cells(line, on_invisible) is some(row) { handle(number, row) }
    } catch problem {
      fail BadLine { number, reason: problem.reason }
    }

    number += 1
  }
}

// Whether the text has no tab or line ending, and nothing to trim.
pub spec fn is_cell(text: [u8]) -> Bool {
  text.size > 0 and text[0] > ' ' and text[text.size - 1] > ' ' and text.all(byte => byte >= ' ')
}

// Whether a line is read exactly as it's written.
pub spec fn is_row(line: [u8]) -> Bool {
  is_utf8(line)
    and utf8_chars(line).any(char => not is_blank_char(char))
    and line.size > 0
    and line[line.size - 1] > ' '
    and every cell in line.parts('\t') { is_cell(cell) }
}

// Returns none for a blank line.
fn cells(line: [u8], on_invisible: OnInvisible) -> List<Str>? {
  claim if line.is_empty() { succeeds and result is none }
  claim if is_utf8(line) {
    succeeds == (on_invisible is :allow or is_all_visible(line.trim_end()))
  }

  claim if is_row(line) and succeeds {
    result is some(found) and found.map(cell => cell.bytes) == line.parts('\t')
  }

  text = line.utf8()?.trim_end() else fail BadRow { reason: "this isn't UTF-8 text" }
  if on_invisible is :refuse and invisible.first_in(text) is some(char) {
    fail BadRow { reason: "there's an invisible character, U+{Int(char).hex(4).upper_ascii()}" }
  }

  if text.is_blank() { return none }
  text.split('\t').map(cell => cell.trim())
}

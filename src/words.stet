// Words that are already cut into parts.
import ./invisible

// The characters that are put around and between parts when a word is written with its brackets.
pub fn is_mark(byte: u8) -> Bool { byte is '[' | ']' | ' ' }

// A part holds nothing that the files use to set parts, cells or lines apart, so any part can be
// saved and read back. And all of it can be seen on the screen.
pub type Part = Text
  where not it.is_empty()
    and it.bytes.all(byte => not is_separator(byte))
    and invisible.first_in(it) is none
    and is_safe_to_print(it)

// The end of a line needn't be here, since it's invisible.
fn is_separator(byte: u8) -> Bool { is_mark(byte) or byte is '+' | '\t' }

// Beyond what's invisible, this rules out only the private characters that stand in for bad bytes.
fn is_safe_to_print(text: Str) -> Bool { not text.chars.any(char => char.is_unsafe_to_print()) }

// So neither splitting a text at white space nor trimming it can cut into a part.
pub proof fn part_has_no_white_space(part: Part) {
  claim part.bytes.all(byte => byte > ' ')

  invisible.has_no_control(part.bytes)
}

// What the parts spell when they're read from left to right.
pub spec fn letters(parts: [Part]) -> [u8] { parts.flat_map(part => part.bytes) }

pub type Word { pub readonly spelling: Text, pub readonly parts: List<Part> }
  claim @parts.size >= 1
  claim letters(@parts) == @spelling.bytes
  claim not @spelling.is_blank()  // or its line in a file would be skipped

// Returns none unless the parts spell the word, byte for byte.
pub fn Word.new(spelling: Str, parts: [Part]) -> Word? {
  claim (result is not none) == (parts.size >= 1 and letters(parts) == spelling.bytes)
  claim if result is some(word) { word.spelling == spelling and word.parts == parts }

  if parts.is_empty() or spell(parts) != spelling { return none }

  // The word isn't blank, since it begins with a part, whose characters are all visible.
  prove spelling.bytes == parts[0].bytes + letters(parts[1..])
  Word { spelling, parts }
}

pub fn spell(parts: [Part]) -> Text {
  claim result.bytes == letters(parts)

  var spelling = ""
  for part in parts { spelling.add(part) }
  spelling
}

// Returns none if the text is empty, or has a character that the files use to set parts apart.
pub fn parse_part(text: Str) -> Part? {
  claim every part: Part {
    if part.bytes == text.bytes { result == part }
  }

  Part.of(text)
}

// The parts as a word list has them, such as "barna+bók".
pub spec fn cut_of(word: Word) -> [u8] { word.parts.join("+") }

pub fn Word.cut(self) -> Text {
  claim result.bytes == cut_of(self)

  @parts.join("+")
}

// Words that are already cut into parts.
import ./invisible

// The characters that are put around and between parts when a word is written with its brackets.
pub fn is_mark(byte: u8) -> Bool { byte is '[' | ']' | ' ' }

// A part holds no mark, tab or line ending, so those can always be told from the word's own
// letters, and any part can be saved and read back.
pub type Part = Text
  where not it.is_empty()
    and it.bytes.all(byte => byte > ' ' and not is_mark(byte))
    and not it.contains("\u{feff}")
    and is_plain(it)

// Whether the text has no `+`, and nothing that's invisible or unsafe to print.
fn is_plain(text: Str) -> Bool {
  for char in text.chars {
    if char == '+' or char.is_unsafe_to_print() { return false }
  }

  invisible.first_in(text) is none
}

// What the parts spell when they're read from left to right.
pub spec fn letters(parts: [Part]) -> [u8] { parts.flat_map(part => part.bytes) }

pub type Word { pub readonly spelling: Text, pub readonly parts: List<Part> }
  claim @parts.size >= 1
  claim letters(@parts) == @spelling.bytes
  claim not @spelling.is_blank()

// Returns none unless the parts spell the word, byte for byte. A word that's all invisible
// characters is refused too, since its line in a file could be skipped as a blank one.
pub fn Word.new(spelling: Str, parts: [Part]) -> Word? {
  claim (result is not none)
    == (parts.size >= 1 and letters(parts) == spelling.bytes and not spelling.is_blank())
  claim if result is some(word) { word.spelling == spelling and word.parts == parts }

  if parts.is_empty() or spell(parts) != spelling or spelling.is_blank() { return none }
  Word { spelling, parts }
}

pub fn spell(parts: [Part]) -> Text {
  claim result.bytes == letters(parts)

  var spelling = ""
  for part in parts { spelling.add(part) }
  spelling
}

// Returns none if the text is empty, or has a character that the files use to set parts apart.
pub fn parse_part(text: Str) -> Part? {
  claim every part: Part {
    if part.bytes == text.bytes { result == part }
  }

  Part.of(text)
}

// The parts as a word list has them, such as "barna+bók".
pub spec fn cut_of(word: Word) -> [u8] { word.parts.join("+") }

pub fn Word.cut(self) -> Text {
  claim result.bytes == cut_of(self)

  @parts.join("+")
}

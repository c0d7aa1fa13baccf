// Characters that can't be seen. One of them would keep two forms that look alike from matching,
// and the vote that's lost could settle a tie.
part proofs/invisible

import unicode

// Whether it's drawn as nothing, or as a space without being the ordinary one or a tab.
fn is_invisible(char: Char) -> Bool {
  // These are nearly all of a table's millions, so they aren't looked up.
  if char is ' '..='~' | '\t' | 'À'..='ÿ' { return false }
  unicode.is_default_ignorable(char)
    or char.is_space()
    or unicode.category(char) is :control | :format
    or char is '\u{2800}' | '\u{1d159}'  // the blank Braille pattern, and the null notehead
}

spec fn is_invisible_code(code: Int) -> Bool {
  0 <= code <= 0x10ffff and Char.of(u32(code)) is some(char) and is_invisible(char)
}

pub spec fn is_all_visible(text: [u8]) -> Bool {
  is_utf8(text) and utf8_chars(text).all(code => not is_invisible_code(code))
}

pub fn first_in(text: Str) -> Char? {
  claim (result is none) == is_all_visible(text.bytes)

  for char in text.chars {
    if is_invisible(char) { return char }
  }

  none
}

// What follows from a text's having no invisible character.
part of invisible

pub proof fn visible_texts_join(first: [u8], second: [u8]) {
  require is_all_visible(first), is_all_visible(second)
  claim is_all_visible(first + second)
}

pub proof fn ascii_is_visible(text: [u8]) {
  require text.all(byte => byte is ' '..='~' | '\t')
  claim is_all_visible(text)
}

pub proof fn has_no_control(text: [u8]) {
  require is_all_visible(text)
  claim text.all(byte => byte >= ' ' or byte == '\t')

  prove every at, byte in text { byte >= ' ' or byte == '\t' } by {
    if byte < ' ' and byte != '\t' {
      control_is_invisible(byte)
      utf8_chars_cut(text, at)
      prove utf8_chars(text[at..])[0] == byte
    }
  }
}

proof fn control_is_invisible(code: Int) {
  require 0 <= code < 32, code != 9
  claim is_invisible_code(code) by { cases code }
}

pub proof fn has_no_byte_order_mark(text: [u8]) {
  require is_all_visible(text)
  claim not text.starts_with("\u{feff}".bytes)

  prove is_invisible_code(0xfeff)
}

pub proof fn blank_is_invisible(code: Int) {
  claim if is_blank_char(code) { code == 9 or code == 32 or is_invisible_code(code) }
}

// What follows from a text's having no invisible character.
part of invisible

pub proof fn visible_texts_join(first: [u8], second: [u8]) {
  require is_all_visible(first), is_all_visible(second)
  claim is_all_visible(first + second)
}

pub proof fn ascii_is_visible(text: [u8]) {
  require text.all(byte => byte is ' '..='~' | '\t')
  claim is_all_visible(text)
}

pub proof fn has_no_control(text: [u8]) {
  require is_all_visible(text)
  claim text.all(byte => byte >= ' ' or byte == '\t')
}

pub proof fn has_no_byte_order_mark(text: [u8]) {
  require is_all_visible(text)
  claim not text.starts_with("\u{feff}".bytes)
}

import ./rows { BadLine }

fn cuts(contents: [u8]) -> List<Text> { parse(contents).map(word => word.cut()) }

test "a word is given with its spelling or by its parts alone" {
  list = parse("barnabók\tbarna+bók\nÍslands+saga\nhús\n")
  expect list.map(word => word.spelling) == ["barnabók", "Íslandssaga", "hús"]
  expect list.map(word => word.parts.size) == [2, 2, 1]
}

test "a byte-order mark, CR LF, blank lines and empty cells at the end are ignored" {
  expect cuts("\u{feff}a+b\r\n\r\ncd\tc+d\t\r\n") == ["a+b", "c+d"]
}

test "a repeated word is kept once, unless it's cut in another way" {
  expect cuts("ab+c\nabc\tab+c\na+bc") == ["ab+c", "a+bc"]
}

test "parts that lose an accent or a capital are refused" {
  expect parse("a+b\n\nbarnabók\tbarna+bok") fails BadLine {
    number: 3,
    reason: "the parts spell barnabok, not barnabók",
  }

  expect parse("Ab\ta+b") fails BadLine { number: 1, reason: "the parts spell ab, not Ab" }
}

test "a combining accent is kept as it is, and isn't taken for the composed letter" {
  expect parse("bo\u{301}ka+safn")[0].spelling == "bo\u{301}kasafn"
  expect parse("bókasafn\tbo\u{301}ka+safn") fails BadLine {
    number: 1,
    reason: "bókasafn and its parts encode an accent in different ways",
  }
}

test "a malformed line is refused" {
  line = each("a++b", "+a", "a+", "a b+c", "[a+b]", "a\x1b+b", "a+\u{feff}b", "ab\ta+b\tc", "\ta+b")
  expect parse("x+y\n{line}") fails BadLine { number: 2, .. }
}

test "neither a part nor a whole word may be invisible" {
  expect parse("a+\u{200c}+b") fails BadLine { number: 1, .. }
  expect parse("\u{200b}+\u{200b}") fails BadLine {
    number: 1,
    reason: "there's an invisible character, U+200B",
  }
}

test "a part can't begin or end with a no-break space" {
  expect parse(each("a\u{a0}+b", "a+\u{a0}b")) fails BadLine { number: 1, .. }
}

test "a part can't hold a character that stands in for a bad byte" {
  expect parse("a\u{10fe80}+b") fails BadLine { number: 1, .. }
}

test "Latin-1 is refused" {
  expect parse([98, 0xf3, 107]) fails BadLine { number: 1, reason: "this isn't UTF-8 text" }
}

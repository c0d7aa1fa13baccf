import ./rows { BadLine }

test "a form is found whatever its capitals or its encoding, but not without its accent" {
  known = parse("bóka\tbók\nBóka\tbók\nbóka\tbóka\n", ["Bóka", "boka"])
  expect known.bases("BÓKA") == ["bók", "bóka"] and known.bases("bo\u{301}ka") == ["bók", "bóka"]
  expect known.bases("boka").is_empty()
}

test "a part is its own base word too" {
  expect parse("barna\tbarn", ["barna"]).base_keys("Barna") == Set.of(["barn", "barna"].map(key))
}

test "a malformed line is refused, even if no word needs it" {
  expect parse("a\tb\n" + each("bóka bók", "bóka\t", "\tbók", "a\tb\tc"), []) fails BadLine {
    number: 2,
    ..,
  }
}

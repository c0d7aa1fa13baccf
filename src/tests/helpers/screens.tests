// Reads what the text of a screen says.

// A number of columns or rows, for a generated test.
pub type Cells = Int where 0 <= it <= 90

// Whether all of the text is on the screen, on one row or wrapped over several.
pub fn shows(screen: Str, text: Str) -> Bool {
  screen.replace("│", "").replace("┃", "").words().list().join("").contains(text.replace(" ", ""))
}

// Whether a notice says "Not saved", apart from the count of unsaved words.
pub fn says_not_saved(screen: Str) -> Bool {
  screen.replace("Not saved: changes to", "").contains("Not saved")
}

// The count of unsaved words that's on the screen, or 0 if there's none.
pub fn unsaved_count(screen: Str) -> Int {
  rest = screen.cut_text("Not saved: changes to ").1 else return 0
  count = rest.cut(' ').0.to_int() else panic("the warning has no count")
  expect count > 0 and rest.starts_with(if count == 1 { "1 word." } else { "{count} words." })
  count
}

// The draft by hand, as an open word's screen shows it.
pub fn by_hand_on(screen: Str) -> Text? {
  line = try screen.lines().first_where(line => line.contains("  by hand"))
  line.cut_text("  by hand").0.replace("│", "").trim()
}

// The title of an open word's evidence, and the rows below it.
pub fn evidence_on(screen: Str) -> (Text, List<Text>) {
  panel = screen.cut_text("╭ Evidence").1 else panic("no evidence is shown")
  lines = panel.cut_text("\n╰").0.lines()
  (copy lines[0], lines[1..].map(line => line.replace("│", "")))
}

// The evidence in the preview, and scrolling through it in an open word.
import io
import system { FakeDisk }
import ../samples { approving, at_odds, long_word, nested_left, nested_right, sample_forms }
import ./helpers/desks { Desk, saved }
import ./helpers/keys { down, enter, left, right, to_conflicts, up }
import ./helpers/screens { Cells, evidence_on, shows }

with Fs, Disk, FileInfo, FileControl = FakeDisk.new()

test "a leader is shown with its evidence, and one key approves it" {
  var desk = Desk("barna+bóka+safn", approved: "barnabók\t[barna bók]\n")
  screen = desk.press("")
  expect screen.contains("Base words: barna + bók + safn")
  expect screen.contains(" 1 [[barna bóka] safn]  1 vote for 2 parts")
  expect screen.contains(" 2 [barna [bóka safn]]  no votes")
  expect screen.contains("barna|bóka as in [barna bók]")
  _ = desk.press("a")
  expect saved().ends_with("barnabókasafn\t[[barna bóka] safn]\n")
}

test "the preview has each part's base words, and only the first three groupings" {
  var desk = Desk("Reykja+víkur+borgar+barna+bóka+safn", links: sample_forms)
  screen = desk.press("")
  expect screen.contains("Base words: Reykja + vík/víkja + borgar + barn + bók + safn")
  expect screen.count("=1 [") == 3 and screen.contains("Enter lists the rest.")
}

test "a disputed entry shows what contradicts it" {
  var desk = Desk("a+b+c", approved: at_odds)
  screen = desk.press(to_conflicts)
  expect screen.contains("disputed")
    and screen.contains("ab|c is divided otherwise in [x [a [b c]]]")
}

test "every word that's evidence is named or counted" {
  approved = ["", "w", "x", "y", "z"]
    .map(more => if more.is_empty() { "ab\t[a b]\n" } else { "ab{more}\t[[a b] {more}]\n" })
    .join("")
  var desk = Desk("a+b+c", approved)
  screen = desk.press("")
  expect screen.contains("5 votes for 2 parts")
    and screen.contains("a|b as in [a b], [[a b] w], [[a b] x] and 2 more")
}

test "a disputed word's evidence can be read to its end, and Enter then approves what it had" {
  theirs = "[[há skóla] [[bóka safns] vörður]]"
  approved = approving(["[[[há skóla] [bóka safns]] vörður]", "[aðal {theirs}]", "[yfir {theirs}]"])
  var desk = Desk("há+skóla+bóka+safns+vörður", approved)
  _ = desk.press("{to_conflicts}{enter}")
  expect shows(desk.read_evidence(), "bóka|safns as in [aðal {theirs}], [yfir {theirs}]")
  expect desk.press(enter).contains("Approved [[[há skóla] [bóka safns]] vörður].")
  expect saved() == approved
}

test "each of seven lines of evidence can be read, and the next proposal's start from the top" {
  witness = "[[[[[Vaðla heiðar] [vega vinnu]] [[verk færa] geymslu]] skúr] lykill]"
  var desk = Desk("Vaðla+heiðar+vega+vinnu+verk+færa+geymslu+skúr", approving([witness]))
  desk.session.resize(each((80, 24), (200, 70)))
  next_from_top = desk.press("{enter}{down}")
  _ = desk.press(up)
  evidence = desk.read_evidence()
  for pair in [
    "Vaðlaheiðarvegavinnuverkfærageymslu|skúr",
    "Vaðlaheiðarvegavinnu|verkfærageymslu",
    "Vaðlaheiðar|vegavinnu",
    "verkfæra|geymslu",
    "Vaðla|heiðar",
    "vega|vinnu",
    "verk|færa",
  ] {
    expect shows(evidence, "{pair} as in {witness}")
  }

  expect desk.press(down) == next_from_top
}

// As in "a, b, c and 2 more".
fn naming(entries: [Text]) -> Text {
  entries.first_items(3).join(", ")
    + if entries.size > 3 { " and {entries.size - 3} more" } else { "" }
}

type PartCount = Int where 3 <= it <= 13
type WitnessCount = Int where 1 <= it <= 5

table Prefix | text: Str {
  short      | "ó"
  accented   | "o\u{301}"
  wide       | "図書館"
}

test "in any window of 80 by 24 or more, all of the evidence can be read, in its order" (
  part_count: PartCount,
  witnesses: (WitnessCount, WitnessCount),
  prefix: Prefix,
  prefix_length: Cells,
  extra_size: (Cells, Cells)?,
  has_failed_save: Bool,
) {
  set_time_limit(120s)

  // The word is nested to the left. Some longer words agree, some nest it to the right, and one
  // entry has it in one piece.
  parts = long_word.split('+').list().first_items(part_count)
  uncut = parts.join("")
  long_part = prefix.text.repeat(prefix_length)
  agreeing = List.filled_by(witnesses.0, n => "[{long_part}a{n} {nested_left(parts)}]")
  differing = List.filled_by(witnesses.1, n => "[{long_part}d{n} {nested_right(parts)}]")
  var desk =
    Desk(parts.join("+"), approving([nested_left(parts), uncut].list() + agreeing + differing))
  (extra_columns, extra_rows) = extra_size else (0, 0)
  desk.session.resize((80 + extra_columns, 24 + extra_rows))
  _ = desk.press("{to_conflicts}{down}{enter}")
  if has_failed_save {
    io.save("approved.tsv", "")
    _ = desk.press(enter)
  }

  halves = List.filled_by(part_count - 1, n => "{parts[..n + 1].join("")}|{parts[n + 1]}")
  var expected = "{parts.join("+")} is cut otherwise in {uncut}"
  expected.add("{halves[part_count - 2]} is divided otherwise in {naming(differing)}")
  for pair in halves.reversed() { expected.add("{pair} as in {naming(agreeing)}") }
  expect desk.read_evidence().words().list().join("") == expected.replace(" ", "")
}

test "a short window scrolls through the same evidence as a tall one" {
  parts = long_word.split('+').list().first_items(each(4, 8))
  var desk = Desk(parts.join("+"), approving(["[a {nested_left(parts)}]"]))
  _ = desk.press(enter)
  whole = desk.read_evidence()
  desk.session.resize((80, each(13..24)))
  _ = desk.press("{down}{up}")
  expect desk.read_evidence() == whole
}

test "the evidence's title says how much is out of sight, even after a resize" {
  parts = long_word.split('+').list().first_items(8)
  var desk = Desk(parts.join("+"), approving(["[a {nested_left(parts)}]"]))
  desk.session.resize((200, 24))
  for (keys, title) in [
    ("{enter}k", ": 2 more rows below (press j) ─"),
    ("j", ": 1 more row above (press k), 1 more row below (press j) ─"),
    ("jjj", ": 2 more rows above (press k) ─"),
    ("k{right}", ": 1 more row above (press k), 1 more row below (press j) ─"),
  ] {
    expect evidence_on(desk.press(keys)).0.starts_with(title)
  }

  desk.session.resize((200, 70))
  (whole_title, rows) = evidence_on(desk.press(""))
  expect whole_title.starts_with(" ─") and rows.size == 7
}

const editing_keys = ["j", "j", "j", "k", up, down, left, right, " ", "1", "3", "\x1b[6~", "\x1b[H"]

test "scrolling changes only the evidence's position, and a new grouping resets that" (
  choices: [u8; 30],
) {
  parts = long_word.split('+').list().first_items(6)
  approved = approving(["[a {nested_left(parts)}]", "[b {nested_right(parts)}]"])

  // These get the same keys, except that the second never scrolls.
  var reader = Desk(parts.join("+"), approved), other = Desk(parts.join("+"), approved)
  _ = reader.press("{enter}{down}")
  var unscrolled = other.press("{enter}{down}")
  for choice in choices {
    key = editing_keys[Int(choice) % editing_keys.size]
    grouping = reader.app.editor?.draft()
    screen = reader.press(key)
    if key is not "j" | "k" { unscrolled = other.press(key) }
    expect reader.app.editor?.draft() == other.app.editor?.draft()
    expect reader.app.editor?.row == other.app.editor?.row
    expect reader.app.editor?.gap == other.app.editor?.gap
    if reader.app.editor?.draft() != grouping { expect screen == unscrolled }
  }

  // Scrolling back brings the top.
  expect reader.press("k".repeat(choices.size)) == unscrolled
}

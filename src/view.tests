// A Session runs the view with no terminal, and the files are on a fake disk.
import io
import system { FakeDisk }
import ./samples { approving, at_odds, long_word, nested_left, nested_right, two_ways }
import ./tests/desks { Desk, sample_desk, saved, set_disk }
import ./tests/keys { Command, down, enter, escape, keys_for, left, right, to_approved }
import ./tests/keys { to_conflicts, up }
import ./tests/screens { evidence_on, shows, unsaved_count }

with Fs, Disk, FileInfo, FileControl = FakeDisk.new()

test "a word is nested with the arrows and Space, and saved when it's approved" {
  var desk = Desk("aðal+bóka+safn\nbarna+bóka+safn")
  expect desk.press("{enter}{right}{right} ").contains("aðal [bóka safn]") and saved() == ""
  expect desk.press("{left}{left} {enter}").contains("Approved [aðal [bóka safn]].")
  expect saved() == "aðalbókasafn\t[aðal [bóka safn]]\n"
}

test "a digit joins the parts at its gap" {
  var desk = Desk("hús\nbarna+bóka+safn")
  _ = desk.press("{down}{enter}192{enter}")
  expect saved() == "barnabókasafn\t[[barna bóka] safn]\n"
}

test "a draft that isn't finished can't be approved" {
  var desk = Desk("a+b+c")
  expect desk.press("{enter}1{enter}").contains("Join all of the parts") and saved() == ""
  expect not desk.press(right).contains("Join all")
}

test "Esc leaves an approved analysis as it was" {
  var desk = Desk("a+b+c", approved: "abc\t[[a b] c]\n")
  expect desk.press("{to_approved}{enter}121").contains("[a [b c]]")
  expect desk.press(escape).contains("[[a b] c]") and saved() == "abc\t[[a b] c]\n"
}

test "a leader is shown with its evidence, and one key approves it" {
  var desk = Desk("barna+bóka+safn", approved: "barnabók\t[barna bók]\n")
  screen = desk.press("")
  expect screen.contains("Base words: barna + bók + safn")
  expect screen.contains(" 1 [[barna bóka] safn]  1 vote for 2 parts")
  expect screen.contains(" 2 [barna [bóka safn]]  no votes")
  expect screen.contains("barna|bóka as in [barna bók]")
  _ = desk.press("a")
  expect saved().ends_with("barnabókasafn\t[[barna bóka] safn]\n")
}

test "the preview says when a word is clear, and its standing stays proposed" {
  var desk = Desk("barna+bóka+safn\nbarna+bóka+hilla", approved: two_ways)
  expect not desk.press("").contains("is clear")
  screen = desk.press(down)
  expect screen.contains("This word is clear") and screen.contains("proposed  barna+bóka+hilla")
}

test "the approve key leaves an approved word alone, even if another grouping leads" {
  approved = "abc\t[a [b c]]\nab\t[a b]\n"
  var desk = Desk("a+b+c", approved)
  expect desk.press("{to_approved}{down}a").contains("approved already") and saved() == approved
}

test "a disputed entry shows what contradicts it" {
  var desk = Desk("a+b+c", approved: at_odds)
  screen = desk.press(to_conflicts)
  expect screen.contains("disputed")
    and screen.contains("ab|c is divided otherwise in [x [a [b c]]]")
}

test "short words come first, and an approval moves words between the queues" {
  var desk = Desk("a+b+c\na+b\nb+c")
  expect desk.listed() == ["ab", "bc", "abc"]
  screen = desk.press("aa")
  for tab in ["To do 1", "Ties 1", "Conflicts 0", "Approved 2", "All 3"] {
    expect screen.contains(tab)
  }

  expect desk.press(to_conflicts).contains("No approved entries contradict")
}

test "o goes back and forth between contradicting entries, and mending one clears the queue" {
  var desk = Desk("a+b+c", approved: at_odds)
  expect desk.press("{to_approved}o").contains("a|bc is divided otherwise in [[a b] c]")
  expect desk.press("o{enter}121{enter}").contains("Conflicts 0")
  expect saved() == "abc\t[a [b c]]\nxabc\t[x [a [b c]]]\n"
}

test "a search ignores capitals but not accents, and its letters aren't commands" {
  var desk = Desk("Ráð+hús\nrað+hús\naqua+ráð")
  _ = desk.press("/ráð")
  expect desk.listed() == ["Ráðhús", "aquaráð"]
  _ = desk.press(escape)
  _ = desk.press("/aq{enter}")
  expect desk.listed() == ["aquaráð"] and saved() == "" and not desk.session.has_quit()
  _ = desk.press(escape)
  expect desk.listed().size == 3
}

test "A approves the short words and no others, and one undo takes them all back" {
  before = "cd\t[c d]\tintended\n"
  var desk = Desk("a+b+c\na+b\nhús\nc+d", approved: before)
  expect desk.press("A").contains("Approved 2 words")
  expect saved() == before + "ab\t[a b]\nhús\thús\n"
  expect desk.press("u").contains("Undone: Approved 2 words") and saved() == before
  expect desk.press("u").contains("nothing to undo")
}

test "a withdrawn analysis is no longer evidence" {
  var desk = Desk("barna+bóka+safn", approved: two_ways)
  expect desk.press("{to_approved}w").contains("Ties 0") and saved() == "bókasafn\t[bóka safn]\n"
  expect desk.press("u").contains("Ties 1") and saved() == two_ways
}

test "an old cut that's withdrawn isn't work to do, and only undo brings it back" {
  old_cut = "heimsenda\t[heims enda]\n"
  new_cut = "heimsenda\t[heim senda]\n"
  var desk = Desk("heim+senda", approved: old_cut + new_cut)
  screen = desk.press("{to_conflicts}{down}w")
  _ = desk.press("A")
  expect saved() == new_cut
  expect screen.contains("To do 0") and screen.contains("All 1")
  expect desk.press("u").contains("Conflicts 2") and saved() == old_cut + new_cut
}

test "an intended difference leaves the queue, until the mark is taken off" {
  var desk = Desk("a+b+c", approved: at_odds)
  expect desk.press("{to_conflicts}i").contains("Conflicts 0")
  expect saved() == "abc\t[[a b] c]\tintended\nxabc\t[x [a [b c]]]\n"
  expect desk.press("{right}i").contains("Conflicts 2") and saved() == at_odds
}

test "the mark of intent outlasts approving the same grouping, but not another" {
  var desk = Desk("a+b+c", approved: "abc\t[[a b] c]\tintended\n")
  _ = desk.press("{to_approved}{enter}{enter}")
  expect saved() == "abc\t[[a b] c]\tintended\n"
  _ = desk.press("{enter}121{enter}")
  expect saved() == "abc\t[a [b c]]\n"
}

test "the page of keys takes every key until it's closed" {
  var desk = Desk("a+b")
  expect desk.press("?a").contains("Withdraw the word's approval") and saved() == ""
  expect not desk.press(escape).contains("Withdraw")
}

test "the page of keys lists those that scroll, and fits even with a word unsaved" {
  var desk = Desk("a+b")
  set_disk(:full)
  screen = desk.press("a?")
  expect shows(screen, "j k Scroll the evidence") and screen.contains("or go back without it")
}

test "all of the page of keys can be read at 80 by 24, even over a sheet that wasn't saved" {
  var desk = sample_desk()
  set_disk(:full)
  screen = desk.press(each("?", "b{enter}?"))
  for line in [
    "In the list ↑ ↓ ← → Choose a word, and a queue",
    "b Open a sheet of the clear words",
    "c Open a sheet that carries",
    "In a sheet ↑ ↓ Space Choose a row",
    "a Tick all rows",
    "Enter Esc Approve the ticked rows, or leave with no change",
  ] {
    expect shows(screen, line)
  }

  expect not screen.contains("…") and not screen.contains("┃")
  expect unsaved_count(screen) == desk.app.unsaved.entries.size
}

const any_keys = [
  enter,
  enter,
  escape,
  down,
  up,
  left,
  right,
  "\x1b[F",
  " ",
  "1",
  "2",
  "3",
  "\t",
  "\x7f",
  "a",
  "A",
  "w",
  "i",
  "o",
  "e",
  "/",
  "?",
  "j",
  "k",
]

type Cells = Int where 0 <= it <= 90

test "whatever is typed, only the selected word's approval changes, and the file keeps up" (
  choices: [u8; 40],
  size: (Cells, Cells),
) {
  list = "a\na+b\nb+c\na+b+c\nab+c\na+b+c+d\nx+a+b+c"
  var desk = Desk(list, approved: at_odds + two_ways)
  desk.session.resize(size)
  for choice in choices {
    before = copy desk.app.dictionary.lexicon.entries
    selected = desk.app.editor?.at
    _ = desk.press(any_keys[Int(choice) % any_keys.size])
    entries = desk.app.dictionary.lexicon.entries
    for at, entry in before {
      if entry.approval is not none and at != selected { expect entries[at] == entry }
    }

    expect desk.matches_file()
    desk.check_queues()
  }

  // Every change can be undone.
  for _ in choices { desk.app.undo() }
  expect saved() == at_odds + two_ways
}

test "after any command on any word, listed or not, the queues are those of a new start" {
  var desk = Desk("a+b\nab+c\na+b+c", approved: at_odds + two_ways)
  _ = desk.press(right.repeat(4) + down.repeat(each(0..6)) + keys_for(each(Command.all)))
  desk.check_queues()
}

test "with no word selected, no key changes anything" {
  var desk = Desk("a+b", approved: at_odds)
  expect desk.press("/zzz{enter}").contains("No word in this queue matches.")
  _ = desk.press(each("a", "w", "i", "o", enter + enter))
  expect saved() == at_odds and desk.app.mode is :browsing
}

test "every word that's evidence is named or counted" {
  approved = ["", "w", "x", "y", "z"]
    .map(more => if more.is_empty() { "ab\t[a b]\n" } else { "ab{more}\t[[a b] {more}]\n" })
    .join("")
  var desk = Desk("a+b+c", approved)
  screen = desk.press("")
  expect screen.contains("5 votes for 2 parts")
    and screen.contains("a|b as in [a b], [[a b] w], [[a b] x] and 2 more")
}

test "a disputed word's evidence can be read to its end, and Enter then approves what it had" {
  theirs = "[[há skóla] [[bóka safns] vörður]]"
  approved = approving(["[[[há skóla] [bóka safns]] vörður]", "[aðal {theirs}]", "[yfir {theirs}]"])
  var desk = Desk("há+skóla+bóka+safns+vörður", approved)
  _ = desk.press("{to_conflicts}{enter}")
  expect shows(desk.read_evidence(), "bóka|safns as in [aðal {theirs}], [yfir {theirs}]")
  expect desk.press(enter).contains("Approved [[[há skóla] [bóka safns]] vörður].")
  expect saved() == approved
}

test "each of seven lines of evidence can be read, and the next proposal's start from the top" {
  witness = "[[[[[Vaðla heiðar] [vega vinnu]] [[verk færa] geymslu]] skúr] lykill]"
  var desk = Desk("Vaðla+heiðar+vega+vinnu+verk+færa+geymslu+skúr", approving([witness]))
  desk.session.resize(each((80, 24), (200, 70)))
  next_from_top = desk.press("{enter}{down}")
  _ = desk.press(up)
  evidence = desk.read_evidence()
  for pair in [
    "Vaðlaheiðarvegavinnuverkfærageymslu|skúr",
    "Vaðlaheiðarvegavinnu|verkfærageymslu",
    "Vaðlaheiðar|vegavinnu",
    "verkfæra|geymslu",
    "Vaðla|heiðar",
    "vega|vinnu",
    "verk|færa",
  ] {
    expect shows(evidence, "{pair} as in {witness}")
  }

  expect desk.press(down) == next_from_top
}

// As in "a, b, c and 2 more".
fn naming(entries: [Text]) -> Text {
  entries.first_items(3).join(", ")
    + if entries.size > 3 { " and {entries.size - 3} more" } else { "" }
}

type PartCount = Int where 3 <= it <= 13
type WitnessCount = Int where 1 <= it <= 5

table Prefix | text: Str {
  short      | "ó"
  accented   | "o\u{301}"
  wide       | "図書館"
}

test "in any window of 80 by 24 or more, all of the evidence can be read, in its order" (
  part_count: PartCount,
  witnesses: (WitnessCount, WitnessCount),
  prefix: Prefix,
  prefix_length: Cells,
  extra_size: (Cells, Cells)?,
  has_failed_save: Bool,
) {
  set_time_limit(120s)

  // The word is nested to the left. Some longer words agree, some nest it to the right, and one
  // entry has it in one piece.
  parts = long_word.split('+').list().first_items(part_count)
  uncut = parts.join("")
  long_part = prefix.text.repeat(prefix_length)
  agreeing = List.filled_by(witnesses.0, n => "[{long_part}a{n} {nested_left(parts)}]")
  differing = List.filled_by(witnesses.1, n => "[{long_part}d{n} {nested_right(parts)}]")
  var desk =
    Desk(parts.join("+"), approving([nested_left(parts), uncut].list() + agreeing + differing))
  (extra_columns, extra_rows) = extra_size else (0, 0)
  desk.session.resize((80 + extra_columns, 24 + extra_rows))
  _ = desk.press("{to_conflicts}{down}{enter}")
  if has_failed_save {
    io.save("approved.tsv", "")
    _ = desk.press(enter)
  }

  halves = List.filled_by(part_count - 1, n => "{parts[..n + 1].join("")}|{parts[n + 1]}")
  var expected = "{parts.join("+")} is cut otherwise in {uncut}"
  expected.add("{halves[part_count - 2]} is divided otherwise in {naming(differing)}")
  for pair in halves.reversed() { expected.add("{pair} as in {naming(agreeing)}") }
  expect desk.read_evidence().words().list().join("") == expected.replace(" ", "")
}

const editing_keys = ["j", "j", "j", "k", up, down, left, right, " ", "1", "3", "\x1b[6~", "\x1b[H"]

test "a short window scrolls through the same evidence as a tall one" {
  parts = long_word.split('+').list().first_items(each(4, 8))
  var desk = Desk(parts.join("+"), approving(["[a {nested_left(parts)}]"]))
  _ = desk.press(enter)
  whole = desk.read_evidence()
  desk.session.resize((80, each(13..24)))
  _ = desk.press("{down}{up}")
  expect desk.read_evidence() == whole
}

test "the evidence's title says how much is out of sight, even after a resize" {
  parts = long_word.split('+').list().first_items(8)
  var desk = Desk(parts.join("+"), approving(["[a {nested_left(parts)}]"]))
  desk.session.resize((200, 24))
  for (keys, title) in [
    ("{enter}k", ": 2 more rows below (press j) ─"),
    ("j", ": 1 more row above (press k), 1 more row below (press j) ─"),
    ("jjj", ": 2 more rows above (press k) ─"),
    ("k{right}", ": 1 more row above (press k), 1 more row below (press j) ─"),
  ] {
    expect evidence_on(desk.press(keys)).0.starts_with(title)
  }

  desk.session.resize((200, 70))
  (whole_title, rows) = evidence_on(desk.press(""))
  expect whole_title.starts_with(" ─") and rows.size == 7
}

test "scrolling changes only the evidence's position, and a new grouping resets that" (
  choices: [u8; 30],
) {
  parts = long_word.split('+').list().first_items(6)
  approved = approving(["[a {nested_left(parts)}]", "[b {nested_right(parts)}]"])

  // These get the same keys, except that the second never scrolls.
  var reader = Desk(parts.join("+"), approved), other = Desk(parts.join("+"), approved)
  _ = reader.press("{enter}{down}")
  var unscrolled = other.press("{enter}{down}")
  for choice in choices {
    key = editing_keys[Int(choice) % editing_keys.size]
    grouping = reader.app.editor?.draft()
    screen = reader.press(key)
    if key is not "j" | "k" { unscrolled = other.press(key) }
    expect reader.app.editor?.draft() == other.app.editor?.draft()
    expect reader.app.editor?.row == other.app.editor?.row
    expect reader.app.editor?.gap == other.app.editor?.gap
    if reader.app.editor?.draft() != grouping { expect screen == unscrolled }
  }

  // Scrolling back brings the top.
  expect reader.press("k".repeat(choices.size)) == unscrolled
}

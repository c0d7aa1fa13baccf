// Approving a word by hand or by one key, withdrawing it, marking it and undoing.
import system { FakeDisk }
import ../samples { at_odds, two_ways }
import ./helpers/desks { Desk, sample_desk, saved }
import ./helpers/keys { down, enter, escape, left, right, to_approved, to_conflicts, up }
import ./helpers/screens { Cells, by_hand_on }

with Fs, Disk, FileInfo, FileControl = FakeDisk.new()

test "a word is nested with the arrows and Space, and saved when it's approved" {
  var desk = Desk("aðal+bóka+safn\nbarna+bóka+safn")
  expect desk.press("{enter}{right}{right} ").contains("aðal [bóka safn]") and saved() == ""
  expect desk.press("{left}{left} {enter}").contains("Approved [aðal [bóka safn]].")
  expect saved() == "aðalbókasafn\t[aðal [bóka safn]]\n"
}

test "a digit joins the parts at its gap" {
  var desk = Desk("hús\nbarna+bóka+safn")
  _ = desk.press("{down}{enter}192{enter}")
  expect saved() == "barnabókasafn\t[[barna bóka] safn]\n"
}

test "a gap past the ninth has no digit, and is joined at the cursor" {
  var desk = Desk("a+b+c+d+e+f+g+h+i+j+k")
  expect desk.press(enter).lines()[1].replace("│", "").trim().ends_with("i 9 j · k")
  expect by_hand_on(desk.press("9{right}{right} ")) == "a b c d e f g h [[i j] k]"
}

test "a draft that isn't finished can't be approved" {
  var desk = Desk("a+b+c")
  expect desk.press("{enter}1{enter}").contains("Join all of the parts") and saved() == ""
  expect not desk.press(right).contains("Join all")
}

test "Esc leaves an approved analysis as it was" {
  var desk = Desk("a+b+c", approved: "abc\t[[a b] c]\n")
  expect desk.press("{to_approved}{enter}121").contains("[a [b c]]")
  expect desk.press(escape).contains("[[a b] c]") and saved() == "abc\t[[a b] c]\n"
}

test "the approve key leaves an approved word alone, even if another grouping leads" {
  approved = "abc\t[a [b c]]\nab\t[a b]\n"
  var desk = Desk("a+b+c", approved)
  expect desk.press("{to_approved}{down}a").contains("approved already") and saved() == approved
}

test "A approves the short words and no others, and one undo takes them all back" {
  before = "cd\t[c d]\tintended\n"
  var desk = Desk("a+b+c\na+b\nhús\nc+d", approved: before)
  expect desk.press("A").contains("Approved 2 words")
  expect saved() == before + "ab\t[a b]\nhús\thús\n"
  expect desk.press("u").contains("Undone: Approved 2 words") and saved() == before
  expect desk.press("u").contains("nothing to undo")
}

test "a second A finds nothing to approve, and isn't a change for u to undo" {
  var desk = sample_desk()
  expect desk.press("A").contains("No word of one or two parts remains.")
  expect desk.press("u").contains("Undone: Approved 8 words of one or two parts.") and saved() == ""
}

test "a withdrawn analysis is no longer evidence" {
  var desk = Desk("barna+bóka+safn", approved: two_ways)
  expect desk.press("{to_approved}w").contains("Ties 0") and saved() == "bókasafn\t[bóka safn]\n"
  expect desk.press("u").contains("Ties 1") and saved() == two_ways
}

test "an intended difference leaves the queue, until the mark is taken off" {
  var desk = Desk("a+b+c", approved: at_odds)
  expect desk.press("{to_conflicts}i").contains("Conflicts 0")
  expect saved() == "abc\t[[a b] c]\tintended\nxabc\t[x [a [b c]]]\n"
  expect desk.press("{right}i").contains("Conflicts 2") and saved() == at_odds
}

test "the mark of intent outlasts approving the same grouping, but not another" {
  var desk = Desk("a+b+c", approved: "abc\t[[a b] c]\tintended\n")
  _ = desk.press("{to_approved}{enter}{enter}")
  expect saved() == "abc\t[[a b] c]\tintended\n"
  _ = desk.press("{enter}121{enter}")
  expect saved() == "abc\t[a [b c]]\n"
}

const any_keys = [
  enter,
  enter,
  escape,
  down,
  up,
  left,
  right,
  "\x1b[F",
  " ",
  "1",
  "2",
  "3",
  "\t",
  "\x7f",
  "a",
  "A",
  "w",
  "i",
  "o",
  "e",
  "/",
  "?",
  "j",
  "k",
]

test "whatever is typed, only the selected word's approval changes, and the file keeps up" (
  choices: [u8; 40],
  size: (Cells, Cells),
) {
  list = "a\na+b\nb+c\na+b+c\nab+c\na+b+c+d\nx+a+b+c"
  var desk = Desk(list, approved: at_odds + two_ways)
  desk.session.resize(size)
  for choice in choices {
    before = copy desk.app.dictionary.lexicon.entries
    selected = desk.app.editor?.at
    _ = desk.press(any_keys[Int(choice) % any_keys.size])
    entries = desk.app.dictionary.lexicon.entries
    for at, entry in before {
      if entry.approval is not none and at != selected { expect entries[at] == entry }
    }

    expect desk.matches_file()
    desk.check_queues()
  }

  // Every change can be undone.
  for _ in choices { desk.app.undo() }
  expect saved() == at_odds + two_ways
}

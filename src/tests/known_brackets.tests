// A tied word's known brackets, in the export and in the draft that it opens with.
import system { FakeDisk }
import ../samples { approving, sample_forms }
import ./helpers/desks { Desk, has_saved, sample_desk, saved }
import ./helpers/keys { down, enter, escape, right, to_approved }
import ./helpers/screens { by_hand_on, shows }

with Fs, Disk, FileInfo, FileControl = FakeDisk.new()

// The sample, once its short words and its first clear words are approved.
fn settled_desk() -> Desk {
  var desk = sample_desk()
  expect desk.press("b{enter}").contains("Approved 11 words")
  desk
}

test "the sample's tied words are exported with their known brackets, and nothing is approved" {
  var desk = settled_desk()
  before = saved()
  lines = desk.export()
  expect lines.filter(line => line.ends_with("\ttied")) == [
    "Keflavíkurflugvöllur\tKefla víkur [flug völlur]\ttied",
    "hæstaréttarlögmaður\t[hæsta réttar] lög maður\ttied",
  ]

  expect lines.has("sjómannadagur\tsjó manna dagur\topen")
  screen = desk.press(right)
  expect screen.contains("Ties 2") and screen.contains("tied      Kefla+víkur+flug+völlur")
  expect saved() == before and before.lines().size == 19
}

data TiedWord { cut: Text, approved: List<Text>, known: Text }

const tied_words: List<TiedWord> = [
  TiedWord {
    cut: "vara+há+skóla+bóka+safns+vörður",
    approved: ["[[Há skóla] [bóka safn]]"],
    known: "vara [[há skóla] [bóka safns]] vörður",
  },
  TiedWord {
    cut: "Vaðla+heiðar+vega+vinnu+verk+færa+geymslu+skúr",
    approved: ["[vega vinnu]", "[verk færa]"],
    known: "Vaðla heiðar [vega vinnu] [verk færa] geymslu skúr",
  },
  TiedWord {
    cut: "aðal+barna+bóka+safns+vörður",
    approved: ["[barna bók]", "[bóka safn]", "[[bóka safns] fræði]"],
    known: "aðal barna [bóka safns] vörður",
  },
  TiedWord {
    cut: "aðal+barna+bóka+safns+vörður",
    approved: ["[[barna bóka] safn]", "[bóka safn]", "[[bóka safns] fræði]"],
    known: "aðal [[barna bóka] safns] vörður",
  },
  TiedWord {
    cut: "barna+bóka+safns+flug+vo\u{308}llur",
    approved: ["[barna bók]", "[bóka safn]", "[flug völlur]"],
    known: "barna bóka safns [flug vo\u{308}llur]",
  },
]

test "a tied word is exported with its better supported groups, in its own spelling" {
  word = tied_words[each(0..tied_words.size)]
  var desk = Desk(word.cut, approving(word.approved), sample_forms)
  expect desk.export() == ["{word.cut.replace("+", "")}\t{word.known}\ttied"]
}

fn airport_desk() -> Desk {
  Desk("flug+völlur\nKefla+víkur+flug+völlur", approving(["[flug völlur]"]), sample_forms)
}

test "the export's known brackets follow a withdrawal and its undoing" {
  var desk = airport_desk()
  _ = desk.press("{to_approved}w")
  expect desk.export()[1] == "Keflavíkurflugvöllur\tKefla víkur flug völlur\topen"
  _ = desk.press("u")
  expect desk.export()[1] == "Keflavíkurflugvöllur\tKefla víkur [flug völlur]\ttied"
}

test "a tied word opens with its known brackets and their evidence, and Enter waits for the rest" {
  var desk = settled_desk()
  before = saved()
  screen = desk.press("/Kefla{enter}{enter}")
  expect by_hand_on(screen) == "Kefla víkur [flug völlur]"
  expect shows(desk.read_evidence(), "flug|völlur as in [flug völlur]")
  expect desk.press(enter).contains("Join all of the parts") and saved() == before
  _ = desk.press("12{enter}")
  expect has_saved(before + approving(["[[Kefla víkur] [flug völlur]]"]))
}

test "a known bracket can be parted, and is back once the draft is discarded" {
  var desk = settled_desk()
  expect by_hand_on(desk.press("/lögmaður{enter}{enter}1")) == "hæsta réttar lög maður"
  _ = desk.press(escape)
  expect desk.export().has("hæstaréttarlögmaður\t[hæsta réttar] lög maður\ttied")
  expect by_hand_on(desk.press(enter)) == "[hæsta réttar] lög maður"
}

test "a tied word opens as it's exported, and neither a nor Enter approves that" {
  word = tied_words[each(0..tied_words.size)]
  var desk = Desk(word.cut, approving(word.approved), sample_forms)
  expect by_hand_on(desk.press("a{enter}{enter}")) == word.known
  expect saved() == approving(word.approved)
}

test "an open word's known brackets follow a withdrawal and its undoing" {
  var desk = airport_desk()
  screen = desk.press("{to_approved}w{right}{down}{enter}")
  expect by_hand_on(screen) == "Kefla víkur flug völlur"
  _ = desk.press(escape)
  expect by_hand_on(desk.press("u{down}{enter}")) == "Kefla víkur [flug völlur]"
}

test "a proposed word opens on its leader, and its draft by hand is loose" {
  var desk = Desk("a+b+c", approving(["[a b]"]))
  expect by_hand_on(desk.press(enter)) == "a b c"
  expect desk.press(enter).contains("Approved [[a b] c].")
}

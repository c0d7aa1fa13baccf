// Both sides of a tie are shown, and neither is chosen.
import system { FakeDisk }
import ../app
import ../samples { approving, long_word, nested_left, nested_right, sample_forms, two_ways }
import ../trees { Tree }
import ./helpers/desks { Desk, sample_desk, saved, set_disk }
import ./helpers/keys { down, enter, escape, left, to_approved }
import ./helpers/screens { by_hand_on, shows }

with Fs, Disk, FileInfo, FileControl = FakeDisk.new()

test "a tie shows both groupings, and only a choice approves one" {
  var desk = Desk("barna+bóka+safn", approved: two_ways)
  for keys in ["", "a", enter, enter] {
    screen = desk.press(keys)
    expect screen.contains("=1 [[barna bóka] safn]") and screen.contains("=1 [barna [bóka safn]]")
    expect saved() == two_ways
  }

  _ = desk.press("{down}{down}{enter}")
  expect saved() == two_ways + "barnabókasafn\t[barna [bóka safn]]\n"
}

test "every one of 132 tied groupings can be reached" {
  var desk = Desk("a+b+c+d+e+f+g")
  screen = desk.press(enter + down.repeat(132))
  expect screen.contains("Proposals (132)") and screen.contains("=1 [a [b [c [d [e [f g]]]]]]")
}

test "a tie's preview has the evidence for both sides" {
  var desk = Desk("barna+bóka+safn", approved: two_ways)
  screen = desk.press("")
  expect screen.contains("barna|bóka as in [barna bók]")
    and screen.contains("bóka|safn as in [bóka safn]")
  expect desk.press(enter).contains("Join two parts, or pick a proposal")
}

test "a long word's tied groupings are shown to their ends, where they differ" {
  settled = "[[[[[Vaðla heiðar] [vega vinnu]] [[[verk færa] geymslu] skúrs]] [úti dyra]] lykla]"
  var desk =
    Desk(long_word, approved: "Vaðlaheiðarvegavinnuverkfærageymsluskúrsútidyralykla\t{settled}")
  screen = desk.press("")
  expect shows(screen, "=1 [[{settled} kippu] hringur]")
  expect shows(screen, "=1 [{settled} [kippu hringur]]")
}

test "whatever its evidence, the preview has all of a word's best two groupings, or its approval" {
  parts = long_word.split('+').list().first_items(each(4..=13))
  var settled = "{parts[0]}"
  for part in parts[1..parts.size - 2] { settled = "[{settled} {part}]" }
  var desk = Desk(parts.join("+"), approved: "{parts[..parts.size - 2].join("")}\t{settled}")
  desk.session.resize((each(50, 80), 24))
  screen = desk.press("")
  best = desk.app.dictionary.rank(1).proposals()
  expect best.size == 2 and best.all(proposal => shows(screen, proposal.tree.bracketed()))
  expect shows(
    desk.press("{enter}{down}{enter}{to_approved}{down}"),
    "✓ {best[0].tree.bracketed()}",
  )
}

// The rows of the screen that begin one of the best groupings in a tie.
fn tied_rows(screen: Str) -> List<Str> { screen.lines().filter(line => line.contains("=1 [")) }

test "a long word's preview and its open screen have both sides of its tie, and choose neither" {
  city = "Reykja+víkur+borgar+barna+bóka+safn"
  var desk = Desk("{city}\nVaðla+heiðar+vega+vinnu+manna+barna+bóka+safn", two_ways, sample_forms)
  screen = desk.press("")
  expect screen.contains("as in [barna bók]") and screen.contains("as in [bóka safn]")
  for keys in [each("", down), "a", enter, enter] {
    shown = desk.press(keys)
    for side in ["[barna bóka]", "[bóka safn]"] {
      expect tied_rows(shown).any(row => row.contains(side))
    }
  }

  _ = desk.press(escape)
  expect saved() == two_ways
    and desk.export() == [
      "Reykjavíkurborgarbarnabókasafn\tReykja víkur borgar barna bóka safn\ttied",
      "Vaðlaheiðarvegavinnumannabarnabókasafn\tVaðla heiðar vega vinnu manna barna bóka safn\ttied",
    ]
}

test "in a small window an open word shows both sides of its tie, and picks neither" {
  var desk = sample_desk()
  desk.session.resize(each((60, 14), (80, 12)))
  for _ in 0..2 {
    screen = desk.press(enter)
    expect screen.contains("=1 [[barna bóka] safn]") and screen.contains("=1 [barna [bóka safn]]")
    expect by_hand_on(screen) == "barna bóka safn" and saved().lines().size == 8
    expect screen.contains("barnabókasafn") and screen.contains("barna 1 bóka 2 safn")
  }
}

test "from 50 by 12 up, a tie of three parts has both of its sides on either screen" {
  var desk = Desk("barna+bóka+safn", two_ways)
  desk.session.resize((each(50, 60, 80, 120), each(12..=24)))
  for keys in ["", "a", enter, enter] { expect tied_rows(desk.press(keys)).size == 2 }
}

// How many sides of a tie these groupings are on. A side is the pairs that its votes come from.
fn Desk.count_sides(self, at: Size, groupings: [Tree]) -> Int {
  evidence = @app.dictionary.evidence
  Set.of(groupings.map(tree => tree.pairs().filter(pair => evidence.votes(at, pair) > 0))).size
}

type UpToEight = Int where 3 <= it <= 8
type UpToTwenty = Int where 1 <= it <= 20

// Two groups of one size and shape, which are tied if they overlap.
data Overlap { size: u8, shape: u8, starts: [u8; 2] }

test "at 80 by 24, whatever is tied, two of its sides are in the preview and in the open word" (
  count: UpToEight,
  lengths: [UpToTwenty; 8],
  overlaps: [Overlap; 2],
  has_unsaved_word: Bool,
) {
  set_time_limit(120s)
  cut = List.filled_by(count, n => "{"ð".repeat(lengths[n] - 1)}{n}").join("+")
  parts = samples.word_of(cut).parts
  var approved = List<Text>()
  for pair in overlaps {
    size = 2 + Int(pair.size) % (count - 2)
    for start in pair.starts {
      shapes = samples.all_trees(parts[Int(start) % (count - size + 1)..][..size])
      approved.push("[{shapes[Int(pair.shape) % shapes.size].bracketed()} x{approved.size}]")
    }
  }

  var desk = Desk(cut, approving(approved))
  if has_unsaved_word {
    set_disk(:full)
    _ = desk.press("{to_approved}w{left.repeat(3)}")
  }

  at = approved.size
  all = desk.app.dictionary.rank(at, 429).proposals()
  best = all.filter(one => one.support == all[0].support).map(one => one.tree)
  if best.size == 1 { return }
  for keys in ["", "a", enter, enter] {
    screen = desk.press(keys)
    shown = best.filter(tree => shows(screen, "=1 {tree.bracketed()}"))
    expect shown.size >= 2 and desk.count_sides(at, shown) >= min(desk.count_sides(at, best), 2)
  }
}

test "at 80 by 24, the longest tie of eight parts fits, with votes for groups of every length" {
  spelled = List.filled_by(8, n => "{"ð".repeat(19)}{n}")
  parts = spelled.map(part => part[..])
  (first, second) = (nested_left(parts[..7]), nested_right(parts[1..]))
  approved = [first, second].flat_map(side => List.filled_by(100, n => "[{side} x{n}]"))
  var desk = Desk(parts.join("+"), approving(approved))
  set_disk(:full)
  _ = desk.press("{to_approved}w{left.repeat(3)}")
  for keys in ["", "a", enter, enter] {
    screen = desk.press(keys)
    expect shows(screen, "=1 [{first} {parts[7]}]") and shows(screen, "=1 [{parts[0]} {second}]")
  }
}

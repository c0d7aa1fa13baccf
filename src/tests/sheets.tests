// The sheets that `b` and `c` open: first the clear words, then corrections, and then both.
import io
import system { FakeDisk }
import ../app
import ../lexicon
import ../queues { Queue }
import ../samples { approving, at_odds, nested_left, nested_right, sample_forms, sample_words }
import ../samples { tree_of, two_ways }
import ../trees { Tree }
import ./helpers/desks { Desk, DiskState, cuts_on_screen, has_saved, sample_desk, saved, set_disk }
import ./helpers/keys {
  Command, down, enter, escape, keys_for, left, right, to_approved, to_conflicts, up,
}
import ./helpers/screens { says_not_saved, shows, unsaved_count }

with Fs, Disk, FileInfo, FileControl = FakeDisk.new()

// The rows of a sheet that are on the screen, with their tick boxes.
fn sheet_on(screen: Str) -> List<Text> {
  screen.lines()
    .map(line => copy line.trim_suffix("┃").trim())
    .filter(line => line.starts_with("[x] ") or line.starts_with("[ ] "))
}

fn ticked(groupings: [Text]) -> List<Text> { groupings.map(grouping => "[x] {grouping}") }

fn unticked(groupings: [Text]) -> List<Text> { groupings.map(grouping => "[ ] {grouping}") }

fn Desk.size_of(self, queue: Queue) -> Int { @app.queue_sizes[Int(queue)] }

const first_clear: List<Text> = [
  "[[barna bóka] höfundur]",
  "[[bóka safns] fræði]",
  "[[bóka safns] fræðingur]",
  "[[há skóla] nemi]",
  "[[grunn skóla] kennari]",
  "[[flug vallar] stjóri]",
  "[[eld fjalla] fræði]",
  "[[eld fjalla] fræðingur]",
  "[[járn brautar] stöð]",
  "[[hæsta réttar] dómari]",
  "[[há skóla] [bóka safn]]",
]

const next_clear: List<Text> = [
  "[[[grunn skóla] kennara] félag]",
  "[aðal [[járn brautar] stöð]]",
  "[[[há skóla] [bóka safns]] vörður]",
]

test "the preview says when a word is clear, and its standing stays proposed" {
  var desk = Desk("barna+bóka+safn\nbarna+bóka+hilla", approved: two_ways)
  expect not desk.press("").contains("is clear")
  screen = desk.press(down)
  expect screen.contains("This word is clear") and screen.contains("proposed  barna+bóka+hilla")
}

test "b lists the clear words from any queue, Enter approves them, and one undo takes them back" {
  var desk = Desk(sample_words, links: sample_forms)
  expect desk.press("b").contains("No word is clear.") and desk.app.mode is :browsing
  _ = desk.press("A" + right.repeat(each(0..5)))
  before = saved()
  screen = desk.press("b")
  expect sheet_on(screen) == ticked(first_clear) and screen.contains("11 rows, 11 ticked")
  expect screen.contains("Space tick") and screen.contains("Enter approve")
  expect sheet_on(desk.press(escape)).is_empty()
    and desk.size_of(:approved) == 8
    and saved() == before
  expect desk.press("b{enter}").contains("Approved 11 words") and desk.app.mode is :browsing
  expect desk.size_of(:approved) == 19 and has_saved(before + approving(first_clear))
  _ = desk.press("u")
  expect desk.size_of(:approved) == 8 and saved() == before
}

test "words that become clear wait for the next b" {
  var desk = sample_desk()
  expect sheet_on(desk.press("b{enter}b")) == ticked(next_clear)
  screen = desk.press("{enter}b")
  expect screen.contains("To do 6") and screen.contains("Conflicts 0")
  expect screen.contains("No word is clear.")
  preview = desk.press("/barnabókasafn{enter}")
  expect preview.contains(" 1 [barna [bóka safn]]") and not preview.contains("is clear")
}

test "a row that's unticked isn't approved, and with no tick Enter stays on the sheet" {
  var desk = sample_desk()
  expect desk.press("b ").contains("11 rows, 10 ticked")
  screen = desk.press(enter)
  expect screen.contains("Approved 18") and screen.contains("proposed  barna+bóka+höfundur")
  expect sheet_on(desk.press("b")) == ticked(first_clear[..1] + next_clear)
  before = saved()
  refusal = desk.press("a{enter}")
  expect refusal.contains("Nothing is ticked") and refusal.contains("4 rows, 0 ticked")
  expect saved() == before and unsaved_count(refusal) == 0
  expect desk.press(" a").contains("4 rows, 4 ticked")
}

test "b keeps to the search, and a sheet that can't be saved is all taken back" {
  var desk = sample_desk()
  rows = ticked([first_clear[1], first_clear[2], first_clear[10]])
  expect sheet_on(desk.press("/safn{enter}b")) == rows
  changed = saved() + "x\tx\n"
  io.save("approved.tsv", changed)
  screen = desk.press(enter)
  expect screen.contains("Approved 8") and screen.contains("Not saved: changes to 3 words.")
  expect saved() == changed and sheet_on(screen) == rows
}

test "a sheet that couldn't be saved keeps its ticks for another try" {
  var desk = sample_desk()
  before = saved()
  set_disk(:full)
  expect unsaved_count(desk.press("b {enter}")) == 10
  set_disk(:working)
  expect unsaved_count(desk.press(enter)) == 0 and has_saved(before + approving(first_clear[1..]))
}

test "two cuts of one word keep each other from being clear" {
  list = "heims+enda+spá\nheim+senda+spá\nheims+enda+trú"
  var desk = Desk(list, approving(["[heims enda]", "[Heim senda]"]), sample_forms)
  expect desk.app.dictionary.standings[2..] == [:proposed, :proposed, :proposed]
  expect sheet_on(desk.press("b")) == ["[x] [[heims enda] trú]"]
  _ = desk.press(escape)
  expect desk.press("/spá{enter}b").contains("No word is clear among those that match the search.")
}

test "on a sheet the list's other keys do nothing, and afterward the same word is selected" {
  var desk = sample_desk()
  _ = desk.press("{right.repeat(4)}{down}")
  (before, selected) = (saved(), desk.app.editor?.at)
  screen = desk.press("b")
  expect desk.press("Abcwiueo/{left}{right}{right}\t") == screen and saved() == before
  _ = desk.press(enter)
  expect desk.app.queue is :all_words and desk.app.editor?.at == selected
}

test "the keys that move in the list move in a sheet, and its selected row stays in sight" {
  list = List.filled_by(100, n => "a+b+c{n}\n").join("")
  var desk = Desk(list, approving(["[a b]"]))
  _ = desk.press("b")
  for (keys, row) in [(down, 1), ("\x1b[F", 99), (up, 98), ("\x1b[H", 0)] {
    expect sheet_on(desk.press("{keys} ")).has("[ ] [[a b] c{row}]")
  }

  expect desk.press("\x1b[6~ ").contains("100 rows, 95 ticked")
}

const five_words = "barna+bóka+safn\nbarna+bóka+safns+vörður\naðal+barna+bóka+safn\n"
  + "barna+bóka+safns+stjóri\nbarnabóka+safn"

const five_approvals = "barnabókasafn\t[[barna bóka] safn]\n"
  + "barnabókasafnsvörður\t[[barna [bóka safns]] vörður]\n"
  + "aðalbarnabókasafn\t[aðal [barna [bóka safn]]]\n"
  + "barnabókasafnsstjóri\t[[barna [bóka safns]] stjóri]\tintended\n"
  + "barnabókasafn\t[barnabóka safn]\n"

// Selects [[barna bóka] safn] in Conflicts.
fn disputed_desk() -> Desk {
  var desk = Desk(five_words, five_approvals, sample_forms)
  screen = desk.press(to_conflicts + down)
  expect screen.contains("Conflicts 4") and screen.contains("✓ [[barna bóka] safn]")
  desk
}

test "c regroups the entries that contradict a word, and leaves off another cut of it" {
  var desk = disputed_desk()
  screen = desk.press("c")
  expect sheet_on(screen)
    == unticked(["[[[barna bóka] safns] vörður]", "[aðal [[barna bóka] safn]]"])
  expect screen.contains("2 rows, 0 ticked") and screen.contains("1 entry is left off")
  expect screen.contains("Has  [[barna [bóka safns]] vörður]")
  expect desk.press("a{enter}").contains("Approved 2 words")
  expect cuts_on_screen(desk.app) == ["barnabóka+safn", "barna+bóka+safn"]
  expect saved()
    == five_approvals
      .replace("[[barna [bóka safns]] vörður]", "[[[barna bóka] safns] vörður]")
      .replace("[aðal [barna [bóka safn]]]", "[aðal [[barna bóka] safn]]")

  refusal = desk.press("c")
  expect refusal.contains("1 entry is left off") and refusal.contains("✓ [[barna bóka] safn]")
  expect desk.app.mode is :browsing
  _ = desk.press("u")
  expect saved() == five_approvals
}

test "c changes only what's ticked, which may then contradict a third entry" {
  var desk = disputed_desk()
  expect desk.press("c{down} {enter}").contains("Conflicts 4")
  expect saved()
    == five_approvals.replace("[aðal [barna [bóka safn]]]", "[aðal [[barna bóka] safn]]")
  expect desk.app.dictionary.opponents(2) == [1]
}

test "c lists entries that have left the list, whatever the search, with the fewest parts first" {
  source = "[[[há skóla] [bóka safns]] vörður]"
  approved = approving([
    source,
    "[yfir [há [skóla [bóka [safns vörður]]]]]",
    "[[Há [[skóla bóka] safn]] stjórn]",
  ])
  var desk = Desk("há+skóla+bóka+safns+vörður", approved, sample_forms)
  screen = desk.press(to_approved + each("", "/safnsv{enter}") + "c")
  expect sheet_on(screen) == unticked(["[[[Há skóla] [bóka safn]] stjórn]", "[yfir {source}]"])
  expect not screen.contains("left off")
  expect desk.press("a{enter}").contains("Conflicts 0")
  expect desk.press("c").contains("This word isn't disputed.")
}

test "c says so on a word that's unapproved or intended, and with no word selected" {
  var desk = Desk(five_words + "\nx+y", five_approvals, sample_forms)
  (keys, notice) = each(
    ("", "This word isn't disputed."),
    ("{to_approved}/stjóri{enter}", "This word isn't disputed."),
    ("/zzz{enter}", "No disputed word is selected."),
  )
  expect desk.press("{keys}c").contains(notice) and desk.app.mode is :browsing
}

type PartLength = Int where 1 <= it <= 25

test "at 80 by 24, a ten-part row and what it replaces can be read, even after a failed save" (
  lengths: [PartLength; 10],
  has_failed_save: Bool,
) {
  spelled = List.filled_by(10, n => "{"ð".repeat(lengths[n] - 1)}{n}")
  parts = spelled.map(part => part[..])
  others = List.filled_by(30, n => "[{nested_right(parts[..9])} {parts[9]}{n}]")
  var desk = Desk(
    parts[..9].join("+"),
    approving([nested_left(parts[..9]), parts[..9].join("")].list() + others),
  )
  _ = desk.press("{to_conflicts}{down}c\x1b[F ")
  if has_failed_save { io.save("approved.tsv", "") }
  screen = desk.press(if has_failed_save { enter } else { "" })
  expect shows(screen, "Has {others[29]} Gets [{nested_left(parts[..9])} {parts[9]}29]")
  expect screen.contains("30 rows, 1 ticked") and screen.contains("1 entry is left off")
  expect sheet_on(screen).any(row => row.starts_with("[x]"))
}

// What's typed on a sheet before it's approved or left.
type SheetKey = tick | tick_all | next | previous

data Visit {
  moves: [Command; 2],
  is_correction: Bool,
  keys: [SheetKey; 5],
  is_left: Bool,
  disk: DiskState,
}

// The ticked groupings on the screen, which has room for every row.
fn ticked_on(screen: Str) -> List<Tree> {
  sheet_on(screen).filter_map(row => row.strip_prefix("[x] ").map(grouping => tree_of(grouping)))
}

test "a sheet changes just what's ticked to just what it shows, all together or not at all" (
  visits: [Visit; 5],
) {
  set_time_limit(120s)
  approved = at_odds + approving(["[[a [b c]] y]", "[z [[a b] c]]", "[ab c]", "[d e]", "[f g]"])
  var desk = Desk("a+b+c\nd+e+f\nd+e+g\nd+e+g+h\nf+g+h\nfg+h\nh+f+g\nx+a+b+c\ng+h", approved)
  _ = desk.press(to_conflicts)
  for visit in visits {
    set_disk(:working)
    for command in visit.moves { _ = desk.press(keys_for(command)) }
    _ = desk.press(escape)
    (before, file) = (copy desk.app.dictionary.lexicon.entries, saved())
    conflicts = desk.size_of(:conflicts)
    var screen = desk.press(if visit.is_correction { "c" } else { "b" })
    if desk.app.mode is :browsing { continue }
    for key in visit.keys {
      screen = desk.press(match key {
        :tick => " "
        :tick_all => "a"
        :next => down
        :previous => up
      })
    }

    set_disk(visit.disk)
    _ = desk.press(if visit.is_left { escape } else { enter })
    is_kept = not visit.is_left and visit.disk is :working | :failing_late
    shown = if is_kept { ticked_on(screen) } else { [] }
    expect desk.app.dictionary.lexicon.entries == before.map(entry => {
      tree = shown.first_where(tree => tree.parts() == entry.word.parts) else return entry
      lexicon.Entry(entry.word, lexicon.Approval { tree })
    })

    set_disk(:working)
    _ = desk.press(escape)
    expect desk.matches_file() and (visit.is_correction or desk.size_of(:conflicts) == conflicts)
    desk.check_queues()
    if not shown.is_empty() { _ = desk.press("u") }
    expect saved() == file
  }
}

test "a sheet works in a window of any size, and from 6 rows up it reports a failed save" {
  var desk = disputed_desk()
  (columns, rows) = (each(0, 3, 50, 80), each(0..=12))
  desk.session.resize((columns, rows))
  set_disk(:full)
  screen = desk.press("c {enter}")
  expect desk.app.unsaved.entries.size == 1
  if columns >= 50 and rows >= 6 { expect says_not_saved(screen) and unsaved_count(screen) == 1 }
}

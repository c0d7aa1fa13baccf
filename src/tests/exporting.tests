// What `e` writes, and which files it may replace. Tied words are in known_brackets.tests.
import io
import system { FakeDisk }
import tasks
import server/scenarios { HostProcess, read_file, write_file }
import ../dictionary
import ../samples { at_odds, sample_forms, two_ways }
import ./helpers/desks { Desk, saved, set_disk }
import ./helpers/keys { Command, down, enter, keys_for, to_approved }
import ./helpers/machine { last_lines, press, start_editor, with_files }
import ./helpers/screens { shows }

test "the export has the list's words in order, and brackets neither side of a tie"
    with Fs, Disk, FileInfo, FileControl = FakeDisk.new() {
  var desk = Desk("barna+bóka+safn\nx+y+z\na+b+c\nÚt+bóka+safn\nbarna+bók", two_ways + at_odds)
  expect desk.press("e").contains("Exported 5 words to bracketed.tsv.")
  expect io.read_text("bracketed.tsv").lines() == [
    "barnabókasafn\tbarna bóka safn\ttied",
    "xyz\tx y z\topen",
    "abc\t[[a b] c]\tdisputed",
    "Útbókasafn\t[Út [bóka safn]]\tproposed",
    "barnabók\t[barna bók]\tapproved",
  ]
}

test "an export that fails says so" with Fs, Disk, FileInfo, FileControl = FakeDisk.new() {
  var desk = Desk("a+b")
  set_disk(:full)
  expect desk.press("e").contains("Couldn't finish the export")
}

test "an export with every standing in it is replaced by the next"
    with Fs, Disk, FileInfo, FileControl = FakeDisk.new() {
  approved = two_ways + at_odds + "cd\t[c d]\tintended\n"
  var desk = Desk("barna+bóka+safn\nx+y+z\na+b+c\nbarna+bók\nc+d\nhús", approved)
  _ = desk.press("e")
  expect dictionary.Standing.all.all(one => io.read_text("bracketed.tsv").contains(one.name))
  expect desk.press("Ae").contains("Exported")
  expect io.read_text("bracketed.tsv").ends_with("hús\thús\tapproved\n")
}

table Line   | text: Str {
  approval   | "ab\t[a b]"
  intended   | "cd\t[c d]\tintended"
  word       | "ef\te+f"
  form       | "bóka\tbók"
  half_typed | "gh\t[g h]\tinten"
  blank      | ""
  exported   | "ijk\ti j k\ttied"
}

// A file of only blank and `intended` lines could be an export, but it could be approvals too.
test "e replaces a file only if it can't be anything but an export" (drawn: [Line?; 3])
    with Fs, Disk, FileInfo, FileControl = FakeDisk.new() {
  lines = drawn.filter_map(line => line)
  before = lines.map(line => "{line.text}\n").join("")
  io.save("bracketed.tsv", before)
  var desk = Desk("x+y")
  screen = desk.press("e")
  if lines.has(:exported) and lines.all(line => line is :exported | :intended | :blank) {
    expect io.read_text("bracketed.tsv") == "xy\t[x y]\tproposed\n"
  } else {
    expect io.read_text("bracketed.tsv") == before and screen.contains("Not exported")
  }
}

test "an earlier export is replaced even if it has a mark, an invisible character and CR LF"
    with Fs, Disk, FileInfo, FileControl = FakeDisk.new() {
  io.save("bracketed.tsv", "\u{feff}a\u{ad}b\t[a\u{ad} b]\tproposed\r\n")
  var desk = Desk("x+y")
  expect desk.export() == ["xy\t[x y]\tproposed"]
}

test "the export isn't written over another session's approvals" with scenarios {
  with_files(() => {
    write_file("theirs.tsv", "bókasafn\t[bóka safn]\n")
    editor = start_editor("--export theirs.tsv")
    press(editor, "e", "theirs.tsv")
    expect read_file("theirs.tsv") == "bókasafn\t[bóka safn]\n"
  })
}

type Interference = added_to | regrouped | emptied | removed | unreadable

fn interfere(how: Interference) {
  match how {
    :added_to => io.save("approved.tsv", saved() + "x\tx\n")
    :regrouped => io.save("approved.tsv", saved().replace("[[a b] c]", "[a [b c]]"))
    :emptied => io.save("approved.tsv", "")
    :removed => io.remove("approved.tsv")
    :unreadable => set_disk(:denied)
  }
}

test "e replaces an export for just as long as the approvals file is as this session left it" (
  commands: [Command; 4],
  how: Interference,
) with Fs, Disk, FileInfo, FileControl = FakeDisk.new() {
  var desk = Desk("p+q\nq+r\np+q+r", "abcde\t[[[[a b] c] d] e]\n")
  _ = desk.press("/q{enter}")
  for command in commands {
    _ = desk.press(keys_for(command) + "e")
    expect desk.app.notice is some(:done(report)) and report.starts_with("Exported")
  }

  (own, newer) = (io.read_text("bracketed.tsv"), "xy\t[x y]\tapproved\n")
  interfere(how)
  io.save("bracketed.tsv", newer)
  files = copy Fs.files
  expect desk.press("e").contains("Not exported: the approvals file") and Fs.files == files

  // What it writes to rescue the work isn't replaced either.
  io.remove("bracketed.tsv")
  expect shows(desk.press("e"), "may be out of date") and io.read_text("bracketed.tsv") == own
  expect desk.press("e").contains("Not exported") and desk.app.unsaved.entries.is_empty()
}

test "once the approvals file is put back byte for byte, e replaces the export with no warning"
    with Fs, Disk, FileInfo, FileControl = FakeDisk.new() {
  var desk = Desk("x+y")
  _ = desk.press("ea")
  before = saved()
  io.save("approved.tsv", before + "z\tz\n")
  expect desk.press("e").contains("Not exported")
  expect io.read_text("bracketed.tsv") == "xy\t[x y]\tproposed\n"
  io.save("approved.tsv", before)
  expect desk.export() == ["xy\t[x y]\tapproved"]
  expect desk.app.notice == :done("Exported 1 word to bracketed.tsv.")
}

const old_approval = "barnabókasafn\t[barna [bóka safn]]"
const new_approval = "barnabókasafn\t[[barna bóka] safn]"
const correction = "{to_approved}{enter}{down}{enter}"

fn with_two_editors(scene: fn(HostProcess, HostProcess)) {
  with_files("barna+bóka+safn\n", sample_forms, () => {
    write_file("approved.tsv", "{old_approval}\n")
    scene(start_editor(), start_editor())
  })
}

test "an outdated editor leaves a newer export alone, but writes one if there's none"
    with scenarios {
  with_two_editors((first, second) => {
    press(first, "{correction}e", "Exported")
    press(second, "e", "Not exported: the approvals file has changed")
    expect read_file("bracketed.tsv") == "{new_approval}\tapproved\n"
    io.rename("bracketed.tsv", "moved.tsv")
    press(second, "e", "may be out of date")
    expect read_file("bracketed.tsv") == "{old_approval}\tapproved\n"
    for editor in [first, second] {
      editor.type_text("q")
      expect last_lines(editor, 0).is_empty()
    }
  })
}

test "if one editor corrects and exports just as another exports, the correction stays"
    with scenarios {
  with_two_editors((first, second) => {
    second.type_text("e".repeat(each(1..5)))
    press(first, "{correction}e", "Exported")
    _ = tasks.sleep(1s)
    expect read_file("bracketed.tsv") == "{new_approval}\tapproved\n"
  })
}

// How the screen, and the report on quitting, tell of the changes that weren't saved.
import io
import system { FakeDisk }
import tasks
import server/scenarios { HostProcess, read_file, write_file }
import ../app { App }
import ../notices { Notice }
import ../samples { at_odds, long_word, sample_forms, sample_words, two_ways }
import ./helpers/desks { Desk, DiskState, set_disk }
import ./helpers/keys { Command, down, enter, escape, keys_for, right, to_approved }
import ./helpers/machine { last_lines, press, screen, start_editor, type_slowly, with_files }
import ./helpers/screens { says_not_saved, shows, unsaved_count }

test "saving one cut of a word leaves another cut unsaved"
    with Fs, Disk, FileInfo, FileControl = FakeDisk.new() {
  var desk = Desk("heims+enda\nheim+senda")
  set_disk(:full)
  expect unsaved_count(desk.press("A")) == 2
  set_disk(:working)
  expect unsaved_count(desk.press("a")) == 1
}

test "a failed save is reported in a short window"
    with Fs, Disk, FileInfo, FileControl = FakeDisk.new() {
  var desk = Desk("a+b+c+d+e+f+g+h")
  desk.session.resize((80, 12))
  set_disk(:full)
  screen = desk.press("{enter}{down}{enter}")
  expect says_not_saved(screen) and screen.contains("=1 [[[[[[[a b] c] d] e] f] g] h]")
}

test "in a window of any height, either screen shows the whole notice"
    with Fs, Disk, FileInfo, FileControl = FakeDisk.new() {
  var desk = Desk(long_word, approved: two_ways)
  desk.session.resize((each(50, 80), each(6..=24)))
  io.save("approved.tsv", "")
  screen = desk.press(each("{to_approved}w", "{enter}{down}{enter}"))
  expect desk.app.notice is some(:refused(reason)) and shows(screen, reason)
}

test "in a window of any height, every screen shows that a word is unsaved"
    with Fs, Disk, FileInfo, FileControl = FakeDisk.new() {
  var desk = Desk(long_word, approved: two_ways)
  desk.session.resize((each(50, 80), each(6..=25)))
  io.save("approved.tsv", "")
  for keys in ["{enter}{down}{enter}", "?", "?", escape, "?", "?", "/"] {
    expect unsaved_count(desk.press(keys)) == 1
  }
}

// A slow model of which words are unsaved and why. `undoable` has the words of each saved command.
type Losses { words: List<Size> = [], reason: Text = "", undoable: List<List<Size>> = [] }

// The words that the command would change, if it got as far as saving.
fn Losses.at_stake(self, command: Command, app: App) -> List<Size> {
  lexicon = app.dictionary.lexicon
  match command {
    :undo => @undoable.last() else []
    :approve_short => lexicon.listed.filter(at => {
      lexicon.entries[at].approval is none and lexicon.entries[at].word.parts.size <= 2
    })
    else => if app.editor is some(open) { [open.at] } else { [] }
  }
}

fn Losses.record(edit self, command: Command, words: [Size], notice: Notice?) {
  match notice {
    some(:done(_) | :unconfirmed_save(_)) => {
      @words.retain(at => not words.has(at))
      if command is :undo { _ = @undoable.pop() } else { @undoable.push(copy words) }
    }
    some(:refused(reason)) if reason.contains("Not saved") or reason.contains("not be saved") => {
      for at in words.sorted() { @words.push_unique(at) }
      @reason = reason
    }
    else => {}
  }
}

test "whatever is typed and whichever saves fail, just the unsaved words are reported" (
  steps: [(Command, DiskState); 24],
) with Fs, Disk, FileInfo, FileControl = FakeDisk.new() {
  set_time_limit(120s)
  var desk = Desk("a+b\nb+c\na+b+c\nab+c\na+b+c+d", approved: at_odds), losses = Losses {}
  for (command, disk) in steps {
    at_stake = losses.at_stake(command, desk.app)
    set_disk(disk)
    screen = desk.press(keys_for(command))
    losses.record(command, at_stake, desk.app.notice)
    expect unsaved_count(screen) == losses.words.size

    // None of these saves a change, though the export may fail.
    for keys in [escape, "e", "?", "?", "/", enter, enter, "1", escape] {
      expect unsaved_count(desk.press(keys)) == losses.words.size
    }

    lexicon = desk.app.dictionary.lexicon
    lines = [losses.reason] + losses.words.map(at => lexicon.entries[at].word.spelling)
    expect desk.app.unsaved.report(lexicon) == if lines.size > 1 { lines.join("\n") } else { none }
  }
}

const changed_on_disk =
  "brackets: Not saved: the approvals file has changed on disk. Quit and start again to load it."

// Approves the sample's short words, and then adds a line from outside. Returns the file's text.
fn approve_and_interfere(editor: HostProcess) -> Text {
  press(editor, "A", "Approved 8 words")
  contents = (read_file("approved.tsv") else panic("nothing was saved")) + "x\tx\n"
  write_file("approved.tsv", contents)
  contents
}

test "failed saves stay on the screen whatever is typed, and q reports them" with scenarios {
  with_files(sample_words, sample_forms, () => {
    editor = start_editor()
    contents = approve_and_interfere(editor)
    warning = "Not saved: changes to 2 words."
    press(editor, "{down}a{down}a{down}", warning)
    for (keys, sign) in [
      ("e", "Exported"),
      (enter, "Esc back"),
      (escape, "q quit"),
      (right, "equal support"),
    ] {
      press(editor, keys, sign)
      expect screen(editor).contains(warning)
    }

    editor.type_text("q")
    expect last_lines(editor, 1) == [changed_on_disk, "barnabókahöfundur", "bókasafnsfræði"]
    expect read_file("approved.tsv") == contents and contents.lines().size == 9
  })
}

test "a failed undo makes its words unsaved, and no word is named twice" with scenarios {
  with_files(sample_words, sample_forms, () => {
    editor = start_editor()
    approved = approve_and_interfere(editor).lines()[..8].map(line => copy line.cut('\t').0)
    press(editor, "{down}aau{down}", "Not saved: changes to 9 words.")
    editor.type_text("q")
    lines = last_lines(editor, 1)
    expect lines[..2] == [changed_on_disk, "barnabókahöfundur"] and lines[2..] == approved
  })
}

test "each word is unsaved until a change to it is saved" with scenarios {
  with_files(sample_words, sample_forms, () => {
    io.make_folders("s")
    editor = start_editor("--approved s/a.tsv")
    io.rename("s", "t")
    press(editor, "A", "Not saved: changes to 8 words.")
    io.rename("t", "s")
    press(editor, "a", "Approved [barna bók].")
    expect screen(editor).contains("Not saved: changes to 7 words.")
    press(editor, "A", "Approved 7 words")
    expect not screen(editor).contains("Not saved")
    editor.type_text("q")
    expect last_lines(editor, 0).is_empty()
  })
}

test "a key that's refused before any save makes no word unsaved" with scenarios {
  with_files(sample_words, sample_forms, () => {
    editor = start_editor()
    for (key, notice) in [("u", "nothing to undo"), ("A", "Approved 8"), ("a", "No grouping")] {
      press(editor, key, notice)
      expect not screen(editor).contains("Not saved")
    }

    editor.type_text("q")
    expect last_lines(editor, 0).is_empty()
  })
}

test "w, i and o are refused on an unapproved word, and q is then a success" with scenarios {
  (key, notice) = each(
    ("w", "This word isn't approved."),
    ("i", "This word isn't approved."),
    ("o", "Nothing contradicts this word."),
  )
  with_files(sample_words, sample_forms, () => {
    editor = start_editor()
    press(editor, key, notice)
    editor.type_text("q")
    expect last_lines(editor, 0).is_empty() and read_file("approved.tsv") == ""
  })
}

test "Ctrl-C names twenty of the unsaved words, and counts the rest" with scenarios {
  (count, rest) = each((20, none), (21, "and 1 more"), (25, "and 5 more"))
  with_files(() => {
    write_file("words.tsv", List.filled_by(count, n => "orð+{n}\n").join(""))
    editor = start_editor()
    write_file("approved.tsv", "x\tx\n")
    press(editor, "A", "Not saved: changes to {count} words.")
    editor.type_text("\x03")
    lines = last_lines(editor, 130)
    expect lines[0] == changed_on_disk and lines[1..21] == List.filled_by(20, n => "orð{n}")
    expect lines.get(21) == rest and lines.size <= 22
  })
}

test "a signal that stops the program gets the unsaved words reported too" with scenarios {
  with_files(() => {
    editor = start_editor()
    write_file("approved.tsv", "x\tx\n")
    press(editor, "a", "Not saved: changes to 1 word.")
    editor.signal(:term)
    expect last_lines(editor, 143) == [changed_on_disk, "barnabók"]
  })
}

// Leaves barnabók unsaved, and sends SIGTERM while the keys' command waits for the disk.
fn report_after_stall(keys: Str, stall: Duration) -> List<Text> {
  editor = start_editor()
  write_file("approved.tsv", "x\tx\n")
  press(editor, "a", "Not saved: changes to 1 word.")
  write_file("approved.tsv", "")
  expect scenarios.main_host().edit_disk(disk => disk.stall("approved.tsv"))
  type_slowly(editor, [keys])
  editor.signal(:term)
  _ = tasks.sleep(stall)
  _ = scenarios.main_host().edit_disk(disk => disk.stall(none))
  last_lines(editor, 143)
}

test "a signal during an export gets the usual report, however slow the disk is" with scenarios {
  with_files(() => {
    expect report_after_stall("e", each(1s, 20s)) == [changed_on_disk, "barnabók"]
    expect read_file("bracketed.tsv")?.lines().size is none | some(2)
  })
}

test "a signal lets a save finish, and gets the usual report" with scenarios {
  with_files(() => {
    expect report_after_stall("{down}{enter}12{enter}", each(1s, 20s))
      == [changed_on_disk, "barnabók"]
    expect read_file("approved.tsv") == "barnabókasafn\t[[barna bóka] safn]\n"
  })
}

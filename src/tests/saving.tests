// Saving each change, on a disk that may fail and beside other editors.
import system { FakeDisk }
import server/scenarios { becomes_true, power_loss, read_file }
import ../samples { at_odds, sample_forms, sample_words, two_ways }
import ./helpers/desks { Desk, saved, set_disk }
import ./helpers/keys { Command, down, enter, escape, keys_for, to_approved }
import ./helpers/machine { last_lines, press, screen, start_editor, with_files }
import ./helpers/screens { says_not_saved, unsaved_count }

test "an approval that can't be saved is taken back, and can be tried again"
    with Fs, Disk, FileInfo, FileControl = FakeDisk.new() {
  var desk = Desk("a+b+c")
  set_disk(:full)
  expect says_not_saved(desk.press("{enter}12{enter}"))
  expect desk.app.dictionary.lexicon.entries[0].approval is none
  set_disk(:working)
  expect desk.press(enter).contains("Approved") and saved() == "abc\t[[a b] c]\n"
}

test "an undo that can't be saved can be tried again"
    with Fs, Disk, FileInfo, FileControl = FakeDisk.new() {
  var desk = Desk("a+b", approved: two_ways)
  _ = desk.press("a")
  set_disk(:full)
  expect says_not_saved(desk.press("u")) and desk.listed().is_empty()
  set_disk(:working)
  expect desk.press("u").contains("Undone") and saved() == two_ways
}

test "on a disk that's sometimes full, undo goes back through the saved states in turn" (
  steps: [(Command, Bool); 24],
) with Fs, Disk, FileInfo, FileControl = FakeDisk.new() {
  var desk = Desk("a+b\nb+c\na+b+c\nab+c\na+b+c+d", approved: at_odds), earlier = List<Text>()
  for (command, is_full) in steps {
    before = saved()
    set_disk(if is_full { :full } else { :working })
    _ = desk.press(keys_for(command))
    if not (desk.app.notice is some(:done(_))) {
      expect saved() == before
    } else if command is :undo {
      expect saved() == earlier.pop()
    } else {
      earlier.push(before)
    }

    if desk.app.mode is :editing { _ = desk.press(escape) }
    expect desk.matches_file()
    desk.check_queues()
  }
}

test "whichever step of a save fails, the file has what the screen has, and saving goes on"
    with Fs, Disk, FileInfo, FileControl = FakeDisk.new() {
  var desk = Desk("a+b+c", approved: two_ways)
  if each(false, true) {
    Fs.failing_changes = [each(0..8)]
  } else {
    Fs.syncs_before_failure = each(0..3)
  }

  screen = desk.press("{to_approved}w")
  Fs.failing_changes = []
  Fs.syncs_before_failure = none
  expect desk.matches_file() and says_not_saved(screen) == (saved() == two_ways)
  expect desk.press("w").contains("Withdrew") and desk.matches_file()
}

// A save syncs the new file, renames it, and then syncs the folder.
test "a change that reached the file before the disk failed is kept, with a warning"
    with Fs, Disk, FileInfo, FileControl = FakeDisk.new() {
  var desk = Desk("a+b+c", approved: two_ways)
  set_disk(:failing_late)
  expect desk.press("{to_approved}w").contains("Withdrew [barna bók]. A power cut could undo this")
  set_disk(:working)
  expect desk.press("u").contains("Undone") and saved() == two_ways
}

test "a disk that dies once the file is replaced gets no notice that the save failed"
    with Fs, Disk, FileInfo, FileControl = FakeDisk.new() {
  var desk = Desk("a+b+c", approved: two_ways)
  Disk.power_loss_after = each(0..8)
  screen = desk.press("{to_approved}w")
  if Fs.files["approved.tsv"] != two_ways.bytes {
    expect screen.contains("may not be saved") or screen.contains("Withdrew")
    expect not says_not_saved(screen)
  }
}

test "whichever calls to the disk fail, what the screen says of a file is true"
    with Fs, Disk, FileInfo, FileControl = FakeDisk.new() {
  (key, name) = each(("e", "bracketed.tsv"), ("w", "approved.tsv"), ("u", "approved.tsv"))
  var desk = Desk("a+b", approved: two_ways)
  _ = desk.press("ea{to_approved}")
  before = copy Fs.files[name]

  // One call fails, and then so do none, some or all of those that follow.
  Fs.failing_calls = [each(0..40)].list() + List.filled(each(0, 2, 100), 0)
  screen = desk.press(key)
  is_changed = Fs.files[name] != before
  match desk.app.notice {
    some(:done(_) | :unconfirmed_save(_) | :outdated_export(_)) => expect is_changed
    some(:refused(reason)) => expect not (is_changed and reason.starts_with("Not "))
    none => panic("the screen says nothing")
  }

  is_taken_back = key != "e" and desk.app.notice is some(:refused(_))
  expect unsaved_count(screen) == if is_taken_back { 1 } else { 0 }
}

test "an approval outlasts a kill" with scenarios {
  with_files(() => {
    editor = start_editor()
    press(editor, "{down}{enter}12{enter}", "Approved [[barna bóka] safn].")
    editor.signal(:kill)
    press(start_editor(), to_approved, "[[barna bóka] safn]")
  })
}

test "an approval that was reported outlasts a power cut" with scenarios {
  with_files(() => {
    press(start_editor(), "a", "Approved [barna bók].")
    power_loss()
    expect read_file("approved.tsv") == "barnabók\t[barna bók]\n"
  })
}

test "of two editors that approve at once, one is saved and the other is told" with scenarios {
  with_files(() => {
    first = start_editor()
    second = start_editor()
    first.type_text("{down}{enter}12{enter}")
    second.type_text("{down}{enter}21{enter}")
    expect becomes_true(5s, () => [first, second].any(one => screen(one).contains("has changed")))
    expect becomes_true(5s, () => [first, second].any(one => screen(one).contains("Approved [")))
    is_first = screen(first).contains("Approved [")
    winner = if is_first { "[[barna bóka] safn]" } else { "[barna [bóka safn]]" }
    expect read_file("approved.tsv") == "barnabókasafn\t{winner}\n"
  })
}

test "of two editors that approve a sheet at once, one saves it all and the other none"
    with scenarios {
  with_files(sample_words, sample_forms, () => {
    first = start_editor()
    press(first, "A", "Approved 8 words")
    second = start_editor()
    press(first, "b", "11 ticked")
    press(second, "b ", "10 ticked")
    first.type_text("\r")
    second.type_text("\r")
    expect becomes_true(5s, () => [first, second].any(one => screen(one).contains("has changed")))
    expect becomes_true(
      5s,
      () => [first, second].any(one => screen(one).contains("from the sheet")),
    )
    (loser, kept, lost) = if screen(first).contains("from the sheet") {
      (second, 11, 10)
    } else {
      (first, 10, 11)
    }

    expect read_file("approved.tsv")?.lines().size == 8 + kept
    loser.type_text("q")
    expect last_lines(loser, 1).size == 1 + lost
  })
}

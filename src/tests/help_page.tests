// The page of keys that `?` shows.
import system { FakeDisk }
import ./helpers/desks { Desk, sample_desk, saved, set_disk }
import ./helpers/keys { enter, escape }
import ./helpers/screens { shows, unsaved_count }

with Fs, Disk, FileInfo, FileControl = FakeDisk.new()

test "the page of keys takes every key until it's closed" {
  var desk = Desk("a+b")
  expect desk.press("?a").contains("Withdraw the word's approval") and saved() == ""
  expect not desk.press(escape).contains("Withdraw")
}

test "the page of keys lists those that scroll, and fits even with a word unsaved" {
  var desk = Desk("a+b")
  set_disk(:full)
  screen = desk.press("a?")
  expect shows(screen, "j k Scroll the evidence") and screen.contains("or go back without it")
}

test "all of the page of keys can be read at 80 by 24, even over a sheet that wasn't saved" {
  var desk = sample_desk()
  set_disk(:full)
  screen = desk.press(each("?", "b{enter}?"))
  for line in [
    "In the list ↑ ↓ ← → Choose a word, and a queue",
    "b Open a sheet of the clear words",
    "c Open a sheet that carries",
    "In a sheet ↑ ↓ Space Choose a row",
    "a Tick all rows",
    "Enter Esc Approve the ticked rows, or leave with no change",
  ] {
    expect shows(screen, line)
  }

  expect not screen.contains("…") and not screen.contains("┃")
  expect unsaved_count(screen) == desk.app.unsaved.entries.size
}

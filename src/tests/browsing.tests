// The queues, the search, and moving between words.
import system { FakeDisk }
import ../samples { at_odds, sample_forms, sample_words, two_ways }
import ./helpers/desks { Desk, cuts_on_screen, saved }
import ./helpers/keys { Command, down, enter, escape, keys_for, right, to_approved, to_conflicts }

with Fs, Disk, FileInfo, FileControl = FakeDisk.new()

test "short words come first, and an approval moves words between the queues" {
  var desk = Desk("a+b+c\na+b\nb+c")
  expect desk.listed() == ["ab", "bc", "abc"]
  screen = desk.press("aa")
  for tab in ["To do 1", "Ties 1", "Conflicts 0", "Approved 2", "All 3"] {
    expect screen.contains(tab)
  }

  expect desk.press(to_conflicts).contains("No approved entries contradict")
}

test "o goes back and forth between contradicting entries, and mending one clears the queue" {
  var desk = Desk("a+b+c", approved: at_odds)
  expect desk.press("{to_approved}o").contains("a|bc is divided otherwise in [[a b] c]")
  expect desk.press("o{enter}121{enter}").contains("Conflicts 0")
  expect saved() == "abc\t[a [b c]]\nxabc\t[x [a [b c]]]\n"
}

test "a search ignores capitals but not accents, and its letters aren't commands" {
  var desk = Desk("Ráð+hús\nrað+hús\naqua+ráð")
  _ = desk.press("/ráð")
  expect desk.listed() == ["Ráðhús", "aquaráð"]
  _ = desk.press(escape)
  _ = desk.press("/aq{enter}")
  expect desk.listed() == ["aquaráð"] and saved() == "" and not desk.session.has_quit()
  _ = desk.press(escape)
  expect desk.listed().size == 3
}

test "a search may have a + between parts, and the tabs still count every word" {
  var desk = Desk(sample_words, links: sample_forms)
  expect desk.press("/FLUG+völlur{enter}").contains("To do 28")
  expect cuts_on_screen(desk.app) == ["flug+völlur", "Kefla+víkur+flug+völlur"]
}

test "an old cut that's withdrawn isn't work to do, and only undo brings it back" {
  old_cut = "heimsenda\t[heims enda]\n"
  new_cut = "heimsenda\t[heim senda]\n"
  var desk = Desk("heim+senda", approved: old_cut + new_cut)
  screen = desk.press("{to_conflicts}{down}w")
  _ = desk.press("A")
  expect saved() == new_cut
  expect screen.contains("To do 0") and screen.contains("All 1")
  expect desk.press("u").contains("Conflicts 2") and saved() == old_cut + new_cut
}

test "after any command on any word, listed or not, the queues are those of a new start" {
  var desk = Desk("a+b\nab+c\na+b+c", approved: at_odds + two_ways)
  _ = desk.press(right.repeat(4) + down.repeat(each(0..6)) + keys_for(each(Command.all)))
  desk.check_queues()
}

test "with no word selected, no key changes anything" {
  var desk = Desk("a+b", approved: at_odds)
  expect desk.press("/zzz{enter}").contains("No word in this queue matches.")
  _ = desk.press(each("a", "w", "i", "o", enter + enter))
  expect saved() == at_odds and desk.app.mode is :browsing
}

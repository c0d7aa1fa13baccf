// Keys do the same however fast they're typed, and Esc always acts.
import server/scenarios { read_file, start_command, write_file }
import ../samples { sample_forms, sample_words }
import ./helpers/keys { down, enter, escape, to_approved }
import ./helpers/machine { arguments, press, screen, start_editor, type_slowly, with_files }

test "Esc, Down and Enter in one write leave an approved analysis as it was" with scenarios {
  with_files("barna+bóka+safn\nflug+völlur\n", sample_forms, () => {
    approved = "barnabókasafn\t[[barna bóka] safn]\nflugvöllur\t[flug völlur]\n"
    write_file("approved.tsv", approved)
    (slow, fast) = (start_editor(), start_editor())
    for editor in [slow, fast] {
      press(editor, "{to_approved}{down}{enter}{down}{down}", "[barna [bóka safn]]")
    }

    type_slowly(slow, [escape, down, enter])
    type_slowly(fast, ["\x1b\x1b[B\r"])
    expect read_file("approved.tsv") == approved and screen(fast) == screen(slow)
  })
}

test "Esc closes a sheet, and the keys in the same write then act in the list" with scenarios {
  with_files(sample_words, sample_forms, () => {
    editor = start_editor()
    press(editor, "Ab", "11 ticked")
    if each(true, false) {
      press(editor, "{escape}{down}{enter}", "barna 1 bóka 2 höfundur")
    } else {
      press(editor, "{escape}/flug{enter}", "Find: flug  (Esc clears)")
      expect screen(editor).lines()[2..5].map(line => line.trim())
        == ["proposed  flug+vallar+stjóri", "tied      Kefla+víkur+flug+völlur", ""]
    }

    expect read_file("approved.tsv")?.lines().size == 8
  })
}

// Gives two editors the same keys, one of them a second apart and the other in a single write.
fn check_both_speeds(opening: Str, keys: [Str]) {
  slow = start_command("{arguments} --approved slow.tsv", has_terminal: true)
  fast = start_command("{arguments} --approved fast.tsv", has_terminal: true)
  for editor in [slow, fast] { type_slowly(editor, ["", "A{opening}"]) }
  type_slowly(slow, keys)
  type_slowly(fast, [keys.join(""), ""])
  expect read_file("fast.tsv") == read_file("slow.tsv") and screen(fast) == screen(slow)
}

// From the list, these lead to each screen on which Esc does something.
const openings: List<Text> = ["/safn", "/safn{enter}", "{enter}{down}", "b", "b?"]

// Both codes for Down are here, with Right, Page Down, the keypad's middle key and Backspace.
const typed_keys =
  "\x1b,\x1b,\x1b,\r,\r,\x1b[B,\x1bOB,\x1b[C,\x1b[6~,\x1b[E,\x7f,a,b,c,w,i,u,q,1,2,ð, ,/,?"

test "the same keys give the same approvals and screen, however fast they're typed" (
  opening: u8,
  choices: [u8; 12],
) with scenarios {
  set_time_limit(120s)
  all_keys = typed_keys.split(',').list()
  keys = choices.map(choice => all_keys[Int(choice) % all_keys.size])
  with_files(
    sample_words,
    sample_forms,
    () => check_both_speeds(openings[Int(opening) % openings.size], keys),
  )
}

// After an Esc, most of these are also how one of the terminal's own codes begins.
test "on every screen Esc acts, whichever key follows it" with scenarios {
  set_time_limit(120s)
  opening = openings[each(0..openings.size)]
  next = each("a", escape, down, "[", "O", "]", "P", "_")
  with_files(sample_words, sample_forms, () => check_both_speeds(opening, [
    escape,
    next,
    each("", down),
    enter,
  ]))
}

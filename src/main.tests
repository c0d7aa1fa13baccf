// These tests run the real main on a simulated machine.
import extra/tui
import server/scenarios { CommandResult, HostProcess, becomes_true, run_command, start_command }
import server/scenarios { power_loss, read_file, write_file }

const list = "barna+bók\nbarna+bóka+safn\n"
const arguments = "words.tsv forms.tsv"

fn with_files(scene: fn()) {
  scenarios.run(
    main,
    autostart: false,
    files: [("words.tsv", list), ("forms.tsv", "bóka\tbók\n")],
    scene,
  )
}

fn screen(editor: HostProcess) -> Text {
  var pane = tui.Pane.new(80, 24, 0)
  _ = pane.push(editor.terminal_output().bytes)
  pane.frame(0).text()
}

// Types the keys, and waits for the screen to show the text.
fn press(editor: HostProcess, keys: Str, expected: Str) {
  editor.type_text(keys)
  expect becomes_true(5s, () => screen(editor).contains(expected))
}

fn start_editor() -> HostProcess {
  editor = start_command(arguments, has_terminal: true)
  press(editor, "", "quit")
  editor
}

test "q is a success, and Ctrl-C isn't" with scenarios {
  with_files(() => {
    for (key, code) in [("q", 0), ("\x03", 130)] {
      editor = start_editor()
      editor.type_text(key)
      expect editor.wait_for_exit(5s) == code
    }
  })
}

test "a mistake in the word list is reported with its line" with scenarios {
  with_files(() => {
    write_file("words.tsv", "a+b\nbók\tbok\n")
    expect run_command(arguments) == CommandResult {
      exit_code: 1,
      stderr: "brackets: words.tsv, line 2: the parts spell bok, not bók\n",
    }
  })
}

test "a mistake in the table or the approvals stops it, and the file is left alone" with scenarios {
  (name, contents, reason) = each(
    ("forms.tsv", "a\tb\nbóka\n", "expected a form, a tab, and its base word"),
    ("approved.tsv", "ab\t[a b]\nbók\t[b ok]\n", "the parts spell bok, not bók"),
    ("approved.tsv", "ab\t[a b]\nab\t[a b]\n", "a+b is approved on an earlier line too"),
  )
  with_files(() => {
    write_file(name, contents)
    expect run_command(arguments)
      == CommandResult { exit_code: 1, stderr: "brackets: {name}, line 2: {reason}\n" }
    expect read_file(name) == contents
  })
}

test "each option's file gets its own output, and the inputs stay as they were" with scenarios {
  with_files(() => {
    editor = start_command("{arguments} --approved mine.tsv --export out.tsv", has_terminal: true)
    press(editor, "", "quit")
    press(editor, "a", "Approved [barna bók].")
    press(editor, "e", "Exported 2 words")
    expect read_file("mine.tsv") == "barnabók\t[barna bók]\n"
    expect read_file("out.tsv")
      == "barnabók\t[barna bók]\tapproved\nbarnabókasafn\t[[barna bóka] safn]\tproposed\n"
    expect read_file("words.tsv") == list and read_file("forms.tsv") == "bóka\tbók\n"
    expect read_file("approved.tsv") is none and read_file("bracketed.tsv") is none
  })
}

test "it says so if there's no terminal" with scenarios {
  with_files(() => {
    outcome = run_command(arguments)
    expect outcome.exit_code == 1 and outcome.stderr.contains("can't use the terminal")
  })
}

test "an approval outlasts a kill" with scenarios {
  with_files(() => {
    editor = start_editor()
    press(editor, "\x1b[B\r12\r", "Approved [[barna bóka] safn].")
    editor.signal(:kill)
    press(start_editor(), "\x1b[C".repeat(3), "[[barna bóka] safn]")
  })
}

test "of two editors that approve at once, one is saved and the other is told" with scenarios {
  with_files(() => {
    first = start_editor()
    second = start_editor()
    first.type_text("\x1b[B\r12\r")
    second.type_text("\x1b[B\r21\r")
    expect becomes_true(5s, () => [first, second].any(one => screen(one).contains("has changed")))
    expect becomes_true(5s, () => [first, second].any(one => screen(one).contains("Approved [")))
    is_first = screen(first).contains("Approved [")
    winner = if is_first { "[[barna bóka] safn]" } else { "[barna [bóka safn]]" }
    expect read_file("approved.tsv") == "barnabókasafn\t{winner}\n"
  })
}

test "no output is written over another of the files" with scenarios {
  option = each(
    "--approved ./words.tsv",
    "--approved forms.tsv",
    "--export words.tsv",
    "--export forms.tsv",
    "--export ./approved.tsv",
  )
  with_files(() => {
    outcome = run_command("{arguments} {option}")
    expect outcome.exit_code == 1 and outcome.stderr.contains("a file of its own")
  })
}

test "an approval that was reported outlasts a power cut" with scenarios {
  with_files(() => {
    press(start_editor(), "a", "Approved [barna bók].")
    power_loss()
    expect read_file("approved.tsv") == "barnabók\t[barna bók]\n"
  })
}

test "the export isn't written over another session's approvals" with scenarios {
  with_files(() => {
    write_file("theirs.tsv", "bókasafn\t[bóka safn]\n")
    editor = start_command("{arguments} --export theirs.tsv", has_terminal: true)
    press(editor, "", "quit")
    press(editor, "e", "theirs.tsv")
    expect read_file("theirs.tsv") == "bókasafn\t[bóka safn]\n"
  })
}

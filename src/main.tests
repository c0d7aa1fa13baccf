// Starting and quitting: the command line, mistakes in the files, and the exit code.
import server/scenarios { CommandResult, read_file, run_command, write_file }
import ./samples { sample_forms, sample_words, two_ways }
import ./tests/helpers/keys { down, enter }
import ./tests/helpers/machine { arguments, press, start_editor, two_words, with_files }

test "README.md's first session gives the export that it shows" with scenarios {
  with_files(sample_words, sample_forms, () => {
    editor = start_editor()
    editor.type_text("A{enter}{down}{enter}eq")
    expect editor.wait_for_exit(5s) == 0
    exported = read_file("bracketed.tsv") else panic("nothing was exported")
    expect exported.lines()[..4] == [
      "barnabók\t[barna bók]\tapproved",
      "bókasafn\t[bóka safn]\tapproved",
      "barnabókasafn\t[[barna bóka] safn]\tapproved",
      "barnabókahöfundur\t[[barna bóka] höfundur]\tproposed",
    ]
  })
}

test "q is a success, and Ctrl-C isn't" with scenarios {
  with_files(() => {
    for (key, code) in [("q", 0), ("\x03", 130)] {
      editor = start_editor()
      editor.type_text(key)
      expect editor.wait_for_exit(5s) == code
    }
  })
}

test "it says so if there's no terminal" with scenarios {
  with_files(() => {
    outcome = run_command(arguments)
    expect outcome.exit_code == 1 and outcome.stderr.contains("can't use the terminal")
  })
}

test "each option's file gets its own output, and the inputs stay as they were" with scenarios {
  with_files(() => {
    editor = start_editor("--approved mine.tsv --export out.tsv")
    press(editor, "a", "Approved [barna bók].")
    press(editor, "e", "Exported 2 words")
    expect read_file("mine.tsv") == "barnabók\t[barna bók]\n"
    expect read_file("out.tsv")
      == "barnabók\t[barna bók]\tapproved\nbarnabókasafn\t[[barna bóka] safn]\tproposed\n"
    expect read_file("words.tsv") == two_words and read_file("forms.tsv") == "bóka\tbók\n"
    expect read_file("approved.tsv") is none and read_file("bracketed.tsv") is none
  })
}

test "no output is written over another of the files" with scenarios {
  option = each(
    "--approved ./words.tsv",
    "--approved forms.tsv",
    "--export words.tsv",
    "--export forms.tsv",
    "--export ./approved.tsv",
  )
  with_files(() => {
    outcome = run_command("{arguments} {option}")
    expect outcome.exit_code == 1 and outcome.stderr.contains("a file of its own")
  })
}

test "a mistake in the word list is reported with its line" with scenarios {
  with_files(() => {
    write_file("words.tsv", "a+b\nbók\tbok\n")
    expect run_command(arguments) == CommandResult {
      exit_code: 1,
      stderr: "brackets: words.tsv, line 2: the parts spell bok, not bók\n",
    }
  })
}

test "an empty part, word or form is reported as that" with scenarios {
  (name, contents, reason) = each(
    (
      "words.tsv",
      "a+b\n\na++b\n",
      "line 3: a part is empty, or has a space, a bracket or a control character",
    ),
    ("words.tsv", "\ta+b\n", "line 1: the word has no visible letters"),
    ("forms.tsv", "\tbók\n", "line 1: the form is missing"),
  )
  with_files(() => {
    write_file(name, contents)
    expect run_command(arguments)
      == CommandResult { exit_code: 1, stderr: "brackets: {name}, {reason}\n" }
  })
}

test "a mistake in the table or the approvals stops it, and the file is left alone" with scenarios {
  (name, contents, reason) = each(
    ("forms.tsv", "a\tb\nbóka\n", "expected a form, a tab, and its base word"),
    ("approved.tsv", "ab\t[a b]\nbók\t[b ok]\n", "the parts spell bok, not bók"),
    ("approved.tsv", "ab\t[a b]\nab\t[a b]\n", "a+b is approved on an earlier line too"),
  )
  with_files(() => {
    write_file(name, contents)
    expect run_command(arguments)
      == CommandResult { exit_code: 1, stderr: "brackets: {name}, line 2: {reason}\n" }
    expect read_file(name) == contents
  })
}

fn expect_invisible(name: Str, line: Int, code: Str) {
  expect run_command(arguments) == CommandResult {
    exit_code: 1,
    stderr: "brackets: {name}, line {line}: there's an invisible character, {code}\n",
  }
}

test "a byte order mark inside the table stops it, and one at the start doesn't" with scenarios {
  with_files("barna+bóka+safn\n", sample_forms, () => {
    write_file("approved.tsv", two_ways)
    write_file("forms.tsv", "\u{feff}barna\tbarn\n\u{feff}bóka\tbók\n")
    expect_invisible("forms.tsv", 2, "U+FEFF")
    write_file("forms.tsv", "\u{feff}barna\tbarn\nbóka\tbók\n")
    press(start_editor(), "e", "Exported")
    expect read_file("bracketed.tsv") == "barnabókasafn\tbarna bóka safn\ttied\n"
  })
}

test "an invisible character in any of the three files stops it, with its code" with scenarios {
  (name, line, code) = each(
    ("words.tsv", "barna\u{ad}+bóka+safn", "U+00AD"),
    ("forms.tsv", "bóka\tbók\u{200b}", "U+200B"),
    ("approved.tsv", "barna\u{2060}bók\t[barna\u{2060} bók]", "U+2060"),
    ("forms.tsv", "flug\t\u{a0}", "U+00A0"),
  )
  with_files(sample_words, sample_forms, () => {
    write_file(name, "{line}\n")
    expect_invisible(name, 1, code)
  })
}

test "a combining accent, CR LF and a mark at each file's start leave a tie as it is"
    with scenarios {
  with_files("\u{feff}barna+bo\u{301}ka+safn\r\n", sample_forms, () => {
    write_file("forms.tsv", "\u{feff}bóka\tbo\u{301}k\r\n")
    write_file("approved.tsv", "\u{feff}{two_ways.replace("\n", "\r\n")}")
    press(start_editor(), "", "Ties 1")
  })
}

// Runs the real main on a simulated machine. A test that does so needs `with scenarios`.
import tasks
import extra/tui
import server/scenarios { HostProcess, becomes_true, start_command }
import ../../main

pub const two_words = "barna+bók\nbarna+bóka+safn\n"
pub const arguments = "words.tsv forms.tsv"

pub fn with_files(list: Str = two_words, links: Str = "bóka\tbók\n", scene: fn()) {
  scenarios.run(
    main.main,
    autostart: false,
    files: [("words.tsv", list), ("forms.tsv", links)],
    scene,
  )
}

pub fn start_editor(options: Str = "") -> HostProcess {
  editor = start_command("{arguments} {options}", has_terminal: true)
  press(editor, "", "quit")
  editor
}

pub fn screen(editor: HostProcess) -> Text {
  var pane = tui.Pane.new(80, 24, 0)
  _ = pane.push(editor.terminal_output().bytes)
  pane.frame(0).text()
}

// Types the keys, and waits for the screen to show the text.
pub fn press(editor: HostProcess, keys: Str, expected: Str) {
  editor.type_text(keys)
  expect becomes_true(5s, () => screen(editor).contains(expected))
}

// Types each key, and waits a second after it.
pub fn type_slowly(editor: HostProcess, keys: [Str]) {
  for key in keys {
    editor.type_text(key)
    _ = tasks.sleep(1s)
  }
}

// Waits for the exit code, and returns the lines that are printed once the terminal is put back.
pub fn last_lines(editor: HostProcess, exit_code: Int) -> List<Text> {
  expect editor.wait_for_exit(5s) == exit_code
  var pane = tui.Pane.new(200, 50, 0)
  _ = pane.push(editor.terminal_output().bytes)
  pane.frame(0).text().trim_end().lines().map(line => copy line)
}

// brackets WORDS FORMS [--approved FILE] [--export FILE]
//
// An editor for nesting the parts of compound words.
import cli
import file_changes
import io
import screen_io { ScreenIo }
import system
import terminal
import extra/term_ui as ui
import ./app { App }
import ./approvals
import ./dictionary { Dictionary }
import ./forms
import ./lexicon { Lexicon }
import ./rows { BadLine }
import ./view
import ./word_list

// Nests the parts of compound words.
data Options {
  words: cli.File,      // the words, one on each line, such as barna+bóka+safn
  forms: cli.File,      // on each line an inflected form, a tab and its base word
  approved: cli.File?,  // where approvals are kept (default: approved.tsv)
  export: cli.File?,    // where the e key writes the bracketed list (default: bracketed.tsv)
}

Options is cli.Cli { words as "WORDS", forms as "FORMS" }

// The export and the approvals file are all that's ever written, and the second only if nobody else
// has changed it.
claim never uses files except [
  files.read,
  App.export_list,
  file_changes.Snapshot.replace_if_unchanged,
]

claim never uses file_changes.Snapshot.replace_if_unchanged except [approvals.ApprovalsFile.save]

// How long the program has to finish after a signal such as SIGTERM. A command takes as long as the
// list needs, and any limit could end the program before it has reported the unsaved words.
const time_to_stop: Duration = forever

type Failure { message: Text }

fn bad_file(path: Path, problem: BadLine) -> Failure {
  Failure { message: "{path.display()}, line {problem.number}: {problem.reason}" }
}

fn require_apart(output: Path, other: Path) {
  if io.is_same_file(output, other) {
    fail Failure {
      message: "{other.display()} would be written over: each output needs a file of its own",
    }
  }
}

fn load(options: Options) -> App {
  words_path = options.words.path()
  forms_path = options.forms.path()
  approved_path: Path = if options.approved is some(file) { file.path() } else { "approved.tsv" }
  export_path: Path = if options.export is some(file) { file.path() } else { "bracketed.tsv" }
  for input in [words_path, forms_path] {
    require_apart(approved_path, input)
    require_apart(export_path, input)
  }

  list = word_list.parse(io.read(words_path)) catch BadLine(e) { fail bad_file(words_path, e) }
  (file, saved) = approvals.open(approved_path) catch BadLine(e) { fail bad_file(approved_path, e) }

  // These two can be compared only now that the approvals file is sure to exist.
  require_apart(export_path, approved_path)
  lexicon = Lexicon(list, saved)
  known_forms = forms.parse(io.read(forms_path), lexicon.all_parts()) catch BadLine(e) {
    fail bad_file(forms_path, e)
  }

  App(Dictionary(lexicon, known_forms), file, export_path)
}

// Takes over the terminal, runs the view until it ends, and then puts the terminal back. `ui.run`
// would copy the whole dictionary twice for each key.
fn run_on_screen(edit app: App) -> ui.Ending {
  options = ui.Options { uses_alt: false }  // or Esc and a quick second key would be read as one
  (ending, received) = terminal.full_screen(time_to_stop, screen => with ScreenIo = screen.io() {
    ui.run_without_undo(options, (edit provider) => with ui.View = edit provider {
      view.show(edit app)
    })
  })

  // If a signal stopped the program, it exits by that signal once main has returned.
  if received is some(signal) { Signals.exit_with_signal(signal) }
  ending
}

fn report_unsaved(app: App) {
  report = app.unsaved.report(app.dictionary.lexicon) else return
  io.print_error("brackets: {report}")
}

// Returns the exit code. However the session ends, it says what wasn't saved.
fn run(edit app: App) -> u8 {
  claim if not app.unsaved.entries.is_empty() { result != 0 and io.print_error called }

  ending = run_on_screen(edit app) catch e {
    report_unsaved(app)
    return io.report(1, "brackets: can't use the terminal: {e}")
  }

  report_unsaved(app)
  match ending {
    :quit => if app.unsaved.entries.is_empty() { 0 } else { 1 }
    :interrupted => 130  // as a shell reports Ctrl-C
  }
}

pub fn main() -> u8 {
  options = cli.read<Options>("brackets") catch e { return cli.report(e) }
  var app = load(options) catch e {
    return match e {
      Failure(failure) => io.report(1, "brackets: {system.unquoted_line(failure.message)}")
      io.Error(problem) => io.report(1, "brackets: {problem}")
    }
  }

  run(edit app)
}

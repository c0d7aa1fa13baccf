// A Desk runs the view with no terminal, and has its files on a fake disk. A test that uses one
// needs the `with` below. In a file that has scenarios too, which bring their own disk, each such
// test has to say it for itself.
import io
import system { FakeDisk }
import extra/term_ui as ui
import ../../app { App }
import ../../approvals
import ../../dictionary { Dictionary }
import ../../editor { Editor }
import ../../queues
import ../../samples { dictionary_of, sample_forms, sample_words }
import ../../view
import ./screens { evidence_on }

with Fs, Disk, FileInfo, FileControl = FakeDisk.new()

pub data Desk { list: Text, links: Text, app: App, session: ui.Session }

pub fn Desk.new(list: Str, approved: Str = "", links: Str = "bóka\tbók") -> Desk {
  io.save("approved.tsv", approved)
  Desk { list, links, app: start(list, links), session: ui.Session.new((80, 24)) }
}

fn start(list: Str, links: Str) -> App {
  (file, entries) = approvals.open("approved.tsv")
  App(dictionary_of(list, links, entries), file, "bracketed.tsv")
}

// The sample, once its short words are approved.
pub fn sample_desk() -> Desk {
  var desk = Desk(sample_words, links: sample_forms)
  expect desk.press("A").contains("Approved 8 words")
  desk
}

// Types the keys, and returns the text on the screen.
pub fn Desk.press(edit self, keys: Str) -> Text {
  @session.send_keys(keys, uses_alt: false)
  @session.render((edit provider) => with ui.View = edit provider { view.show(edit @app) }).text()
}

// Scrolls for as long as the screen says there's more, and returns all the rows that came by.
pub fn Desk.read_evidence(edit self) -> Text {
  var (title, rows) = evidence_on(@press(""))
  while title.contains("below (press j)") {
    (next_title, shown) = evidence_on(@press("j"))

    // The panel can grow as well as scroll, since the key clears any notice.
    above = if next_title.contains("above") { next_title.words().get(1)?.to_int() } else { 0 }
    top = above else panic("the title has no count")
    expect top + shown.size > rows.size and shown.starts_with(rows[top..])
    rows = rows[..top] + shown
    title = next_title
  }

  rows.join("\n")
}

// Exports the list, and returns its lines.
pub fn Desk.export(edit self) -> List<Text> {
  expect @press("e").contains("Exported")
  io.read_text("bracketed.tsv").lines().map(line => copy line)
}

pub fn Desk.listed(self) -> List<Text> {
  @app.rows.map(at => @app.dictionary.lexicon.entries[at].word.spelling)
}

pub fn cuts_on_screen(session: App) -> List<Text> {
  session.rows.map(at => session.dictionary.lexicon.entries[at].word.cut())
}

// What's kept up to date key by key has to be what a new session would work out from the files.
pub fn Desk.check_queues(self) {
  var restarted = start(@list, @links)
  restarted.show_queue(@app.queue)
  restarted.set_search(@app.search)
  expect @app.queue_sizes == restarted.queue_sizes
  expect cuts_on_screen(@app) == cuts_on_screen(restarted)

  fresh = Dictionary(@app.dictionary.lexicon, @app.dictionary.known_forms)
  expect @app.dictionary.standings == fresh.standings
  for at in 0..fresh.standings.size { expect @app.dictionary.is_clear(at) == fresh.is_clear(at) }
  expect @app.rows == queues.Queues(fresh).rows(fresh, @app.queue, @app.search)
  expect @app.editor?.at == @app.rows.get(@app.selected)
  if @app.editor is some(open) {
    expect open.proposals == fresh.rank(open.at, open.proposals.size).proposals()
    if @app.mode is not :editing { expect open.by_hand == Editor(fresh, open.at).by_hand }
  }
}

pub fn Desk.matches_file(self) -> Bool {
  approvals.open("approved.tsv").1
    == @app.dictionary.lexicon.entries.filter(entry => entry.approval is not none)
}

pub fn saved() -> Text { io.read_text("approved.tsv") }

// Whether the file has just these lines. Their order is the word list's, and not the sheet's.
pub fn has_saved(lines: Str) -> Bool { saved().lines().sorted() == lines.lines().sorted() }

pub type DiskState = working | full | denied | failing_late

pub fn set_disk(state: DiskState) {
  Fs.free_bytes = if state is :full { 0 } else { 1 << 20 }
  Fs.denied = if state is :denied { ["approved.tsv"] } else { [] }
  Fs.syncs_before_failure = if state is :failing_late { 1 } else { none }
}

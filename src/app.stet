// The state of an editing session, and what each command does to it.
import io
import ./approvals { ApprovalsFile }
import ./dictionary { Dictionary }
import ./editor { Editor }
import ./lexicon { Approval, Decision }
import ./queues { Queue, Queues }
import ./trees { Tree }

// What the last command has to say.
pub type Notice = done(Text) | refused(Text)

pub type Mode = browsing | searching | editing

pub type App {
  pub readonly dictionary: Dictionary,
  file: ApprovalsFile,
  all_queues: Queues,
  pub readonly queue_sizes: List<Int> = [],
  pub readonly queue: Queue = :to_do,
  pub readonly search: Text = "",
  pub readonly rows: List<Size> = [],  // the entries that are listed on the screen
  pub readonly selected: Size = 0,

  // For the selected word, if there is one. It's previewed below the list until it's opened.
  pub editor: Editor? = none,
  pub readonly mode: Mode = :browsing,
  pub notice: Notice? = none,
}

pub fn App.new(take dictionary: Dictionary, take file: ApprovalsFile) -> App {
  var app = App { all_queues: Queues(dictionary), dictionary, file }
  app.refresh(none)
  app
}

// Lists the queue again. The selection goes to `wanted` if that's there, or else keeps its row.
fn App.refresh(edit self, wanted: Size?) {
  @queue_sizes = queues.sizes(@dictionary)
  @rows = @all_queues.rows(@dictionary, @queue, @search)
  @selected = @rows.find_where(at => at == wanted) else min(@selected, max(@rows.size - 1, 0))
  @reset_editor()
}

fn App.reset_editor(edit self) {
  @editor = @rows.get(@selected).map(at => Editor(@dictionary, at))
}

pub fn App.select(edit self, row: Size) {
  if row == @selected { return }
  @selected = row
  @reset_editor()
}

pub fn App.show_queue(edit self, queue: Queue) {
  if queue == @queue { return }
  (@queue, @selected) = (queue, 0)
  @refresh(none)
}

pub fn App.start_search(edit self) { @mode = :searching }

pub fn App.set_search(edit self, search: Str) {
  if search == @search { return }
  (@search, @selected) = (search, 0)
  @refresh(@editor?.at)
}

pub fn App.open_editor(edit self) {
  if @editor is not none { @mode = :editing }
}

// Goes back to the list, and discards any draft.
pub fn App.browse(edit self) {
  @mode = :browsing
  @reset_editor()
}

// Selects an entry that the selected one contradicts.
pub fn App.go_to_opponent(edit self) {
  at = @editor?.at else return
  opponents = @dictionary.opponents(at)
  next = opponents.first_where(other => other > at) else opponents.first()
  if next is none { return @refuse("Nothing contradicts this word.") }
  (@queue, @search) = (:conflicts, "")
  @refresh(next)
}

pub fn App.approve_draft(edit self) {
  open = @editor else return
  tree = open.draft().finished() else return @refuse("Join all of the parts, or pick a proposal.")
  @approve(open.at, tree)
}

pub fn App.approve_leader(edit self) {
  at = @editor?.at else return
  if @dictionary.lexicon.entries[at].approval is not none {
    return @refuse("This word is approved already. Press Enter to change it.")
  }

  leader =
    @dictionary.leader(at) else return @refuse("No grouping leads. Press Enter to choose one.")
  @approve(at, leader.tree)
}

fn App.approve(edit self, at: Size, tree: Tree) {
  @decide([Decision { at, approval: Approval { tree } }], "Approved {tree.bracketed()}.")
}

// Applies the decisions and saves them. If they can't be saved they're taken back, so the screen
// never shows an approval that the file lacks.
fn App.decide(edit self, decisions: [Decision], message: Str) {
  undoing = @dictionary.apply(decisions)
  @file.save(@dictionary.lexicon.entries) catch e {
    _ = @dictionary.apply(undoing)
    return @refuse(save_failure(e))
  }

  @notice = :done(message)
  @mode = :browsing
  @refresh(decisions.first()?.at)
}

fn save_failure(problem: io.Error) -> Text {
  if problem.reason is :changed {
    return "Not saved: the approvals file has changed on disk. Quit and start again to load it."
  }

  "Not saved: {problem}"
}

fn App.refuse(edit self, reason: Str) { @notice = :refused(reason) }

// The state of an editing session, and what each command does to it.
import io
import ./approvals { ApprovalsFile }
import ./dictionary { Dictionary }
import ./editor { Editor }
import ./lexicon { Approval, Decision }
import ./trees { Tree }

// What the last command has to say.
pub type Notice = done(Text) | refused(Text)

pub type App {
  pub readonly dictionary: Dictionary,
  file: ApprovalsFile,
  pub readonly selected: Size = 0,

  // For the selected word, if there is one. The list shows it too, but only `is_editing` changes
  // it.
  pub editor: Editor? = none,
  pub readonly is_editing: Bool = false,
  pub notice: Notice? = none,
}

pub fn App.new(take dictionary: Dictionary, take file: ApprovalsFile) -> App {
  var app = App { dictionary, file }
  app.close_editor()
  app
}

pub fn App.select(edit self, row: Size) {
  if row == @selected { return }
  @selected = row
  @close_editor()
}

pub fn App.open_editor(edit self) { @is_editing = @editor is not none }

// Discards the draft.
pub fn App.close_editor(edit self) {
  @is_editing = false
  @editor = if @selected < @dictionary.standings.size {
    Editor(@dictionary, @selected)
  } else {
    none
  }
}

pub fn App.approve_draft(edit self) {
  open = @editor else return
  tree = open.draft().finished() else return @refuse("Join all of the parts, or pick a proposal.")
  @approve(open.at, tree)
}

pub fn App.approve_leader(edit self) {
  at = @editor?.at else return
  if @dictionary.lexicon.entries[at].approval is not none {
    return @refuse("This word is approved already. Press Enter to change it.")
  }

  leader =
    @dictionary.leader(at) else return @refuse("No grouping leads. Press Enter to choose one.")
  @approve(at, leader.tree)
}

fn App.approve(edit self, at: Size, tree: Tree) {
  @decide([Decision { at, approval: Approval { tree } }], "Approved {tree.bracketed()}.")
}

// Applies the decisions and saves them. If they can't be saved they're taken back, so the screen
// never shows an approval that the file lacks.
fn App.decide(edit self, decisions: [Decision], message: Str) {
  undoing = @dictionary.apply(decisions)
  @file.save(@dictionary.lexicon.entries) catch e {
    _ = @dictionary.apply(undoing)
    return @refuse(save_failure(e))
  }

  @notice = :done(message)
  @close_editor()
}

fn save_failure(problem: io.Error) -> Text {
  if problem.reason is :changed {
    return "Not saved: the approvals file has changed on disk. Quit and start again to load it."
  }

  "Not saved: {problem}"
}

fn App.refuse(edit self, reason: Str) { @notice = :refused(reason) }

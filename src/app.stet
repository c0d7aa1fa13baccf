// The state of an editing session, and what each command does to it.
import io
import ./approvals { ApprovalsFile }
import ./editor { Editor }
import ./lexicon { Approval, Decision, Lexicon }

// What the last command has to say.
pub type Notice = done(Text) | refused(Text)

pub type App {
  pub readonly lexicon: Lexicon,
  file: ApprovalsFile,
  pub readonly selected: Size = 0,
  pub editor: Editor? = none,
  pub notice: Notice? = none,
}

pub fn App.new(take lexicon: Lexicon, take file: ApprovalsFile) -> App { App { lexicon, file } }

pub fn App.select(edit self, row: Size) { @selected = row }

pub fn App.open_editor(edit self) {
  entry = @lexicon.entries.get(@selected) else return
  @editor = Editor.new(@selected, entry)
}

pub fn App.approve_draft(edit self) {
  open = @editor else return
  tree = open.draft.finished() else return @refuse("Join all of the parts first.")
  message = "Approved {tree.bracketed()}."
  if @decide([Decision { at: open.at, approval: Approval { tree } }], message) { @editor = none }
}

// Applies the decisions and saves them. If they can't be saved they're taken back, so the screen
// never shows an approval that the file lacks.
fn App.decide(edit self, decisions: [Decision], message: Str) -> Bool {
  undoing = decisions.map(decision => @lexicon.apply(decision)).reversed()
  @file.save(@lexicon.entries) catch e {
    for decision in undoing { _ = @lexicon.apply(decision) }
    @refuse(save_failure(e))
    return false
  }

  @notice = :done(message)
  true
}

fn save_failure(problem: io.Error) -> Text {
  if problem.reason is :changed {
    return "Not saved: the approvals file has changed on disk. Quit and start again to load it."
  }

  "Not saved: {problem}"
}

fn App.refuse(edit self, reason: Str) { @notice = :refused(reason) }

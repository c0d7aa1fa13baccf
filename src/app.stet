// The state of an editing session, and what each command does to it.
import io
import ./approvals { ApprovalsFile, UnknownOutcome }
import ./dictionary { Dictionary }
import ./editor { Editor }
import ./export
import ./lexicon { Approval, Decision, Lexicon, approved_among, is_decided }
import ./notices { Notice, says_kept }
import ./queues { Queue, Queues }
import ./sheets { Sheet, is_outcome }
import ./trees { Tree }
import ./unsaved { Unsaved }

const not_approved = "This word isn't approved."

pub type Mode = browsing | searching | editing | checking_sheet(Sheet)

// The decisions that undo one command, and what that command reported.
data Undoing { decisions: List<Decision>, report: Text }

pub type App {
  pub readonly dictionary: Dictionary,
  file: ApprovalsFile,
  export_path: Path,
  history: List<Undoing> = [],
  pub readonly unsaved: Unsaved = Unsaved(),
  all_queues: Queues,
  pub readonly queue_sizes: List<Int> = [],
  pub readonly queue: Queue = :to_do,
  pub readonly search: Text = "",
  pub readonly rows: List<Size> = [],  // the entries that are listed on the screen
  pub readonly selected: Size = 0,

  // For the selected word, if there is one. It's previewed below the list until it's opened.
  pub editor: Editor? = none,
  pub mode: Mode = :browsing,
  pub shows_help: Bool = false,
  pub notice: Notice? = none,
}
  // The session's approvals are always those that it last read from the file or saved to it.
  claim @file.entries == approved_among(@dictionary.lexicon.entries)

  // Whatever a command changes, it leaves in the history the decisions that put it back.
  claim every method except [undo, commit] {
    (@dictionary.lexicon == (old @dictionary).lexicon and @history == old @history)
      or (@history.last() is some(last)
        and @history == old @history + [last]
        and is_decided(@dictionary.lexicon, last.decisions, (old @dictionary).lexicon))
  }

  // Only these can change an approved analysis, and each says which one it may change.
  claim every method except [
    approve_draft,
    approve_sheet,
    withdraw,
    toggle_intended,
    undo,
    approve,
    decide,
    commit,
  ] {
    keeps_approvals((old @dictionary).lexicon, @dictionary.lexicon)
  }

  // Nothing else approves a word, so moving about, searching or exporting can't settle a tie.
  claim every method except [
    approve_draft,
    approve_leader,
    approve_short_words,
    approve_sheet,
    withdraw,
    toggle_intended,
    undo,
    approve,
    decide,
    commit,
  ] { @dictionary.lexicon == (old @dictionary).lexicon }

  // A save that fails leaves a word unsaved, and only one that works can clear any. A command that
  // doesn't try to save leaves them as they are.
  claim every method {
    if ApprovalsFile.save failed _ { not @unsaved.entries.is_empty() }
  }

  claim every method {
    ApprovalsFile.save returned _ or @unsaved.entries.has_all((old @unsaved).entries)
  }

  claim every method {
    ApprovalsFile.save called or identical(@unsaved, old @unsaved)
  }

  // Saving one word says nothing about another.
  claim every method except [commit] {
    every at: Size {
      @unsaved.entries.has(at) == (old @unsaved).entries.has(at)
        or any App.commit(_, decisions, _) returned _ {
          decisions.any(decision => decision.at == at)
        }
    }
  }

spec fn keeps_approvals(before: Lexicon, after: Lexicon) -> Bool {
  after.entries.size == before.entries.size
    and every at, entry in before.entries { entry.approval is none or after.entries[at] == entry }
}

spec fn changes_only(before: Lexicon, after: Lexicon, chosen: Size?) -> Bool {
  after.entries.size == before.entries.size
    and every at, entry in before.entries { at == chosen or after.entries[at] == entry }
}

pub fn App.new(
  take dictionary: Dictionary,
  take file: ApprovalsFile,
  take export_path: Path,
) -> App {
  proved require file.entries == approved_among(dictionary.lexicon.entries)

  var app = App { all_queues: Queues(dictionary), dictionary, file, export_path }
  app.refresh(none)
  app
}

// Lists the queue again. The selection goes to `wanted` if that's there, or else keeps its row.
fn App.refresh(edit self, wanted: Size?) {
  @queue_sizes = @all_queues.sizes(@dictionary)
  @rows = @all_queues.rows(@dictionary, @queue, @search)
  @selected = @rows.find_where(at => at == wanted) else min(@selected, max(@rows.size - 1, 0))
  @reset_editor()
}

fn App.reset_editor(edit self) {
  @editor = @rows.get(@selected).map(at => Editor(@dictionary, at))
}

pub fn App.select(edit self, row: Size) {
  if row == @selected { return }
  @selected = row
  @reset_editor()
}

pub fn App.show_queue(edit self, queue: Queue) {
  if queue == @queue { return }
  (@queue, @selected) = (queue, 0)
  @refresh(none)
}

pub fn App.start_search(edit self) { @mode = :searching }

pub fn App.set_search(edit self, search: Str) {
  if search == @search { return }
  (@search, @selected) = (search, 0)
  @refresh(@editor?.at)
}

pub fn App.open_editor(edit self) {
  if @editor is not none { @mode = :editing }
}

// Lists the clear words that match the search, whichever queue is shown.
pub fn App.open_clear_words(edit self) {
  found = @all_queues.rows(@dictionary, :all_words, @search)
  among = if @search.is_empty() { "" } else { " among those that match the search" }
  @open_sheet(Sheet.of_clear_words(@dictionary, found), "No word is clear{among}.")
}

// Lists the entries that contradict the selected word, whatever the queue and the search.
pub fn App.open_correction(edit self) {
  at = @editor?.at else return @refuse("No disputed word is selected.")
  if @dictionary.standings[at] is not :disputed { return @refuse("This word isn't disputed.") }
  sheet = Sheet.of_correction(@dictionary, at, @all_queues.rows(@dictionary, :all_words, ""))
  when_empty = "Nothing can be regrouped. {sheet.left_off_note()}"
  @open_sheet(sheet, when_empty)
}

fn App.open_sheet(edit self, take sheet: Sheet, when_empty: Str) {
  if sheet.rows.is_empty() { return @refuse(when_empty) }
  @mode = :checking_sheet(sheet)
}

// Goes back to the list, and discards any draft or sheet.
pub fn App.browse(edit self) {
  @mode = :browsing
  @reset_editor()
}

// Selects an entry that the selected one contradicts.
pub fn App.go_to_opponent(edit self) {
  at = @editor?.at else return
  opponents = @dictionary.opponents(at)
  next = opponents.first_where(other => other > at) else opponents.first()
  if next is none { return @refuse("Nothing contradicts this word.") }
  (@queue, @search) = (:conflicts, "")
  @refresh(next)
}

pub fn App.approve_draft(edit self) {
  claim changes_only((old @dictionary).lexicon, @dictionary.lexicon, (old @editor)?.at)
  claim @dictionary.lexicon == (old @dictionary).lexicon
    or ((old @editor) is some(open)
      and @dictionary.lexicon.entries.get(open.at)?.approval is some(approval)
      and open.draft().finished() == approval.tree)

  open = @editor else return
  tree = open.draft().finished() else return @refuse("Join all of the parts, or pick a proposal.")
  @approve(open.at, tree)
}

pub fn App.approve_leader(edit self) {
  claim changes_only((old @dictionary).lexicon, @dictionary.lexicon, (old @editor)?.at)
  claim @dictionary.lexicon == (old @dictionary).lexicon
    or ((old @editor)?.at is some(at)
      and @dictionary.lexicon.entries.get(at)?.approval is some(approval)
      and (old @dictionary).leads(at, approval.tree))

  at = @editor?.at else return
  if @dictionary.lexicon.entries[at].approval is not none {
    return @refuse("This word is approved already. Press Enter to change it.")
  }

  leader =
    @dictionary.leader(at) else return @refuse("No grouping leads. Press Enter to choose one.")
  @approve(at, leader.tree)
}

// A mark of intent is about one grouping, so it lasts only while that stays the same.
fn App.approve(edit self, at: Size, tree: Tree) {
  claim changes_only((old @dictionary).lexicon, @dictionary.lexicon, at)
  claim if says_kept(@notice) {
    @dictionary.lexicon.entries.get(at)?.approval?.tree == tree
  } else {
    @dictionary.lexicon == (old @dictionary).lexicon
  }

  is_intended = @dictionary.lexicon.entries[at].approval == Approval { tree, is_intended: true }
  @decide(
    [Decision { at, approval: Approval { tree, is_intended } }],
    "Approved {tree.bracketed()}.",
  )
}

pub fn App.approve_short_words(edit self) {
  // A longer word has more than one grouping, and those could be tied.
  claim every at, entry in (old @dictionary).lexicon.entries {
    @dictionary.lexicon.entries.get(at) == entry
      or (entry.word.parts.size <= 2 and (old @dictionary).lexicon.listed.has(at))
  }

  decisions = @dictionary.lexicon.short_word_decisions()
  if decisions.is_empty() { return @refuse("No word of one or two parts remains.") }
  @decide(decisions, "Approved {decisions.size.with_noun("word", "words")} of one or two parts.")
}

pub fn App.approve_sheet(edit self) {
  // Just the ticked words change, each to its row's grouping, or else none does.
  claim if (old @mode) is :checking_sheet(sheet) and says_kept(@notice) {
    @dictionary.lexicon.entries.size == (old @dictionary).lexicon.entries.size
      and every at, entry in (old @dictionary).lexicon.entries {
        @dictionary.lexicon.entries[at].word == entry.word
          and is_outcome(entry.approval, at, sheet.rows, @dictionary.lexicon.entries[at].approval)
      }
  } else {
    @dictionary.lexicon == (old @dictionary).lexicon
  }

  :checking_sheet(sheet) = @mode else return
  decisions = sheet.decisions()
  if decisions.is_empty() {
    return @refuse("Nothing is ticked. Space ticks a row, and Esc leaves.")
  }

  @decide(decisions, "Approved {decisions.size.with_noun("word", "words")} from the sheet.")
}

pub fn App.withdraw(edit self) {
  claim changes_only((old @dictionary).lexicon, @dictionary.lexicon, (old @editor)?.at)
  claim @dictionary.lexicon == (old @dictionary).lexicon
    or ((old @editor)?.at is some(at) and @dictionary.lexicon.entries.get(at)?.approval is none)

  at = @editor?.at else return
  bracketed = @dictionary.lexicon.entries[at].bracketed() else return @refuse(not_approved)
  @decide([Decision { at, approval: none }], "Withdrew {bracketed}.")
}

pub fn App.toggle_intended(edit self) {
  claim changes_only((old @dictionary).lexicon, @dictionary.lexicon, (old @editor)?.at)
  claim every at, entry in (old @dictionary).lexicon.entries {
    @dictionary.lexicon.entries.get(at)?.approval?.tree == entry.approval?.tree
  }

  at = @editor?.at else return
  before = @dictionary.lexicon.entries[at].approval else return @refuse(not_approved)
  approval = Approval { ..before, is_intended: not before.is_intended }
  verdict = if approval.is_intended { "is meant to differ" } else { "has to agree with the others" }
  @decide([Decision { at, approval }], "{approval.tree.bracketed()} {verdict}.")
}

pub fn App.undo(edit self) {
  claim if says_kept(@notice) {
    (old @history).last() is some(undone)
      and old @history == @history + [undone]
      and is_decided((old @dictionary).lexicon, undone.decisions, @dictionary.lexicon)
  } else {
    @dictionary.lexicon == (old @dictionary).lexicon and @history == old @history
  }

  last = @history.last() else return @refuse("There's nothing to undo.")
  if @commit(last.decisions, "Undone: {last.report}") is not none { _ = @history.pop() }
}

pub fn App.export_list(edit self) {
  claim never uses files except [export.write]
  claim before export.write(dictionary, file, path) {
    identical(dictionary, old @dictionary)
      and identical(file, old @file)
      and identical(path, old @export_path)
  }

  claim if @notice is some(:done(_)) { io.save returned _ }

  @notice = export.write(@dictionary, @file, @export_path)
}

fn App.decide(edit self, decisions: [Decision], report: Str) {
  claim if says_kept(@notice) {
    is_decided((old @dictionary).lexicon, decisions, @dictionary.lexicon)
  } else {
    @dictionary.lexicon == (old @dictionary).lexicon
  }

  undoing = @commit(decisions, report) else return
  @history.push(Undoing { decisions: undoing, report })
}

// Applies the decisions, saves them, and returns their undoing. If they can't be saved they're
// taken back, so the screen never shows an approval that the file lacks, and their words are
// unsaved.
fn App.commit(edit self, decisions: [Decision], report: Str) -> List<Decision>? {
  require not decisions.is_empty()  // or a failure would have no word to be reported by
  claim @history == old @history
  claim (result is not none) == says_kept(@notice)
  claim if result is some(undoing) {
    is_decided((old @dictionary).lexicon, decisions, @dictionary.lexicon)
      and is_decided(@dictionary.lexicon, undoing, (old @dictionary).lexicon)
  } else {
    @dictionary.lexicon == (old @dictionary).lexicon
  }

  // A sheet never outlasts a change, so its rows are always about the approvals as they stand.
  claim result is none or @mode is :browsing

  // These words are now unsaved just if the change was taken back. No other word's state changes.
  claim every at: Size {
    @unsaved.entries.has(at)
      == if decisions.any(decision => decision.at == at) {
        result is none
      } else {
        (old @unsaved).entries.has(at)
      }
  }

  undoing = @dictionary.apply(decisions)

  // A signal that came during this command mustn't cancel its save.
  late_error = as_cleanup(() => @file.save(@dictionary.lexicon.entries)) catch e {
    _ = @dictionary.apply(undoing)
    reason = match e {
      io.Error(problem) => save_failure(problem)
      UnknownOutcome(unknown) => "This may not be saved. Start again to see: {unknown.problem}"
    }

    @unsaved.add(decisions, reason)
    @refuse(reason)
    return none
  }

  @unsaved.remove(decisions)
  @notice = if late_error is some(problem) {
    :unconfirmed_save("{report} A power cut could undo this: {problem}")
  } else {
    :done(report)
  }

  // A sheet goes back to the word that it was opened from.
  wanted = if @mode is :checking_sheet(_) { @editor?.at } else { decisions.first()?.at }
  @mode = :browsing
  @refresh(wanted)
  undoing
}

fn save_failure(problem: io.Error) -> Text {
  if problem.reason is :changed {
    return "Not saved: the approvals file has changed on disk. Quit and start again to load it."
  }

  "Not saved: {problem}"
}

fn App.refuse(edit self, reason: Str) { @notice = :refused(reason) }

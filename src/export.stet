// The bracketed list, with a line such as "barnabók<TAB>[barna bók]<TAB>approved" for each word.
import io
import tasks
import ./approvals { ApprovalsFile }
import ./dictionary { Dictionary, Standing }
import ./drafts { Draft, all_written }
import ./notices { Notice }
import ./rows { BadRow }
import ./trees { Tree, unmarked, written }

// Writes the list, if it may:
// - While the approvals file is as this session left it, the list may replace an earlier export.
// - Otherwise it replaces nothing. But it's still written if the name is free, since this session
//   may have the only copy of its approvals.
pub fn write(dictionary: Dictionary, file: ApprovalsFile, path: Path) -> Notice {
  claim never uses files except [files.read, io.save, io.save_new]
  claim before io.save(target, bytes, _) {
    identical(target, path)
      and has_nothing_to_lose(target) returned true
      and bytes == all_lines(dictionary)
  }

  // Outdated approvals replace nothing, since `io.save_new` can't.
  claim before io.save(_, _, _) { last ApprovalsFile.require_unchanged returned _ }
  claim before io.save_new(target, bytes, _) {
    identical(target, path) and bytes == all_lines(dictionary)
  }

  claim if result is :done(_) { io.save returned _ }

  // Another editor could save and export while this is worked out, so the files are checked after.
  text = bracketed_list(dictionary) else return :refused("Not exported: it was stopped.")
  name = path.display()
  report = "Exported {dictionary.lexicon.listed.size.with_noun("word", "words")} to {name}."
  file.require_unchanged() catch problem {
    why = why_outdated(problem)
    io.save_new(path, text) catch e {
      if e.reason is not :exists { return unfinished(e) }
      return :refused("Not exported: {why}. To export anyway, move {name} first.")
    }

    return :outdated_export("{report} Its approvals may be out of date: {why}.")
  }

  may_replace = has_nothing_to_lose(path) catch e { return :refused("Not exported: {e}") }
  if not may_replace {
    return :refused("Not exported: {name} may not be an export. Move it first.")
  }

  io.save(path, text) catch e { return unfinished(e) }
  :done(report)
}

fn why_outdated(problem: io.Error) -> Text {
  if problem.reason is :changed { return "the approvals file has changed on disk" }
  "the approvals file can't be read ({problem})"
}

// A save can fail even after it has replaced the file.
fn unfinished(problem: io.Error) -> Notice { :refused("Couldn't finish the export: {problem}") }

// Whether writing to this path would destroy nothing but an earlier export.
fn has_nothing_to_lose(path: Path) -> Bool {
  // Reading a pipe or a terminal would wait for ever, and neither has contents to lose.
  io.stat(path)?.kind != :file or is_export(io.read(path))
}

// A file that's empty, or has only `intended` lines, doesn't count, since it could be approvals.
// An earlier version could export words with invisible characters, so those don't matter here.
fn is_export(contents: [u8]) -> Bool {
  var is_certain = false
  rows.each_row(contents, on_invisible: :allow, (_, cells) => {
    [_, _, name] = cells else fail BadRow { reason: "expected three cells" }
    standing = Standing.from_name(name) else fail BadRow { reason: "expected a standing" }
    if standing is not :intended { is_certain = true }
  }) catch _ {
    return false
  }

  is_certain
}

spec fn all_lines(dictionary: Dictionary) -> [u8] {
  dictionary.lexicon.listed.flat_map(at => line(dictionary, at).bytes)
}

// Has the word list's words, in its order. Returns none if a signal cancels it.
fn bracketed_list(dictionary: Dictionary) -> Text? {
  claim if result is some(text) { text.bytes == all_lines(dictionary) }

  var text = ""
  for at in dictionary.lexicon.listed {
    if not tasks.yield_now() { return none }
    text.add(line(dictionary, at))
  }

  text
}

fn line(dictionary: Dictionary, at: Size) -> Text {
  require at < dictionary.lexicon.entries.size
  claim result.bytes
    == dictionary.lexicon.entries[at].word.spelling.bytes
      + ['\t']
      + grouping(dictionary, at).bytes
      + ['\t']
      + dictionary.standings[at].name.bytes
      + ['\n']

  spelling = dictionary.lexicon.entries[at].word.spelling
  "{spelling}\t{grouping(dictionary, at)}\t{dictionary.standings[at].name}\n"
}

// The approved analysis, or else the leader. With neither, the parts have their known brackets.
fn grouping(dictionary: Dictionary, at: Size) -> Text {
  require at < dictionary.lexicon.entries.size
  claim unmarked(result.bytes) == dictionary.lexicon.entries[at].word.spelling.bytes
  claim if dictionary.lexicon.entries[at].approval is some(approval) {
    result.bytes == written(approval.tree)
  } else if dictionary.has_leader(at) {
    any tree: Tree { dictionary.leads(at, tree) and result.bytes == written(tree) }
  } else if dictionary.has_evidence(at) {
    any draft: Draft {
      dictionary.is_known(at, draft)
        and draft.groups.size > 1
        and result.bytes == all_written(draft.groups)
    }
  } else {
    not result.bytes.has('[') and not result.bytes.has(']')
  }

  entry = dictionary.lexicon.entries[at]
  if entry.bracketed() is some(approved) { return approved }
  ranked = dictionary.rank(at)
  if ranked.leader() is some(leader) { return leader.tree.bracketed() }
  ranked.known_brackets().bracketed()
}

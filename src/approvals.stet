// The file of approved analyses, which has a line such as "barnabók<TAB>[barna bók]" for each.
// A third cell, "intended", marks one that's meant to differ from the others.
part proofs/approvals

import file_changes { Snapshot }
import io
import ./invisible { is_all_visible, visible_texts_join }
import ./lexicon { Approval, Entry, approved_among, has_no_repeats }
import ./rows { BadRow }
import ./trees { Tree, written }
import ./word_list
import ./words { Part, letters }

// `seen` is what this session last read from the file or wrote to it, and `entries` is what those
// bytes stand for.
pub type ApprovalsFile {
  pub readonly path: Path,
  seen: Snapshot,
  pub readonly entries: ProofOnly<List<Entry>>,
}

// A save went wrong, and the file couldn't be read to see whether it had been replaced by then.
pub data UnknownOutcome { problem: io.Error }

// A missing file is created, so that a folder that can't be written shows before any work is done.
pub fn open(path: Path) -> (ApprovalsFile, List<Entry>) {
  claim if succeeds {
    result.0.entries == result.1
      and has_no_repeats(result.1)
      and approved_among(result.1) == result.1
  }

  claim if succeeds {
    any file_changes.snapshot(_, _) returned found { parse(found.bytes else []) == result.1 }
  }

  seen = file_changes.snapshot(path)
  entries = parse(seen.bytes else [])
  var file = ApprovalsFile { path, seen, entries: proof_only(entries) }
  if file.seen.bytes is none {
    _ = file.save(entries) catch UnknownOutcome(unknown) { fail unknown.problem }
  }

  (file, entries)
}

// Fails with `changed` if someone else has written or removed the file.
pub fn ApprovalsFile.require_unchanged(self) {
  claim if succeeds {
    any file_changes.snapshot(path, _) returned now { identical(path, @path) and now == @seen }
  }

  if file_changes.snapshot(@path) != @seen { fail io.error(@path, :changed) }
}

// Fails with `changed` if someone else has written the file, whose work would otherwise be lost.
// A disk can also report an error after the file has been replaced. The file then has the entries,
// so that error is returned and isn't a failure. After an io.Error, it has changed nothing.
pub fn ApprovalsFile.save(edit self, entries: [Entry]) -> io.Error? {
  proved require has_no_repeats(entries)  // or `reads_back` wouldn't apply
  claim @entries == if succeeds { approved_among(entries) } else { old @entries }
  claim before Snapshot.replace_if_unchanged(seen, path, bytes) {
    seen == old @seen and identical(path, old @path) and bytes == file_text(approved_among(entries))
  }

  // It never takes someone else's file for its own, which the next save would write over.
  claim if succeeds {
    @seen.bytes is some(bytes) and bytes == file_text(approved_among(entries))
  } else {
    @seen == old @seen
  }

  claim if succeeds {
    Snapshot.replace_if_unchanged returned _
      or (result is not none
        and last file_changes.snapshot returned now
        and now.bytes is some(bytes)
        and bytes == file_text(approved_among(entries)))
  }

  contents = format(entries).into_bytes()
  var late_error: io.Error? = none
  @seen.replace_if_unchanged(@path, contents) catch e {
    if e.reason is :changed { fail e }
    now = file_changes.snapshot(@path) catch _ { fail UnknownOutcome { problem: e } }
    if now.bytes != contents or now.bytes == @seen.bytes { fail e }
    late_error = e
  }

  @seen = Snapshot { bytes: contents }
  @entries = proof_only(approved_among(entries))
  late_error
}

// The approved entries come back as they were saved: the same words, groupings and marks, in order.
pub proof fn reads_back(entries: [Entry]) {
  require has_no_repeats(entries)
  claim parse(format(entries).bytes) == approved_among(entries)

  prove can_be_saved(approved_among(entries))
}

spec fn can_be_saved(saved: [Entry]) -> Bool {
  has_no_repeats(saved) and every entry in saved { entry.approval is not none }
}

spec fn mark_of(approval: Approval) -> [u8] {
  if approval.is_intended { "\tintended".bytes } else { [] }
}

spec fn line_of(entry: Entry) -> [u8] {
  approval = entry.approval else return []
  entry.word.spelling.bytes + ['\t'] + written(approval.tree) + mark_of(approval)
}

spec fn file_text(saved: [Entry]) -> [u8] { saved.flat_map(entry => line_of(entry) + ['\n']) }

fn format(entries: [Entry]) -> Text {
  claim result.bytes == file_text(approved_among(entries))

  var text = ""
  for at, entry in entries {
    invariant text.bytes == file_text(approved_among(entries[..at]))

    prove approved_among(entries[..at + 1])
      == approved_among(entries[..at]) + approved_among([entry])
    bracketed = entry.bracketed() else continue
    mark = if entry.must_agree() { "" } else { "\tintended" }
    text.add("{entry.word.spelling}\t{bracketed}{mark}\n")
  }

  text
}

fn parse(contents: [u8]) -> List<Entry> {
  claim if succeeds { can_be_saved(result) }
  claim every saved: List<Entry> {
    if can_be_saved(saved) and contents == file_text(saved) { succeeds and result == saved }
  }

  prove every saved: List<Entry> {
    if can_be_saved(saved) and contents == file_text(saved) {
      not contents.starts_with("\u{feff}".bytes)
        and contents.parts('\n') == saved.map(line_of) + [[]]
    }
  } by {
    has_no_byte_order_mark(saved)
    splits_into_lines(saved)
  }

  prove every entry: Entry {
    if entry.approval is not none {
      rows.is_row(line_of(entry))
        and is_all_visible(line_of(entry))
        and line_of(entry).parts('\t') == cells_of(entry)
    }
  } by {
    line_is_a_row(entry)
    line_is_visible(entry)
  }

  var entries = List<Entry>(), seen = Set<Text>()
  rows.each_row(contents, (_number, cells) => {
    invariant every entry in entries {
      any cut in seen { cut.bytes == words.cut_of(entry.word) }
    }

    invariant every cut in seen {
      any entry in entries { cut.bytes == words.cut_of(entry.word) }
    }

    invariant every saved: List<Entry> {
      if can_be_saved(saved) and contents == file_text(saved) {
        _number >= 1 and entries == saved[..min(_number - 1, saved.size)]
      }
    }

    entry = parse_row(cells)
    if not seen.add(entry.word.cut()) {
      fail BadRow { reason: "{entry.word.cut()} is approved on an earlier line too" }
    }

    entries.push(entry)
  })

  entries
}

fn parse_row(cells: [Str]) -> Entry {
  claim if succeeds { result.approval is not none }
  claim every entry: Entry {
    if entry.approval is not none and cells.map(cell => cell.bytes) == cells_of(entry) {
      succeeds and result == entry
    }
  }

  (spelling, bracketed, is_intended) = match cells {
    [first, second] => (first, second, false)
    [first, second, "intended"] => (first, second, true)
    else => fail BadRow { reason: "expected a word, a tab, and its bracketed parts" }
  }

  tree = trees.parse(bracketed)
    else fail BadRow { reason: "expected nested pairs, such as [[barna bóka] safn]" }
  Entry.new(word_list.checked_word(spelling, tree.parts()), Approval { tree, is_intended })
}

// The file of approved analyses, which has a line such as "barnabók<TAB>[barna bók]" for each.
// A third cell, "intended", marks one that's meant to differ from the others.
import file_changes { Snapshot }
import io
import ./lexicon { Approval, Entry }
import ./rows { BadRow }
import ./trees
import ./word_list

// `seen` is what this session last read from the file or wrote to it.
pub type ApprovalsFile { pub readonly path: Path, seen: Snapshot }

// A missing file is created, so that a folder that can't be written shows before any work is done.
pub fn open(path: Path) -> (ApprovalsFile, List<Entry>) {
  var file = ApprovalsFile { path, seen: file_changes.snapshot(path) }
  if file.seen.bytes is none { _ = file.save([]) }
  entries = parse(file.seen.bytes else [])
  (file, entries)
}

// Fails with `changed` if someone else has written the file, whose work would otherwise be lost.
// A disk can also report an error after the file has been replaced. The file then has the entries,
// so that error is returned and isn't a failure.
pub fn ApprovalsFile.save(edit self, entries: [Entry]) -> io.Error? {
  contents = format(entries).into_bytes()
  var late_error: io.Error? = none
  @seen.replace_if_unchanged(@path, contents) catch e {
    if e.reason is :changed or not @was_replaced_by(contents) { fail e }
    late_error = e
  }

  @seen = Snapshot { bytes: contents }
  late_error
}

// If the file can't be read either, this can't tell, and the save's own error is reported.
fn ApprovalsFile.was_replaced_by(self, contents: [u8]) -> Bool {
  now = file_changes.snapshot(@path) catch _ { return false }
  now.bytes == contents and now.bytes != @seen.bytes
}

fn format(entries: [Entry]) -> Text {
  var text = ""
  for entry in entries {
    bracketed = entry.bracketed() else continue
    mark = if entry.must_agree() { "" } else { "\tintended" }
    text.add("{entry.word.spelling}\t{bracketed}{mark}\n")
  }

  text
}

fn parse(contents: [u8]) -> List<Entry> {
  var entries = List<Entry>(), seen = Set<Text>()
  rows.each_row(contents, cells => {
    entry = parse_row(cells)
    if not seen.add(entry.word.cut()) {
      fail BadRow { reason: "{entry.word.cut()} is approved on an earlier line too" }
    }

    entries.push(entry)
  })

  entries
}

fn parse_row(cells: [Str]) -> Entry {
  (spelling, bracketed, is_intended) = match cells {
    [first, second] => (first, second, false)
    [first, second, "intended"] => (first, second, true)
    else => fail BadRow { reason: "expected a word, a tab, and its bracketed parts" }
  }

  tree = trees.parse(bracketed)
    else fail BadRow { reason: "expected nested pairs, such as [[barna bóka] safn]" }
  Entry.new(word_list.checked_word(spelling, tree.parts()), Approval { tree, is_intended })
}

// The bracketed list, with a line such as "barnabók<TAB>[barna bók]<TAB>approved" for each word.
import io
import tasks
import ./dictionary { Dictionary, Standing }
import ./drafts { Draft, all_written }
import ./ranking { Ranked }
import ./rows { BadRow }
import ./trees { Tree, unmarked, written }

// Whether an export to this path would destroy nothing but an earlier export.
pub fn may_replace(path: Path) -> Bool {
  // Reading a pipe or a terminal would wait for ever, and neither has contents to lose.
  io.stat(path)?.kind != :file or is_export(io.read(path))
}

// A file that's empty, or has only `intended` lines, doesn't count, since it could be approvals.
// An earlier version could export words with invisible characters, so those don't matter here.
fn is_export(contents: [u8]) -> Bool {
  var is_certain = false
  rows.each_row(contents, on_invisible: :allow, (_, cells) => {
    [_, _, name] = cells else fail BadRow { reason: "expected three cells" }
    standing = Standing.from_name(name) else fail BadRow { reason: "expected a standing" }
    if standing is not :intended { is_certain = true }
  }) catch _ {
    return false
  }

  is_certain
}

pub spec fn all_lines(dictionary: Dictionary) -> [u8] {
  dictionary.lexicon.listed.flat_map(at => line(dictionary, at).bytes)
}

// Has the word list's words, in its order. Returns none if a signal cancels it.
pub fn bracketed_list(dictionary: Dictionary) -> Text? {
  claim if result is some(text) { text.bytes == all_lines(dictionary) }

  var text = ""
  for at in dictionary.lexicon.listed {
    if not tasks.yield_now() { return none }
    text.add(line(dictionary, at))
  }

  text
}

fn line(dictionary: Dictionary, at: Size) -> Text {
  require at < dictionary.lexicon.entries.size
  claim result.bytes
    == dictionary.lexicon.entries[at].word.spelling.bytes
      + ['\t']
      + grouping(dictionary, at).bytes
      + ['\t']
      + dictionary.standings[at].name.bytes
      + ['\n']

  spelling = dictionary.lexicon.entries[at].word.spelling
  "{spelling}\t{grouping(dictionary, at)}\t{dictionary.standings[at].name}\n"
}

// The approved analysis, or else the leader. With neither, the parts have their known brackets.
fn grouping(dictionary: Dictionary, at: Size) -> Text {
  require at < dictionary.lexicon.entries.size
  claim unmarked(result.bytes) == dictionary.lexicon.entries[at].word.spelling.bytes
  claim if dictionary.lexicon.entries[at].approval is some(approval) {
    result.bytes == written(approval.tree)
  } else if dictionary.has_leader(at) {
    any tree: Tree { dictionary.leads(at, tree) and result.bytes == written(tree) }
  } else if dictionary.has_evidence(at) {
    any draft: Draft {
      dictionary.is_known(at, draft)
        and draft.groups.size > 1
        and result.bytes == all_written(draft.groups)
    }
  } else {
    not result.bytes.has('[') and not result.bytes.has(']')
  }

  entry = dictionary.lexicon.entries[at]
  if entry.bracketed() is some(approved) { return approved }
  Ranked { proposals, known } = dictionary.ranked(at, 2)
  if ranking.leader(proposals) is some(leader) { return leader.tree.bracketed() }
  known.bracketed()
}

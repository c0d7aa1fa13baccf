// The bracketed list, with a line such as "barnabók<TAB>[barna bók]<TAB>approved" for each word.
import ./dictionary { Dictionary }
import ./drafts { Draft }
import ./trees { Tree, unmarked, written }

// Has the word list's words, in its order.
pub fn bracketed_list(dictionary: Dictionary) -> Text {
  claim result.bytes == dictionary.lexicon.listed.flat_map(at => line(dictionary, at).bytes)

  var text = ""
  for at in dictionary.lexicon.listed { text.add(line(dictionary, at)) }
  text
}

fn line(dictionary: Dictionary, at: Size) -> Text {
  require at < dictionary.lexicon.entries.size
  claim result.bytes
    == dictionary.lexicon.entries[at].word.spelling.bytes
      + ['\t']
      + grouping(dictionary, at).bytes
      + ['\t']
      + dictionary.standings[at].name.bytes
      + ['\n']

  spelling = dictionary.lexicon.entries[at].word.spelling
  "{spelling}\t{grouping(dictionary, at)}\t{dictionary.standings[at].name}\n"
}

// The approved analysis, or else the leader. With neither, the parts are left without brackets.
fn grouping(dictionary: Dictionary, at: Size) -> Text {
  require at < dictionary.lexicon.entries.size
  claim unmarked(result.bytes) == dictionary.lexicon.entries[at].word.spelling.bytes
  claim if dictionary.lexicon.entries[at].approval is some(approval) {
    result.bytes == written(approval.tree)
  } else if dictionary.has_leader(at) {
    any tree: Tree { dictionary.leads(at, tree) and result.bytes == written(tree) }
  } else {
    not result.bytes.has('[') and not result.bytes.has(']')
  }

  entry = dictionary.lexicon.entries[at]
  if entry.bracketed() is some(approved) { return approved }
  if dictionary.leader(at) is some(leader) { return leader.tree.bracketed() }
  Draft.flat(entry.word.parts).bracketed()
}

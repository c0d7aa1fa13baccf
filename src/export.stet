// The bracketed list, with a line such as "barnabók<TAB>[barna bók]<TAB>approved" for each word.
import ./dictionary { Dictionary }
import ./drafts { Draft }
import ./trees { unmarked }

// Has the word list's words, in its order.
pub fn bracketed_list(dictionary: Dictionary) -> Text {
  var text = ""
  for at in dictionary.lexicon.listed {
    spelling = dictionary.lexicon.entries[at].word.spelling
    text.add("{spelling}\t{grouping(dictionary, at)}\t{dictionary.standings[at].name}\n")
  }

  text
}

// The approved analysis, or else the leader. With neither, the parts are left without brackets.
fn grouping(dictionary: Dictionary, at: Size) -> Text {
  require at < dictionary.lexicon.entries.size
  claim unmarked(result.bytes) == dictionary.lexicon.entries[at].word.spelling.bytes

  entry = dictionary.lexicon.entries[at]
  if entry.bracketed() is some(approved) { return approved }
  if dictionary.leader(at) is some(leader) { return leader.tree.bracketed() }
  Draft.flat(entry.word.parts).bracketed()
}

// Helpers that the tests share.
import ./dictionary { Dictionary }
import ./forms
import ./lexicon { Approval, Entry, Lexicon }
import ./trees { Tree }
import ./word_list
import ./words { Part, Word }

pub const sample_words: Str = embed "../sample/words.tsv"
pub const sample_forms: Str = embed "../sample/forms.tsv"

// Approvals that leave barnabókasafn tied.
pub const two_ways = "barnabók\t[barna bók]\nbókasafn\t[bóka safn]\n"

// Approvals that contradict one another.
pub const at_odds = "abc\t[[a b] c]\nxabc\t[x [a [b c]]]\n"

pub const long_word = "Vaðla+heiðar+vega+vinnu+verk+færa+geymslu+skúrs+úti+dyra+lykla+kippu+hringur"

pub fn tree_of(bracketed: Str) -> Tree {
  trees.parse(bracketed) else panic("not a tree: {bracketed}")
}

pub fn word_of(cut: Str) -> Word { word_list.parse(cut)[0] }

pub fn approved_entry(bracketed: Str) -> Entry {
  tree = tree_of(bracketed)
  Entry(word_of(tree.parts().join("+")), Approval { tree })
}

// `list` and `links` are the texts of a word list and a table of forms.
pub fn dictionary_of(list: Str, links: Str, saved: [Entry] = []) -> Dictionary {
  merged = Lexicon(word_list.parse(list), saved)
  Dictionary(merged, forms.parse(links, merged.all_parts()))
}

// Every grouping of the parts.
pub fn all_trees(parts: [Part]) -> List<Tree> {
  if parts.size == 1 { return [:part(parts[0])] }
  var all = List<Tree>()
  for split in 1..parts.size {
    for left in all_trees(parts[..split]) {
      for right in all_trees(parts[split..]) { all.push(:pair(left, right)) }
    }
  }

  all
}

// The approvals file that has these analyses.
pub fn approving(analyses: [Text]) -> Text {
  analyses.map(analysis => "{tree_of(analysis).parts().join("")}\t{analysis}\n").join("")
}

pub fn nested_left(parts: [Str]) -> Text {
  if parts.size == 1 { return parts[0] }
  "[{nested_left(parts[..parts.size - 1])} {parts[parts.size - 1]}]"
}

pub fn nested_right(parts: [Str]) -> Text {
  if parts.size == 1 { return parts[0] }
  "[{parts[0]} {nested_right(parts[1..])}]"
}

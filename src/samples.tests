// Helpers that the tests share.
import ./trees { Tree }
import ./word_list
import ./words { Part, Word }

pub fn tree_of(bracketed: Str) -> Tree {
  trees.parse(bracketed) else panic("not a tree: {bracketed}")
}

pub fn word_of(cut: Str) -> Word { word_list.parse(cut)[0] }

// Every grouping of the parts.
pub fn all_trees(parts: [Part]) -> List<Tree> {
  if parts.size == 1 { return [:part(parts[0])] }
  var all = List<Tree>()
  for split in 1..parts.size {
    for left in all_trees(parts[..split]) {
      for right in all_trees(parts[split..]) { all.push(:pair(left, right)) }
    }
  }

  all
}

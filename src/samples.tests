// Helpers that the tests share.
import ./trees { Tree }
import ./word_list
import ./words { Word }

pub fn tree_of(bracketed: Str) -> Tree {
  trees.parse(bracketed) else panic("not a tree: {bracketed}")
}

pub fn word_of(cut: Str) -> Word { word_list.parse(cut)[0] }

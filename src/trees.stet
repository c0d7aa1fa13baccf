// A grouping of a word's parts into nested pairs, and its bracketed text.
part proofs/trees

import ./words { Part, is_mark, letters }

pub type Tree = part(Part) | pair(Tree, Tree)

// The parts from left to right.
pub spec fn leaves(tree: Tree) -> [Part] {
  claim result.size >= 1

  match tree {
    :part(part) => [part]
    :pair(left, right) => leaves(left) + leaves(right)
  }
}

pub fn Tree.parts(self) -> List<Part> {
  claim result == leaves(self)

  match self {
    :part(part) => [part]
    :pair(left, right) => left.parts() + right.parts()
  }
}

pub fn Tree.part_count(self) -> Size {
  claim result == leaves(self).size

  :pair(left, right) = self else return 1
  left.part_count() + right.part_count()
}

// What's left of a bracketed text when its brackets and spaces are taken out.
pub spec fn unmarked(text: [u8]) -> [u8] { text.filter(byte => not is_mark(byte)) }

// The tree with its brackets, as in "[[barna bóka] safn]".
pub spec fn written(tree: Tree) -> [u8] {
  match tree {
    :part(part) => part.bytes
    :pair(left, right) => ['['] + written(left) + [' '] + written(right) + [']']
  }
}

pub fn Tree.bracketed(self) -> Text {
  claim result.bytes == written(self)
  claim unmarked(result.bytes) == letters(leaves(self))

  match self {
    :part(part) => part
    :pair(left, right) => "[{left.bracketed()} {right.bracketed()}]"
  }
}

// A pair's place in its word. It covers the parts `start..end`, and its right half begins at
// `split`.
pub data Pair { start: Size, split: Size, end: Size } where start < split < end

// Lists each pair after the pairs that are inside it.
pub fn Tree.pairs(self) -> List<Pair> {
  var pairs = List<Pair>()
  _ = @add_pairs(0, edit pairs)
  pairs
}

// Adds the pairs of a tree that begins at part `start`. Returns the position after its last part.
pub fn Tree.add_pairs(self, start: Size, edit pairs: List<Pair>) -> Size {
  :pair(left, right) = self else return start + 1
  split = left.add_pairs(start, edit pairs)
  end = right.add_pairs(split, edit pairs)
  pairs.push(Pair { start, split, end })
  end
}

// Reads what `bracketed` writes. Returns none unless each bracket holds exactly two things.
pub fn parse(text: Str) -> Tree? {
  claim every tree: Tree {
    if text.bytes == written(tree) { result == tree }
  }

  prove every tree: Tree {
    written(tree).replace("[", " [ ").replace("]", " ] ").word_list() == tokens(tree).map(text_of)
      and built([[]], tokens(tree)) == tree
  } by {
    text_builds(tree)
  }

  spec var done = 0

  // The trees that have been read in each bracket that's still open, and outside them all.
  var levels: List<List<Tree>> = [[]]
  for token in text.replace("[", " [ ").replace("]", " ] ").words() {
    invariant every tree: Tree {
      if text.bytes == written(tree) {
        0 <= done <= tokens(tree).size
          and _rest.remaining() == tokens(tree)[done..].map(text_of)
          and built(levels, tokens(tree)[done..]) == tree
      }
    }

    prove every tree: Tree {
      if text.bytes == written(tree) { can_take(levels, token.bytes) }
    } by {
      prove done < tokens(tree).size and token.bytes == text_of(tokens(tree)[done])
      next_token_fits(levels, tokens(tree)[done..])
    }

    spec done += 1
    if token == "[" {
      levels.push([])
      continue
    }

    tree: Tree = if token == "]" {
      [left, right] = try levels.pop() else return none
      :pair(left, right)
    } else {
      :part(try words.parse_part(token))
    }

    (try levels.last()).push(tree)
  }

  prove every whole: Tree {
    if text.bytes == written(whole) {
      done == tokens(whole).size
        and levels.size == 1
        and levels[0].size == 1
        and levels[0][0] == whole
    }
  }

  [[tree]] = levels else return none
  tree
}

// Why `parse` reads back what `bracketed` writes: the text splits into the tree's tokens, and those
// build the tree again.
part of trees

spec type Token = open | close | part(Part)

spec fn tokens(tree: Tree) -> [Token] {
  match tree {
    :part(part) => [:part(part)]
    :pair(left, right) => [Token.open] + tokens(left) + tokens(right) + [Token.close]
  }
}

spec fn text_of(token: Token) -> [u8] {
  match token {
    :open => ['[']
    :close => [']']
    :part(part) => part.bytes
  }
}

// What `parse` returns if it has these levels, and these tokens remain.
spec fn built(levels: [[Tree]], rest: [Token]) -> Tree? {
  decreases rest.size

  top = try levels.last()
  below = levels[..levels.size - 1]
  token = rest.first() else return if below.is_empty() and top.size == 1 { top[0] } else { none }
  match token {
    :open => built(levels + [[]], rest[1..])
    :part(part) => built(below + [top + [Tree.part(part)]], rest[1..])
    :close => {
      outer = try below.last()
      if top.size != 2 { return none }
      built(below[..below.size - 1] + [outer + [Tree.pair(top[0], top[1])]], rest[1..])
    }
  }
}

// Whether `parse` gets past this token.
spec fn can_take(levels: [[Tree]], token: [u8]) -> Bool {
  if token == "[".bytes { return true }
  if token == "]".bytes {
    return levels.size >= 2 and levels[levels.size - 1].size == 2
  }

  levels.size >= 1 and any part: Part { part.bytes == token }
}

proof fn next_token_fits(levels: [[Tree]], rest: [Token]) {
  require built(levels, rest) is not none, rest.size > 0
  claim can_take(levels, text_of(rest[0]))

  // No part can be taken for a bracket.
  claim (text_of(rest[0]) == "[".bytes) == (rest[0] is :open)
  claim (text_of(rest[0]) == "]".bytes) == (rest[0] is :close)
}

proof fn tokens_build(below: [[Tree]], top: [Tree], tree: Tree, rest: [Token]) {
  claim built(below + [top], tokens(tree) + rest) == built(below + [top + [tree]], rest)

  if tree is :pair(left, right) {
    closing = [Token.close] + rest
    tokens_build(below + [top], [], left, tokens(right) + closing)
    tokens_build(below + [top], [left], right, closing)
  }
}

spec fn padded(text: [u8], mark: u8) -> [u8] {
  text.flat_map(byte => if byte == mark { [' ', mark, ' '] } else { [byte] })
}

proof fn nothing_to_pad(text: [u8], mark: u8) {
  require not text.has(mark)
  claim padded(text, mark) == text
}

proof fn replacing_pads(text: [u8], mark: u8) {
  decreases text.size
  claim text.replace([mark], [' ', mark, ' ']) == padded(text, mark)

  if text.find_bytes([mark]) is some(at) {
    nothing_to_pad(text[..at], mark)  // There is no mark before the first one.
    replacing_pads(text[at + 1..], mark)
  }
}

// A tree's text, with a space on each side of each bracket.
spec fn spaced(tree: Tree) -> [u8] {
  match tree {
    :part(part) => part.bytes
    :pair(left, right) => [' ', '[', ' '] + spaced(left) + [' '] + spaced(right) + [' ', ']', ' ']
  }
}

proof fn padding_spaces(tree: Tree) {
  claim padded(padded(written(tree), '['), ']') == spaced(tree)

  match tree {
    :part(part) => {
      nothing_to_pad(part.bytes, '[')
      nothing_to_pad(part.bytes, ']')
    }
    :pair(left, right) => {
      padding_spaces(left)
      padding_spaces(right)
    }
  }
}

proof fn skips_a_space(rest: [u8]) { claim ([' '] + rest).word_list() == rest.word_list() }

proof fn reads_a_word(word: [u8], rest: [u8]) {
  require word.size > 0, word.all(byte => byte > ' '), rest.is_empty() or rest[0] == ' '
  claim (word + rest).word_list() == [word] + rest.word_list()
}

proof fn splits_into_tokens(tree: Tree, rest: [u8]) {
  require rest.is_empty() or rest[0] == ' '
  claim (spaced(tree) + rest).word_list() == tokens(tree).map(text_of) + rest.word_list()

  match tree {
    :part(part) => {
      words.part_has_no_white_space(part)
      reads_a_word(part.bytes, rest)
    }
    :pair(left, right) => {
      after_right = [' '] + ([']'] + ([' '] + rest))
      after_left = [' '] + (spaced(right) + after_right)
      inside = [' '] + (spaced(left) + after_left)
      prove spaced(tree) + rest == [' '] + (['['] + inside)
      skips_a_space(['['] + inside)
      reads_a_word(['['], inside)
      skips_a_space(spaced(left) + after_left)
      splits_into_tokens(left, after_left)
      skips_a_space(spaced(right) + after_right)
      splits_into_tokens(right, after_right)
      skips_a_space([']'] + ([' '] + rest))
      reads_a_word([']'], [' '] + rest)
      skips_a_space(rest)
    }
  }
}

proof fn text_builds(tree: Tree) {
  claim written(tree).replace("[", " [ ").replace("]", " ] ").word_list()
    == tokens(tree).map(text_of)
  claim built([[]], tokens(tree)) == tree

  replacing_pads(written(tree), '[')
  replacing_pads(padded(written(tree), '['), ']')
  padding_spaces(tree)
  splits_into_tokens(tree, [])
  tokens_build([], [], tree, [])
}

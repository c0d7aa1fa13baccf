import ./samples { tree_of, word_of }

fn after_toggling(gaps: [Size]) -> Draft {
  var draft = Draft.flat(word_of("a+b+c+d").parts)
  for gap in gaps { draft.toggle(gap) }
  draft
}

test "the order of the joins decides the nesting" {
  expect after_toggling([1, 2, 3]).finished() == tree_of("[[[a b] c] d]")
  expect after_toggling([3, 1, 2]).finished() == tree_of("[[a b] [c d]]")
  expect after_toggling([2, 3, 1]).finished() == tree_of("[a [[b c] d]]")
}

test "a draft with a gap still open isn't finished" {
  expect after_toggling([2]).bracketed() == "a [b c] d"
  expect after_toggling([1, 3]).finished() is none
}

test "taking a pair apart undoes the pairs around it and keeps the others" {
  expect after_toggling([1, 3, 2, 2]).bracketed() == "[a b] [c d]"
  expect after_toggling([1, 3, 2, 1]).bracketed() == "a b [c d]"
}

test "there's nothing to join at either end of the word" {
  expect after_toggling([0, 4, 9]).bracketed() == "a b c d"
}

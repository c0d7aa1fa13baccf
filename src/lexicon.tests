import ./samples { tree_of, word_of }

test "approvals outlast a word list that drops one word and recuts another" {
  saved = [
    Entry.new(word_of("a+b"), Approval { tree: tree_of("[a b]") }),
    Entry.new(word_of("c+de"), Approval { tree: tree_of("[c de]") }),
    Entry.new(word_of("f+g"), Approval { tree: tree_of("[f g]") }),
  ]
  merged = Lexicon.new([word_of("cd+e"), word_of("f+g")], saved)
  expect merged.entries == saved[..] + [Entry.new(word_of("cd+e"), none)]
  expect merged.listed == [3, 2]
}

test "a decision returns its own undoing" {
  var single = Lexicon.new([word_of("a+b")], [])
  undoing = single.apply(Decision { at: 0, approval: Approval { tree: tree_of("[a b]") } })
  expect single.entries[0].bracketed() == "[a b]"
  _ = single.apply(undoing)
  expect single.entries[0].bracketed() is none
}

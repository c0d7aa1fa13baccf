import ./samples { approved_entry, dictionary_of }

// What `other` becomes, to agree with `selected`.
fn carried(selected: Str, other: Str) -> Text? {
  dictionary = dictionary_of("", "safns\tsafn", [approved_entry(selected), approved_entry(other)])
  expect dictionary.opponents(0) == [1]
  Correction(dictionary, 0).regrouped(dictionary, 1)?.bracketed()
}

test "a group takes the selected word's nesting, and keeps its own spelling" {
  expect carried("[[barna bóka] safn]", "[[Barna [bóka safns]] vörður]")
    == "[[[Barna bóka] safns] vörður]"
}

test "every matching group is regrouped, and the brackets outside them stay" {
  expect carried("[x [[a b] c]]", "[[a [b c]] [y [z [a [b c]]]]]")
    == "[[[a b] c] [y [z [[a b] c]]]]"
}

test "a larger group goes first, and may break up a smaller one that matches" {
  expect carried("[[[a b] [c d]] [[b c] d]]", "[x [a [b [c d]]]]") == "[x [[a b] [c d]]]"
}

test "a run of parts that the entry doesn't group isn't made a group" {
  expect carried("[[a b] c]", "[[a [b c]] [a [b [c d]]]]") == "[[[a b] c] [a [b [c d]]]]"
}

test "another cut can't be made to agree, even if it has a group that could" {
  expect carried("[[a b] c]", "[ab c]") is none
  expect carried("[[[a b] c] [d e]]", "[[a [b c]] de]") is none
}

test "nothing can agree with a word that divides one group in two ways" {
  expect carried("[[[a b] c] [a [b c]]]", "[x [[a b] c]]") is none
}

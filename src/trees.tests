import ./samples { tree_of }

test "a tree reads back from its brackets" {
  text = each("hús", "[barna bók]", "[[Norður- Atlants] [hafs bandalag]]", "[a [b [c d]]]")
  expect tree_of(text).bracketed() == text
}

test "spaces beside brackets don't matter" { expect parse(" [ [a  b]c ] ") == parse("[[a b] c]") }

test "anything but nested pairs is refused" {
  text =
    each("", "[]", "[a]", "a b", "[a b c]", "[a b", "a b]", "[a b]]", "][", "[[a b]]", "[a+b c]")
  expect parse(text) is none
}

test "pairs are listed from the inside out" {
  expect tree_of("[[a [b c]] d]").pairs() == [
    Pair { start: 1, split: 2, end: 3 },
    Pair { start: 0, split: 1, end: 3 },
    Pair { start: 0, split: 3, end: 4 },
  ]
}

test "any tree reads back" (tree: Tree) { expect parse(tree.bracketed()) == tree }

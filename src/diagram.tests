import ./samples { tree_of }

fn drawn(bracketed: Str, cursor: Size, columns: Size) -> List<Text> {
  var frame = Frame.new((columns, 3))
  draw(edit frame, Draft.of(tree_of(bracketed)), cursor)
  frame.text().lines().map(line => line.trim_end())
}

test "each pair hangs below its halves" {
  expect drawn("[[barna bóka] safn]", 1, 40)
    == ["barna 1 bóka 2 safn", "  └───┬───┘      │", "      └──────────┘"]
}

test "a wide word follows the cursor" {
  wide = "[[hæsta réttar] [mál [flutnings maður]]]"
  expect drawn(wide, 1, 20)[0] == "hæsta 1 réttar 2 mál"
  expect drawn(wide, 4, 20)[0] == "3 flutnings 4 maður".pad_start(20)
}

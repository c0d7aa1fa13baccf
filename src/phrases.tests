import ./samples { word_of }

// Returns where the first word is found, as (word, part) positions.
fn found_in(cuts: [Str], links: Str) -> List<(Size, Size)> {
  entries = cuts.map(cut => Entry.new(word_of(cut), none))
  index = Phrases(entries, forms.parse(links, entries.flat_map(entry => entry.word.parts)))
  id = index.id(0, 0, entries[0].word.parts.size)
  index.matching_places(id).map(place => (place.at, place.start)).sorted()
}

test "a phrase is found in longer words, in any inflected form" {
  cuts = ["barna+bók", "barna+bóka+safn", "ung+Barns+bók", "bók+barna", "barna+ljóða+bók"]
  expect found_in(cuts, "bóka\tbók\nbarna\tbarn\nbarns\tbarn") == [(0, 0), (1, 0), (2, 1)]
  expect found_in(cuts, "") == [(0, 0)]
}

test "an accent makes another word" { expect found_in(["ráð+hús", "rað+hús"], "") == [(0, 0)] }

test "a form with two base words matches both, without making them match each other" {
  links = "á\tær\ná\teiga"
  expect found_in(["x+á", "x+ær", "x+eiga"], links) == [(0, 0), (1, 0), (2, 0)]
  expect found_in(["x+ær", "x+á", "x+eiga"], links) == [(0, 0), (1, 0)]
}

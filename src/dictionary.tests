import ./lexicon { Approval }
import ./samples { tree_of }
import ./trees { Pair }
import ./word_list

const links = "barna\tbarn\nbóka\tbók\nsafns\tsafn\n"

// Lists the word first, and then approves the analyses.
fn dictionary_for(cut: Str, analyses: [Str]) -> Dictionary {
  cuts = analyses.map(analysis => tree_of(analysis).parts().join("+"))
  listed = Lexicon.new(word_list.parse("{cut}\n{cuts.join("\n")}"), [])
  var dictionary = Dictionary(listed, forms.parse(links, listed.all_parts()))
  for at, analysis in analyses {
    _ = dictionary.apply([Decision { at: at + 1, approval: Approval { tree: tree_of(analysis) } }])
  }

  dictionary
}

fn proposed(cut: Str, analyses: [Str]) -> Text? {
  dictionary_for(cut, analyses).leader(0)?.tree.bracketed()
}

test "an approved word is evidence for a longer one that has it in another form" {
  expect proposed("barna+bóka+safn", ["[barna bók]"]) == "[[barna bóka] safn]"
  expect proposed("barna+bóka+safn", ["[bóka safn]"]) == "[barna [bóka safn]]"
}

test "a group inside an approved word is evidence too" {
  expect proposed("barna+bóka+safn", ["[[bóka safns] vörður]"]) == "[barna [bóka safn]]"
}

test "equal evidence on both sides is a tie, and no evidence leaves a word open" {
  expect dictionary_for("barna+bóka+safn", ["[barna bók]", "[bóka safn]"]).standings[0] == :tied
  expect dictionary_for("barna+bóka+safn", ["[barna skóli]"]).standings[0] == :open
}

test "a settled analysis isn't outvoted by a common pair that cuts across it" {
  analyses = ["[barna [bóka safn]]", "[barna bók]", "[[barna bóka] hilla]", "[ung [barna bók]]"]
  expect proposed("barna+bóka+safns+vörður", analyses) == "[[barna [bóka safns]] vörður]"
}

test "evidence doesn't cross between cuts" {
  expect dictionary_for("barna+bóka+safns+vörður", ["[barnabóka safn]"]).standings[0] == :open
}

test "a word isn't evidence for itself" {
  dictionary = dictionary_for("barna+bók", ["[barna [bóka safn]]"])
  expect dictionary.leader(1) is none
  expect dictionary.evidence.witnesses(1, Pair { start: 1, split: 2, end: 3 }).agreeing.is_empty()
}

fn standings_of(analyses: [Str]) -> List<Standing> { dictionary_for("x", analyses).standings[1..] }

test "entries that divide the same group in different places are both disputed" {
  analyses = ["[[barna bóka] safn]", "[[barna [bóka safns]] vörður]", "[barna bók]"]
  expect standings_of(analyses) == [:disputed, :disputed, :approved]
  expect dictionary_for("x", analyses).opponents(1) == [2]
}

test "holding a group's parts without grouping them is no contradiction" {
  expect standings_of(["[[a b] c]", "[a [b [c d]]]", "[b c]"])
    .all(standing => standing == :approved)
}

test "one word that's approved with two cuts is disputed" {
  expect standings_of(["[heims enda]", "[heim senda]"]) == [:disputed, :disputed]
}

test "cuts of words that differ by a capital aren't disputed" {
  expect standings_of(["[Heim senda]", "[heims enda]"]) == [:approved, :approved]
}

test "two cuts are disputed even if one has a combining accent" {
  expect standings_of(["[bók a]", "[bo\u{301} ka]"]) == [:disputed, :disputed]
}

// The standings, and the opponents of each, when these are all approved.
fn verdicts(analyses: [Text]) -> (List<Standing>, List<List<Size>>) {
  approved = dictionary_for("x", analyses.map(analysis => analysis[..]))
  (approved.standings[1..], List.filled_by(analyses.size, at => approved.opponents(at + 1)))
}

test "how an accent is encoded neither makes a contradiction nor hides one" {
  shapes = ["[bó kás]", "[bók ás]", "[[bó k] ás]", "[bó [k ás]]", "[bo kás]", "bókás"]
  first = shapes[each(0..shapes.size)]
  second = shapes[each(0..shapes.size)]
  (composed, combined) = each(("ó", "o\u{301}"), ("á", "a\u{301}"))
  recoded = second.replace(composed, combined)
  if recoded == second { return }
  if first == second {
    expect verdicts([first, recoded]).0 == [:approved, :approved]
  } else if tree_of(first).parts() == tree_of(second).parts() {
    expect verdicts([first, recoded]).0 == [:disputed, :disputed]
  } else {
    expect verdicts([first, recoded]) == verdicts([first, second])
  }
}

test "an intended difference settles both sides, and is still evidence" {
  var dictionary = dictionary_for("a+b+c+d", ["[[a b] c]", "[x [a [b c]]]"])
  approval = Approval { tree: tree_of("[[a b] c]"), is_intended: true }
  _ = dictionary.apply([Decision { at: 1, approval }])
  expect dictionary.standings == [:tied, :intended, :approved]
}

// This takes six parts, which is more than the model's words have.
test "an entry doesn't contradict itself" {
  expect standings_of(["[[[a b] c] [a [b c]]]"]) == [:approved]
}

import ./lexicon { Approval }
import ./samples { approved_entry, dictionary_of, tree_of }
import ./trees { Pair }

const links = "barna\tbarn\nbóka\tbók\nsafns\tsafn\ná\tær\ná\teiga\n"

// Lists the word first, and then approves the analyses.
fn dictionary_for(cut: Str, analyses: [Str]) -> Dictionary {
  cuts = analyses.map(analysis => tree_of(analysis).parts().join("+"))
  var dictionary = dictionary_of("{cut}\n{cuts.join("\n")}", links)
  for at, analysis in analyses {
    _ = dictionary.apply([Decision { at: at + 1, approval: Approval { tree: tree_of(analysis) } }])
  }

  dictionary
}

fn proposed(cut: Str, analyses: [Str]) -> Text? {
  dictionary_for(cut, analyses).leader(0)?.tree.bracketed()
}

test "an approved word is evidence for a longer one that has it in another form" {
  expect proposed("barna+bóka+safn", ["[barna bók]"]) == "[[barna bóka] safn]"
  expect proposed("barna+bóka+safn", ["[bóka safn]"]) == "[barna [bóka safn]]"
}

test "a group inside an approved word is evidence too" {
  expect proposed("barna+bóka+safn", ["[[bóka safns] vörður]"]) == "[barna [bóka safn]]"
}

test "equal evidence on both sides is a tie, and no evidence leaves a word open" {
  expect dictionary_for("barna+bóka+safn", ["[barna bók]", "[bóka safn]"]).standings[0] == :tied
  expect dictionary_for("barna+bóka+safn", ["[barna skóli]"]).standings[0] == :open
}

test "a settled analysis isn't outvoted by a common pair that cuts across it" {
  analyses = ["[barna [bóka safn]]", "[barna bók]", "[[barna bóka] hilla]", "[ung [barna bók]]"]
  expect proposed("barna+bóka+safns+vörður", analyses) == "[[barna [bóka safns]] vörður]"
}

test "evidence doesn't cross between cuts" {
  expect dictionary_for("barna+bóka+safns+vörður", ["[barnabóka safn]"]).standings[0] == :open
}

test "a word isn't evidence for itself" {
  dictionary = dictionary_for("barna+bók", ["[barna [bóka safn]]"])
  expect dictionary.leader(1) is none
  expect dictionary.evidence.witnesses(1, Pair { start: 1, split: 2, end: 3 }).agreeing.is_empty()
}

fn standings_of(analyses: [Str]) -> List<Standing> { dictionary_for("x", analyses).standings[1..] }

test "entries that divide the same group in different places are both disputed" {
  analyses = ["[[barna bóka] safn]", "[[barna [bóka safns]] vörður]", "[barna bók]"]
  expect standings_of(analyses) == [:disputed, :disputed, :approved]
  expect dictionary_for("x", analyses).opponents(1) == [2]
}

test "holding a group's parts without grouping them is no contradiction" {
  expect standings_of(["[[a b] c]", "[a [b [c d]]]", "[b c]"])
    .all(standing => standing == :approved)
}

test "one word that's approved with two cuts is disputed" {
  expect standings_of(["[heims enda]", "[heim senda]"]) == [:disputed, :disputed]
}

test "cuts of words that differ by a capital aren't disputed" {
  expect standings_of(["[Heim senda]", "[heims enda]"]) == [:approved, :approved]
}

test "two cuts are disputed even if one has a combining accent" {
  expect standings_of(["[bók a]", "[bo\u{301} ka]"]) == [:disputed, :disputed]
}

// The standings, and the opponents of each, when these are all approved.
fn verdicts(analyses: [Text]) -> (List<Standing>, List<List<Size>>) {
  approved = dictionary_for("x", analyses.map(analysis => analysis[..]))
  (approved.standings[1..], List.filled_by(analyses.size, at => approved.opponents(at + 1)))
}

test "how an accent is encoded neither makes a contradiction nor hides one" {
  shapes = ["[bó kás]", "[bók ás]", "[[bó k] ás]", "[bó [k ás]]", "[bo kás]", "bókás"]
  first = shapes[each(0..shapes.size)]
  second = shapes[each(0..shapes.size)]
  (composed, combined) = each(("ó", "o\u{301}"), ("á", "a\u{301}"))
  recoded = second.replace(composed, combined)
  if recoded == second { return }
  if first == second {
    expect verdicts([first, recoded]).0 == [:approved, :approved]
  } else if tree_of(first).parts() == tree_of(second).parts() {
    expect verdicts([first, recoded]).0 == [:disputed, :disputed]
  } else {
    expect verdicts([first, recoded]) == verdicts([first, second])
  }
}

test "an intended difference settles both sides, and is still evidence" {
  var dictionary = dictionary_for("a+b+c+d", ["[[a b] c]", "[x [a [b c]]]"])
  approval = Approval { tree: tree_of("[[a b] c]"), is_intended: true }
  _ = dictionary.apply([Decision { at: 1, approval }])
  expect dictionary.standings == [:tied, :intended, :approved]
}

// This takes six parts, which is more than the model's words have.
test "an entry doesn't contradict itself" {
  expect standings_of(["[[[a b] c] [a [b c]]]"]) == [:approved]
}

fn is_clear_with(cut: Str, analyses: [Str]) -> Bool { dictionary_for(cut, analyses).is_clear(0) }

test "a word is clear only if each of its leader's inner pairs has a vote" {
  expect is_clear_with("a+b+c", ["[a b]"]) and is_clear_with("a+b+c+d", ["[[a b] c]"])
  expect not is_clear_with("a+b+c", []) and not is_clear_with("a+b", ["[[a b] c]"])
  expect not is_clear_with("a+b+c+d", ["[a b]"])
}

test "one vote outside the leader keeps a word from being clear, however far ahead that is" {
  many = List.filled_by(50, n => "[[a b] x{n}]")
  analyses = many.map(analysis => analysis[..])
  expect is_clear_with("a+b+c", analyses)
  expect proposed("a+b+c", analyses + ["[b c]"]) == "[[a b] c]"
  expect not is_clear_with("a+b+c", analyses + ["[b c]"])
}

test "another cut that's approved keeps a word from being clear, unless it's intended" {
  var dictionary = dictionary_for("a+b+c", ["[ab c]", "[a b]"])
  expect not dictionary.is_clear(0)
  approval = Approval { tree: tree_of("[ab c]"), is_intended: true }
  _ = dictionary.apply([Decision { at: 1, approval }])
  expect dictionary.is_clear(0)
}

// "á" matches both "ær" and "eiga", which don't match each other. So the first two words match,
// though neither gets the other's vote.
test "two leaders that would divide one group in different places are neither of them clear" {
  var dictionary = dictionary_of("á+x+ær\neiga+x+á\nær+x\nx+eiga", links)
  _ = dictionary.apply([Decision { at: 2, approval: Approval { tree: tree_of("[ær x]") } }])
  expect dictionary.is_clear(0)
  undoing = dictionary.apply([Decision { at: 3, approval: Approval { tree: tree_of("[x eiga]") } }])
  expect dictionary.standings[..2] == [:proposed, :proposed]
  expect not dictionary.is_clear(0) and not dictionary.is_clear(1)
  _ = dictionary.apply(undoing)
  expect dictionary.is_clear(0)
}

test "a withdrawn word that has left the list isn't clear, and doesn't stand in another's way" {
  saved = ["[a b]", "[c d]", "[ab [c d]]"].map(analysis => approved_entry(analysis))
  var dictionary = dictionary_of("a+b+cd", links, saved)
  _ = dictionary.apply([Decision { at: 2, approval: none }])
  expect not dictionary.is_clear(2) and dictionary.is_clear(3)
}

fn known_brackets(cut: Str, analyses: [Str]) -> Text {
  dictionary = dictionary_for(cut, analyses)
  expect dictionary.standings[0] == :tied
  dictionary.rank(0).known_brackets().bracketed()
}

test "groups that overlap with equal support both stay loose, and others are still known" {
  expect known_brackets("a+b+c", ["[a b]", "[b c]"]) == "a b c"
  expect known_brackets("a+b+c+d+e", ["[a b]", "[b c]", "[d e]"]) == "a b c [d e]"
  expect known_brackets("a+b+c+d", ["[a [b c]]", "[[b c] d]"]) == "a [b c] d"
}

test "a group whose nesting is tied stays loose, and so does a group around it" {
  expect known_brackets("a+b+c+d", ["[[a b] c]", "[x [a [b c]]]"]) == "a b c d"
  expect known_brackets("a+b+c+d+e+f", ["[[[a b] c] [d e]]", "[x [[a [b c]] [d e]]]"])
    == "a b c [d e] f"
}

test "a group that loses an overlap doesn't stand in another's way" {
  expect known_brackets("a+b+c+d+e+f", ["[[a b] c]", "[c d]", "[[c d] x]", "[d e]"])
    == "[[a b] c] [d e] f"
}

test "groups that fit together add up their votes against one that overlaps both" {
  analyses = ["[a b]", "[x [a b]]", "[c d]", "[x [c d]]", "[b c]", "[x [b c]]", "[y [b c]]"].list()
  expect known_brackets("a+b+c+d+e", analyses) == "[a b] [c d] e"
  expect known_brackets("a+b+c+d+e", analyses + ["[z [b c]]"]) == "a b c d e"
  expect known_brackets("a+b+c+d+e", analyses + ["[z [b c]]", "[w [b c]]"]) == "a [b c] d e"
}

test "a group is known wherever the word has it, unless it overlaps itself" {
  expect known_brackets("a+b+x+a+b", ["[a b]"]) == "[a b] x [a b]"
  expect known_brackets("a+a+a+x", ["[a a]"]) == "a a a x"
}

test "a tie is seen even if thousands of groupings are listed before its other side" {
  expect known_brackets("a+b+c+d+e+f+g+h+i+j+k+l+m", ["[a b]", "[k l]", "[l m]"])
    == "[a b] c d e f g h i j k l m"
}

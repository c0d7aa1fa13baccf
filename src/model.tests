// Compares the dictionary with a slow model, which is written from the rules and keeps no index.
import ./dictionary { Dictionary, Standing }
import ./forms
import ./lexicon { Approval, Decision, Entry, Lexicon }
import ./samples { all_trees }
import ./trees { Tree }
import ./word_list

// With so few parts, words often overlap. "ab" can be cut in two ways, and "á" has two base words.
table Piece | text: Str {
  a         | "a"
  b         | "b"
  ab        | "ab"
  ambiguous | "á"
  capital   | "B"
}

const links = "á\ta\ná\tb\n"

fn bases(part: Str) -> List<Text> {
  match part {
    "á" => ["a", "b"]
    "B" => ["b"]
    else => [part]
  }
}

// One pair of an analysis: all of its parts, and how many are in its left half.
data Group { parts: List<Text>, left_size: Int }

fn groups(tree: Tree) -> List<Group> {
  :pair(left, right) = tree else return []
  parts = tree.parts().map(part => "{part}")
  groups(left) + groups(right) + [Group { parts, left_size: left.parts().size }]
}

fn have_same_parts(a: Group, b: Group) -> Bool {
  if a.parts.size != b.parts.size { return false }
  for at, part in a.parts {
    if not bases(part).any(base => bases(b.parts[at]).has(base)) { return false }
  }

  true
}

fn approved_groups(entry: Entry) -> List<Group> {
  if entry.approval is some(approval) { groups(approval.tree) } else { [] }
}

// The votes for groups of 5 parts, then 4, 3 and 2.
fn plain_support(entries: [Entry], at: Size, tree: Tree) -> List<Int> {
  var totals = List.filled(4, 0)
  for other, entry in entries {
    if other == at { continue }
    votes = approved_groups(entry)
    for group in groups(tree) {
      totals[5 - group.parts.size] += votes.count(
        vote => have_same_parts(vote, group) and vote.left_size == group.left_size
      )
    }
  }

  totals
}

fn contradict(a: Entry, b: Entry) -> Bool {
  if a.approval?.is_intended != false or b.approval?.is_intended != false { return false }
  a.word.spelling == b.word.spelling or approved_groups(a).any(ours => {
    approved_groups(b)
      .any(theirs => have_same_parts(ours, theirs) and ours.left_size != theirs.left_size)
  })
}

fn plain_opponents(entries: [Entry], at: Size) -> List<Size> {
  var found = List<Size>()
  for other, entry in entries {
    if other != at and contradict(entries[at], entry) { found.push(other) }
  }

  found
}

fn check_entry(real: Dictionary, at: Size) {
  entries = real.lexicon.entries
  scored = all_trees(entries[at].word.parts).map(tree => (plain_support(entries, at, tree), tree))
  top = scored.map(one => one.0).max() else panic("every word has a grouping")
  best = scored.filter(one => one.0 == top).map(one => one.1)
  opponents = plain_opponents(entries, at)
  expected: Standing = match entries[at].approval {
    some(approval) if approval.is_intended => :intended
    some(_) => if opponents.is_empty() { :approved } else { :disputed }
    none if best.size == 1 => :proposed
    none => if top.sum() == 0 { :open } else { :tied }
  }

  expect real.standings[at] == expected and real.opponents(at) == opponents
  expect real.leader(at)?.tree == if best.size == 1 { best[0] } else { none }
  expect real.proposals(at, best.size).all(proposal => best.has(proposal.tree))
}

data Cut { first: Piece, rest: [Piece?; 4] }
data Step { word: u8, grouping: u8?, is_intended: Bool }

fn dictionary_of(cuts: [Cut]) -> Dictionary {
  lines = cuts.map(
    cut => ([cut.first].list() + cut.rest.filter_map(piece => piece))
      .map(piece => "{piece.text}")
      .join("+")
  )
  listed = Lexicon(word_list.parse("a+b+a\n" + lines.join("\n")), [])
  Dictionary(listed, forms.parse(links, listed.all_parts()))
}

fn decision_for(step: Step, entries: [Entry]) -> Decision {
  at = Int(step.word) % entries.size
  choices = all_trees(entries[at].word.parts)
  approval = step.grouping.map(choice => Approval {
    tree: choices[Int(choice) % choices.size],
    is_intended: step.is_intended,
  })

  Decision { at, approval }
}

fn check_every_entry(real: Dictionary) {
  for at in 0..real.lexicon.entries.size { check_entry(real, at) }
}

fn check_steps(cuts: [Cut], steps: [Step]) {
  var real = dictionary_of(cuts)
  for step in steps {
    _ = real.apply([decision_for(step, real.lexicon.entries)])
    check_every_entry(real)
  }

  expect Dictionary(real.lexicon, real.known_forms).standings == real.standings
}

test "after each decision, every word stands where the model says" (
  cuts: [Cut; 6],
  steps: [Step; 12],
) {
  check_steps(cuts, steps)
}

// The proofs cover the approvals, but not the votes and standings that follow from them. With more
// steps than words, a batch always names some entry twice.
test "after a batch of decisions and after its undoing, every word stands where the model says" (
  cuts: [Cut; 6],
  batches: [[Step; 8]; 2],
) {
  var real = dictionary_of(cuts), history = List<List<Decision>>()
  for steps in batches {
    history.push(real.apply(steps.map(step => decision_for(step, real.lexicon.entries))))
    check_every_entry(real)
  }

  while history.pop() is some(undoing) {
    _ = real.apply(undoing)
    check_every_entry(real)
  }

  expect real.lexicon == dictionary_of(cuts).lexicon
}

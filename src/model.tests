// Compares the dictionary with a slow model, which is written from the rules and keeps no index.
import ./corrections { Correction }
import ./dictionary { Dictionary, Standing }
import ./lexicon { Approval, Decision, Entry, Lexicon }
import ./samples { all_trees, dictionary_of }
import ./trees { Pair, Tree }
import ./words { Part }

// With so few parts, words often overlap. "ab" can be cut in two ways, and "á" has two base words.
table Piece | text: Str {
  a         | "a"
  b         | "b"
  ab        | "ab"
  ambiguous | "á"
  capital   | "B"
}

const links = "á\ta\ná\tb\n"

fn bases(part: Str) -> List<Text> {
  match part {
    "á" => ["a", "b"]
    "B" => ["b"]
    else => [part]
  }
}

// One pair of an analysis: all of its parts, and how many are in its left half.
data Group { parts: List<Text>, left_size: Int }

fn groups(tree: Tree) -> List<Group> {
  :pair(left, right) = tree else return []
  parts = tree.parts().map(part => "{part}")
  groups(left) + groups(right) + [Group { parts, left_size: left.parts().size }]
}

fn have_same_parts(a: Group, b: Group) -> Bool {
  if a.parts.size != b.parts.size { return false }
  for at, part in a.parts {
    if not bases(part).any(base => bases(b.parts[at]).has(base)) { return false }
  }

  true
}

fn approved_groups(entry: Entry) -> List<Group> {
  if entry.approval is some(approval) { groups(approval.tree) } else { [] }
}

// The votes for groups of 5 parts, then 4, 3 and 2.
fn plain_support(entries: [Entry], at: Size, tree: Tree) -> List<Int> {
  var totals = List.filled(4, 0)
  for other, entry in entries {
    if other == at { continue }
    votes = approved_groups(entry)
    for group in groups(tree) {
      totals[5 - group.parts.size] += votes.count(
        vote => have_same_parts(vote, group) and vote.left_size == group.left_size
      )
    }
  }

  totals
}

fn contradict(a: Entry, b: Entry) -> Bool {
  if a.approval?.is_intended != false or b.approval?.is_intended != false { return false }
  a.word.spelling == b.word.spelling or approved_groups(a).any(ours => {
    approved_groups(b)
      .any(theirs => have_same_parts(ours, theirs) and ours.left_size != theirs.left_size)
  })
}

fn plain_opponents(entries: [Entry], at: Size) -> List<Size> {
  var found = List<Size>()
  for other, entry in entries {
    if other != at and contradict(entries[at], entry) { found.push(other) }
  }

  found
}

// The most support that any grouping of the word has, and the groupings that have it.
fn plain_best(entries: [Entry], at: Size) -> (List<Int>, List<Tree>) {
  scored = all_trees(entries[at].word.parts).map(tree => (plain_support(entries, at, tree), tree))
  top = scored.map(one => one.0).max() else panic("every word has a grouping")
  (top, scored.filter(one => one.0 == top).map(one => one.1))
}

fn has_vote(entries: [Entry], at: Size, pair: Pair) -> Bool {
  parts = entries[at].word.parts[pair.start..pair.end].map(part => "{part}")
  group = Group { parts, left_size: pair.split - pair.start }
  entries
    .flat_map(entry => approved_groups(entry))
    .any(vote => have_same_parts(vote, group) and vote.left_size == group.left_size)
}

// The entry as its leader would make it, if it meets the first two conditions for being clear.
fn plain_contender(lexicon: Lexicon, at: Size) -> Entry? {
  entries = lexicon.entries
  word = entries[at].word
  if not lexicon.listed.has(at) or entries[at].approval is not none or word.parts.size < 3 {
    return none
  }

  [leader] = plain_best(entries, at).1 else return none
  for pair in all_trees(word.parts).flat_map(tree => tree.pairs()) {
    is_in_leader = leader.pairs().has(pair)
    is_outermost = pair.end - pair.start == word.parts.size
    if is_in_leader and not is_outermost and not has_vote(entries, at, pair) { return none }
    if not is_in_leader and has_vote(entries, at, pair) { return none }
  }

  Entry(word, Approval { tree: leader })
}

fn plain_clear_words(lexicon: Lexicon) -> List<Size> {
  foreseen = List.filled_by(
    lexicon.entries.size,
    at => plain_contender(lexicon, at) else lexicon.entries[at],
  )
  positions(lexicon)
    .filter(at => foreseen[at] != lexicon.entries[at] and plain_opponents(foreseen, at).is_empty())
}

fn positions(lexicon: Lexicon) -> List<Size> { List.filled_by(lexicon.entries.size, at => at) }

fn clear_words(real: Dictionary) -> List<Size> {
  positions(real.lexicon).filter(at => real.is_clear(at))
}

// Each part and each group of a tree that begins at `start`, with its place, outermost first.
fn placed_groups(tree: Tree, start: Size) -> List<(Size, Tree)> {
  :pair(left, right) = tree else return [(start, tree)]
  [(start, tree)].list()
    + placed_groups(left, start)
    + placed_groups(right, start + left.parts().size)
}

// From left to right, the longest groups that have votes, and that none of the best groupings
// lacks.
fn plain_known(entries: [Entry], at: Size, best: [Tree]) -> List<Tree> {
  var known = List<Tree>(), next = 0
  for (start, group) in placed_groups(best[0], 0) {
    end = start + group.parts().size
    if start < next or not best.all(tree => placed_groups(tree, 0).has((start, group))) { continue }
    if group is :pair(left, _)
        and not has_vote(entries, at, Pair { start, split: start + left.parts().size, end }) {
      continue
    }

    known.push(group)
    next = end
  }

  known
}

fn check_entry(real: Dictionary, at: Size) {
  entries = real.lexicon.entries
  (top, best) = plain_best(entries, at)
  opponents = plain_opponents(entries, at)
  expected: Standing = match entries[at].approval {
    some(approval) if approval.is_intended => :intended
    some(_) => if opponents.is_empty() { :approved } else { :disputed }
    none if best.size == 1 => :proposed
    none => if top.sum() == 0 { :open } else { :tied }
  }

  expect real.standings[at] == expected and real.opponents(at) == opponents
  expect real.leader(at)?.tree == if best.size == 1 { best[0] } else { none }
  expect real.rank(at, best.size).proposals().all(proposal => best.has(proposal.tree))
  if expected is :tied {
    expect real.rank(at).known_brackets().groups == plain_known(entries, at, best)
  }
}

data Cut { first: Piece, rest: [Piece?; 4] }
data Step { word: u8, grouping: u8?, is_intended: Bool }

fn dictionary_listing(cuts: [Cut]) -> Dictionary {
  lines = cuts.map(
    cut => ([cut.first].list() + cut.rest.filter_map(piece => piece))
      .map(piece => "{piece.text}")
      .join("+")
  )
  dictionary_of("a+b+a\n" + lines.join("\n"), links)
}

fn decision_for(step: Step, entries: [Entry]) -> Decision {
  at = Int(step.word) % entries.size
  choices = all_trees(entries[at].word.parts)
  approval = step.grouping.map(choice => Approval {
    tree: choices[Int(choice) % choices.size],
    is_intended: step.is_intended,
  })

  Decision { at, approval }
}

fn check_every_entry(real: Dictionary) {
  for at in 0..real.lexicon.entries.size { check_entry(real, at) }
  expect clear_words(real) == plain_clear_words(real.lexicon)
}

fn check_steps(cuts: [Cut], steps: [Step]) {
  var real = dictionary_listing(cuts)
  for step in steps {
    _ = real.apply([decision_for(step, real.lexicon.entries)])
    check_every_entry(real)
  }

  expect Dictionary(real.lexicon, real.known_forms).standings == real.standings
}

test "after each decision, every word stands where the model says" (
  cuts: [Cut; 6],
  steps: [Step; 12],
) {
  check_steps(cuts, steps)
}

// The proofs cover the approvals, but not the votes and standings that follow from them. With more
// steps than words, a batch always names some entry twice.
test "after a batch of decisions and after its undoing, every word stands where the model says" (
  cuts: [Cut; 6],
  batches: [[Step; 8]; 2],
) {
  var real = dictionary_listing(cuts), history = List<List<Decision>>()
  for steps in batches {
    history.push(real.apply(steps.map(step => decision_for(step, real.lexicon.entries))))
    check_every_entry(real)
  }

  while history.pop() is some(undoing) {
    _ = real.apply(undoing)
    check_every_entry(real)
  }

  expect real.lexicon == dictionary_listing(cuts).lexicon
}

data ShortCut { parts: [Piece; 3], fourth: Piece? }

// Few words are clear among random approvals. Here every word of two pieces is listed as well, so
// most steps approve one of those, and give a vote to a single pair.
fn dictionary_with_pairs(cuts: [ShortCut]) -> Dictionary {
  pairs = Piece.all.flat_map(first => Piece.all.map(second => Cut {
    first,
    rest: [second, none, none, none],
  }))

  dictionary_listing(
    pairs + cuts.map(cut => Cut {
      first: cut.parts[0],
      rest: [cut.parts[1], cut.parts[2], cut.fourth, none],
    })
  )
}

test "the clear words are the model's, and approving any of them adds nothing to Conflicts" (
  cuts: [ShortCut; 12],
  rounds: [(Step, [Bool; 4]); 5],
) {
  set_time_limit(120s)
  two_cuts = [
    ShortCut { parts: [:a, :b, :ab], fourth: none },
    ShortCut { parts: [:ab, :a, :b], fourth: none },
  ]
  var real = dictionary_with_pairs(cuts.list() + two_cuts)
  for (step, is_skipped) in rounds {
    _ = real.apply([decision_for(step, real.lexicon.entries)])
    clear = clear_words(real)
    expect clear == plain_clear_words(real.lexicon)

    before = copy real.standings
    _ = real.apply(clear.filter(at => not is_skipped[at % 4]).map(at => {
      tree = real.leader(at)?.tree else panic("a clear word has a leader")
      Decision { at, approval: Approval { tree } }
    }))

    for at, standing in real.standings {
      expect (standing is :disputed) == (before[at] is :disputed)
    }
  }
}

fn subtrees(tree: Tree) -> List<Tree> {
  :pair(left, right) = tree else return []
  [tree].list() + subtrees(left) + subtrees(right)
}

// The nesting of `shape`, over other parts.
fn respelled(shape: Tree, parts: [Part]) -> Tree {
  :pair(left, right) = shape else return :part(parts[0])
  split = left.parts().size
  :pair(respelled(left, parts[..split]), respelled(right, parts[split..]))
}

fn plain_regrouped(tree: Tree, selected: Tree) -> Tree {
  :pair(left, right) = tree else return tree
  whole = groups(tree).last() else panic("a pair is a group")
  for shape in subtrees(selected) {
    if groups(shape).last() is some(theirs) and have_same_parts(whole, theirs) {
      return respelled(shape, tree.parts())
    }
  }

  :pair(plain_regrouped(left, selected), plain_regrouped(right, selected))
}

fn check_correction(real: Dictionary, selected: Size) {
  entries = real.lexicon.entries
  source = entries[selected].approval?.tree else return
  correction = Correction(real, selected)
  for at in plain_opponents(entries, selected) {
    before = entries[at].approval?.tree else panic("an opponent is approved")
    tree = plain_regrouped(before, source)
    is_left_off = contradict(entries[selected], Entry(entries[at].word, Approval { tree }))
    expect correction.regrouped(real, at) == if is_left_off { none } else { tree }
  }
}

test "each entry that contradicts another is regrouped, or left off, as the model says" (
  words: [(Cut, u8); 10],
) {
  var real = dictionary_listing(words.map(word => word.0))
  for at in 0..real.lexicon.entries.size {
    step = Step { word: u8(at), grouping: words[at % words.size].1, is_intended: false }
    _ = real.apply([decision_for(step, real.lexicon.entries)])
  }

  for at in 0..real.lexicon.entries.size { check_correction(real, at) }
}

// A grouping that's being made by hand: a row of trees, whose neighbors can be joined.
import ./trees { Pair, Tree, leaves, unmarked, written }
import ./words { Part, letters }

pub type Draft { pub readonly groups: List<Tree> }

pub spec fn all_leaves(groups: [Tree]) -> [Part] { groups.flat_map(group => leaves(group)) }

pub fn Draft.flat(parts: [Part]) -> Draft {
  claim all_leaves(result.groups) == parts
  claim result.groups.size == parts.size
    and every at, part in parts { result.groups[at] == :part(part) }

  var groups = List<Tree>()
  for part in parts { groups.push(:part(part)) }
  Draft { groups }
}

pub fn Draft.of(take tree: Tree) -> Draft { Draft { groups: [tree] } }

pub fn Draft.of_groups(take groups: List<Tree>) -> Draft { Draft { groups } }

// Returns the grouping once every part is in it.
pub fn Draft.finished(self) -> Tree? {
  claim if result is some(tree) { leaves(tree) == all_leaves(@groups) }

  [tree] = @groups else return none
  tree
}

// Each group with its brackets, and one space between neighbors.
pub spec fn all_written(groups: [Tree]) -> [u8] {
  last = groups.last() else return []
  if groups.size == 1 { return written(last) }
  all_written(groups[..groups.size - 1]) + [' '] + written(last)
}

pub fn Draft.bracketed(self) -> Text {
  claim result.bytes == all_written(@groups)
  claim if @groups.all(group => group is :part(_)) {
    not result.bytes.has('[') and not result.bytes.has(']')
  }

  claim unmarked(result.bytes) == letters(all_leaves(@groups))

  var text = ""
  for at, group in @groups {
    if at > 0 { text.push(' ') }
    text.add(group.bracketed())
  }

  text
}

pub fn Draft.pairs(self) -> List<Pair> {
  var pairs = List<Pair>(), start = 0
  for group in @groups { start = group.add_pairs(start, edit pairs) }
  pairs
}

// Joins the groups on either side of the gap before part number `gap`. If they're joined already,
// it takes that pair apart instead, along with the pairs around it.
pub fn Draft.toggle(edit self, gap: Size) {
  claim all_leaves(@groups) == all_leaves(old @groups)

  if @group_before(gap) is some(at) { return @join(at) }
  while @group_around(gap) is some(at) { @take_apart(at) }
}

// Finds the group that ends at the gap and has another after it.
fn Draft.group_before(self, gap: Size) -> Size? {
  var end = 0
  for at in 1..@groups.size {
    end += @groups[at - 1].part_count()
    if end == gap { return at - 1 }
  }

  none
}

// Finds the group that has parts on both sides of the gap.
fn Draft.group_around(self, gap: Size) -> Size? {
  var start = 0
  for at, group in @groups {
    end = start + group.part_count()
    if start < gap < end { return at }
    start = end
  }

  none
}

fn Draft.join(edit self, at: Size) {
  require at + 1 < @groups.size
  claim all_leaves(@groups) == all_leaves(old @groups)

  pair: Tree = :pair(@groups[at], @groups[at + 1])
  @groups = @groups[..at] + [pair] + @groups[at + 2..]
}

fn Draft.take_apart(edit self, at: Size) {
  require at < @groups.size
  claim all_leaves(@groups) == all_leaves(old @groups)

  :pair(left, right) = @groups[at] else panic("a single part has no gap in it")
  @groups = @groups[..at] + [copy left, copy right] + @groups[at + 1..]
}

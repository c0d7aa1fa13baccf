// Carries one approved analysis over to the entries that contradict it.
import ./dictionary { Dictionary }
import ./phrases { PhraseId }
import ./trees { Pair, Tree, leaves }

pub type Correction {
  // For each phrase that matches one of the analysis's groups, the parts in that group's left half.
  // There are several only if the analysis divides such groups in different places itself.
  left_sizes: Map<PhraseId, List<Size>>,
  other_cuts: Set<Size>,
}

// `at` is the entry that the others are to agree with.
pub fn Correction.new(dictionary: Dictionary, at: Size) -> Correction {
  index = dictionary.evidence.index
  var left_sizes = Map<PhraseId, List<Size>>()
  for pair in approved_pairs(dictionary, at) {
    for phrase in index.all[index.id(at, pair.start, pair.end)].matches {
      left_sizes.get_or_insert(phrase, []).push_unique(pair.split - pair.start)
    }
  }

  Correction { left_sizes, other_cuts: Set.of(dictionary.other_cuts(at)) }
}

fn approved_pairs(dictionary: Dictionary, at: Size) -> List<Pair> {
  approval = dictionary.lexicon.entries[at].approval else panic("only approved entries contradict")
  approval.tree.pairs()
}

// An approved entry's grouping once it agrees, or none if it would still contradict the analysis.
pub fn Correction.regrouped(self, dictionary: Dictionary, at: Size) -> Tree? {
  require at < dictionary.lexicon.entries.size
  claim if result is some(tree) { leaves(tree) == dictionary.lexicon.entries[at].word.parts }

  if @other_cuts.has(at) { return none }
  part_count = dictionary.lexicon.entries[at].word.parts.size
  @regrouped_run(dictionary, at, approved_pairs(dictionary, at), 0, part_count)
}

// A group that matches one of the analysis's is divided where that is. Its halves then match too,
// so it takes the whole nesting. Any other group is one of the entry's own, and stays as it was.
fn Correction.regrouped_run(
  self,
  dictionary: Dictionary,
  at: Size,
  own: [Pair],
  start: Size,
  end: Size,
) -> Tree? {
  require at < dictionary.lexicon.entries.size
  require start < end <= dictionary.lexicon.entries[at].word.parts.size
  claim if result is some(tree) {
    leaves(tree) == dictionary.lexicon.entries[at].word.parts[start..end]
  }

  if end - start == 1 {
    return :part(dictionary.lexicon.entries[at].word.parts[start])
  }

  split = if @left_sizes.get(dictionary.evidence.index.id(at, start, end)) is some(sizes) {
    [left_size] = sizes else return none
    start + left_size
  } else {
    own.first_where(pair => pair.start == start and pair.end == end)?.split
      else panic("a group that matches nothing is the entry's own")
  }

  :pair(
    try @regrouped_run(dictionary, at, own, start, split),
    try @regrouped_run(dictionary, at, own, split, end),
  )
}

// The words and what the editor has approved for them. Only this module can change an approval.
import ./trees { Tree, leaves, unmarked, written }
import ./words { Part, Word }

// `is_intended` says that the editor knows it differs from other entries, and means it to.
pub data Approval { tree: Tree, is_intended: Bool = false }

pub type Entry { pub readonly word: Word, pub readonly approval: Approval? }
  // An approved analysis has the word's own parts, in their order.
  claim if @approval is some(approval) { leaves(approval.tree) == @word.parts }

pub fn Entry.new(take word: Word, take approval: Approval?) -> Entry {
  require if approval is some(given) { given.tree.parts() == word.parts }
  claim result.word == word and result.approval == approval

  Entry { word, approval }
}

// The approved analysis, as it's shown, saved and exported.
pub fn Entry.bracketed(self) -> Text? {
  claim (result is none) == (@approval is none)
  claim if @approval is some(approval) {
    result is some(text) and text.bytes == written(approval.tree)
  }

  claim if result is some(text) { unmarked(text.bytes) == @word.spelling.bytes }

  (try @approval).tree.bracketed()
}

// Whether it's approved and is meant to agree with the other entries.
pub fn Entry.must_agree(self) -> Bool { @approval is some(approval) and not approval.is_intended }

pub spec fn approved_among(entries: [Entry]) -> [Entry] {
  entries.filter(entry => entry.approval is not none)
}

// Whether no word is there twice with the same cuts.
pub spec fn has_no_repeats(entries: [Entry]) -> Bool {
  entries.all_distinct(entry => words.cut_of(entry.word))
}

// `listed` has the position in `entries` of each word of the word list, in that list's order.
pub type Lexicon { pub readonly entries: List<Entry>, pub readonly listed: List<Size> }
  claim has_no_repeats(@entries)

// A saved entry is kept even if its word has left the list, or is now cut in another way.
pub fn Lexicon.new(list: [Word], saved: [Entry]) -> Lexicon {
  proved require has_no_repeats(saved) and list.all_distinct(word => words.cut_of(word))
  claim result.entries.starts_with(saved)
  claim approved_among(result.entries) == approved_among(saved)

  // The list's words are all there, in its order.
  claim result.listed.size == list.size
  claim every row, at in result.listed {
    at < result.entries.size and words.cut_of(result.entries[at].word) == words.cut_of(list[row])
  }

  claim every at in saved.size..result.entries.size { result.entries[at].approval is none }

  var positions = Map<Text, Size>()
  for at, entry in saved {
    invariant every cut, found in positions {
      found < at and cut.bytes == words.cut_of(saved[found].word)
    }

    invariant every earlier in saved[..at] {
      any cut, _ in positions { cut.bytes == words.cut_of(earlier.word) }
    }

    positions[entry.word.cut()] = at
  }

  var added = List<Entry>(), listed = List<Size>()
  for done, word in list {
    invariant has_no_repeats(saved + added) and listed.size == done
    invariant every entry in added { entry.approval is none and list[..done].has(entry.word) }
    invariant every row, at in listed {
      at < saved.size + added.size
        and words.cut_of((saved + added)[at].word) == words.cut_of(list[row])
    }

    if positions.get(word.cut()) is some(at) {
      listed.push(at)
    } else {
      listed.push(saved.size + added.size)
      added.push(Entry { word, approval: none })
    }
  }

  Lexicon { entries: saved + added, listed }
}

// The editor's decision about the entry at one position. None withdraws its approval.
pub data Decision { at: Size, approval: Approval? }

// What the entry at `at` has after these decisions: the last that names it, or else what it had.
pub spec fn approval_after(had: Approval?, at: Int, decisions: [Decision]) -> Approval? {
  last = decisions.last() else return had
  if last.at == at {
    last.approval
  } else {
    approval_after(had, at, decisions[..decisions.size - 1])
  }
}

// Whether `after` is `before` with these decisions carried out, and nothing else changed.
pub spec fn is_decided(before: Lexicon, decisions: [Decision], after: Lexicon) -> Bool {
  after.listed == before.listed
    and after.entries.size == before.entries.size
    and every at, entry in before.entries {
      after.entries[at].word == entry.word
        and after.entries[at].approval == approval_after(entry.approval, at, decisions)
    }
}

// Decisions have only one outcome, so those that lead back to a lexicon restore it exactly.
pub proof fn has_one_outcome(before: Lexicon, decisions: [Decision], one: Lexicon, other: Lexicon) {
  require is_decided(before, decisions, one), is_decided(before, decisions, other)
  claim one == other
}

// The same rule as `approval_after`, read from the front.
pub proof fn first_decision(had: Approval?, at: Int, first: Decision, rest: [Decision]) {
  claim approval_after(had, at, [first] + rest)
    == approval_after(if first.at == at { first.approval } else { had }, at, rest)
}

// Returns the decision that undoes this one.
pub fn Lexicon.apply(edit self, decision: Decision) -> Decision {
  require decision.at < @entries.size
  claim @entries.size == (old @entries).size and @listed == old @listed
  claim @entries[decision.at].approval == decision.approval
  claim @entries[decision.at].word == (old @entries)[decision.at].word
  claim every other in 0..@entries.size {
    other == decision.at or @entries[other] == (old @entries)[other]
  }

  claim result == Decision { at: decision.at, approval: (old @entries)[decision.at].approval }

  edit entry = @entries[decision.at]
  before = replace(edit entry, Entry.new(entry.word, decision.approval))
  Decision { at: decision.at, approval: before.approval }
}

// Every part of every word, with repeats.
pub fn Lexicon.all_parts(self) -> List<Part> { @entries.flat_map(entry => entry.word.parts) }

// Approvals for the list's remaining words of one or two parts, which have only one grouping.
pub fn Lexicon.short_word_decisions(self) -> List<Decision> {
  claim every decision in result {
    @listed.has(decision.at)
      and decision.at < @entries.size
      and @entries[decision.at].approval is none
      and @entries[decision.at].word.parts.size <= 2
  }

  var decisions = List<Decision>()
  for at in @listed {
    entry = @entries[at]
    if entry.approval is not none { continue }
    tree: Tree = match entry.word.parts {
      [only] => :part(only)
      [left, right] => :pair(:part(left), :part(right))
      else => continue
    }

    decisions.push(Decision { at, approval: Approval { tree } })
  }

  decisions
}

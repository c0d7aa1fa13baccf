// The grouping of one word, as it's being chosen or made. Nothing here is kept unless it's
// approved.
import ./dictionary { Dictionary }
import ./drafts { Draft }
import ./ranking { Proposal }

// A long word has too many groupings to list at once, so they're worked out in batches, as the
// selection nears the last.
const batch_size = 32

pub type Editor {
  pub readonly at: Size,  // the entry's position in the lexicon
  pub readonly proposals: List<Proposal>,
  limit: Size = batch_size,

  // Row 0 is the draft made by hand, and the proposals follow it.
  pub readonly row: Size,
  pub readonly by_hand: Draft,
  pub readonly gap: Size = 1,  // the cursor, which is before the part with this index
  last_gap: Size,
  pub readonly evidence_top: Size = 0,  // how many rows of the draft's evidence are scrolled past
}
  // Another grouping's evidence starts from its top.
  claim every method {
    (@row == old @row and @by_hand == old @by_hand) or @evidence_top == 0
  }

// Starts from the approved analysis, or else from the leader, or else from any known brackets.
pub fn Editor.new(dictionary: Dictionary, at: Size) -> Editor {
  require at < dictionary.lexicon.entries.size
  claim result.at == at
  claim ranking.are_best(
    result.proposals,
    dictionary.lexicon.entries[at].word.parts,
    batch_size,
    dictionary.poll(at),
  )

  // In a tie, both sides are listed, and Enter has nothing to approve until the editor has chosen.
  claim if not dictionary.has_leader(at) { ranking.starts_with_tie(result.proposals) }
  claim match dictionary.lexicon.entries[at].approval {
    some(approval) => result.draft().finished() == approval.tree
    none => if result.draft().finished() is some(tree) {
      dictionary.leads(at, tree)
    } else {
      not dictionary.has_leader(at)
    }
  }

  claim if dictionary.lexicon.entries[at].approval is none {
    dictionary.is_known(at, result.by_hand)
  }

  entry = dictionary.lexicon.entries[at]
  ranked = dictionary.rank(at, batch_size)
  proposals = ranked.proposals()
  by_hand = if entry.approval is some(approval) {
    Draft.of(approval.tree)
  } else {
    ranked.known_brackets()
  }

  row = if entry.approval is none and ranking.leader(proposals) is not none { 1 } else { 0 }
  Editor { at, proposals, row, by_hand, last_gap: entry.word.parts.size - 1 }
}

// The grouping in the selected row.
pub fn Editor.draft(self) -> Draft {
  if @row == 0 { @by_hand } else { Draft.of(@proposals[@row - 1].tree) }
}

pub fn Editor.may_have_more(self) -> Bool { @proposals.size == @limit }

pub fn Editor.select(edit self, row: Size, dictionary: Dictionary) {
  if row != @row { @evidence_top = 0 }
  @row = row
  if @may_have_more() and row > @limit - batch_size / 2 {
    @limit += batch_size
    @proposals = dictionary.rank(@at, @limit).proposals()
  }
}

pub fn Editor.move_cursor(edit self, by: Int) {
  if 1 <= @gap + by <= @last_gap { @gap += by }
}

pub fn Editor.scroll_evidence(edit self, top: Size) { @evidence_top = top }

// Changing a proposal makes it the draft by hand.
pub fn Editor.toggle(edit self, gap: Size) {
  if not (1 <= gap <= @last_gap) { return }
  @by_hand = @draft()
  @by_hand.toggle(gap)
  @row = 0
  @gap = gap
  @evidence_top = 0
}

// The lexicon, with all that follows from its approvals kept up to date.
import unicode { nfc }
import ./ballots { Ballots }
import ./drafts { Draft, all_leaves }
import ./evidence { Evidence }
import ./forms { Forms }
import ./lexicon { Decision, Lexicon, first_decision, is_decided }
import ./phrases { PhraseId, Phrases }
import ./ranking { Proposal, Ranking, Votes }
import ./trees { Pair, Tree }

// Where a word stands.
pub type Standing =
  | open      // no evidence favors any of its groupings
  | tied      // its best groupings have equal support
  | proposed  // one grouping leads
  | approved
  | disputed  // it's approved, and contradicts another approved entry
  | intended  // it's approved, and is meant to differ

pub type Dictionary {
  pub readonly lexicon: Lexicon,
  pub readonly known_forms: Forms,
  pub readonly evidence: Evidence,
  by_spelling: Map<Text, List<Size>>,      // the entries that spell each word, by its NFC
  pub readonly is_listed: List<Bool>,      // for each entry
  pub readonly standings: List<Standing>,  // one for each entry

  // The votes that the contenders' leaders would cast, which aren't evidence. A contender is a
  // listed, unapproved word whose leader has all of the evidence. It's clear unless it would
  // contradict something.
  contenders: Ballots,
}

pub fn Dictionary.new(take lexicon: Lexicon, take known_forms: Forms) -> Dictionary {
  claim result.lexicon == lexicon

  count = lexicon.entries.size
  var evidence = Evidence(Phrases(lexicon.entries, known_forms), count)
  for at, entry in lexicon.entries { _ = evidence.record(at, entry.approval) }
  var by_spelling = Map<Text, List<Size>>()
  for at, entry in lexicon.entries {
    by_spelling.get_or_insert(nfc(entry.word.spelling), []).push(at)
  }

  var is_listed = List.filled(count, false)
  for at in lexicon.listed { is_listed[at] = true }
  standings = List.filled(count, Standing.open)
  contenders = Ballots(evidence.index, count)
  var dictionary = Dictionary {
    lexicon,
    known_forms,
    evidence,
    by_spelling,
    is_listed,
    standings,
    contenders,
  }

  for at in 0..count { dictionary.reassess(at) }
  dictionary
}

// Returns the decisions that undo these.
pub fn Dictionary.apply(edit self, decisions: [Decision]) -> List<Decision> {
  // However the evidence shifts, only the entries that were decided on change.
  claim is_decided(old @lexicon, decisions, @lexicon)
  claim is_decided(@lexicon, result, old @lexicon)

  var undoing = List<Decision>(), changed = Set<PhraseId>()
  for done, decision in decisions {
    invariant is_decided(old @lexicon, decisions[..done], @lexicon)
    invariant is_decided(@lexicon, undoing.reversed(), old @lexicon)

    spec earlier = undoing.reversed()
    undoing.push(@lexicon.apply(decision))
    spec latest = undoing[undoing.size - 1]

    // The latest decision is undone first, which leaves the lexicon as the earlier ones expect it.
    prove undoing.reversed() == [latest] + earlier
    prove every at, entry in @lexicon.entries {
      lexicon.approval_after(entry.approval, at, [latest] + earlier)
        == (old @lexicon).entries[at].approval
    } by {
      first_decision(entry.approval, at, latest, earlier)
    }

    changed.extend(@evidence.record(decision.at, decision.approval))
  }

  var affected = @evidence.entries_with(changed)
  for decision in decisions { affected.extend(@spelled_like(decision.at)) }
  for at in affected { @reassess(at) }
  undoing.reversed()
}

// The other entries' votes on one entry's word.
pub data Poll { evidence: read Evidence, at: Size }

pub Poll is Votes {
  fn for_pair(self, pair: Pair) -> Int { @evidence.votes(@at, pair) }
}

pub fn Dictionary.poll(self, at: Size) -> Poll { Poll { evidence: @evidence, at } }

// Whether the tree has more support than every other grouping of an entry's word.
pub spec fn Dictionary.leads(self, at: Size, tree: Tree) -> Bool {
  at < @lexicon.entries.size and ranking.leads(tree, @lexicon.entries[at].word.parts, @poll(at))
}

pub spec fn Dictionary.has_leader(self, at: Size) -> Bool {
  any tree: Tree { @leads(at, tree) }
}

// Whether the draft has an entry's parts, in groups that have votes and are in all of its best
// groupings.
pub spec fn Dictionary.is_known(self, at: Size, draft: Draft) -> Bool {
  parts = @lexicon.entries.get(at)?.word.parts else return false
  all_leaves(draft.groups) == parts and ranking.are_known(draft.groups, 0, parts, @poll(at))
}

pub spec fn Dictionary.has_evidence(self, at: Size) -> Bool {
  at < @lexicon.entries.size and ranking.has_evidence(@lexicon.entries[at].word.parts, @poll(at))
}

// The best `limit` groupings of an entry's word, by the other entries' votes. Two are enough to
// tell whether one leads.
pub fn Dictionary.rank(self, at: Size, limit: Size = 2) -> Ranking<Poll> {
  ranking.rank(@lexicon.entries[at].word.parts, limit, @poll(at))
}

pub fn Dictionary.leader(self, at: Size) -> Proposal? {
  claim if result is some(chosen) { @leads(at, chosen.tree) } else { not @has_leader(at) }

  @rank(at).leader()
}

// The entries with this one's spelling, however their accents are encoded, including itself.
fn Dictionary.spelled_like(self, at: Size) -> [Size] {
  @by_spelling[nfc(@lexicon.entries[at].word.spelling)]
}

// The entries that cut this one's word into other parts, among those that `counts` accepts.
fn Dictionary.cut_otherwise(self, at: Size, counts: fn(Size) -> Bool) -> List<Size> {
  entries = @lexicon.entries
  own_cut = nfc(entries[at].word.cut())
  @spelled_like(at).filter(other => counts(other) and nfc(entries[other].word.cut()) != own_cut)
}

// The approved entries that cut this one's word into other parts, and aren't meant to differ.
pub fn Dictionary.other_cuts(self, at: Size) -> List<Size> {
  @cut_otherwise(at, other => @lexicon.entries[other].must_agree())
}

// Whether a word's leader has all of the evidence, and would contradict neither an approved entry
// nor another such leader. No approved entry can divide one of a contender's groups elsewhere,
// since that would be a vote outside its leader.
pub fn Dictionary.is_clear(self, at: Size) -> Bool {
  // No contender is approved, but this way the proof of that needn't rely on what's cached.
  @lexicon.entries[at].approval is none
    and @contenders.has(at)
    and not @contenders.is_contradicted(@evidence.index, at)
    and @cut_otherwise(at, other => @lexicon.entries[other].must_agree() or @contenders.has(other))
      .is_empty()
}

// The entries that a disputed one contradicts.
pub fn Dictionary.opponents(self, at: Size) -> List<Size> {
  claim every other in result {
    other != at and other < @lexicon.entries.size and @lexicon.entries[other].must_agree()
  }

  approval = @lexicon.entries[at].approval else return []
  if approval.is_intended { return [] }
  differing = approval.tree.pairs().flat_map(pair => @evidence.witnesses(at, pair).differing)
  prove not differing.has(at)
  prove not @other_cuts(at).has(at)
  var all =
    (differing + @other_cuts(at)).filter(other => @lexicon.entries[other].must_agree()).sorted()
  all.dedup()
  all
}

// Brings what's kept about one entry up to date with the evidence.
fn Dictionary.reassess(edit self, at: Size) {
  (standing, leader) = @work_out_standing(at)
  @standings[at] = standing
  @contenders.remove(at)
  if leader is some(tree) and @is_listed[at] and has_all_evidence(tree, @poll(at)) {
    @contenders.add(@evidence.index, at, tree)
  }
}

// Whether each of the leader's inner pairs has a vote, and no pair outside the leader has one. A
// word of one or two parts has no inner pair, and is left to the key for short words.
fn has_all_evidence(leader: Tree, votes: any Votes) -> Bool {
  pairs = leader.pairs()
  if pairs.size < 2 { return false }
  if pairs[..pairs.size - 1].any(inner => votes.for_pair(inner) == 0) { return false }
  part_count = pairs.size + 1
  for end in 2..=part_count {
    for split in 1..end {
      for start in 0..split {
        pair = Pair { start, split, end }
        if votes.for_pair(pair) > 0 and not pairs.has(pair) { return false }
      }
    }
  }

  true
}

// A proposed word's leader comes with its standing, so that it's ranked only once.
fn Dictionary.work_out_standing(self, at: Size) -> (Standing, Tree?) {
  require at < @lexicon.entries.size
  claim (result.0 is :open | :tied | :proposed) == (@lexicon.entries[at].approval is none)
  claim if @lexicon.entries[at].approval is none { (result.0 is :proposed) == @has_leader(at) }

  if @lexicon.entries[at].approval is some(approval) {
    if approval.is_intended { return (:intended, none) }
    is_disputed = @evidence.is_contradicted(at) or not @other_cuts(at).is_empty()
    return (if is_disputed { :disputed } else { :approved }, none)
  }

  ranked = @rank(at)
  if ranked.leader() is some(leader) { return (:proposed, take leader.tree) }
  (if ranked.is_tied() { :tied } else { :open }, none)
}

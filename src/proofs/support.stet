// Why `plus` adds the votes for each length, and `<` lets the longest length that differs decide.
part of support

pub proof fn plus_adds(a: [Tally], b: [Tally], parts: Int) {
  claim votes_for(plus(a, b), parts) == votes_for(a, parts) + votes_for(b, parts)
}

pub proof fn plus_is_tidy(a: [Tally], b: [Tally]) {
  require is_tidy(a), is_tidy(b)
  decreases a.size + b.size
  claim is_tidy(plus(a, b))

  if not a.is_empty() and not b.is_empty() {
    rest_of_a = if a[0].0 >= b[0].0 { a[1..] } else { a }
    rest_of_b = if b[0].0 >= a[0].0 { b[1..] } else { b }
    plus_is_tidy(rest_of_a, rest_of_b)
  }
}

// The longest length for which two totals differ.
pub spec fn deciding_length(a: [Tally], b: [Tally]) -> Int {
  if a.is_empty() {
    return if b.is_empty() { 0 } else { b[0].0 }
  }

  if b.is_empty() { return a[0].0 }
  if a[0] == b[0] { deciding_length(a[1..], b[1..]) } else { max(a[0].0, b[0].0) }
}

// The greater total has more votes for some length, and the same votes for every longer one.
pub proof fn longest_decides(a: [Tally], b: [Tally], longer: Int) {
  require is_tidy(a), is_tidy(b), a < b
  claim votes_for(a, deciding_length(a, b)) < votes_for(b, deciding_length(a, b))
  claim if longer > deciding_length(a, b) { votes_for(a, longer) == votes_for(b, longer) }

  if not a.is_empty() and a[0] == b[0] { longest_decides(a[1..], b[1..], longer) }
}

// Adding the same votes to two totals, on either side, doesn't change which is greater.
pub proof fn plus_keeps_order(a: [Tally], b: [Tally], more: [Tally]) {
  require is_tidy(a), is_tidy(b), is_tidy(more), a < b
  claim plus(a, more) < plus(b, more)

  plus_is_tidy(a, more)
  before = deciding_length(a, b)
  after = deciding_length(plus(b, more), plus(a, more))
  longest_decides(a, b, after)
  if plus(b, more) < plus(a, more) { longest_decides(plus(b, more), plus(a, more), before) }
  plus_adds(a, more, before)
  plus_adds(b, more, before)
  plus_adds(a, more, after)
  plus_adds(b, more, after)
}

pub proof fn plus_commutes(a: [Tally], b: [Tally]) { claim plus(a, b) == plus(b, a) }

// What one pass of `add` does.
spec fn with_tally(total: [Tally], at: Int, tally: Tally) -> [Tally] {
  require 0 <= at <= total.size

  if at < total.size and total[at].0 == tally.0 {
    total.with_item_at(at, (tally.0, total[at].1 + tally.1))
  } else {
    total[..at] + [tally] + total[at..]
  }
}

proof fn adds_one(total: [Tally], at: Int, tally: Tally) {
  require 0 <= at <= total.size
  require every earlier in 0..at { total[earlier].0 > tally.0 }
  require at == total.size or total[at].0 <= tally.0
  claim with_tally(total, at, tally) == plus(total, [tally])

  if at > 0 { adds_one(total[1..], at - 1, tally) }
}

proof fn adds_in_turn(total: [Tally], done: [Tally], tally: Tally) {
  require every earlier in done { earlier.0 > tally.0 }
  decreases total.size + done.size
  claim plus(plus(total, done), [tally]) == plus(total, done + [tally])

  if not done.is_empty() {
    if total.is_empty() {
      adds_one(done, done.size, tally)
    } else {
      adds_in_turn(
        if total[0].0 >= done[0].0 { total[1..] } else { total },
        if done[0].0 >= total[0].0 { done[1..] } else { done },
        tally,
      )
    }
  }
}

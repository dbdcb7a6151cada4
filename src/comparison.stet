// Compares an example's spellings before and after an edit.
import json { Json }
import ./answer { is_marking_of, marked_spelling, ShownStep }
import ./derivation { letters_after, Step }
import ./letters { chars_of, normalized }
import ./spelling { Candidate, Spellings }

// - broken: the example's spelling was first, and no longer is. `fixed` is the reverse.
// - respelled: the list of spellings changed in some other way.
// - rederived: the list is the same, but a spelling is reached by other steps, or at another cost.
pub type Verdict = broken | fixed | respelled | rederived
pub Verdict is Json

// `parted` is none only if nothing changed but whether the list was cut short.
pub data Difference { verdict: Verdict, before: Outcome, after: Outcome, parted: Parting? }
pub Difference is Json { writes_null = true }

// `expected_rank` is where the example's own spelling came, counting from 1. `marked` is `best`
// with its marks. Here and in a Branch, it's none in a report that was saved before reports had
// marks.
pub data Outcome {
  best: Text?,
  marked: Text? = none,
  expected_rank: Int?,
  candidates: Int,
  cut_short: Bool,
}

pub Outcome is Json { writes_null = true }

// Two derivations took the same `shared_steps` to `form`, and then went their own ways. A side is
// none if it has no candidates at all.
pub data Parting { shared_steps: Int, form: Text, before: Branch?, after: Branch? }
pub Parting is Json { writes_null = true }

// `step` is none if this derivation ended where the other went on. `rank` is its spelling's, which
// may be listed with a better reading's steps.
pub data Branch { rank: Int, spelling: Text, marked: Text? = none, step: ShownStep? }
pub Branch is Json { writes_null = true }

// A spelling with an uncovered letter doesn't count, even if it looks right.
fn expected_rank(spellings: Spellings, expected: Str) -> Int? {
  wanted = normalized(expected)
  1 + try spellings.candidates.find_where(it => it.spelling == wanted and it.uncovered.is_empty())
}

spec fn leads_with(spellings: Spellings, expected: Str) -> Bool {
  spellings.candidates.first() is some(best)
    and best.spelling == normalized(expected)
    and best.uncovered.is_empty()
}

spec fn has_reading(spellings: Spellings, reading: Candidate) -> Bool {
  spellings.candidates.has(reading) or spellings.merged.has(reading)
}

// It has the first candidate's spelling and marks, or neither if there's no candidate.
spec fn Outcome.shows_best_of(self, spellings: Spellings) -> Bool {
  best = spellings.candidates.first() else return @best is none and @marked is none
  @best == some(best.spelling)
    and @marked is some(marked)
    and is_marking_of(marked, best.derivation)
}

// It sets an old reading beside a new one that differs from it. A side is none only if it has none.
spec fn Parting.is_true_of(self, before: Spellings, after: Spellings) -> Bool {
  any earlier: Candidate? {
    any later: Candidate? {
      may_show(before, earlier)
        and may_show(after, later)
        and earlier != later
        and @compares(before, earlier, after, later)
    }
  }
}

spec fn may_show(spellings: Spellings, reading: Candidate?) -> Bool {
  it = reading else return spellings.candidates.is_empty()
  has_reading(spellings, it)
}

// Each reading reaches `form` by the shared steps. Their next steps aren't shared.
spec fn Parting.compares(
  self,
  before: Spellings,
  earlier: Candidate?,
  after: Spellings,
  later: Candidate?,
) -> Bool {
  @describes(@before, earlier, before.candidates)
    and @describes(@after, later, after.candidates)
    and if earlier is some(a) and later is some(b) {
      part_after(a.derivation.steps, b.derivation.steps, @shared_steps)
    }
}

spec fn Parting.describes(self, shown: Branch?, reading: Candidate?, listed: [Candidate]) -> Bool {
  (some(side), some(it)) = (shown, reading) else return shown is none and reading is none
  (word, steps) = (it.derivation.word, it.derivation.steps)
  side.spelling == it.spelling
    and (side.marked is some(marked) and is_marking_of(marked, it.derivation))
    and listed.get(side.rank - 1)?.spelling == some(it.spelling)
    and 0 <= @shared_steps <= steps.size
    and letters_after(word, steps[..@shared_steps]) == some(chars_of(@form))
    and side.step == answer.shown_steps(it.derivation).get(@shared_steps)
}

spec fn part_after(a: [Step], b: [Step], count: Int) -> Bool {
  0 <= count <= min(a.size, b.size)
    and a[..count] == b[..count]
    and (a.get(count) != b.get(count) or a == b)
}

spec fn are_of_one_word(before: Spellings, after: Spellings) -> Bool {
  every a: Candidate {
    every b: Candidate {
      if has_reading(before, a) and has_reading(after, b) { a.derivation.word == b.derivation.word }
    }
  }
}

pub fn passes(spellings: Spellings, expected: Str) -> Bool {
  claim result == leads_with(spellings, expected)

  expected_rank(spellings, expected) == some(1)
}

pub fn compare(before: Spellings, after: Spellings, expected: Str) -> Difference? {
  claim (result is none)
    == (before.candidates == after.candidates and before.is_cut_short == after.is_cut_short)

  // The verdict never hides that an example stopped passing, or says so when it didn't.
  claim if result is some(it) {
    (it.verdict is :broken) == (leads_with(before, expected) and not leads_with(after, expected))
      and (it.verdict is :fixed)
        == (leads_with(after, expected) and not leads_with(before, expected))
  }

  // The best spellings are marked as they are in an answer.
  claim if result is some(it) {
    it.before.shows_best_of(before) and it.after.shows_best_of(after)
  }

  // If any candidate changed, it says where two derivations parted.
  claim if result is some(it) and are_of_one_word(before, after) {
    match it.parted {
      some(parted) => parted.is_true_of(before, after)
      none => before.candidates == after.candidates
    }
  }

  if before.is_listed_like(after) { return none }
  (earlier, later) = (before.candidates, after.candidates)
  respelled_at = first_mismatch(
    earlier,
    later,
    (a, b) => a.spelling == b.spelling and a.uncovered == b.uncovered,
  )
  changed_at = respelled_at else first_mismatch(earlier, later, (a, b) => a == b)
  is_respelled = respelled_at is not none or before.is_cut_short != after.is_cut_short
  Difference {
    verdict: verdict(passes(before, expected), passes(after, expected), is_respelled),
    before: outcome(before, expected),
    after: outcome(after, expected),
    parted: changed_at.map(at => parting(before, after, at)),
  }
}

table verdict(did_pass: Bool, does_pass: Bool, is_respelled: Bool) -> Verdict {
  true  | false | _     => :broken
  false | true  | _     => :fixed
  _     | _     | true  => :respelled
  _     | _     | false => :rederived
}

fn outcome(spellings: Spellings, expected: Str) -> Outcome {
  Outcome {
    best: spellings.candidates.first()?.spelling,
    marked: spellings.candidates.first().map(it => marked_spelling(it)),
    expected_rank: expected_rank(spellings, expected),
    candidates: spellings.candidates.size,
    cut_short: spellings.is_cut_short,
  }
}

fn first_mismatch(
  a: [Candidate],
  b: [Candidate],
  is_same: fn(Candidate, Candidate) -> Bool,
) -> Int? {
  claim if result is some(at) { a.get(at) != b.get(at) or not is_same(a[at], b[at]) }
  claim if result is none {
    a.size == b.size and every at in 0..a.size { is_same(a[at], b[at]) }
  }

  for at in 0..max(a.size, b.size) {
    if at >= a.size or at >= b.size or not is_same(a[at], b[at]) { return at }
  }

  none
}

// The lists first differ at `at`. The two candidates there may be unrelated, if one has only moved
// up or down, so a reading that's gone or new is set beside its nearest relative instead. Merged
// readings count on both sides, or an edit that merges two would be blamed on the fork between
// them.
fn parting(before: Spellings, after: Spellings, at: Int) -> Parting {
  claim if are_of_one_word(before, after)
      and before.candidates.get(at) != after.candidates.get(at) {
    result.is_true_of(before, after)
  }

  (earlier, later) = (before.candidates + before.merged, after.candidates + after.merged)
  is_new = after.candidates.get(at) is some(it) and not earlier.has(it)

  // If only the new list is cut short, a reading may seem gone just because it was cut.
  prefers_new = is_new and after.is_cut_short and not before.is_cut_short
  if not prefers_new and before.candidates.get(at) is some(gone) and not later.has(gone) {
    return parting_of(before, gone, after, nearest(later, gone, at))
  }

  if is_new {
    new = after.candidates[at]
    return parting_of(before, nearest(earlier, new, at), after, new)
  }

  parting_of(before, before.candidates[at], after, after.candidates[at])
}

// The reading that shares the most steps with one that has position `at` in the other list. It
// rests on the same exception, or likewise on none, if any does.
fn nearest(readings: [Candidate], other: Candidate, at: Int) -> Candidate? {
  claim (result is none) == readings.is_empty()
  claim if result is some(it) { readings.has(it) }

  found = try List.filled_by(readings.size, index => index).find_min_by(index => {
    it = readings[index]
    shared_count = shared_steps(it.derivation.steps, other.derivation.steps)
    (
      exception_of(it) != exception_of(other),
      -shared_count,
      index != at,
      it.spelling != other.spelling,
    )
  })

  readings[found]
}

// The id of the exception that the reading rests on, which is always its first step.
fn exception_of(reading: Candidate) -> Str? {
  first = try reading.derivation.steps.first()
  if first.kind is :exception { first.rule } else { none }
}

fn parting_of(
  before: Spellings,
  earlier: Candidate?,
  after: Spellings,
  later: Candidate?,
) -> Parting {
  claim if are_of_one_word(before, after)
      and may_show(before, earlier)
      and may_show(after, later)
      and earlier != later {
    result.is_true_of(before, after)
  }

  count = if earlier is some(a) and later is some(b) {
    shared_steps(a.derivation.steps, b.derivation.steps)
  } else {
    0
  }

  either = earlier else later else panic("one of the lists has the reading that changed")
  Parting {
    shared_steps: count,
    form: either.derivation.forms()[count],
    before: earlier.map(it => branch(it, before.candidates, count)),
    after: later.map(it => branch(it, after.candidates, count)),
  }
}

fn branch(reading: Candidate, listed: [Candidate], step: Int) -> Branch {
  at = listed.find_where(it => it.spelling == reading.spelling)
    else panic("a reading is only merged with one that's listed")
  Branch {
    rank: at + 1,
    spelling: reading.spelling,
    marked: marked_spelling(reading),
    step: answer.shown_steps(reading.derivation).get(step),
  }
}

// How many steps two derivations take together before they part.
fn shared_steps(a: [Step], b: [Step]) -> Size {
  claim result <= a.size and result <= b.size
  claim every at in 0..result { a[at] == b[at] }
  claim result == a.size or result == b.size or a[result] != b[result]

  var count: Size = 0
  while count < a.size and count < b.size and a[count] == b[count] { count += 1 }
  count
}

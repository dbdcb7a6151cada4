// Compares an example's spellings before and after an edit.
import json { Json }
import ./answer { ShownStep }
import ./derivation { Step }
import ./letters { normalized }
import ./spelling { Candidate, Spellings }

// - broken: the example's spelling was first, and no longer is. `fixed` is the reverse.
// - respelled: the list of spellings changed in some other way.
// - rederived: the list is the same, but a spelling is reached by other steps, or at another cost.
pub type Verdict = broken | fixed | respelled | rederived
pub Verdict is Json

// `parted` is none only if nothing changed but whether the list was cut short.
pub data Difference { verdict: Verdict, before: Outcome, after: Outcome, parted: Parting? }
pub Difference is Json { writes_null = true }

// `expected_rank` is where the example's own spelling came, counting from 1.
pub data Outcome { best: Text?, expected_rank: Int?, candidates: Int, cut_short: Bool }
pub Outcome is Json { writes_null = true }

// Two derivations took the same `shared_steps` to `form`, and then went their own ways. A side is
// none if it has no candidates at all.
pub data Parting { shared_steps: Int, form: Text, before: Branch?, after: Branch? }
pub Parting is Json { writes_null = true }

// `step` is none if this derivation ended where the other went on.
pub data Branch { rank: Int, spelling: Text, step: ShownStep? }
pub Branch is Json { writes_null = true }

// A spelling with an uncovered letter doesn't count, even if it looks right.
fn expected_rank(spellings: Spellings, expected: Str) -> Int? {
  wanted = normalized(expected)
  1 + try spellings.candidates.find_where(it => it.spelling == wanted and it.uncovered.is_empty())
}

pub fn passes(spellings: Spellings, expected: Str) -> Bool {
  expected_rank(spellings, expected) == some(1)
}

pub fn compare(before: Spellings, after: Spellings, expected: Str) -> Difference? {
  claim (result is none) == (before == after)

  if before == after { return none }
  (earlier, later) = (before.candidates, after.candidates)
  respelled_at = first_mismatch(
    earlier,
    later,
    (a, b) => a.spelling == b.spelling and a.uncovered == b.uncovered,
  )
  changed_at = respelled_at else first_mismatch(earlier, later, (a, b) => a == b)
  is_respelled = respelled_at is not none or before.is_cut_short != after.is_cut_short
  Difference {
    verdict: verdict(passes(before, expected), passes(after, expected), is_respelled),
    before: outcome(before, expected),
    after: outcome(after, expected),
    parted: changed_at.map(at => parting(earlier, later, at)),
  }
}

table verdict(did_pass: Bool, does_pass: Bool, is_respelled: Bool) -> Verdict {
  true  | false | _     => :broken
  false | true  | _     => :fixed
  _     | _     | true  => :respelled
  _     | _     | false => :rederived
}

fn outcome(spellings: Spellings, expected: Str) -> Outcome {
  Outcome {
    best: spellings.candidates.first()?.spelling,
    expected_rank: expected_rank(spellings, expected),
    candidates: spellings.candidates.size,
    cut_short: spellings.is_cut_short,
  }
}

fn first_mismatch(
  a: [Candidate],
  b: [Candidate],
  is_same: fn(Candidate, Candidate) -> Bool,
) -> Int? {
  for at in 0..max(a.size, b.size) {
    if at >= a.size or at >= b.size or not is_same(a[at], b[at]) { return at }
  }

  none
}

// The lists first differ at `at`. The two candidates there may be unrelated, if one has only moved
// up or down, so a reading that's gone or new is set beside its nearest relative instead.
fn parting(before: [Candidate], after: [Candidate], at: Int) -> Parting {
  if at < before.size and not after.has(before[at]) {
    return parting_of(before, at, after, nearest(after, before[at], at))
  }

  if at < after.size and not before.has(after[at]) {
    return parting_of(before, nearest(before, after[at], at), after, at)
  }

  parting_of(before, at, after, at)
}

// The candidate that shares the most steps with one that has position `at` in the other list.
fn nearest(candidates: [Candidate], other: Candidate, at: Int) -> Int? {
  List.filled_by(candidates.size, index => index).find_min_by(index => {
    shared_count = shared_steps(candidates[index].derivation.steps, other.derivation.steps)
    (-shared_count, index != at, candidates[index].spelling != other.spelling)
  })
}

fn parting_of(before: [Candidate], before_at: Int?, after: [Candidate], after_at: Int?) -> Parting {
  earlier = before_at.map(at => before[at].derivation)
  later = after_at.map(at => after[at].derivation)
  count = if earlier is some(a) and later is some(b) { shared_steps(a.steps, b.steps) } else { 0 }
  either = earlier else later else panic("one of the lists has the reading that changed")
  Parting {
    shared_steps: count,
    form: either.forms()[count],
    before: before_at.map(at => branch(before, at, count)),
    after: after_at.map(at => branch(after, at, count)),
  }
}

fn branch(candidates: [Candidate], at: Int, step: Int) -> Branch {
  Branch {
    rank: at + 1,
    spelling: candidates[at].spelling,
    step: answer.shown_steps(candidates[at].derivation).get(step),
  }
}

// How many steps two derivations take together before they part.
fn shared_steps(a: [Step], b: [Step]) -> Size {
  claim result <= a.size and result <= b.size
  claim every at in 0..result { a[at] == b[at] }
  claim result == a.size or result == b.size or a[result] != b[result]

  var count: Size = 0
  while count < a.size and count < b.size and a[count] == b[count] { count += 1 }
  count
}

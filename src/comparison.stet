// Compares an example's spellings before and after an edit.
import json { Json }
import ./answer { ShownStep }
import ./derivation { letters_after, Step }
import ./letters { chars_of, normalized }
import ./spelling { Candidate, Spellings }

// - broken: the example's spelling was first, and no longer is. `fixed` is the reverse.
// - respelled: the list of spellings changed in some other way.
// - rederived: the list is the same, but a spelling is reached by other steps, or at another cost.
pub type Verdict = broken | fixed | respelled | rederived
pub Verdict is Json

// `parted` is none only if nothing changed but whether the list was cut short.
pub data Difference { verdict: Verdict, before: Outcome, after: Outcome, parted: Parting? }
pub Difference is Json { writes_null = true }

// `expected_rank` is where the example's own spelling came, counting from 1.
pub data Outcome { best: Text?, expected_rank: Int?, candidates: Int, cut_short: Bool }
pub Outcome is Json { writes_null = true }

// Two derivations took the same `shared_steps` to `form`, and then went their own ways. A side is
// none if it has no candidates at all.
pub data Parting { shared_steps: Int, form: Text, before: Branch?, after: Branch? }
pub Parting is Json { writes_null = true }

// `step` is none if this derivation ended where the other went on.
pub data Branch { rank: Int, spelling: Text, step: ShownStep? }
pub Branch is Json { writes_null = true }

// A spelling with an uncovered letter doesn't count, even if it looks right.
fn expected_rank(spellings: Spellings, expected: Str) -> Int? {
  wanted = normalized(expected)
  1 + try spellings.candidates.find_where(it => it.spelling == wanted and it.uncovered.is_empty())
}

spec fn leads_with(spellings: Spellings, expected: Str) -> Bool {
  spellings.candidates.first() is some(best)
    and best.spelling == normalized(expected)
    and best.uncovered.is_empty()
}

// Each side is a candidate that reaches `form` by the shared steps. Their next steps aren't shared.
spec fn Parting.is_true_of(self, before: [Candidate], after: [Candidate]) -> Bool {
  count = @shared_steps
  match (@before, @after) {
    (some(a), some(b)) => @describes(a, before)
      and @describes(b, after)
      and part_after(before[a.rank - 1].derivation.steps, after[b.rank - 1].derivation.steps, count)
    (some(a), none) => @describes(a, before) and after.is_empty()
    (none, some(b)) => @describes(b, after) and before.is_empty()
    (none, none) => false
  }
}

// It doesn't set a candidate beside itself.
spec fn Parting.has_two_readings(self, before: [Candidate], after: [Candidate]) -> Bool {
  (some(a), some(b)) = (@before, @after) else return true
  before.get(a.rank - 1) != after.get(b.rank - 1)
}

spec fn Parting.describes(self, side: Branch, candidates: [Candidate]) -> Bool {
  candidate = candidates.get(side.rank - 1) else return false
  (word, steps) = (candidate.derivation.word, candidate.derivation.steps)
  side.spelling == candidate.spelling
    and 0 <= @shared_steps <= steps.size
    and letters_after(word, steps[..@shared_steps]) == some(chars_of(@form))
    and side.step == answer.shown_steps(candidate.derivation).get(@shared_steps)
}

spec fn part_after(a: [Step], b: [Step], count: Int) -> Bool {
  0 <= count <= min(a.size, b.size)
    and a[..count] == b[..count]
    and (a.get(count) != b.get(count) or a == b)
}

spec fn are_of_one_word(before: [Candidate], after: [Candidate]) -> Bool {
  every a in before {
    every b in after { a.derivation.word == b.derivation.word }
  }
}

pub fn passes(spellings: Spellings, expected: Str) -> Bool {
  claim result == leads_with(spellings, expected)

  expected_rank(spellings, expected) == some(1)
}

pub fn compare(before: Spellings, after: Spellings, expected: Str) -> Difference? {
  claim (result is none) == (before == after)

  // The verdict never hides that an example stopped passing, or says so when it didn't.
  claim if result is some(it) {
    (it.verdict is :broken) == (leads_with(before, expected) and not leads_with(after, expected))
      and (it.verdict is :fixed)
        == (leads_with(after, expected) and not leads_with(before, expected))
  }

  // If any candidate changed, it says where two derivations parted.
  claim if result is some(it) and are_of_one_word(before.candidates, after.candidates) {
    match it.parted {
      some(parted) => parted.is_true_of(before.candidates, after.candidates)
        and parted.has_two_readings(before.candidates, after.candidates)
      none => before.candidates == after.candidates
    }
  }

  if before == after { return none }
  (earlier, later) = (before.candidates, after.candidates)
  respelled_at = first_mismatch(
    earlier,
    later,
    (a, b) => a.spelling == b.spelling and a.uncovered == b.uncovered,
  )
  changed_at = respelled_at else first_mismatch(earlier, later, (a, b) => a == b)
  is_respelled = respelled_at is not none or before.is_cut_short != after.is_cut_short
  Difference {
    verdict: verdict(passes(before, expected), passes(after, expected), is_respelled),
    before: outcome(before, expected),
    after: outcome(after, expected),
    parted: changed_at.map(at => parting(earlier, later, at)),
  }
}

table verdict(did_pass: Bool, does_pass: Bool, is_respelled: Bool) -> Verdict {
  true  | false | _     => :broken
  false | true  | _     => :fixed
  _     | _     | true  => :respelled
  _     | _     | false => :rederived
}

fn outcome(spellings: Spellings, expected: Str) -> Outcome {
  Outcome {
    best: spellings.candidates.first()?.spelling,
    expected_rank: expected_rank(spellings, expected),
    candidates: spellings.candidates.size,
    cut_short: spellings.is_cut_short,
  }
}

fn first_mismatch(
  a: [Candidate],
  b: [Candidate],
  is_same: fn(Candidate, Candidate) -> Bool,
) -> Int? {
  claim if result is some(at) { a.get(at) != b.get(at) or not is_same(a[at], b[at]) }
  claim if result is none {
    a.size == b.size and every at in 0..a.size { is_same(a[at], b[at]) }
  }

  for at in 0..max(a.size, b.size) {
    if at >= a.size or at >= b.size or not is_same(a[at], b[at]) { return at }
  }

  none
}

// The lists first differ at `at`. The two candidates there may be unrelated, if one has only moved
// up or down, so a reading that's gone or new is set beside its nearest relative instead.
fn parting(before: [Candidate], after: [Candidate], at: Int) -> Parting {
  claim if are_of_one_word(before, after) { result.is_true_of(before, after) }
  claim if before.get(at) != after.get(at) { result.has_two_readings(before, after) }

  if at < before.size and not after.has(before[at]) {
    return parting_of(before, at, after, nearest(after, before[at], at))
  }

  if at < after.size and not before.has(after[at]) {
    return parting_of(before, nearest(before, after[at], at), after, at)
  }

  parting_of(before, at, after, at)
}

// The candidate that shares the most steps with one that has position `at` in the other list.
fn nearest(candidates: [Candidate], other: Candidate, at: Int) -> Int? {
  claim (result is none) == candidates.is_empty()

  List.filled_by(candidates.size, index => index).find_min_by(index => {
    shared_count = shared_steps(candidates[index].derivation.steps, other.derivation.steps)
    (-shared_count, index != at, candidates[index].spelling != other.spelling)
  })
}

fn parting_of(before: [Candidate], before_at: Int?, after: [Candidate], after_at: Int?) -> Parting {
  claim if are_of_one_word(before, after)
      and (before_at is none) == before.is_empty()
      and (after_at is none) == after.is_empty() {
    result.is_true_of(before, after)
  }

  earlier = before_at.map(at => before[at].derivation)
  later = after_at.map(at => after[at].derivation)
  count = if earlier is some(a) and later is some(b) { shared_steps(a.steps, b.steps) } else { 0 }
  either = earlier else later else panic("one of the lists has the reading that changed")
  Parting {
    shared_steps: count,
    form: either.forms()[count],
    before: before_at.map(at => branch(before, at, count)),
    after: after_at.map(at => branch(after, at, count)),
  }
}

fn branch(candidates: [Candidate], at: Int, step: Int) -> Branch {
  Branch {
    rank: at + 1,
    spelling: candidates[at].spelling,
    step: answer.shown_steps(candidates[at].derivation).get(step),
  }
}

// How many steps two derivations take together before they part.
fn shared_steps(a: [Step], b: [Step]) -> Size {
  claim result <= a.size and result <= b.size
  claim every at in 0..result { a[at] == b[at] }
  claim result == a.size or result == b.size or a[result] != b[result]

  var count: Size = 0
  while count < a.size and count < b.size and a[count] == b[count] { count += 1 }
  count
}

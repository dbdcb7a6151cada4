// What the rules allow, for claims to compare the code with. None of this is ever run, and it has
// no limit on a reading's size or on the number of readings.
part proofs/allowed

import ./derivation { Kind }
import ./grammar { Ending, Grammar, Output, Rewrite, VowelRule }
import ./pattern { Pattern }
import ./reader { Exception }

// `writers` has the kind of rule that wrote each letter. `waiting` counts the letters at the end,
// of the suffixes that haven't been reached. `forks` has the number of outputs at each fork so far.
pub spec data Reading { letters: List<Char>, writers: List<Kind?>, waiting: Int, forks: List<Int> }

// The reading that takes the output `picks[n]` at its nth fork, and the usual one past those.
pub spec fn reading(
  grammar: Grammar,
  word: [Char],
  exception: Exception?,
  picks: [Int],
) -> Reading {
  stem = stemmed(grammar, word, exception, picks)
  all_harmonized(suffixed(stem, grammar.endings, picks), grammar.harmonies)
}

// The picks name one output that the rule has, for each fork that they lead to.
pub spec fn Reading.is_picked_by(self, picks: [Int]) -> Bool {
  every fork, outputs in @forks { 0 <= pick_at(picks, fork) < outputs }
}

pub spec fn submitted(word: [Char], stem_size: Int) -> Reading {
  Reading { letters: word, writers: word.map(_ => none), waiting: word.size - stem_size, forks: [] }
}

pub spec fn stemmed(
  grammar: Grammar,
  word: [Char],
  exception: Exception?,
  picks: [Int],
) -> Reading {
  match exception {
    some(it) => submitted(word, it.covers).replaced(0, it.covers, it.letters, :exception)
    none => all_rewritten(submitted(word, joint_from(word, 0)), grammar.rewrites, picks)
  }
}

pub spec fn all_rewritten(start: Reading, rules: [Rewrite], picks: [Int]) -> Reading {
  last = rules.last() else return start
  rewritten(all_rewritten(start, rules[..rules.size - 1], picks), last, 0, picks)
}

// The rule goes through the stem from `at`, and passes over what it writes.
pub spec fn rewritten(now: Reading, rule: Rewrite, at: Int, picks: [Int]) -> Reading {
  claim now.forks.is_prefix_of(result.forks)
  decreases now.stem().size - at

  if not (0 <= at < now.stem().size) { return now }
  if not applies(rule, now.stem(), at) { return rewritten(now, rule, at + 1, picks) }
  next = now.written(at, at + rule.from.slots.size, rule.outputs, :rewrite, picks)
  rewritten(next, rule, at + now.output(rule.outputs, picks).size, picks)
}

pub spec fn applies(rule: Rewrite, stem: [Char], at: Int) -> Bool {
  begins_at(rule.from, stem, at)
    and ends_at(rule.left, stem, at)
    and begins_at(rule.right, stem, at + rule.from.slots.size)
}

pub spec fn suffixed(now: Reading, endings: [Ending], picks: [Int]) -> Reading {
  claim now.forks.is_prefix_of(result.forks)
  decreases now.waiting

  if not (0 < now.waiting <= now.letters.size) { return now }
  suffixed(with_suffix(now, endings, picks), endings, picks)
}

// The next suffix is spelled by the first entry that fits it, or else is left as it is.
pub spec fn with_suffix(now: Reading, endings: [Ending], picks: [Int]) -> Reading {
  require 0 < now.waiting <= now.letters.size

  start = now.stem().size
  end = joint_from(now.letters, start + 1)
  reached = Reading { ..now, waiting: now.letters.size - end }
  found =
    endings.find_where(it => fits(it, now.stem(), now.letters[start..end])) else return reached
  reached.written(start, end, endings[found].outputs, :suffix, picks)
}

pub spec fn fits(ending: Ending, stem: [Char], suffix: [Char]) -> Bool {
  (any form in ending.forms { form == suffix }) and ends_at(ending.left, stem, stem.size)
}

pub spec fn all_harmonized(start: Reading, rules: [VowelRule]) -> Reading {
  claim result.forks == start.forks

  last = rules.last() else return start
  harmonized(all_harmonized(start, rules[..rules.size - 1]), last, 0)
}

pub spec fn harmonized(now: Reading, rule: VowelRule, at: Int) -> Reading {
  claim result.forks == now.forks
  decreases now.letters.size - at

  if not (0 <= at < now.letters.size) { return now }
  if agreeing(now, rule, at) is some(to) and to != [now.letters[at]] {
    return harmonized(now.replaced(at, at + 1, to, :harmony), rule, at + to.size)
  }

  harmonized(now, rule, at + 1)
}

// Harmony only changes a vowel that one of the general rules wrote.
pub spec fn agreeing(now: Reading, rule: VowelRule, at: Int) -> List<Char>? {
  require 0 <= at < now.letters.size

  if not rule.vowels.has(now.letters[at]) { return none }
  if now.writers.get(at) is not some(some(:rewrite | :suffix | :harmony)) { return none }
  vowel_after(rule, now.letters[..at])
}

pub spec fn vowel_after(rule: VowelRule, letters: [Char]) -> List<Char>? {
  last = letters.last() else return rule.otherwise
  rule.after.get(last) else vowel_after(rule, letters[..letters.size - 1])
}

pub spec fn Reading.stem(self) -> [Char] {
  if 0 <= @waiting <= @letters.size { @letters[..@letters.size - @waiting] } else { [] }
}

// A rule with one output isn't a fork, and uses no pick.
pub spec fn Reading.output(self, outputs: [Output], picks: [Int]) -> [Char] {
  at = if outputs.size == 1 { 0 } else { pick_at(picks, @forks.size) }
  if 0 <= at < outputs.size { outputs[at].letters } else { [] }
}

pub spec fn pick_at(picks: [Int], fork: Int) -> Int { picks.get(fork) else 0 }

pub spec fn Reading.written(
  self,
  start: Int,
  end: Int,
  outputs: [Output],
  kind: Kind,
  picks: [Int],
) -> Reading {
  Reading {
    ..@replaced(start, end, @output(outputs, picks), kind),
    forks: if outputs.size == 1 { @forks } else { @forks + [outputs.size] },
  }
}

pub spec fn Reading.replaced(self, start: Int, end: Int, to: [Char], kind: Kind) -> Reading {
  Reading {
    ..self,
    letters: spliced(@letters, start, end, to),
    writers: spliced(@writers, start, end, to.map(_ => some(kind))),
  }
}

spec fn spliced<T: Exact>(items: [T], start: Int, end: Int, to: [T]) -> [T] {
  if 0 <= start <= end <= items.size { items[..start] + to + items[end..] } else { items }
}

// The first hyphen from `start` on, or the end.
pub spec fn joint_from(letters: [Char], start: Int) -> Int {
  require 0 <= start <= letters.size
  claim start <= result <= letters.size
  claim result == letters.size or letters[result] == '-'
  claim every at in start..result { letters[at] != '-' }
  decreases letters.size - start

  if start == letters.size or letters[start] == '-' {
    start
  } else {
    joint_from(letters, start + 1)
  }
}

pub spec fn begins_at(pattern: Pattern, letters: [Char], start: Int) -> Bool {
  fills(pattern, letters, start)
    and (not pattern.is_at_edge or start + pattern.slots.size == letters.size)
}

pub spec fn ends_at(pattern: Pattern, letters: [Char], end: Int) -> Bool {
  fills(pattern, letters, end - pattern.slots.size)
    and (not pattern.is_at_edge or end == pattern.slots.size)
}

spec fn fills(pattern: Pattern, letters: [Char], start: Int) -> Bool {
  0 <= start
    and start + pattern.slots.size <= letters.size
    and every at, slot in pattern.slots { slot.has(letters[start + at]) }
}

// Why a search that leaves each reading at its later forks comes to every reading, and why it may
// skip some rules.
part of allowed

// Both lists of picks take the same output at each of the first `count` forks.
pub spec fn picks_agree(a: [Int], b: [Int], count: Int) -> Bool {
  every fork in 0..count { pick_at(a, fork) == pick_at(b, fork) }
}

// The readings are the same, or else both have come to this fork, and found as many outputs there.
pub spec fn alike_until(a: Reading, b: Reading, fork: Int) -> Bool {
  a == b or (0 <= fork < a.forks.size and fork < b.forks.size and a.forks[fork] == b.forks[fork])
}

// A pick can't affect what comes before its fork.
pub proof fn reading_is_alike(
  grammar: Grammar,
  word: [Char],
  exception: Exception?,
  a: [Int],
  b: [Int],
  fork: Int,
) {
  require fork >= 0, picks_agree(a, b, fork)
  claim alike_until(
    reading(grammar, word, exception, a),
    reading(grammar, word, exception, b),
    fork,
  )

  all_rewritten_is_alike(submitted(word, joint_from(word, 0)), grammar.rewrites, a, b, fork)
  suffixed_is_alike(stemmed(grammar, word, exception, a), grammar.endings, a, b, fork)
}

proof fn all_rewritten_is_alike(start: Reading, rules: [Rewrite], a: [Int], b: [Int], fork: Int) {
  require fork >= 0, picks_agree(a, b, fork)
  claim alike_until(all_rewritten(start, rules, a), all_rewritten(start, rules, b), fork)

  if rules.last() is some(last) {
    earlier = rules[..rules.size - 1]
    all_rewritten_is_alike(start, earlier, a, b, fork)
    rewritten_is_alike(all_rewritten(start, earlier, a), last, 0, a, b, fork)
  }
}

proof fn rewritten_is_alike(now: Reading, rule: Rewrite, at: Int, a: [Int], b: [Int], fork: Int) {
  require fork >= 0, picks_agree(a, b, fork)
  claim alike_until(rewritten(now, rule, at, a), rewritten(now, rule, at, b), fork)
  decreases now.stem().size - at

  if not (0 <= at < now.stem().size) { return }
  if applies(rule, now.stem(), at) {
    next = now.written(at, at + rule.from.slots.size, rule.outputs, :rewrite, a)
    rewritten_is_alike(next, rule, at + now.output(rule.outputs, a).size, a, b, fork)
  } else {
    rewritten_is_alike(now, rule, at + 1, a, b, fork)
  }
}

proof fn suffixed_is_alike(now: Reading, endings: [Ending], a: [Int], b: [Int], fork: Int) {
  require fork >= 0, picks_agree(a, b, fork)
  claim alike_until(suffixed(now, endings, a), suffixed(now, endings, b), fork)
  decreases now.waiting

  if 0 < now.waiting <= now.letters.size {
    suffixed_is_alike(with_suffix(now, endings, a), endings, a, b, fork)
  }
}

// The reading has just these letters, and an exception wrote them all.
pub spec fn Reading.is_only(self, letters: [Char]) -> Bool {
  @letters == letters and every writer in @writers { writer is some(:exception) }
}

pub proof fn exception_stands(grammar: Grammar, word: [Char], exception: Exception, picks: [Int]) {
  require exception.covers == word.size
  claim reading(grammar, word, exception, picks).is_only(exception.letters)

  all_harmony_spares(stemmed(grammar, word, exception, picks), grammar.harmonies)
}

proof fn all_harmony_spares(now: Reading, rules: [VowelRule]) {
  require now.is_only(now.letters)
  claim all_harmonized(now, rules) == now

  if rules.last() is some(last) {
    all_harmony_spares(now, rules[..rules.size - 1])
    harmony_spares(now, last, 0)
  }
}

proof fn harmony_spares(now: Reading, rule: VowelRule, at: Int) {
  require now.is_only(now.letters)
  claim harmonized(now, rule, at) == now
  decreases now.letters.size - at

  if 0 <= at < now.letters.size { harmony_spares(now, rule, at + 1) }
}

// The reader passes over a rule that applies nowhere.
pub proof fn idle_rule_changes_nothing(now: Reading, rule: Rewrite, from: Int, picks: [Int]) {
  require every at in 0..now.stem().size { not applies(rule, now.stem(), at) }
  claim rewritten(now, rule, from, picks) == now
  decreases now.stem().size - from

  if 0 <= from < now.stem().size { idle_rule_changes_nothing(now, rule, from + 1, picks) }
}

// Why `search` loses no reading: each one has been found, or else a waiting lead heads for it.
part of spelling

spec fn Lead.heads_for(self, exception: Exception?, picks: [Int]) -> Bool {
  @exception == exception and allowed.picks_agree(@picks, picks, @picks.size)
}

spec fn Lead.is_branch(self, parent: Lead, fork: Int, pick: Int) -> Bool {
  @exception == parent.exception
    and fork >= 0
    and @picks.size == fork + 1
    and @picks[fork] == pick
    and allowed.picks_agree(@picks, parent.picks, fork)
}

spec fn has_every_branch(branches: [Lead], parent: Lead, forks: [Int]) -> Bool {
  every fork in parent.picks.size..forks.size {
    every pick in 1..forks[fork] {
      any it in branches { it.is_branch(parent, fork, pick) }
    }
  }
}

spec fn is_accounted_for(
  grammar: Grammar,
  word: [Char],
  exception: Exception?,
  picks: [Int],
  found: [Candidate],
  leads: [Lead],
) -> Bool {
  wanted = allowed.reading(grammar, word, exception, picks)
  not wanted.is_picked_by(picks)
    or (any it in found { it.derivation.letters == wanted.letters })
    or (any it in leads { it.heads_for(exception, picks) })
}

// A reading that a lead heads for is that lead's own, or else one of its branches heads for it.
proof fn branches_go_on(
  grammar: Grammar,
  word: [Char],
  lead: Lead,
  branches: [Lead],
  picks: [Int],
) {
  own = allowed.reading(grammar, word, lead.exception, lead.picks)
  wanted = allowed.reading(grammar, word, lead.exception, picks)

  require has_every_branch(branches, lead, own.forks)

  claim if lead.heads_for(lead.exception, picks) and wanted.is_picked_by(picks) {
    wanted == own or any it in branches { it.heads_for(lead.exception, picks) }
  }

  if not (lead.heads_for(lead.exception, picks) and wanted.is_picked_by(picks)) { return }
  fork = next_unusual(picks, lead.picks.size, own.forks.size)
  allowed.reading_is_alike(grammar, word, lead.exception, lead.picks, picks, fork)
  if wanted != own {
    pick = allowed.pick_at(picks, fork)
    prove any it in branches { it.is_branch(lead, fork, pick) }
  }
}

// The first fork in `from..to` at which the picks don't take the usual output.
spec fn next_unusual(picks: [Int], from: Int, to: Int) -> Int {
  claim from <= result and (result >= to or allowed.pick_at(picks, result) != 0)
  claim every fork in from..result { allowed.pick_at(picks, fork) == 0 }
  decreases to - from

  if from >= to or allowed.pick_at(picks, from) != 0 {
    from
  } else {
    next_unusual(picks, from + 1, to)
  }
}

// The first lead's reading has been found, and its branches have taken its place.
proof fn turn_loses_nothing(
  grammar: Grammar,
  word: [Char],
  starts: [Lead],
  earlier: [Candidate],
  leads: [Lead],
  found: [Candidate],
  branches: [Lead],
) {
  require leads.size > 0, earlier.is_prefix_of(found)

  own = allowed.reading(grammar, word, leads[0].exception, leads[0].picks)

  require has_every_branch(branches, leads[0], own.forks)
  require any it in found { it.derivation.letters == own.letters }

  claim every it in starts {
    every picks: List<Int> {
      if is_accounted_for(grammar, word, it.exception, picks, earlier, leads) {
        is_accounted_for(grammar, word, it.exception, picks, found, leads[1..] + branches)
      }
    }
  }

  prove every picks: List<Int> {
    wanted = allowed.reading(grammar, word, leads[0].exception, picks)
    if leads[0].heads_for(leads[0].exception, picks) and wanted.is_picked_by(picks) {
      wanted == own or any it in branches { it.heads_for(leads[0].exception, picks) }
    }
  } by {
    branches_go_on(grammar, word, leads[0], branches, picks)
  }
}

// An exception for the whole word is the longest.
proof fn whole_word_exception(
  word: [Char],
  longest: Exception?,
  exceptions_for: fn(Str) -> List<ApprovedException>,
) {
  require word.size <= 1 << 48, is_longest(word, longest, exceptions_for)
  claim if word.size > 0 and not exceptions_for(text_of(word)).is_empty() {
    longest is some(it) and it.covers == word.size
  }

  if word.size > 0 and exceptions_for(text_of(word)).first() is some(it) {
    prove may_start(
      word,
      Exception { id: it.id, covers: word.size, letters: letters_of(it.spelling) },
      exceptions_for,
    )
  }
}

// No rule changes what an exception for the whole word writes.
proof fn whole_word_stands(grammar: Grammar, word: [Char], exception: Exception?) {
  claim if exception is some(it) and it.covers == word.size {
    every picks: List<Int> {
      allowed.reading(grammar, word, exception, picks).is_only(it.letters)
    }
  }

  if exception is some(it) and it.covers == word.size {
    prove every picks: List<Int> {
      allowed.reading(grammar, word, exception, picks).is_only(it.letters)
    } by {
      allowed.exception_stands(grammar, word, it, picks)
    }
  }
}

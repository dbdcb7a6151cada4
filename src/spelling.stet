// Finds a word's readings, and ranks their spellings.
part proofs/spelling

import ./allowed
import ./derivation { Derivation }
import ./grammar { Grammar }
import ./letters { chars_of, letters_of, next_joint, normalized, same_chars, text_of }
import ./reader { Exception, Fork }

// The number of readings doubles with each fork, so only this many are worked out.
pub const max_readings = 64

// The spelling that a scholar approved for some word, and the id of that entry.
pub data ApprovedException { id: Text, spelling: Text }

// `excepted` counts the letters of the word that an exception spelled.
pub type Candidate {
  pub readonly spelling: Text,
  pub readonly excepted: Size,
  pub readonly cost: Int,
  pub readonly uncovered: List<Int>,
  pub readonly derivation: Derivation,
}
  claim chars_of(@spelling) == @derivation.letters
  claim @cost == @derivation.steps.sum(step => step.cost)
  claim @uncovered == @derivation.uncovered_positions()

// `is_cut_short` means that the rules may allow a spelling that isn't among the candidates.
// `merged` has the readings that aren't listed because a better one has the same spelling.
pub data Spellings { candidates: List<Candidate>, merged: List<Candidate>, is_cut_short: Bool }

// Whether a cataloger would be sent the same answer.
pub fn Spellings.is_listed_like(self, other: Spellings) -> Bool {
  @candidates == other.candidates and @is_cut_short == other.is_cut_short
}

// A reading that's yet to be worked out. Its cost is already known, since it takes the usual
// output, which is free, at every fork after its picks.
type Lead { exception: Exception?, picks: List<Int> = [], cost: Int = 0 }

fn Lead.excepted(self) -> Size { @exception?.covers else 0 }

// Every reading that the rules allow from this exception, or from none, has its spelling here.
pub spec fn Spellings.has_every_reading(
  self,
  grammar: Grammar,
  word: [Char],
  exception: Exception?,
) -> Bool {
  every picks: List<Int> {
    wanted = allowed.reading(grammar, word, exception, picks)
    if wanted.is_picked_by(picks) {
      any it in @candidates { it.derivation.letters == wanted.letters }
    }
  }
}

// The candidate is a reading that the rules allow from this exception, or from none.
pub spec fn Candidate.is_reading(
  self,
  grammar: Grammar,
  word: [Char],
  exception: Exception?,
) -> Bool {
  @derivation.word == word and @excepted == (exception?.covers else 0) and any picks: List<Int> {
    wanted = allowed.reading(grammar, word, exception, picks)
    wanted.is_picked_by(picks)
      and @derivation.letters == wanted.letters
      and @derivation.writers == wanted.writers
  }
}

// The exception, if there is one, is for the stem with none or more of its suffixes.
pub spec fn may_start(
  word: [Char],
  exception: Exception?,
  exceptions_for: fn(Str) -> List<ApprovedException>,
) -> Bool {
  it = exception else return true
  0 < it.covers <= word.size
    and (it.covers == word.size or word[it.covers] == '-')
    and any found in exceptions_for(text_of(word[..it.covers])) {
      it.id == found.id and it.letters == letters_of(found.spelling)
    }
}

pub spec fn is_longest(
  word: [Char],
  exception: Exception?,
  exceptions_for: fn(Str) -> List<ApprovedException>,
) -> Bool {
  may_start(word, exception, exceptions_for) and every other: Exception? {
    if may_start(word, other, exceptions_for) {
      (other?.covers else 0) <= (exception?.covers else 0)
    }
  }
}

// The first candidate has these letters, and an exception for the whole word wrote them all.
pub spec fn Spellings.begins_with_exception(self, letters: [Char]) -> Bool {
  @candidates.first() is some(best)
    and best.excepted == best.derivation.word.size
    and chars_of(best.spelling) == letters
    and every writer in best.derivation.writers { writer is some(:exception) }
}

// It begins with one of these exceptions, if there are any and they fit in a reading.
pub spec fn Spellings.begins_with_one_of(self, exceptions: [ApprovedException]) -> Bool {
  exceptions.is_empty() or any it in exceptions {
    letters_of(it.spelling).size > reader.max_letters
      or @begins_with_exception(letters_of(it.spelling))
  }
}

// No candidate comes before one with a longer exception, and the general rules have none.
pub spec fn has_exceptions_first(candidates: [Candidate]) -> Bool {
  every later in 0..candidates.size {
    every earlier in 0..later { candidates[earlier].excepted >= candidates[later].excepted }
  }
}

// `exceptions_for` is asked about a normalized word or stem.
pub fn spell(
  grammar: Grammar,
  text: Str,
  exceptions_for: fn(Str) -> List<ApprovedException>,
) -> Spellings {
  spec letters = letters_of(text)

  // An exception for the whole word comes first, whatever the rules are.
  claim if letters.size > 0 { result.begins_with_one_of(exceptions_for(normalized(text))) }

  // Whatever is given up, nothing takes the place of the longest exception for the word or its
  // stem.
  claim every exception: Exception? {
    if is_longest(letters, exception, exceptions_for) and result.candidates.first() is some(best) {
      best.excepted == (exception?.covers else 0)
    }
  }

  // There is such a first reading, unless a usual one is given up.
  claim not result.candidates.is_empty() or any exception: Exception? {
    is_longest(letters, exception, exceptions_for)
      and reader.attempt(grammar, letters, exception, []).derivation is none
  }

  claim has_exceptions_first(result.candidates)

  // Every reading is listed, by the general rules and by each exception, or the list is cut short.
  claim result.is_cut_short or every exception: Exception? {
    if may_start(letters, exception, exceptions_for) {
      result.has_every_reading(grammar, letters, exception)
    }
  }

  // Nothing else is listed.
  claim every it in result.candidates {
    any exception: Exception? {
      may_start(letters, exception, exceptions_for) and it.is_reading(grammar, letters, exception)
    }
  }

  // A report may show a merged reading, so those are the word's own too.
  claim every it in result.merged {
    any exception: Exception? {
      may_start(letters, exception, exceptions_for) and it.is_reading(grammar, letters, exception)
    }
  }

  word = letters_of(text)
  starts = first_leads(word, exceptions_for)
  prove if word.size > 0 { text_of(word) == normalized(text) } by {
    same_chars(text_of(word), normalized(text))
  }

  proof whole_word_exception(word, starts[0].exception, exceptions_for)
  spellings = search(grammar, word, starts)

  // The first start covers the whole word and isn't given up, so the best reading covers it too.
  prove if starts[0].exception is some(whole)
      and whole.covers == word.size
      and whole.letters.size <= reader.max_letters {
    spellings.begins_with_one_of(exceptions_for(text_of(word)))
  } by {
    // That reading is from one of the word's own exceptions, and no rule has changed it.
    prove spellings.candidates.size > 0 and spellings.candidates[0].excepted == word.size
    prove every it in starts {
      if it.exception is some(other) and other.covers == word.size {
        every picks: List<Int> {
          allowed.reading(grammar, word, other, picks).is_only(other.letters)
        }
      }
    } by {
      whole_word_stands(grammar, word, it.exception)
    }
  }

  spellings
}

// Works out the best readings first, so none that's left out rests on a longer exception than one
// that's found, or on the same one at a lower cost.
fn search(grammar: Grammar, word: [Char], starts: [Lead]) -> Spellings {
  proved require every it in starts { it.picks.is_empty() }
  claim result.is_cut_short
    or every it in starts { result.has_every_reading(grammar, word, it.exception) }

  claim every it in result.candidates {
    any start in starts { it.is_reading(grammar, word, start.exception) }
  }

  claim every it in result.merged {
    any start in starts { it.is_reading(grammar, word, start.exception) }
  }

  claim has_exceptions_first(result.candidates)

  claim if starts.first() is some(start) and result.candidates.first() is some(best) {
    best.excepted >= start.excepted()
  }

  // The first start is always tried, and nothing with a shorter exception comes before it.
  claim if starts.first() is some(start) {
    reader.attempt(grammar, word, start.exception, []) returns _
  }

  claim if starts.first() is some(start)
      and reader.attempt(grammar, word, start.exception, []).derivation is not none {
    result.candidates.first() is some(best) and best.excepted >= start.excepted()
  }

  var leads = copy starts, found = List<Candidate>(), gave_up = false
  for turn in 0..max_readings {
    // The first turn goes to the first start, which has the longest exception.
    invariant if turn == 0 { leads == starts }
    invariant if turn > 0 and starts.first() is some(start) {
      reader.attempt(grammar, word, start.exception, []) returns _
    }

    invariant if turn > 0
        and starts.first() is some(start)
        and reader.attempt(grammar, word, start.exception, []).derivation is not none {
      any it in found { it.excepted == start.excepted() }
    }

    invariant every it in leads {
      any start in starts { it.exception == start.exception }
    }

    // No reading is lost, unless one was given up, or there are more leads than turns to take them.
    invariant gave_up or leads.size > max_readings - turn or every it in starts {
      every picks: List<Int> {
        is_accounted_for(grammar, word, it.exception, picks, found, leads)
      }
    }

    if leads.is_empty() { break }
    spec earlier_leads = leads
    spec earlier_found = found
    lead = leads.remove(0)
    attempt = reader.attempt(grammar, word, lead.exception, lead.picks)
    if attempt.derivation is some(derivation) {
      found.push(lead.candidate(derivation))
    } else {
      gave_up = true
    }

    branches = lead.branches(attempt.forks)
    spec all_branches = branches
    leads.append(branches)
    prove gave_up or every it in starts {
      every picks: List<Int> {
        if is_accounted_for(grammar, word, it.exception, picks, earlier_found, earlier_leads) {
          is_accounted_for(grammar, word, it.exception, picks, found, leads)
        }
      }
    } by {
      if not gave_up {
        turn_loses_nothing(grammar, word, starts, earlier_found, earlier_leads, found, all_branches)
      }
    }

    leads.sort_by(it => (-it.excepted(), it.cost))
    leads.truncate(max_readings)  // That's more than there are turns left, so some will remain.
  }

  // If the longest exception's readings were all given up, the ones that it overrules are withheld.
  if starts.first() is some(start) and not found.any(it => it.excepted == start.excepted()) {
    return Spellings { candidates: [], merged: [], is_cut_short: true }
  }

  candidates = ranked(found)
  merged = found.filter(it => not candidates.has(it))
  Spellings { candidates, merged, is_cut_short: gave_up or not leads.is_empty() }
}

// An exception may cover the stem and any number of its suffixes. The longest comes first, and the
// general rules come last.
fn first_leads(word: [Char], exceptions_for: fn(Str) -> List<ApprovedException>) -> List<Lead> {
  claim result.size > 0 and every it in result {
    it.picks.is_empty() and it.excepted() <= result[0].excepted()
  }

  claim if word.size > 0 { text_of(word) returns _ }
  claim every it in result { may_start(word, it.exception, exceptions_for) }
  claim every exception: Exception? {
    if may_start(word, exception, exceptions_for) {
      any it in result { it.exception == exception }
    }
  }

  var leads: List<Lead> = [Lead { exception: none }], covers = 0
  while covers < word.size {
    invariant if 0 < covers <= word.size { text_of(word[..covers]) returns _ }

    covers = next_joint(word, covers + 1)
    leads = exceptions_for(text_of(word[..covers])).map(it => Lead {
      exception: Exception { id: it.id, covers, letters: letters_of(it.spelling) },
    }) + leads
  }

  leads
}

// The readings that follow this one through its picks, and then leave it at a later fork.
fn Lead.branches(self, forks: [Fork]) -> List<Lead> {
  claim has_every_branch(result, self, reader.sizes_of(forks))
  claim every it in result { it.exception == @exception }

  var branches = List<Lead>(), picks = copy @picks
  for done, fork in forks[@picks.size..] {
    invariant picks.size == @picks.size + done and allowed.picks_agree(picks, @picks, picks.size)
    invariant has_every_branch(branches, self, reader.sizes_of(forks)[..picks.size])

    for pick in 1..fork.costs.size {
      invariant has_every_branch(branches, self, reader.sizes_of(forks)[..picks.size])
      invariant every earlier in 1..pick {
        any it in branches { it.is_branch(self, picks.size, earlier) }
      }

      branches.push(Lead { ..self, picks: picks + [pick], cost: @cost + fork.costs[pick] })
    }

    picks.push(0)
  }

  branches
}

fn Lead.candidate(self, derivation: Derivation) -> Candidate {
  Candidate {
    spelling: derivation.spelling(),
    excepted: @excepted(),
    cost: derivation.cost(),
    uncovered: derivation.uncovered(),
    derivation,
  }
}

// Lower is better.
fn Candidate.rank(self) -> (Int, Int, Int) { (-@excepted, @cost, @uncovered.size) }

// Sorts the candidates, and keeps the best of those that have the same spelling.
fn ranked(found: [Candidate]) -> List<Candidate> {
  // No spelling is lost or made up.
  claim every one in found {
    any kept in result {
      kept.spelling == one.spelling and kept.excepted >= one.excepted
    }
  }

  claim every kept in result { found.has(kept) }

  // Whatever the costs, the general rules never come before an exception.
  claim has_exceptions_first(result)

  var kept = List<Candidate>()
  for next in found.sorted_by(it => it.rank()) {
    if not kept.any(better => better.spelling == next.spelling) { kept.push(next) }
  }

  kept
}

// The first `limit` candidates.
pub fn Spellings.limited_to(self, limit: Size) -> Spellings {
  claim result.candidates == @candidates[..min(limit, @candidates.size)]
  claim result.is_cut_short == (@is_cut_short or result.candidates.size < @candidates.size)

  kept = @candidates.first_items(limit)
  Spellings {
    candidates: kept,
    merged: @merged.filter(reading => kept.any(it => it.spelling == reading.spelling)),
    is_cut_short: @is_cut_short or @candidates.size > limit,
  }
}

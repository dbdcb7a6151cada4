// Finds a word's readings, and ranks their spellings.
import ./derivation { Derivation }
import ./grammar { Grammar }
import ./letters { letters_of }
import ./reader { Fork }

// The number of readings doubles with each fork, so only this many are worked out.
pub const max_readings = 64

pub data Candidate { spelling: Text, cost: Int, uncovered: List<Int>, derivation: Derivation }

// `is_cut_short` means that the rules may allow a spelling that isn't among the candidates.
pub data Spellings { candidates: List<Candidate>, is_cut_short: Bool }

// A reading that's yet to be worked out. Its cost is already known, since it takes the usual
// output, which is free, at every fork after its picks.
type Lead { picks: List<Int> = [], cost: Int = 0 }

// Works out the cheapest readings first, so those that are left out cost at least as much as any
// that's found.
pub fn spell(grammar: Grammar, text: Str) -> Spellings {
  word = letters_of(text)
  var leads: List<Lead> = [Lead {}], found = List<Candidate>(), gave_up = false
  for _ in 0..max_readings {
    if leads.is_empty() { break }
    lead = leads.remove(0)
    attempt = reader.attempt(grammar, word, lead.picks)
    if attempt.derivation is some(derivation) {
      found.push(candidate(derivation))
    } else {
      gave_up = true
    }

    leads.append(lead.branches(attempt.forks))
    leads.sort_by(it => it.cost)
    leads.truncate(max_readings)  // That's more than there are turns left, so some will remain.
  }

  Spellings { candidates: ranked(found), is_cut_short: gave_up or not leads.is_empty() }
}

// The readings that follow this one through its picks, and then leave it at a later fork.
fn Lead.branches(self, forks: [Fork]) -> List<Lead> {
  var branches = List<Lead>(), picks = copy @picks
  for fork in forks[@picks.size..] {
    for pick in 1..fork.costs.size {
      branches.push(Lead { picks: picks + [pick], cost: @cost + fork.costs[pick] })
    }

    picks.push(0)
  }

  branches
}

fn candidate(derivation: Derivation) -> Candidate {
  Candidate {
    spelling: derivation.spelling(),
    cost: derivation.cost(),
    uncovered: derivation.uncovered(),
    derivation,
  }
}

// Lower is better.
fn Candidate.rank(self) -> (Int, Int) { (@cost, @uncovered.size) }

// Sorts the candidates, and keeps the best of those that have the same spelling.
fn ranked(take found: List<Candidate>) -> List<Candidate> {
  var kept = List<Candidate>()
  for next in found.sorted_by(it => it.rank()) {
    if not kept.any(better => better.spelling == next.spelling) { kept.push(next) }
  }

  kept
}

// The first `limit` candidates.
pub fn Spellings.limited_to(self, limit: Size) -> Spellings {
  claim result.candidates == @candidates[..min(limit, @candidates.size)]
  claim result.is_cut_short == (@is_cut_short or result.candidates.size < @candidates.size)

  Spellings {
    candidates: @candidates.first_items(limit),
    is_cut_short: @is_cut_short or @candidates.size > limit,
  }
}

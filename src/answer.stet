// A word's spellings, as they're sent to a cataloger and kept with a submission.
import json { Json }
import ./derivation { Derivation, Kind }
import ./spelling { Candidate, Spellings }

// `revision` is that of the rules that were applied.
pub data Answer { revision: Int, candidates: List<Choice>, cut_short: Bool }
pub Answer is Json

// `marked` is the spelling with brackets around each uncovered letter.
pub data Choice {
  spelling: Text,
  marked: Text,
  uncovered: List<Mark>,
  basis: Basis,
  cost: Int,
  steps: List<ShownStep>,
}

// `at` counts characters of the spelling, from 0.
pub data Mark { at: Int, letter: Text }

pub type Basis = exception | stem_exception | rules

// `result` is the whole word after this step.
pub data ShownStep {
  kind: Kind,
  rule: Text,
  at: Int,
  from: Text,
  to: Text,
  cost: Int,
  result: Text,
}

pub fn Answer.new(revision: Int, spellings: Spellings) -> Answer {
  claim result.cut_short == spellings.is_cut_short
  claim result.candidates.size == spellings.candidates.size

  Answer {
    revision,
    candidates: spellings.candidates.map(candidate => choice(candidate)),
    cut_short: spellings.is_cut_short,
  }
}

fn choice(candidate: Candidate) -> Choice {
  letters = candidate.derivation.letters
  var marked = ""
  for at, letter in letters {
    marked.add(if candidate.uncovered.has(at) { "[{letter}]" } else { "{letter}" })
  }

  Choice {
    spelling: candidate.spelling,
    marked,
    uncovered: candidate.uncovered.map(at => Mark { at, letter: "{letters[at]}" }),
    basis: basis(candidate),
    cost: candidate.cost,
    steps: shown_steps(candidate.derivation),
  }
}

fn basis(candidate: Candidate) -> Basis {
  if candidate.excepted == 0 { return :rules }
  if candidate.excepted == candidate.derivation.word.size { :exception } else { :stem_exception }
}

pub fn shown_steps(derivation: Derivation) -> List<ShownStep> {
  forms = derivation.forms()
  List.filled_by(derivation.steps.size, index => {
    step = derivation.steps[index]
    ShownStep {
      kind: step.kind,
      rule: step.rule,
      at: step.at,
      from: Text.from_chars(step.from),
      to: Text.from_chars(step.to),
      cost: step.cost,
      result: forms[index + 1],
    }
  })
}

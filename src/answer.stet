// A word's or a title's spellings, as they're sent to a cataloger and kept with a submission.
import json { Json }
import ./derivation { Derivation, Kind, letters_after }
import ./letters { chars_of, text_of }
import ./spelling { Candidate, Spellings }
import ./title { PartKind }

// `revision` is that of the rules that were applied.
pub data Answer { revision: Int, candidates: List<Choice>, cut_short: Bool }
pub Answer is Json

pub data TitleAnswer { revision: Int, line: Text, parts: List<ShownPart>, cut_short: Bool }
pub TitleAnswer is Json

// Only a word has `candidates` and `cut_short`.
pub data ShownPart {
  kind: PartKind,
  text: Text,
  candidates: List<Choice>? = none,
  cut_short: Bool? = none,
}

// `marked` is the spelling with brackets around each uncovered letter.
pub data Choice {
  spelling: Text,
  marked: Text,
  uncovered: List<Mark>,
  basis: Basis,
  cost: Int,
  steps: List<ShownStep>,
}

// `at` counts characters of the spelling, from 0.
pub data Mark { at: Int, letter: Text }

pub type Basis = exception | stem_exception | rules

// `result` is the whole word after this step.
pub data ShownStep {
  kind: Kind,
  rule: Text,
  at: Int,
  from: Text,
  to: Text,
  cost: Int,
  result: Text,
}

// A cataloger can check this with nothing but the word and the answer. Each step finds its `from`
// in the result before it, and writing its `to` there gives its own. The last is the spelling.
pub spec fn Choice.follows_from(self, word: [Char]) -> Bool {
  chars_of(@spelling) == form_before(word, @steps, @steps.size)
    and every index, step in @steps { step.follows_from(form_before(word, @steps, index)) }
}

spec fn form_before(word: [Char], steps: [ShownStep], index: Int) -> [Char] {
  if 0 < index <= steps.size { chars_of(steps[index - 1].result) } else { word }
}

spec fn ShownStep.follows_from(self, form: [Char]) -> Bool {
  end = @at + chars_of(@from).size
  0 <= @at
    and end <= form.size
    and form[@at..end] == chars_of(@from)
    and chars_of(@result) == form[..@at] + chars_of(@to) + form[end..]
}

// The choice has this derivation's spelling, steps and cost, and marks just its uncovered letters.
pub spec fn Choice.shows(self, derivation: Derivation) -> Bool {
  letters = derivation.letters
  chars_of(@spelling) == letters
    and are_steps_of(@steps, derivation)
    and @cost == derivation.steps.sum(step => step.cost)
    and @uncovered.map(mark => mark.at) == derivation.uncovered_positions()
    and (every mark in @uncovered {
      letters.get(mark.at) is some(letter) and chars_of(mark.letter) == [letter]
    })
    and is_marking_of(@marked, derivation)
}

// It's the derivation's spelling, with brackets around just its uncovered letters.
pub spec fn is_marking_of(text: Str, derivation: Derivation) -> Bool {
  chars_of(text) == bracketed(derivation, derivation.letters.size)
}

spec fn are_steps_of(shown: [ShownStep], derivation: Derivation) -> Bool {
  shown.size == derivation.steps.size and every index, step in derivation.steps {
    it = shown[index]
    (it.kind, it.rule, it.at, it.cost) == (step.kind, step.rule, step.at, step.cost)
      and chars_of(it.from) == step.from
      and chars_of(it.to) == step.to
      and letters_after(derivation.word, derivation.steps[..index + 1]) == some(chars_of(it.result))
  }
}

// The first `count` letters, with brackets around each that's uncovered.
spec fn bracketed(derivation: Derivation, count: Int) -> [Char] {
  decreases count

  if not (0 < count <= derivation.letters.size) { return [] }
  letter = derivation.letters[count - 1]
  bracketed(derivation, count - 1)
    + if derivation.is_uncovered(count - 1) { ['[', letter, ']'] } else { [letter] }
}

pub fn Answer.new(revision: Int, spellings: Spellings) -> Answer {
  claim result.cut_short == spellings.is_cut_short
  claim result.candidates.size == spellings.candidates.size
  claim every at, candidate in spellings.candidates {
    result.candidates[at].shows(candidate.derivation)
      and result.candidates[at].follows_from(candidate.derivation.word)
  }

  Answer {
    revision,
    candidates: spellings.candidates.map(candidate => choice(candidate)),
    cut_short: spellings.is_cut_short,
  }
}

pub fn TitleAnswer.new(revision: Int, take parts: List<ShownPart>) -> TitleAnswer {
  line = parts.map(part => part.in_line()).join("")
  cut_short = parts.any(part => part.cut_short == some(true))
  TitleAnswer { revision, line, parts, cut_short }
}

fn ShownPart.in_line(self) -> Text {
  candidates = @candidates else return @text
  candidates.first()?.marked else "[{@text}]"
}

fn choice(candidate: Candidate) -> Choice {
  claim result.shows(candidate.derivation)
  claim result.follows_from(candidate.derivation.word)

  letters = candidate.derivation.letters
  Choice {
    spelling: candidate.spelling,
    marked: marked_spelling(candidate),
    uncovered: candidate.uncovered.map(at => Mark { at, letter: text_of([letters[at]]) }),
    basis: basis(candidate),
    cost: candidate.cost,
    steps: shown_steps(candidate.derivation),
  }
}

pub fn marked_spelling(candidate: Candidate) -> Text {
  claim is_marking_of(result, candidate.derivation)

  var marked = List<Char>()
  for at, letter in candidate.derivation.letters {
    invariant marked == bracketed(candidate.derivation, at)

    if candidate.uncovered.has(at) {
      marked.extend(['[', letter, ']'])
    } else {
      marked.push(letter)
    }
  }

  text_of(marked)
}

fn basis(candidate: Candidate) -> Basis {
  if candidate.excepted == 0 { return :rules }
  if candidate.excepted == candidate.derivation.word.size { :exception } else { :stem_exception }
}

pub fn shown_steps(derivation: Derivation) -> List<ShownStep> {
  claim are_steps_of(result, derivation)

  forms = derivation.forms()
  List.filled_by(derivation.steps.size, index => {
    step = derivation.steps[index]
    ShownStep {
      kind: step.kind,
      rule: step.rule,
      at: step.at,
      from: text_of(step.from),
      to: text_of(step.to),
      cost: step.cost,
      result: forms[index + 1],
    }
  })
}

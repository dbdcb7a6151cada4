// One reading of a word, with the steps that led to it. Its letters can only be changed by a step,
// so what's shown can't differ from what was done.
import json { Json }
import ./letters { chars_of, is_spelling_letter, text_of }

// What a scholar charges for an alternative. A cheaper reading is ranked higher.
pub type Cost = Int where 0 <= it <= 1_000

pub type Kind = exception | rewrite | suffix | harmony
pub Kind is Json

// `rule` replaced the letters `from`, which began at position `at`, with `to`.
pub data Step { kind: Kind, rule: Text, at: Size, from: List<Char>, to: List<Char>, cost: Cost }

// `writers` has the kind of step that wrote each letter, or none if it's still as it was submitted.
pub type Derivation {
  pub readonly word: List<Char>,
  pub readonly steps: List<Step>,
  pub readonly letters: List<Char>,
  pub readonly writers: List<Kind?>,
}
  claim @writers.size == @letters.size
  claim letters_after(@word, @steps) == some(@letters[..])
  claim @writers == writers_after(@word, @steps)

// What a reader gets by following the steps by hand, or none if one doesn't find its letters.
pub spec fn letters_after(word: [Char], steps: [Step]) -> [Char]? {
  step = steps.last() else return word
  form = try letters_after(word, steps[..steps.size - 1])
  end = step.at + step.from.size
  if end > form.size or form[step.at..end] != step.from { return none }
  form[..step.at] + step.to + form[end..]
}

spec fn writers_after(word: [Char], steps: [Step]) -> [Kind?] {
  step = steps.last() else return word.map(_ => none)
  writers = writers_after(word, steps[..steps.size - 1])
  end = step.at + step.from.size
  if end > writers.size { return writers }
  writers[..step.at] + step.to.map(_ => some(step.kind)) + writers[end..]
}

pub fn Derivation.new(word: [Char]) -> Derivation {
  Derivation { word, steps: [], letters: word, writers: word.map(_ => none) }
}

// Replaces the letters at `start..end`.
pub fn Derivation.replace(
  edit self,
  start: Int,
  end: Int,
  to: [Char],
  kind: Kind,
  rule: Str,
  cost: Cost,
) {
  require 0 <= start <= end <= @letters.size

  @steps.push(Step { kind, rule, at: start, from: @letters[start..end], to, cost })
  @letters.replace_range(start, end, to)
  @writers.replace_range(start, end, to.map(_ => some(kind)))
}

pub fn Derivation.spelling(self) -> Text {
  claim chars_of(result) == @letters

  text_of(@letters)
}

pub fn Derivation.cost(self) -> Int { @steps.sum(step => step.cost) }

// No rule covers a letter that no step wrote, even if it looks Cyrillic, or one that a step left
// unfinished.
pub spec fn Derivation.is_uncovered(self, at: Int) -> Bool {
  0 <= at < @letters.size and (@writers[at] is none or not is_spelling_letter(@letters[at]))
}

pub spec fn Derivation.uncovered_positions(self) -> [Int] {
  range_list(0, @letters.size).filter(at => @is_uncovered(at))
}

// The positions of the letters that no rule covers.
pub fn Derivation.uncovered(self) -> List<Int> {
  claim every at: Int { result.has(at) == @is_uncovered(at) }
  claim result == @uncovered_positions()

  var positions = List<Int>()
  for at, letter in @letters {
    if @writers[at] is none or not is_spelling_letter(letter) { positions.push(at) }
  }

  positions
}

// The word as it stood before the first step, and after each one.
pub fn Derivation.forms(self) -> List<Text> {
  claim result.size == @steps.size + 1
  claim every count in 0..result.size {
    letters_after(@word, @steps[..count]) == some(chars_of(result[count]))
  }

  var form = copy @word, forms: List<Text> = [text_of(@word)]
  for done, step in @steps {
    invariant letters_after(@word, @steps[..done]) == some(form[..])

    proof steps_fit(@word, @steps, done + 1)
    form.replace_range(step.at, step.at + step.from.size, step.to)
    forms.push(text_of(form))
  }

  forms
}

// If all of the steps can be followed, so can the first few.
proof fn steps_fit(word: [Char], steps: [Step], count: Int) {
  require 0 <= count <= steps.size, letters_after(word, steps) is not none
  claim letters_after(word, steps[..count]) is not none

  if count < steps.size { steps_fit(word, steps[..steps.size - 1], count) }
}

// Works out one reading of a word. Wherever a rule has alternatives, it's told which to take.
import ./derivation { Derivation, Kind }
import ./grammar { Grammar, Output, Rewrite, VowelRule }
import ./letters { next_joint }

// A few rules that each double a letter would fill any memory, so a reading is given up when it
// would pass one of these.
pub const max_letters = 256
pub const max_steps = 256

// An approved spelling for the first `covers` letters of the word, in place of the rewrite rules.
pub data Exception { id: Text, covers: Size, letters: List<Char> }

// A place where a rule had alternatives, with the cost of each output.
pub data Fork { costs: List<Int> }

// The derivation is none if it was given up.
pub data Attempt { derivation: Derivation?, forks: List<Fork> }

// `waiting` counts the letters at the end of the word, of the suffixes that haven't been reached.
type Reader { derivation: Derivation, waiting: Int, picks: [Int], forks: List<Fork> = [] }
type TooLong {}

// `picks` says which output to take at each of the first forks. Later ones take the usual output.
pub fn attempt(grammar: Grammar, word: [Char], exception: Exception?, picks: [Int]) -> Attempt {
  waiting = word.size - (exception?.covers else next_joint(word, 0))
  var reader = Reader { derivation: Derivation(word), waiting, picks }
  reader.run(grammar, exception) catch _ {
    return Attempt { derivation: none, forks: reader.forks }
  }

  Attempt { derivation: reader.derivation, forks: reader.forks }
}

fn Reader.run(edit self, grammar: Grammar, exception: Exception?) {
  if exception is some(stem) {
    _ = @write(0, stem.covers, [Output { letters: stem.letters, cost: 0 }], :exception, stem.id)
  } else {
    for rule in grammar.rewrites { @rewrite(rule) }
  }

  while @waiting > 0 { @attach_suffix(grammar) }
  for rule in grammar.harmonies { @harmonize(rule) }
}

// The stem, with the suffixes that have been reached.
fn Reader.stem(self) -> [Char] { @derivation.letters[..@derivation.letters.size - @waiting] }

// Goes from left to right, and doesn't rewrite what this rule has just written.
fn Reader.rewrite(edit self, rule: Rewrite) {
  var at = 0
  while at < @stem().size {
    if applies_at(rule, @stem(), at) {
      at = @write(at, at + rule.from.slots.size, rule.outputs, :rewrite, rule.name)
    } else {
      at += 1
    }
  }
}

fn applies_at(rule: Rewrite, stem: [Char], at: Int) -> Bool {
  rule.from.begins(stem[at..])
    and rule.left.ends(stem[..at])
    and rule.right.begins(stem[at + rule.from.slots.size..])
}

// A suffix that no entry fits is left as it is, and so is marked as uncovered.
fn Reader.attach_suffix(edit self, grammar: Grammar) {
  start = @stem().size
  end = next_joint(@derivation.letters, start + 1)
  form = @derivation.letters[start..end]
  found = grammar.endings.first_where(ending => {
    ending.forms.any(it => it == form) and ending.left.ends(@stem())
  })

  @waiting -= end - start
  if found is some(ending) { _ = @write(start, end, ending.outputs, :suffix, ending.name) }
}

// Goes from left to right, so a vowel that has been changed governs the next.
fn Reader.harmonize(edit self, rule: VowelRule) {
  var at = 0
  while at < @derivation.letters.size {
    if @agreeing_vowel(rule, at) is some(letters) and letters != @derivation.letters[at..at + 1] {
      at = @write(at, at + 1, [Output { letters, cost: 0 }], :harmony, rule.name)
    } else {
      at += 1
    }
  }
}

// What the rule wants at this position, if anything. It leaves alone a letter that no rule wrote,
// which has to stay marked, and one that an exception wrote.
fn Reader.agreeing_vowel(self, rule: VowelRule, at: Int) -> List<Char>? {
  if not rule.vowels.has(@derivation.letters[at]) { return none }
  if @derivation.writers[at] is none | some(:exception) { return none }
  for letter in reverse @derivation.letters[..at] {
    if rule.after.get(letter) is some(vowel) { return vowel }
  }

  rule.otherwise
}

// Replaces `start..end` with one of the outputs, and returns where that ends.
fn Reader.write(edit self, start: Int, end: Int, outputs: [Output], kind: Kind, rule: Str) -> Int {
  output = outputs[@pick(outputs)]
  size = @derivation.letters.size - (end - start) + output.letters.size
  if size > max_letters or @derivation.steps.size == max_steps { fail TooLong {} }

  @derivation.replace(start, end, output.letters, kind, rule, output.cost)
  start + output.letters.size
}

fn Reader.pick(edit self, outputs: [Output]) -> Int {
  if outputs.size == 1 { return 0 }
  fork = @forks.size
  @forks.push(Fork { costs: outputs.map(output => output.cost) })
  if fork < @picks.size { @picks[fork] } else { 0 }
}

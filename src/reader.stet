// Works out one reading of a word. Wherever a rule has alternatives, it's told which to take.
import ./allowed { Reading }
import ./derivation { Derivation, Kind }
import ./grammar { Ending, Grammar, Output, Rewrite, VowelRule }
import ./letters { next_joint }
import ./signature { signature_of }

// A few rules that each double a letter would fill any memory, so a reading is given up when it
// would pass one of these.
pub const max_letters = 256
pub const max_steps = 256

// An approved spelling for the first `covers` letters of the word, in place of the rewrite rules.
pub data Exception { id: Text, covers: Size, letters: List<Char> }

// A place where a rule had alternatives, with the cost of each output.
pub data Fork { costs: List<Int> }

// The derivation is none if it was given up.
pub data Attempt { derivation: Derivation?, forks: List<Fork> }

// `waiting` counts the letters at the end of the word, of the suffixes that haven't been reached.
type Reader { derivation: Derivation, waiting: Int, picks: [Int], forks: List<Fork> = [] }
type TooLong {}

// The reader's state, in the terms of allowed.stet.
spec fn Reader.reading(self) -> Reading {
  Reading {
    letters: @derivation.letters,
    writers: @derivation.writers,
    waiting: @waiting,
    forks: sizes_of(@forks),
  }
}

pub spec fn sizes_of(forks: [Fork]) -> [Int] { forks.map(fork => fork.costs.size) }

// The exception covers the whole word, and fits in a reading.
spec fn is_whole(exception: Exception?, word: [Char]) -> Bool {
  exception is some(it) and it.covers == word.size and it.letters.size <= max_letters
}

spec fn Reader.is_excepted(self) -> Bool { @reading().is_only(@derivation.letters) }

spec fn Reader.has_picked_well(self) -> Bool { @reading().is_picked_by(@picks) }

// What every stage keeps: the word, the picks, and that each pick so far named an output.
spec fn Reader.continues(self, earlier: Reader) -> Bool {
  @picks == earlier.picks
    and @derivation.word == earlier.derivation.word
    and (@has_picked_well() or not earlier.has_picked_well())
}

// `picks` says which output to take at each of the first forks. Later ones take the usual output.
pub fn attempt(grammar: Grammar, word: [Char], exception: Exception?, picks: [Int]) -> Attempt {
  // Unless it's given up, this is the reading that the rules allow, and no fork goes unreported.
  claim if result.derivation is some(found) {
    wanted = allowed.reading(grammar, word, exception, picks)
    wanted.is_picked_by(picks)
      and found.word == word
      and found.letters == wanted.letters
      and found.writers == wanted.writers
      and sizes_of(result.forks) == wanted.forks
  }

  // An exception for the whole word is never given up, unless it's too long itself.
  claim if is_whole(exception, word) { result.derivation is not none }

  waiting = word.size - (exception?.covers else next_joint(word, 0))
  var reader = Reader { derivation: Derivation(word), waiting, picks }
  reader.run(grammar, exception) catch _ {
    return Attempt { derivation: none, forks: reader.forks }
  }

  Attempt { derivation: reader.derivation, forks: reader.forks }
}

fn Reader.run(edit self, grammar: Grammar, exception: Exception?) {
  proved require @reading() == allowed.submitted(
    @derivation.word,
    exception?.covers else allowed.joint_from(@derivation.word, 0),
  )
  claim @continues(old self)
  claim if succeeds {
    @reading() == allowed.reading(grammar, @derivation.word, exception, @picks)
  }

  claim if is_whole(exception, @derivation.word) and (old @derivation.steps).is_empty() { succeeds }

  if exception is some(stem) {
    _ = @write(0, stem.covers, [Output { letters: stem.letters, cost: 0 }], :exception, stem.id)
  } else {
    var present = signature_of(@stem())
    for done, rule in grammar.rewrites {
      invariant signature.covers(present, @reading().stem())
      invariant @reading()
        == allowed.all_rewritten((old self).reading(), grammar.rewrites[..done], @picks)

      if rule.may_apply(present) {
        @rewrite(rule)
        present = signature_of(@stem())
      } else {
        proof allowed.idle_rule_changes_nothing(@reading(), rule, 0, @picks)
      }
    }
  }

  spec suffixed = allowed.suffixed(
    allowed.stemmed(grammar, @derivation.word, exception, @picks),
    grammar.endings,
    @picks,
  )
  while @waiting > 0 {
    invariant if is_whole(exception, @derivation.word) { @waiting == 0 and @is_excepted() }
    invariant allowed.suffixed(@reading(), grammar.endings, @picks) == suffixed

    @attach_suffix(grammar)
  }

  for done, rule in grammar.harmonies {
    invariant if is_whole(exception, @derivation.word) { @is_excepted() }
    invariant @reading() == allowed.all_harmonized(suffixed, grammar.harmonies[..done])

    @harmonize(rule)
  }
}

// The stem, with the suffixes that have been reached.
fn Reader.stem(self) -> [Char] { @derivation.letters[..@derivation.letters.size - @waiting] }

// Goes from left to right, and doesn't rewrite what this rule has just written.
fn Reader.rewrite(edit self, rule: Rewrite) {
  spec wanted = allowed.rewritten((old self).reading(), rule, 0, old @picks)
  claim @continues(old self)
  claim if succeeds { @reading() == wanted }

  var at = 0
  while at < @stem().size {
    invariant allowed.rewritten(@reading(), rule, at, @picks) == wanted

    if applies_at(rule, @stem(), at) {
      at = @write(at, at + rule.from.slots.size, rule.outputs, :rewrite, rule.name)
    } else {
      at += 1
    }
  }
}

fn applies_at(rule: Rewrite, stem: [Char], at: Int) -> Bool {
  claim result == allowed.applies(rule, stem, at)

  rule.from.begins(stem[at..])
    and rule.left.ends(stem[..at])
    and rule.right.begins(stem[at + rule.from.slots.size..])
}

// A suffix that no entry fits is left as it is, and so is marked as uncovered.
fn Reader.attach_suffix(edit self, grammar: Grammar) {
  proved require @waiting > 0
  claim @continues(old self) and old @waiting <= old @derivation.letters.size
  claim if succeeds {
    @reading() == allowed.with_suffix((old self).reading(), grammar.endings, @picks)
  }

  start = @stem().size
  end = next_joint(@derivation.letters, start + 1)
  form = @derivation.letters[start..end]
  found = grammar.endings.first_where(ending => fits(ending, @stem(), form))

  @waiting -= end - start
  if found is some(ending) { _ = @write(start, end, ending.outputs, :suffix, ending.name) }
}

fn fits(ending: Ending, stem: [Char], suffix: [Char]) -> Bool {
  claim result == allowed.fits(ending, stem, suffix)

  ending.forms.any(it => it == suffix) and ending.left.ends(stem)
}

// Goes from left to right, so a vowel that has been changed governs the next.
fn Reader.harmonize(edit self, rule: VowelRule) {
  spec wanted = allowed.harmonized((old self).reading(), rule, 0)
  claim @continues(old self)
  claim if succeeds { @reading() == wanted }
  claim if (old self).is_excepted() { succeeds and @is_excepted() }

  var at = 0
  while at < @derivation.letters.size {
    invariant if (old self).is_excepted() { @is_excepted() }
    invariant at >= 0 and @continues(old self)
    invariant allowed.harmonized(@reading(), rule, at) == wanted

    if @agreeing_vowel(rule, at) is some(letters) and letters != @derivation.letters[at..at + 1] {
      at = @write(at, at + 1, [Output { letters, cost: 0 }], :harmony, rule.name)
    } else {
      at += 1
    }
  }
}

// What the rule wants at this position, if anything. It leaves alone a letter that no rule wrote,
// which has to stay marked, and one that an exception wrote.
fn Reader.agreeing_vowel(self, rule: VowelRule, at: Int) -> List<Char>? {
  claim result == allowed.agreeing(@reading(), rule, at)

  if not rule.vowels.has(@derivation.letters[at]) { return none }
  if @derivation.writers[at] is none | some(:exception) { return none }
  for letter in reverse @derivation.letters[..at] {
    if rule.after.get(letter) is some(vowel) { return vowel }
  }

  rule.otherwise
}

// Replaces `start..end` with one of the outputs, and returns where that ends.
fn Reader.write(edit self, start: Int, end: Int, outputs: [Output], kind: Kind, rule: Str) -> Int {
  claim @continues(old self)
  claim if succeeds {
    @reading() == (old self).reading().written(start, end, outputs, kind, @picks)
      and result == start + (old self).reading().output(outputs, @picks).size
  }

  output = outputs[@pick(outputs)]
  size = @derivation.letters.size - (end - start) + output.letters.size
  if size > max_letters or @derivation.steps.size == max_steps { fail TooLong {} }

  @derivation.replace(start, end, output.letters, kind, rule, output.cost)
  start + output.letters.size
}

fn Reader.pick(edit self, outputs: [Output]) -> Int {
  if outputs.size == 1 { return 0 }
  fork = @forks.size
  @forks.push(Fork { costs: outputs.map(output => output.cost) })
  if fork < @picks.size { @picks[fork] } else { 0 }
}

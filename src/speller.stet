// Spells words by the rules and exceptions that are in force in a State.
import ./entry { Entries }
import ./grammar { Grammar }
import ./letters { chars_of, hyphenated, letters_of, normalized_word }
import ./reader { Exception }
import ./spelling { Spellings }
import ./state { State }
import ./title { Part }

pub type Speller { grammar: Grammar, exceptions: Entries }

pub fn Speller.new(state: State) -> Speller {
  book = state.rulebook()
  Speller {
    grammar: grammar.compile(book) catch _ { panic("a rulebook is checked before it's saved") },
    exceptions: copy state.exceptions,
  }
}

pub fn Speller.spell(self, text: Str) -> Spellings {
  spec word = letters_of(hyphenated(text))

  // If the word has an approved exception, however either was typed, the answer begins with one.
  claim if word.size > 0 {
    result.begins_with_one_of(entry.approved_for(@exceptions, normalized_word(text)))
  }

  // Whatever is given up, nothing takes the place of the longest exception for the word or its
  // stem.
  claim every exception: Exception? {
    if @is_longest(word, exception) and result.candidates.first() is some(best) {
      best.excepted == (exception?.covers else 0)
    }
  }

  // There is such a first reading, unless a usual one is given up.
  claim not result.candidates.is_empty() or any exception: Exception? {
    @is_longest(word, exception)
      and reader.attempt(@grammar, word, exception, []).derivation is none
  }

  // All the way down the list, the general rules never come before an exception.
  claim spelling.has_exceptions_first(result.candidates)

  // Every reading is listed, by the general rules and by each exception, or the list is cut short.
  claim result.is_cut_short or every exception: Exception? {
    if @may_start(word, exception) { result.has_every_reading(@grammar, word, exception) }
  }

  // Nothing else is listed, so no exception is used before its approval or after its withdrawal.
  claim every it in result.candidates {
    any exception: Exception? {
      @may_start(word, exception) and it.is_reading(@grammar, word, exception)
    }
  }

  spelling.spell(@grammar, hyphenated(text), stem => entry.approved_for(@exceptions, stem))
}

// A word gets the same candidates, with the same steps, whichever separators it was typed with.
pub proof fn separators_are_alike(rules: Speller, a: Str, b: Str) {
  require letters.differ_only_in_separators(a, b)
  claim if rules.spell(a) returns one and rules.spell(b) returns other { one == other }

  // `spell` only reads the hyphenated word, which has the same characters for both.
  if hyphenated(a) returns x and hyphenated(b) returns y { letters.same_chars(x, y) }
}

pub fn Speller.parts_of(self, text: Str) -> List<Part> {
  claim title.joined(result) == chars_of(text) and title.alternates(result)

  // Only an approved exception joins words.
  claim every part in result {
    part.is_sound(word => not entry.approved_for(@exceptions, word).is_empty())
  }

  title.parts_of(text, word => not entry.approved_for(@exceptions, word).is_empty())
}

spec fn Speller.may_start(self, word: [Char], exception: Exception?) -> Bool {
  spelling.may_start(word, exception, stem => entry.approved_for(@exceptions, stem))
}

spec fn Speller.is_longest(self, word: [Char], exception: Exception?) -> Bool {
  spelling.is_longest(word, exception, stem => entry.approved_for(@exceptions, stem))
}

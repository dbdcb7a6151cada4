// Helpers that the tests of several modules share.
import json
import random
import ./grammar { Grammar }
import ./rulebook { Rulebook }
import ./spelling { ApprovedException, Spellings }
import ./state { Stamp }

pub const long_ago = Stamp { by: "ann", at: Moment.epoch() }

// One of the texts between the bars.
pub fn draw(edit rng: random.Rng, texts: Str) -> Text {
  choices = texts.split('|').list()
  choices[rng.below(choices.size)]
}

pub fn grammar_of(book: Str) -> Grammar { grammar.compile(json.decode_strict<Rulebook>(book)) }

// Each exception is a word and its spelling, and has the id "exception".
pub fn spelled(book: Str, word: Str, exceptions: [(Str, Str)] = []) -> Spellings {
  spelling.spell(grammar_of(book), word, stem => {
    exceptions
      .filter(it => it.0 == stem)
      .map(it => ApprovedException { id: "exception", spelling: it.1 })
  })
}

const sample_bytes: [u8] = embed "../samples/rulebook.json"

pub fn sample_rulebook() -> Str { sample_bytes.utf8() else panic("the sample isn't UTF-8") }

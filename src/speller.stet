// Spells words by the rules and exceptions that are in force in a State.
import ./entry { Entries }
import ./grammar { Grammar }
import ./letters { letters_of, normalized }
import ./reader
import ./spelling { Spellings }
import ./state { State }

pub type Speller { grammar: Grammar, exceptions: Entries }

pub fn Speller.new(state: State) -> Speller {
  book = state.rulebook()
  Speller {
    grammar: grammar.compile(book) catch _ { panic("a rulebook is checked before it's saved") },
    exceptions: copy state.exceptions,
  }
}

pub fn Speller.spell(self, text: Str) -> Spellings {
  // If the word has an approved exception, however either was typed, the answer begins with it.
  claim if letters_of(text).size > 0
      and entry.approved_for(@exceptions, normalized(text)) is some((_, spelled))
      and letters_of(spelled).size <= reader.max_letters {
    result.begins_with_exception(letters_of(spelled))
  }

  claim result.is_cut_short or result.has_every_reading(@grammar, letters_of(text), none)
  claim every it in result.candidates { it.derivation.word == letters_of(text) }

  spelling.spell(@grammar, text, word => entry.approved_for(@exceptions, word))
}

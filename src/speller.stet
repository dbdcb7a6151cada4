// Spells words by the rules that are in force in a State.
import ./grammar { Grammar }
import ./spelling { Spellings }
import ./state { State }

pub type Speller { grammar: Grammar }

pub fn Speller.new(state: State) -> Speller {
  book = state.rulebook()
  Speller {
    grammar: grammar.compile(book) catch _ { panic("a rulebook is checked before it's saved") },
  }
}

pub fn Speller.spell(self, text: Str) -> Spellings { spelling.spell(@grammar, text, _ => none) }

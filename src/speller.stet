// Spells words by the rules and exceptions that are in force in a State.
import ./entry { Entries }
import ./grammar { Grammar }
import ./spelling { Spellings }
import ./state { State }

pub type Speller { grammar: Grammar, exceptions: Entries }

pub fn Speller.new(state: State) -> Speller {
  book = state.rulebook()
  Speller {
    grammar: grammar.compile(book) catch _ { panic("a rulebook is checked before it's saved") },
    exceptions: copy state.exceptions,
  }
}

pub fn Speller.spell(self, text: Str) -> Spellings {
  spelling.spell(@grammar, text, word => {
    id = try entry.approved_for(@exceptions, word).first()
    (id, (@exceptions.get(id) else panic("an index only has stored rows")).spelling)
  })
}

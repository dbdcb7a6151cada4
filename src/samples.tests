// Helpers that the tests of several modules share.
import json
import ./grammar { Grammar }
import ./rulebook { Rulebook }

pub fn grammar_of(book: Str) -> Grammar { grammar.compile(json.decode_strict<Rulebook>(book)) }

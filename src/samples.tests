// Helpers that the tests of several modules share.
import json
import ./grammar { Grammar }
import ./rulebook { Rulebook }

pub fn grammar_of(book: Str) -> Grammar { grammar.compile(json.decode_strict<Rulebook>(book)) }

const sample_bytes: [u8] = embed "../samples/rulebook.json"

pub fn sample_rulebook() -> Str { sample_bytes.utf8() else panic("the sample isn't UTF-8") }

// Puts a submission that names a document into the public search.
import ./answering { AnyAnswer, CandidateCount }
import ./lexicon { Lexicon, RankedWord, ranks_of, Terms }
import ./speller { Speller }
import ./state { Sent, State }

// A submission's terms as one revision spells them. They're worked out before the write, which only
// has time to spell a few words.
pub type Prepared { revision: Int, terms: Terms<RankedWord> }

// It gives the cataloger's answer too, so that no word is spelled twice.
pub fn prepare(state: State, sent: Sent, limit: CandidateCount) -> (AnyAnswer, Prepared) {
  (rules, revision) = (Speller(state), state.revision())
  var (answer, known) = answering.answer_with_ranks(rules, revision, sent, limit)
  terms = lexicon.terms_of(rules, sent).map(text => RankedWord {
    text,
    ranks: known.get_or_insert_by(text, () => ranks_of(rules.spell(text))),
  })

  (answer, Prepared { revision, terms })
}

pub fn link(edit state: State, id: Str, document: Str, prepared: Prepared) {
  state.documents.put(id, document)
  var next = copy Lexicon.in_force(state).value
  if prepared.revision == state.revision() {
    next.add_ranked(id, prepared.terms)
  } else {
    // An edit that was cut off during its write has been saved since, so it's spelled again.
    next.catch_up(state)
  }

  state.set_lexicon(next)
}

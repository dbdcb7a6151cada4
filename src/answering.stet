// Works out the answer to a word or a title.
import json { RawJson }
import ./answer { Answer, ShownPart, TitleAnswer }
import ./letters { chars_of, hyphenated, letters_of }
import ./lexicon { Ranks, ranks_of }
import ./speller { Speller }
import ./spelling { max_readings }
import ./state { Sent, State }
import ./title { Part, single_spaced }

pub type CandidateCount = Int where 1 <= it <= max_readings

pub type AnyAnswer = word(Answer) | title(TitleAnswer)

pub fn AnyAnswer.revision(self) -> Int {
  match self {
    :word(answer) => answer.revision
    :title(answer) => answer.revision
  }
}

pub fn AnyAnswer.shown(self) -> RawJson {
  match self {
    :word(answer) => json.encode_raw(answer)
    :title(answer) => json.encode_raw(answer)
  }
}

pub fn answer_to(state: State, sent: Sent, limit: CandidateCount) -> AnyAnswer {
  (answer, _) = answer_with_ranks(Speller(state), state.revision(), sent, limit)
  answer
}

pub fn answer_with_ranks(
  rules: Speller,
  revision: Int,
  sent: Sent,
  limit: CandidateCount,
) -> (AnyAnswer, Known) {
  match sent {
    :word(text) => {
      Spelled { answer, ranks } = spell(rules, revision, text, limit)
      (:word(answer), Map.of_pairs([(text, ranks)]))
    }
    :title(text) => {
      SpelledTitle { answer, known } = spell_title(rules, revision, text, limit)
      (:title(answer), known)
    }
  }
}

// The ranks are for the search, so they're of every candidate, however many are wanted.
data Spelled { answer: Answer, ranks: Ranks }

fn spell(rules: Speller, revision: Int, text: Str, limit: CandidateCount) -> Spelled {
  spec all = rules.spell(text)

  // Whatever is sent can be followed from the word that was asked about.
  claim every choice in result.answer.candidates {
    choice.follows_from(letters_of(hyphenated(text)))
  }

  // It's the best of the speller's candidates, in order, and it's all of them unless it says so.
  claim result.answer.candidates.size == min(limit, all.candidates.size)
  claim every at, choice in result.answer.candidates { choice.shows(all.candidates[at].derivation) }
  claim result.answer.cut_short == (all.is_cut_short or limit < all.candidates.size)

  claim result.ranks == ranks_of(all)

  spellings = rules.spell(text)
  Spelled { answer: Answer(revision, spellings.limited_to(limit)), ranks: ranks_of(spellings) }
}

// A word has just what it would be given alone, and a number or a gap has nothing.
spec fn is_spelled_alone(
  shown: ShownPart,
  part: Part,
  rules: Speller,
  revision: Int,
  limit: CandidateCount,
) -> Bool {
  shown.kind == part.kind
    and shown.text == part.text
    and if part.kind is :word {
      alone = spell(rules, revision, single_spaced(part.text), limit).answer
      shown.candidates == some(alone.candidates) and shown.cut_short == some(alone.cut_short)
    } else {
      shown.candidates is none and shown.cut_short is none
    }
}

// The ranks of each word that has been spelled, so that the search needn't spell it again.
pub type Known = Map<Text, Ranks>

data SpelledTitle { answer: TitleAnswer, known: Known }

fn spell_title(rules: Speller, revision: Int, text: Str, limit: CandidateCount) -> SpelledTitle {
  spec written = rules.parts_of(text)

  // The parts that are shown are the title's own, and together they're just what was sent.
  claim result.answer.parts.flat_map(part => chars_of(part.text)) == chars_of(text)
  claim result.answer.parts.size == written.size and every at, part in written {
    is_spelled_alone(result.answer.parts[at], part, rules, revision, limit)
  }

  claim result.answer.cut_short == any part in result.answer.parts { part.cut_short == some(true) }

  var parts = List<ShownPart>(), known = Known()
  for part in rules.parts_of(text) {
    var shown = ShownPart { kind: part.kind, text: part.text }
    if part.kind is :word {
      word = single_spaced(part.text)
      Spelled { answer, ranks } = spell(rules, revision, word, limit)
      known[word] = ranks
      shown.cut_short = answer.cut_short
      shown.candidates = answer.candidates
    }

    parts.push(shown)
  }

  SpelledTitle { answer: TitleAnswer(revision, parts), known }
}

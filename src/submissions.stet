// The words and titles that catalogers submit, and the answers that they get.
import error
import format { Flat }
import json { Json, RawJson }
import server/http { Created, Reply, Request, Response }
import server/verbs { Verbs }
import ./access { Cataloger }
import ./answer { Answer, ShownPart, TitleAnswer }
import ./letters { chars_of, hyphenated, letters_of, Word }
import ./lexicon { Lexicon, Ranks, ranks_of, Terms }
import ./paging { Page, Wanted }
import ./preview { NoPreview }
import ./rebuild
import ./speller { Speller }
import ./spelling { max_readings }
import ./state { database, Sent, stamp, Stamp, State, Submission }
import ./strict { NoBody, NoOptions, Only }
import ./title { Part, single_spaced, Title }

// A title's answer has every step of up to 50 words, which can come to tens of megabytes.
const answering = http.Options { memory: 1 << 30, cpu: 2s }

pub fn add_routes(edit router: http.Router<Text>) {
  router.read("GET /submissions", list)
  router.write("DELETE /submissions/:id/document", unlink)
  router.with(answering, group => {
    group.read("GET /spellings", try_spelling)
    group.write("POST /submissions", submit)
    group.read("GET /submissions/:id", show)
    group.write("POST /submissions/:id/respell", respell)
  })
}

type CandidateCount = Int where 1 <= it <= max_readings
data HowMany is http.Query { limit: CandidateCount = 10 }

// The ranks are for the search, so they're of every candidate, however many are wanted.
data Spelled { answer: Answer, ranks: Ranks }

fn spell(rules: Speller, revision: Int, text: Str, wanted: HowMany) -> Spelled {
  spec all = rules.spell(text)

  // Whatever is sent can be followed from the word that was asked about.
  claim every choice in result.answer.candidates {
    choice.follows_from(letters_of(hyphenated(text)))
  }

  // It's the best of the speller's candidates, in order, and it's all of them unless it says so.
  claim result.answer.candidates.size == min(wanted.limit, all.candidates.size)
  claim every at, choice in result.answer.candidates { choice.shows(all.candidates[at].derivation) }
  claim result.answer.cut_short == (all.is_cut_short or wanted.limit < all.candidates.size)

  claim result.ranks == ranks_of(all)

  spellings = rules.spell(text)
  Spelled {
    answer: Answer(revision, spellings.limited_to(wanted.limit)),
    ranks: ranks_of(spellings),
  }
}

// A word has just what it would be given alone, and a number or a gap has nothing.
spec fn is_spelled_alone(
  shown: ShownPart,
  part: Part,
  rules: Speller,
  revision: Int,
  wanted: HowMany,
) -> Bool {
  shown.kind == part.kind
    and shown.text == part.text
    and if part.kind is :word {
      alone = spell(rules, revision, single_spaced(part.text), wanted).answer
      shown.candidates == some(alone.candidates) and shown.cut_short == some(alone.cut_short)
    } else {
      shown.candidates is none and shown.cut_short is none
    }
}

// The ranks of each word that has been spelled, so that the search needn't spell it again.
type Known = Map<Text, Ranks>

fn spell_title(rules: Speller, revision: Int, text: Str, wanted: HowMany) -> (TitleAnswer, Known) {
  spec written = rules.parts_of(text)

  // The parts that are shown are the title's own, and together they're just what was sent.
  claim result.0.parts.flat_map(part => chars_of(part.text)) == chars_of(text)
  claim result.0.parts.size == written.size and every at, part in written {
    is_spelled_alone(result.0.parts[at], part, rules, revision, wanted)
  }

  claim result.0.cut_short == any part in result.0.parts { part.cut_short == some(true) }

  var parts = List<ShownPart>(), known = Known()
  for part in rules.parts_of(text) {
    var shown = ShownPart { kind: part.kind, text: part.text }
    if part.kind is :word {
      word = single_spaced(part.text)
      Spelled { answer, ranks } = spell(rules, revision, word, wanted)
      known[word] = ranks
      shown.cut_short = answer.cut_short
      shown.candidates = answer.candidates
    }

    parts.push(shown)
  }

  (TitleAnswer(revision, parts), known)
}

type AnyAnswer = word(Answer) | title(TitleAnswer)

fn AnyAnswer.revision(self) -> Int {
  match self {
    :word(answer) => answer.revision
    :title(answer) => answer.revision
  }
}

fn AnyAnswer.shown(self) -> RawJson {
  match self {
    :word(answer) => json.encode_raw(answer)
    :title(answer) => json.encode_raw(answer)
  }
}

fn kept_answer(state: State, id: Str) -> AnyAnswer {
  if state.answers.get(id) is some(answer) { return :word(answer) }
  :title(state.title_answers.get(id) else panic("a submission is saved with its answer"))
}

fn keep_answer(edit state: State, id: Str, take new: AnyAnswer) {
  match take new {
    :word(answer) => state.answers.put(id, answer)
    :title(answer) => state.title_answers.put(id, answer)
  }
}

// In a request or a response, what was sent is in one of the fields `text` and `title`.
fn sent_as(text: Word?, title: Title?) -> Sent {
  match (text, title) {
    (some(word), none) => :word(word)
    (none, some(whole)) => :title(whole)
    else => fail error.with_field(error.bad_request("give either text or title"), "text")
  }
}

data SentFields { text: Text? = none, title: Text? = none }

fn fields_of(sent: Sent) -> Flat<SentFields> {
  match sent {
    :word(text) => Flat(SentFields { text })
    :title(title) => Flat(SentFields { title })
  }
}

// It has `terms` if it's going into the search, and then each of those is known.
data Answered { answer: AnyAnswer, known: Known, terms: Terms? = none }

fn answer_to(state: State, sent: Sent, wanted: HowMany, is_searched: Bool = false) -> Answered {
  (rules, revision) = (Speller(state), state.revision())
  var answered = match sent {
    :word(text) => {
      Spelled { answer, ranks } = spell(rules, revision, text, wanted)
      Answered { answer: :word(answer), known: Map.of_pairs([(text, ranks)]) }
    }
    :title(text) => {
      (answer, known) = spell_title(rules, revision, text, wanted)
      Answered { answer: :title(answer), known }
    }
  }

  if is_searched {
    terms = Terms(rules, sent)
    for word in terms.to_spell() {
      if not answered.known.has(word) { answered.known[word] = ranks_of(rules.spell(word)) }
    }

    answered.terms = terms
  }

  answered
}

data Asked { text: Word? = none, title: Title? = none }
Asked is http.Query { null_is_none = false }

data Tried is Json { sent: Flat<SentFields>, answer: RawJson }

// Answers without saving anything.
fn try_spelling(_: Cataloger, request: Request, asked: Asked, wanted: HowMany) -> Tried {
  sent = sent_as(asked.text, asked.title)
  database.read(request, state => Tried {
    sent: fields_of(sent),
    answer: answer_to(state, sent, wanted).answer.shown(),
  })
}

// A list leaves out the answers.
data SubmissionView is Json {
  id: Text,
  sent: Flat<SentFields>,
  document: Text?,
  submitted: Stamp,
  answer: RawJson?,
}

fn summary(state: State, id: Str) -> SubmissionView {
  submission = error.found(state.submissions.get(id))
  SubmissionView {
    id,
    sent: fields_of(submission.sent()),
    document: state.documents.get(id),
    submitted: submission.submitted,
    answer: none,
  }
}

fn view(state: State, id: Str) -> SubmissionView {
  var shown = summary(state, id)
  shown.answer = kept_answer(state, id).shown()
  shown
}

// The archive's own reference to the document that has the text, such as a shelf mark.
type Document = Text where 1 <= it.char_count() <= 500

pub data NewSubmission is Json {
  text: Word? = none,
  title: Title? = none,
  document: Document? = none,
}

fn submit(
  cataloger: Cataloger,
  request: Request,
  _: Only<HowMany>,
  _: NoPreview,
  wanted: HowMany,
  new: NewSubmission,
) -> Response {
  sent = sent_as(new.text, new.title)
  if new.document is none { return save(cataloger, request, sent, none, wanted) }
  rebuild.with_intake_open(() => save(cataloger, request, sent, new.document, wanted))
}

// It's spelled first, so that other writers don't wait for that. If the rules are edited meanwhile,
// the answer is still true of the revision that it names.
fn save(
  cataloger: Cataloger,
  request: Request,
  sent: Sent,
  document: Document?,
  wanted: HowMany,
) -> Response {
  answered = database.read(request, state => answer_to(state, sent, wanted, document is not none))
  database.write(request, cataloger.caller, (state, tx) => {
    id = tx.new_id()
    state.submissions.insert(id, Submission(sent, stamp(tx)))
    keep_answer(edit state, id, answered.answer)
    if document is some(name) { link(edit state, id, name, answered) }
    Created(view(state, id)).respond()
  })
}

// Puts it in the public search. It's spelled again if an edit has come since, as one may that was
// cut off during its write.
fn link(edit state: State, id: Str, document: Str, answered: Answered) {
  state.documents.put(id, document)
  var lexicon = copy Lexicon.in_force(state).value
  if answered.terms is some(terms) and answered.answer.revision() == state.revision() {
    lexicon.add(id, terms, word => answered.known.get(word) else panic("its terms are known"))
  } else {
    lexicon.catch_up(state)
  }

  state.set_lexicon(lexicon)
}

// Replaces the answer with one by today's rules.
fn respell(
  cataloger: Cataloger,
  request: Request,
  _: Only<HowMany>,
  _: NoPreview,
  id: Str,
  wanted: HowMany,
  _: NoBody,
) -> Response {
  answer = database.read(request, state => {
    answer_to(state, error.found(state.submissions.get(id)).sent(), wanted).answer
  })

  database.write(request, cataloger.caller, (state, _) => {
    // Another request may have saved an answer by later rules since this one was worked out.
    if kept_answer(state, id).revision() <= answer.revision() {
      keep_answer(edit state, id, answer)
    }

    http.json_of(200, view(state, id))
  })
}

// Takes the submission out of the public search.
fn unlink(
  cataloger: Cataloger,
  request: Request,
  _: Only<NoOptions>,
  _: NoPreview,
  id: Str,
  _: NoBody,
) -> Response {
  database.write(request, cataloger.caller, (state, _) => {
    if not state.documents.has(id) { fail error.not_found() }
    state.documents.remove(id)
    http.empty(204)
  })
}

fn list(_: Cataloger, request: Request, wanted: Wanted) -> Page<SubmissionView> {
  database.read(
    request,
    state => paging.reply(
      state.submissions.all().page(wanted.from, wanted.limit, (id, _) => summary(state, id))
    ),
  )
}

fn show(_: Cataloger, request: Request, id: Str) -> SubmissionView {
  database.read(request, state => view(state, id))
}

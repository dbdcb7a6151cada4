// The words that catalogers submit, and the answers that they get.
import error
import json { Json }
import server/http { Created, Reply, Request, Response }
import server/verbs { Verbs }
import ./access { Cataloger }
import ./answer { Answer }
import ./letters { letters_of, Word }
import ./lexicon { Lexicon, Ranks, ranks_of }
import ./paging { Page, Wanted }
import ./preview { NoPreview }
import ./rebuild
import ./speller { Speller }
import ./spelling { max_readings }
import ./state { database, stamp, Stamp, State, Submission }

pub fn add_routes(edit router: http.Router<Text>) {
  router.read("GET /spellings", try_word)
  router.write("POST /submissions", submit)
  router.read("GET /submissions", list)
  router.read("GET /submissions/:id", show)
  router.write("POST /submissions/:id/respell", respell)
  router.write("DELETE /submissions/:id/document", unlink)
}

type CandidateCount = Int where 1 <= it <= max_readings
data HowMany is http.Query { limit: CandidateCount = 10 }

// The ranks are for the search, so they're of every candidate, however many are wanted.
data Spelled { answer: Answer, ranks: Ranks }

fn spell(state: State, text: Str, wanted: HowMany) -> Spelled {
  spec all = Speller(state).spell(text)

  // Whatever is sent can be followed from the word that was asked about.
  claim every choice in result.answer.candidates { choice.follows_from(letters_of(text)) }

  // It's the best of the speller's candidates, in order, and it's all of them unless it says so.
  claim result.answer.candidates.size == min(wanted.limit, all.candidates.size)
  claim every at, choice in result.answer.candidates { choice.shows(all.candidates[at].derivation) }
  claim result.answer.cut_short == (all.is_cut_short or wanted.limit < all.candidates.size)

  claim result.ranks == ranks_of(all)

  spellings = Speller(state).spell(text)
  Spelled {
    answer: Answer(state.revision(), spellings.limited_to(wanted.limit)),
    ranks: ranks_of(spellings),
  }
}

data Asked is http.Query { text: Word }
data Tried is Json { text: Text, answer: Answer }

// Answers without saving anything.
fn try_word(_: Cataloger, request: Request, asked: Asked, wanted: HowMany) -> Tried {
  database.read(request, state => Tried {
    text: asked.text,
    answer: spell(state, asked.text, wanted).answer,
  })
}

// A list leaves out the answers.
data SubmissionView is Json {
  id: Text,
  text: Text,
  document: Text?,
  submitted: Stamp,
  answer: Answer?,
}

fn summary(state: State, id: Str) -> SubmissionView {
  Submission { text, submitted } = error.found(state.submissions.get(id))
  SubmissionView { id, text, document: state.documents.get(id), submitted, answer: none }
}

fn view(state: State, id: Str) -> SubmissionView {
  SubmissionView { ..summary(state, id), answer: state.answers.get(id) }
}

// The archive's own reference to the document that has the word, such as a shelf mark.
type Document = Text where 1 <= it.char_count() <= 500
data NewSubmission is Json { text: Word, document: Document? = none }

// The word is spelled first, so that other writers don't wait for that. If the rules are edited
// meanwhile, the answer is still true of the revision that it names.
fn submit(
  cataloger: Cataloger,
  request: Request,
  _: NoPreview,
  wanted: HowMany,
  new: NewSubmission,
) -> Response {
  if new.document is not none { rebuild.wait_for_intake() }
  spelled = database.read(request, state => spell(state, new.text, wanted))
  database.write(request, cataloger.caller, (state, tx) => {
    id = tx.new_id()
    state.submissions.insert(id, Submission { text: new.text, submitted: stamp(tx) })
    state.answers.put(id, spelled.answer)
    if new.document is some(document) { link(edit state, id, document, spelled) }
    Created(view(state, id)).respond()
  })
}

// Puts the word in the public search. If an edit has come since it was spelled, it's spelled again.
fn link(edit state: State, id: Str, document: Str, spelled: Spelled) {
  state.documents.put(id, document)
  var lexicon = copy Lexicon.in_force(state).value
  if spelled.answer.revision == state.revision() {
    lexicon.add(id, spelled.ranks)
  } else {
    lexicon.catch_up(state)
  }

  state.set_lexicon(lexicon)
}

// Replaces the answer with one by today's rules.
fn respell(
  cataloger: Cataloger,
  request: Request,
  _: NoPreview,
  id: Str,
  wanted: HowMany,
) -> Response {
  answer = database.read(request, state => spell(state, summary(state, id).text, wanted).answer)
  database.write(request, cataloger.caller, (state, _) => {
    // Another request may have saved an answer by later rules since this one was worked out.
    _ = state.answers.update(id, kept => if kept.revision <= answer.revision { kept = answer })
    http.json_of(200, view(state, id))
  })
}

// Takes the word out of the public search.
fn unlink(cataloger: Cataloger, request: Request, _: NoPreview, id: Str) -> Response {
  database.write(request, cataloger.caller, (state, _) => {
    if not state.documents.has(id) { fail error.not_found() }
    state.documents.remove(id)
    http.empty(204)
  })
}

fn list(_: Cataloger, request: Request, wanted: Wanted) -> Page<SubmissionView> {
  database.read(
    request,
    state => paging.reply(
      state.submissions.all().page(wanted.from, wanted.limit, (id, _) => summary(state, id))
    ),
  )
}

fn show(_: Cataloger, request: Request, id: Str) -> SubmissionView {
  database.read(request, state => view(state, id))
}

// The routes by which catalogers spell words and titles, and submit them.
import error
import format { Flat }
import json { Json, RawJson }
import server/http { Created, Reply, Request, Response }
import server/saved_state { Tx }
import server/verbs { Verbs }
import ./access { Cataloger }
import ./answering { answer_to, AnyAnswer, CandidateCount }
import ./letters { Word }
import ./linking
import ./paging { Page, Wanted }
import ./rebuild
import ./state { database, Sent, stamp, Stamp, State, Submission }
import ./title { Title }
import ./write_inputs { NoBody, NoOptions, WriteQuery }

// A title's answer has every step of up to 50 words, which can come to tens of megabytes.
const large_answers = http.Options { memory: 1 << 30, cpu: 2s }

pub fn add_routes(edit router: http.Router<Text>) {
  router.read("GET /submissions", list)
  router.write("DELETE /submissions/:id/document", unlink)
  router.with(large_answers, group => {
    group.read("GET /spellings", try_spelling)
    group.write("POST /submissions", submit)
    group.read("GET /submissions/:id", show)
    group.write("POST /submissions/:id/respell", respell)
  })
}

data HowMany is http.Query { limit: CandidateCount = 10 }

fn kept_answer(state: State, id: Str) -> AnyAnswer {
  if state.answers.get(id) is some(answer) { return :word(answer) }
  :title(state.title_answers.get(id) else panic("a submission is saved with its answer"))
}

fn keep_answer(edit state: State, id: Str, take new: AnyAnswer) {
  match take new {
    :word(answer) => state.answers.put(id, answer)
    :title(answer) => state.title_answers.put(id, answer)
  }
}

// In a request or a response, what was sent is in one of the fields `text` and `title`.
fn sent_as(text: Word?, title: Title?) -> Sent {
  match (text, title) {
    (some(word), none) => :word(word)
    (none, some(whole)) => :title(whole)
    else => fail error.with_field(error.bad_request("give either text or title"), "text")
  }
}

data SentFields { text: Text? = none, title: Text? = none }

fn fields_of(sent: Sent) -> Flat<SentFields> {
  match sent {
    :word(text) => Flat(SentFields { text })
    :title(title) => Flat(SentFields { title })
  }
}

data Asked { text: Word? = none, title: Title? = none }
Asked is http.Query { null_is_none = false }

data Tried is Json { sent: Flat<SentFields>, answer: RawJson }

// Answers without saving anything.
fn try_spelling(_: Cataloger, request: Request, asked: Asked, wanted: HowMany) -> Tried {
  sent = sent_as(asked.text, asked.title)
  database.read(request, state => Tried {
    sent: fields_of(sent),
    answer: answer_to(state, sent, wanted.limit).shown(),
  })
}

// A list leaves out the answers.
data SubmissionView is Json {
  id: Text,
  sent: Flat<SentFields>,
  document: Text?,
  submitted: Stamp,
  answer: RawJson?,
}

fn summary(state: State, id: Str) -> SubmissionView {
  submission = error.found(state.submissions.get(id))
  SubmissionView {
    id,
    sent: fields_of(submission.sent()),
    document: state.documents.get(id),
    submitted: submission.submitted,
    answer: none,
  }
}

fn view(state: State, id: Str) -> SubmissionView {
  var shown = summary(state, id)
  shown.answer = kept_answer(state, id).shown()
  shown
}

// The archive's own reference to the document that has the text, such as a shelf mark.
type Document = Text where 1 <= it.char_count() <= 500

pub data NewSubmission is Json {
  text: Word? = none,
  title: Title? = none,
  document: Document? = none,
}

// It's spelled first, so that other writers don't wait for that. If the rules are edited meanwhile,
// the answer is still true of the revision that it names.
fn submit(
  cataloger: Cataloger,
  request: Request,
  query: WriteQuery<HowMany>,
  new: NewSubmission,
) -> Response {
  (sent, limit) = (sent_as(new.text, new.title), query.options.limit)
  match new.document {
    some(document) => submit_for_search(cataloger, request, sent, limit, document)
    none => {
      answer = database.read(request, state => answer_to(state, sent, limit))
      database.write(request, cataloger.caller, (state, tx) => {
        id = save(edit state, edit tx, sent, answer)
        Created(view(state, id)).respond()
      })
    }
  }
}

fn submit_for_search(
  cataloger: Cataloger,
  request: Request,
  sent: Sent,
  limit: CandidateCount,
  document: Document,
) -> Response {
  rebuild.with_intake_open(() => {
    (answer, prepared) = database.read(request, state => linking.prepare(state, sent, limit))
    database.write(request, cataloger.caller, (state, tx) => {
      id = save(edit state, edit tx, sent, answer)
      linking.link(edit state, id, document, prepared)
      Created(view(state, id)).respond()
    })
  })
}

// Returns the new submission's id.
fn save(edit state: State, edit tx: Tx, sent: Sent, answer: AnyAnswer) -> Text {
  id = tx.new_id()
  state.submissions.insert(id, Submission(sent, stamp(tx)))
  keep_answer(edit state, id, answer)
  id
}

// Replaces the answer with one by today's rules.
fn respell(
  cataloger: Cataloger,
  request: Request,
  id: Str,
  query: WriteQuery<HowMany>,
  _: NoBody,
) -> Response {
  answer = database.read(request, state => {
    answer_to(state, error.found(state.submissions.get(id)).sent(), query.options.limit)
  })

  database.write(request, cataloger.caller, (state, _) => {
    // Another request may have saved an answer by later rules since this one was worked out.
    if kept_answer(state, id).revision() <= answer.revision() {
      keep_answer(edit state, id, answer)
    }

    http.json_of(200, view(state, id))
  })
}

// Takes the submission out of the public search.
fn unlink(
  cataloger: Cataloger,
  request: Request,
  id: Str,
  _: WriteQuery<NoOptions>,
  _: NoBody,
) -> Response {
  database.write(request, cataloger.caller, (state, _) => {
    if not state.documents.has(id) { fail error.not_found() }
    state.documents.remove(id)
    http.empty(204)
  })
}

fn list(_: Cataloger, request: Request, wanted: Wanted) -> Page<SubmissionView> {
  database.read(
    request,
    state => paging.reply(
      state.submissions.all().page(wanted.from, wanted.limit, (id, _) => summary(state, id))
    ),
  )
}

fn show(_: Cataloger, request: Request, id: Str) -> SubmissionView {
  database.read(request, state => view(state, id))
}

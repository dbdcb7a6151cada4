// The words that catalogers submit, and the answers that they get.
import error
import json { Json }
import server/http { Created, Reply, Request, Response }
import server/verbs { Verbs }
import ./access { Cataloger }
import ./answer { Answer }
import ./letters { Word }
import ./paging { Page, Wanted }
import ./speller { Speller }
import ./spelling { max_readings }
import ./state { database, stamp, Stamp, State, Submission }

pub fn add_routes(edit router: http.Router<Text>) {
  router.read("GET /spellings", try_word)
  router.write("POST /submissions", submit)
  router.read("GET /submissions", list)
  router.read("GET /submissions/:id", show)
}

type CandidateCount = Int where 1 <= it <= max_readings
data HowMany is http.Query { limit: CandidateCount = 10 }

fn answer_for(state: State, text: Str, wanted: HowMany) -> Answer {
  Answer(state.revision(), Speller(state).spell(text).limited_to(wanted.limit))
}

data Asked is http.Query { text: Word }
data Tried is Json { text: Text, answer: Answer }

// Answers without saving anything.
fn try_word(_: Cataloger, request: Request, asked: Asked, wanted: HowMany) -> Tried {
  database.read(request, state => Tried {
    text: asked.text,
    answer: answer_for(state, asked.text, wanted),
  })
}

// A list leaves out the answers.
data SubmissionView is Json { id: Text, text: Text, submitted: Stamp, answer: Answer? }

fn view(id: Str, submission: Submission, take answer: Answer?) -> SubmissionView {
  SubmissionView { id, text: submission.text, submitted: submission.submitted, answer }
}

data NewSubmission is Json { text: Word }

// The word is spelled first, so that other writers don't wait for that. If the rules are edited
// meanwhile, the answer is still true of the revision that it names.
fn submit(cataloger: Cataloger, request: Request, wanted: HowMany, new: NewSubmission) -> Response {
  answer = database.read(request, state => answer_for(state, new.text, wanted))
  database.write(request, cataloger.caller, (state, tx) => {
    id = tx.new_id()
    submission = Submission { text: new.text, submitted: stamp(tx) }
    state.submissions.insert(id, submission)
    state.answers.put(id, answer)
    Created(view(id, submission, answer)).respond()
  })
}

fn list(_: Cataloger, request: Request, wanted: Wanted) -> Page<SubmissionView> {
  database.read(request, state => {
    paging.reply(
      state.submissions.all().page(wanted.from, wanted.limit, (id, row) => view(id, row, none))
    )
  })
}

fn show(_: Cataloger, request: Request, id: Str) -> SubmissionView {
  database.read(
    request,
    state => view(id, error.found(state.submissions.get(id)), state.answers.get(id)),
  )
}

// The words that catalogers submit.
import json { Json }
import server/http { Created, Reply, Request, Response }
import server/verbs { Verbs }
import ./access { Cataloger }
import ./letters { Word }
import ./state { database, stamp, Submission }

pub fn add_routes(edit router: http.Router<Text>) { router.write("POST /submissions", submit) }

data NewSubmission is Json { text: Word }
data SubmissionView is Json { id: Text, text: Text }

fn submit(cataloger: Cataloger, request: Request, new: NewSubmission) -> Response {
  database.write(request, cataloger.caller, (state, tx) => {
    id = tx.new_id()
    state.submissions.insert(id, Submission { text: new.text, submitted: stamp(tx) })
    Created(SubmissionView { id, text: new.text }).respond()
  })
}

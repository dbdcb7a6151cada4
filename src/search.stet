// Lets any reader find documents by a modern spelling.
import json { Json }
import server/http { Anyone, Request }
import server/verbs { Verbs }
import ./letters { letters_of, normalized }
import ./paging { Page, Wanted }
import ./reader { max_letters }
import ./state { database, State }

pub fn add_routes(edit router: http.Router<Text>) { router.read("GET /search", search) }

// It can be as long as any reading's, which is longer than a word or an entry's spelling.
type AnySpelling = Text where 1 <= letters_of(it).size <= max_letters, "must have 1 to 256 letters"
data Sought is http.Query { spelling: AnySpelling }

// `rank` is the spelling's place among the word's candidates, counting from 1.
data Hit is Json { document: Text, text: Text, rank: Int }

fn search(_: Anyone, request: Request, sought: Sought, wanted: Wanted) -> Page<Hit> {
  spelling = normalized(sought.spelling)
  database.read(request, state => {
    answers = state.answers.all_with_key(it => it.spelling, spelling)
    paging.reply(answers.page(wanted.from, wanted.limit, (id, answer) => {
      at = answer.candidates.find_where(it => it.spelling == spelling)
        else panic("the index has this spelling")
      hit(state, id, at + 1)
    }))
  })
}

// A submission that names no document isn't shown to the public.
fn hit(state: State, id: Str, rank: Int) -> Hit? {
  document = try state.documents.get(id)
  submission = state.submissions.get(id) else panic("an answer is saved with its submission")
  Hit { document, text: submission.text, rank }
}

// Lets any reader find documents by a modern spelling.
import crc
import json { Json }
import server/http { Anyone, Request }
import server/verbs { Verbs }
import ./letters { letters_of, normalized }
import ./lexicon { Lexicon }
import ./paging { Page, Wanted }
import ./reader { max_letters }
import ./state { database, State }

pub fn add_routes(edit router: http.Router<Text>) { router.read("GET /search", search) }

// It can be as long as any reading's, which is longer than a word or an entry's spelling.
type AnySpelling = Text where 1 <= letters_of(it).size <= max_letters, "must have 1 to 256 letters"
data Sought is http.Query { spelling: AnySpelling }

// `rank` is the spelling's place among the word's candidates, counting from 1.
data Hit is Json { document: Text, text: Text, rank: Int }

fn search(_: Anyone, request: Request, sought: Sought, wanted: Wanted) -> Page<Hit> {
  database.read(request, state => hits(state, normalized(sought.spelling), wanted))
}

// A cursor is a tag and the last hit's id. As in the store's own lists, one that came from anywhere
// else gets the first page.
fn hits(state: State, spelling: Str, wanted: Wanted) -> Page<Hit> {
  tag = "{crc.crc32(0, spelling).hex(8)}-"
  after = wanted.from.strip_prefix(tag) else ""
  lexicon = Lexicon.in_force(state)
  var items = List<Hit>(), last = after
  for (id, rank) in lexicon.find(spelling) {
    if id <= after { continue }
    document = state.documents.get(id) else continue  // It has been removed.
    if items.size == wanted.limit { return Page { items, next: "{tag}{last}" } }
    items.push(Hit { document, text: state.linked_submission(id).text, rank })
    last = id
  }

  Page { items, next: none }
}

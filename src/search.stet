// Lets any reader find documents by a modern spelling, or by several words.
import codec
import crc
import error
import json { Json }
import server/http { Anyone, Request, Response }
import server/verbs { Verbs }
import ./finding { Finding, MatchedSubmission, Standing }
import ./letters { letters_of, normalized }
import ./lexicon { Lexicon }
import ./paging { Page, Wanted }
import ./reader { max_letters }
import ./state { database, State }
import ./title

pub fn add_routes(edit router: http.Router<Text>) { router.read("GET /search", search) }

// It can be as long as any reading's, which is longer than a word or an entry's spelling.
type AnySpelling = Text where 1 <= letters_of(it).size <= max_letters, "must have 1 to 256 letters"

type Words = Text
  where it.char_count() <= 500 and 1 <= words_in(it).size <= 10,
    "must have 1 to 10 different words or numbers, within 500 characters"

// They're normalized, and repeats are left out.
fn words_in(text: Str) -> List<Text> {
  Set.of(title.between_gaps(normalized(text)).flat_map(word => counted_as(word))).keys()
}

// A word that's only numbers, joined by single hyphens, counts as those numbers.
fn counted_as(word: Str) -> List<Text> {
  numbers = word.split('-').list()
  if numbers.all(it => title.is_number(it.char_list())) {
    numbers.map(it => copy it)
  } else {
    [word]
  }
}

data Sought { spelling: AnySpelling? = none, words: Words? = none }
Sought is http.Query { null_is_none = false }

fn search(_: Anyone, request: Request, sought: Sought, wanted: Wanted) -> Response {
  database.read(request, state => match (sought.spelling, sought.words) {
    (some(spelling), none) => http.json_of(200, hits(state, normalized(spelling), wanted))
    (none, some(words)) => http.json_of(200, documents(state, words_in(words), wanted))
    else => fail error.with_field(error.bad_request("give either spelling or words"), "spelling")
  })
}

// Both searches may be for the same word, so the mark keeps one from taking the other's cursor.
table Search  | mark: Str {
  by_spelling | ""
  by_words    | "w"
}

// Each of a search's cursors begins with this. As in the store's own lists, one that came from
// anywhere else gets the first page.
fn Search.cursor_tag(self, sought: Str) -> Text { "{crc.crc32(0, sought).hex(8)}{@mark}-" }

// `rank` is the spelling's place among the word's candidates, counting from 1.
data Hit is Json { document: Text, text: Text, rank: Int }

// A cursor is a tag and the last hit's id.
fn hits(state: State, spelling: Str, wanted: Wanted) -> Page<Hit> {
  tag = Search.by_spelling.cursor_tag(spelling)
  after = wanted.from.strip_prefix(tag) else ""
  lexicon = Lexicon.in_force(state)
  var items = List<Hit>(), last = after
  for (id, rank) in lexicon.find(spelling) {
    if id <= after { continue }
    document = state.documents.get(id) else continue  // It has been removed.
    if items.size == wanted.limit { return Page { items, next: "{tag}{last}" } }
    items.push(Hit { document, text: state.linked_submission(id).text, rank })
    last = id
  }

  Page { items, next: none }
}

data FoundDocument is Json { document: Text, matches: List<ShownMatch> }

// `text` is the whole of the submission that matches the word.
data ShownMatch { word: Text, text: Text, rank: Int, stem: Bool }

// A cursor is a tag and the last document's standing, so it still works if that document has gone.
fn documents(state: State, words: [Text], wanted: Wanted) -> Page<FoundDocument> {
  tag = Search.by_words.cursor_tag(words.join(" "))
  submissions = matched_submissions(state, words)
  var rest = finding.findings(submissions, words.size)
  if standing_in(wanted.from, tag) is some(after) { rest.retain(it => it.standing > after) }

  page = rest.first_items(wanted.limit)
  Page {
    items: page.map(it => shown(state, words, submissions, it)),
    next: if page.size < rest.size { cursor_at(page[page.size - 1].standing, tag) } else { none },
  }
}

fn matched_submissions(state: State, words: [Text]) -> List<MatchedSubmission> {
  var found = List<MatchedSubmission>()
  for (id, matches) in take Lexicon.in_force(state).find_words(words) {
    document = state.documents.get(id) else continue  // It has been removed.
    found.push(MatchedSubmission { id, document, matches })
  }

  found
}

fn shown(
  state: State,
  words: [Text],
  submissions: [MatchedSubmission],
  found: Finding,
) -> FoundDocument {
  matches = List.filled_by(words.size, at => {
    finding.Evidence { source, how } = found.evidence[at]
    text = state.linked_submission(submissions[source].id).text
    ShownMatch { word: words[at], text, rank: how.rank, stem: how.stem }
  })

  FoundDocument { document: found.standing.document, matches }
}

fn cursor_at(standing: Standing, tag: Str) -> Text {
  "{tag}{standing.stems}-{standing.ranks}-{codec.hex(standing.document)}"
}

fn standing_in(cursor: Str, tag: Str) -> Standing? {
  [stems, ranks, name] = (try cursor.strip_prefix(tag)).split('-').list() else return none
  Standing {
    stems: try stems.to_int(),
    ranks: try ranks.to_int(),
    document: try (try codec.from_hex(name)).into_text(),
  }
}

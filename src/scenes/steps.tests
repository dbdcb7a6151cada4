// What the scenes share: starting the server, and sending it requests as its users would.
import json
import server/scenarios { Reply, TestClient, anonymous, as_user, power_loss, start }
import ../access
import ../main
import ../samples { sample_rulebook }

// Starting the server

pub fn with_server(scenario: fn()) {
  scenarios.run(main.main, settings: ["ADMIN_NAME=root", "ADMIN_PASSWORD=root password"], scenario)
}

pub fn lose_power_and_start() {
  power_loss()
  start([])
}

// Members

pub fn enter(path: Str, name: Str) -> TestClient {
  as_user(name).with_login(anonymous().post(path, "name={name}&password={name}+password", :form))
}

pub fn admin() -> TestClient { enter("/login", "root") }

pub fn set_role(by: TestClient, name: Str, role: access.Role) -> Int {
  by.put("/members/{name}/role", json.object().put("role", role.name).finish()).status()
}

pub fn sign_up(name: Str, role: access.Role) -> TestClient {
  client = enter("/join", name)
  expect set_role(admin(), name, role) == 204
  client
}

// Signs up a scholar, who saves the sample rulebook as revision 1.
pub fn first_scholar() -> TestClient {
  bat = sign_up("bat", :scholar)
  expect put_rulebook(bat, sample_rulebook()).int_at("revision") == 1
  bat
}

// Any reply

pub fn expect_refused(reply: Reply, field: Str) {
  expect reply.status() == 400 and reply.text_at("field") == field
}

// Words and titles

pub fn spell(client: TestClient, text: Str) -> Reply {
  client.get("/spellings?text={text.percent_encode()}")
}

pub fn marked(client: TestClient, text: Str) -> Text {
  spell(client, text).text_at("answer.candidates.0.marked")
}

pub fn best(client: TestClient, text: Str) -> Text {
  reply = spell(client, text)
  "{reply.text_at("answer.candidates.0.spelling")} by {reply.text_at("answer.candidates.0.basis")}"
}

pub fn submit(client: TestClient, text: Str) -> Reply {
  client.post("/submissions", json.object().put("text", text).finish())
}

pub fn submit_in(client: TestClient, text: Str, document: Str) -> Reply {
  client.post("/submissions", json.object().put("text", text).put("document", document).finish())
}

pub const history_title = "Mongγol ulus-un teüke (1921)."

pub fn spell_title(client: TestClient, title: Str, limit: Int = 10) -> Reply {
  client.get("/spellings?title={title.percent_encode()}&limit={limit}")
}

pub fn line_of(client: TestClient, title: Str) -> Text {
  spell_title(client, title).text_at("answer.line")
}

pub fn parts_in(reply: Reply) -> List<Text> {
  List.filled_by(
    reply.int_at("answer.parts.size"),
    at => reply.text_at("answer.parts.{at}.kind") + ":" + reply.text_at("answer.parts.{at}.text"),
  )
}

pub fn submit_title(client: TestClient, title: Str, document: Str, query: Str = "") -> Reply {
  sent = json.object().put("title", title).put("document", document).finish()
  client.post("/submissions?{query}", sent)
}

// Edits, examples and exceptions

// This has every part of a rulebook, and is quick to apply.
pub const small_rulebook = `
  {"classes":{"v":"ao"},"rules":[{"name":"q","from":"q","to":"х"},
    {"name":"o","from":"<v>","to":"о","alternatives":[{"to":"у"},{"to":"а"}]}],
    "suffixes":[{"name":"s","forms":["-un","-u"],"to":"ын"},{"name":"t","forms":["-a"],"to":""}],
    "harmony":[{"name":"h","vowels":"а","agree":[{"after":"о","to":"о"},{"after":"у","to":"а"}]},
    {"name":"i","vowels":"ы","agree":[{"after":"э","to":"ий"}]}]}
  `

pub fn revision(client: TestClient) -> Int { client.get("/rulebook").int_at("revision") }

pub fn put_rulebook(scholar: TestClient, book: Str) -> Reply {
  scholar.put("/rulebook?base={revision(scholar)}", book)
}

// Has the rulebook's rule for one letter write something else.
pub fn put_rule(scholar: TestClient, letter: Str, to: Str, query: Str) -> Reply {
  rule = json.object().put("name", letter).put("from", letter).put("to", to).finish()
  scholar.put("/rulebook/rules/{letter}?{query}", rule)
}

// `list` is "/examples" or "/exceptions".
pub fn propose(client: TestClient, list: Str, word: Str, spelling: Str) -> Reply {
  client.post(list, json.object().put("word", word).put("spelling", spelling).finish())
}

// Proposes an entry and approves it, and returns its id.
pub fn approved(scholar: TestClient, list: Str, word: Str, spelling: Str) -> Text {
  id = propose(scholar, list, word, spelling).text_at("id")
  expect scholar.post("{list}/{id}/approve", "").status() == 200
  id
}

// These fields of a report's first change, as JSON.
pub fn first_change(report: Reply, fields: [Text]) -> Text {
  fields.map(field => report.json_at("changes.items.0.{field}")).join(" ")
}

pub const marked_fields: List<Text> = [
  "before.marked", "after.marked", "parted.before.marked", "parted.after.marked",
]

// The searches

pub fn found(spelling: Str) -> Text {
  anonymous().get("/search?spelling={spelling.percent_encode()}").json_at("items")
}

pub fn search_words(words: Str, query: Str = "") -> Reply {
  anonymous().get("/search?words={words.percent_encode()}&{query}")
}

// Each document of a page with its matches' ranks, and an s after one that's by a stem.
pub fn ranks_in(page: Reply) -> List<Text> {
  json.parse(page.body).at("items").items().map(item => {
    ranks = item.at("matches")
      .items()
      .map(it => "{it.at("rank").int()}{if it.at("stem").bool() { "s" } else { "" }}")
    "{item.at("document").text()}: {ranks.join(" ")}"
  })
}

pub fn found_by(words: Str) -> List<Text> { ranks_in(search_words(words)) }

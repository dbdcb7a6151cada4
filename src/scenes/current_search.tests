// Compares both searches with GET /spellings, after random steps, races and faults.
import json
import tasks
import server/scenarios { TestClient, anonymous }
import ../answer
import ../catalog_model { Catalog, Filed }
import ./random_steps { RulesStep, Sample, take_step, toggle }
import ./steps {
  put_rule, put_rulebook, revision, search_words, sign_up, small_rulebook, submit_in, submit_title,
  with_server,
}

with scenarios

// Every hit, read two to a page.
fn all_hits(spelling: Str) -> List<Text> {
  var hits = List<Text>(), from = ""
  loop {
    page = anonymous().get("/search?spelling={spelling.percent_encode()}&limit=2&from={from}")
    for at in 0..page.int_at("items.size") { hits.push(page.json_at("items.{at}")) }
    if page.json_at("next") == "null" { return hits }
    expect page.int_at("items.size") == 2
    from = page.text_at("next")
  }
}

fn catalog_of(cataloger: TestClient) -> Catalog {
  submissions = json.parse(cataloger.get("/submissions?limit=200").body)
  filed = submissions.at("items").items().filter_map(it => {
    text = it.at("text").opt_text() else it.at("title").text()
    some(Filed { document: try it.at("document").opt_text(), text })
  })

  exceptions = json.parse(cataloger.get("/exceptions?status=approved").body)
  Catalog(filed, exceptions.at("items").items().map(it => it.at("word").text()), word => {
    tried = cataloger.get("/spellings?limit=64&text={word.percent_encode()}")
    json.decode<answer.Answer>(tried.json_at("answer")).candidates
  })
}

// Seeks each spelling alone, and one of them with a number that only titles have.
fn expect_words_are_current(cataloger: TestClient, edit seen: Set<Text>) {
  model = catalog_of(cataloger)
  seen.extend(model.spellings())
  for word in seen {
    if word.has(' ') { continue }
    expect search_words(word).json_at("items") == "[{model.search([word]).join(",")}]"
  }

  expect search_words("1 хо").json_at("items") == "[{model.search(["1", "хо"]).join(",")}]"
}

// Works out the hits from the catalog and GET /spellings. `seen` gathers every spelling that a word
// has had, finished or not, since those that it has lost have to find nothing.
fn expect_search_is_current(cataloger: TestClient, edit seen: Set<Text>) {
  var hits = Map<Text, List<Text>>()
  catalog = json.parse(cataloger.get("/submissions?limit=200").body)
  for submission in catalog.at("items").items() {
    text = submission.at("text").opt_text() else continue
    tried = json.parse(cataloger.get("/spellings?limit=64&text={text.percent_encode()}").body)
    for at, choice in tried.at("answer").decode<answer.Answer>().candidates {
      seen.add(choice.spelling)
      if choice.uncovered.is_empty() and submission.at("document").opt_text() is some(document) {
        hit = json.object().put("document", document).put("text", text).put("rank", at + 1)
        hits.get_or_insert(choice.spelling, []).push(hit.finish())
      }
    }
  }

  for spelling in seen { expect all_hits(spelling) == (hits.get(spelling) else []) }
  expect_words_are_current(cataloger, edit seen)
}

type CatalogStep =
  | toggle_joining
  | preview_edit
  | send_stale_edit
  | add_word(Sample, has_document: Bool, is_short: Bool)
  | add_title(Sample, is_in_new_document: Bool)
  | respell(u8)
  | remove_document(u8)

// `ids` has the submissions so far.
fn take_catalog_step(
  scholar: TestClient,
  edit exceptions: Map<Text, Text>,
  edit ids: List<Text>,
  step: CatalogStep,
) {
  match step {
    :toggle_joining => _ = toggle(scholar, "/exceptions", edit exceptions, "ta qo")
    :preview_edit => _ = put_rule(scholar, "q", "г", "base={revision(scholar)}&preview=true")
    :send_stale_edit => _ = put_rule(scholar, "q", "г", "base=0")
    :add_word(sample, has_document, is_short) => {
      document: Text? = if has_document { "MS {ids.size}" } else { none }
      word = json.object().put("text", sample.word()).put("document", document).finish()
      path = if is_short { "/submissions?limit=1" } else { "/submissions" }
      ids.push(scholar.post(path, word).text_at("id"))
    }
    :add_title(sample, is_in_new_document) => {
      document = if is_in_new_document { "MS {ids.size}" } else { "MS" }
      ids.push(submit_title(scholar, "Ta  {sample.word()}, 1", document, "limit=1").text_at("id"))
    }
    :respell(n) => _ = scholar.post("/submissions/{ids[Int(n) % ids.size]}/respell?limit=1", "")
    :remove_document(n) => _ = scholar.delete("/submissions/{ids[Int(n) % ids.size]}/document")
  }
}

type Action = rules(RulesStep) | catalog(CatalogStep)
type Actions = List<Action> where it.size <= 13

test "whatever is done, readers find just what GET /spellings lists now" (actions: Actions) {
  set_time_limit(120s)
  with_server(() => {
    bat = sign_up("bat", :scholar)
    var ids = Sample.all.map(it => submit_in(bat, it.word().upper_ascii(), "MS").text_at("id"))
    var exceptions = Map<Text, Text>(), seen = Set<Text>()
    for action in [Action.rules(:restore_rulebook)] + actions {
      match action {
        :rules(step) => _ = take_step(bat, edit exceptions, step)
        :catalog(step) => take_catalog_step(bat, edit exceptions, edit ids, step)
      }

      expect_search_is_current(bat, edit seen)
    }
  })
}

test "words that are submitted during an edit are found by its rules, and don't make it fail" {
  with_server(() => {
    bat = sign_up("bat", :scholar)
    var seen = Set<Text>()
    _ = put_rulebook(bat, small_rulebook)
    _ = submit_in(bat, "qo", "MS 1")
    expect_search_is_current(bat, edit seen)

    statuses = simulate(only: [], () => tasks.map_index(3, i => {
      if i == 0 { return [put_rule(bat, "q", "к", "base=1").status()] }
      List.filled_by(2, n => submit_in(bat, "qo", "MS {i}.{n}").status())
        + [submit_title(bat, "q{"o".repeat(i)}-un 1", "MS {i}").status()]
    }))

    expect statuses == [[200], [201, 201, 201], [201, 201, 201]]
    expect_search_is_current(bat, edit seen)
  })
}

test "whatever fails, the search goes by the edits and the words that were saved" {
  with_server(() => {
    bat = sign_up("bat", :scholar)
    var seen = Set<Text>()
    _ = put_rulebook(bat, small_rulebook)
    _ = submit_in(bat, "qo", "MS 1")
    expect_search_is_current(bat, edit seen)

    _ = simulate(
      () => (
        put_rule(bat, "q", "к", "base=1"),
        submit_in(bat, "Qo", "MS 2"),
        submit_title(bat, "Qo-un 1", "MS 3"),
      )
    )
    seen.add("ко")
    expect_search_is_current(bat, edit seen)
  })
}

// These tests run the real server on a simulated network, disk and clock.
import json
import tasks
import url
import server/access_test { Customer }
import server/request_search
import server/rules
import server/scenarios { TestClient, anonymous, set_disk_fault }
import server/store
import ./answer
import ./catalog_model { Catalog, Filed, separators }
import ./comparison
import ./entry
import ./reader
import ./replay
import ./samples { sample_rulebook }
import ./spelling
import ./scenes/random_steps { RulesStep, Sample, take_step, toggle }
import ./scenes/steps {
  admin, approved, enter, expect_refused, first_change, first_scholar, found, found_by,
  history_title, lose_power_and_start, marked, marked_fields, parts_in, propose, put_rule,
  put_rulebook, ranks_in, revision, search_words, sign_up, small_rulebook, spell, spell_title,
  submit, submit_in, submit_title, with_server,
}

test "a reader finds a document by any finished spelling, until it's unlinked" with scenarios {
  with_server(() => {
    bat = first_scholar()
    id = bat.post("/submissions", `{"text":"Usun","document":"MS 12"}`).text_at("id")
    _ = bat.post("/submissions", `{"text":"усан","document":"MS 13"}`)  // No rule covers these.
    _ = submit(bat, "usun")
    expect found("Усан") == `[{"document":"MS 12","text":"Usun","rank":2}]`

    expect bat.delete("/submissions/{id}/document").status() == 204
    expect found("усан") == "[]" and bat.get("/submissions/{id}").text_at("text") == "Usun"
  })
}

test "a reader finds a spelling that a suffix takes past 64 letters" with scenarios {
  with_server(() => {
    bat = first_scholar()
    _ = approved(bat, "/exceptions", "nom", "о".repeat(64))
    _ = bat.post("/submissions", `{"text":"nom-tur","document":"MS 1"}`)
    expect found("о".repeat(64) + "т") == `[{"document":"MS 1","text":"nom-tur","rank":1}]`
  })
}

test "a finished spelling of any length is found, however it's typed" with scenarios {
  with_server(() => {
    bat = sign_up("bat", :scholar)
    book = `{"rules":[{"name":"a","from":"a","to":"й"},{"name":"b","from":"b","to":"ЙЙЙЙ"},`
      + `{"name":"c","from":"c","to":"йййййййй"}]}`
    expect put_rulebook(bat, book).status() == 200
    for size in 1..=reader.max_letters {
      word = "c".repeat(size / 8) + "b".repeat(size % 8 / 4) + "a".repeat(size % 4)
      sent = json.object().put("text", word).put("document", "MS 1").finish()
      spelling = bat.post("/submissions", sent).text_at("answer.candidates.0.marked")
      expect spelling == "й".repeat(size)
      expect found(spelling).contains(word)
      expect found(spelling.replace("й", "И\u{306}")) == found(spelling)
    }
  })
}

test "respelling a word brings its answer up to date, and the search needs none" with scenarios {
  with_server(() => {
    bat = first_scholar()
    id = submit_in(bat, "Tngri", "MS 1").text_at("id")
    _ = approved(bat, "/exceptions", "tngri", "тэнгэр")
    expect found("тэнгэр") == `[{"document":"MS 1","text":"Tngri","rank":1}]`

    reply = bat.post("/submissions/{id}/respell", "")
    expect reply.int_at("answer.revision") == 2 and reply.text_at("text") == "Tngri"
    expect found("тэнгэр") == `[{"document":"MS 1","text":"Tngri","rank":1}]`
    expect bat.post("/submissions/nothing/respell", "").status() == 404
  })
}

test "the search follows an exception from its approval to its withdrawal" with scenarios {
  with_server(() => {
    bat = first_scholar()
    first = `[{"document":"MS 6","text":"teüke","rank":1}]`
    submitted = submit_in(bat, "teüke", "MS 6")
    kept = "/submissions/{submitted.text_at("id")}"
    id = propose(bat, "/exceptions", "teüke", "түүх").text_at("id")
    expect bat.post("/exceptions/{id}/approve?preview=true", "").status() == 200
    expect found("түүх") == "[]" and found("тэүх") == first

    expect bat.post("/exceptions/{id}/approve", "").status() == 200
    expect found("түүх") == first and found("тэүх") == first.replace("1}", "2}")
    expect bat.get(kept).body == submitted.body and submitted.int_at("answer.candidates.size") == 1

    expect bat.post("{kept}/respell", "").status() == 200
    expect bat.post("/exceptions/{id}/withdraw", "").status() == 200
    for _ in 0..2 {
      expect found("түүх") == "[]" and found("тэүх") == first
      expect bat.get(kept).text_at("answer.candidates.0.spelling") == "түүх"
      lose_power_and_start()
    }
  })
}

test "the search follows a corrected rule, and a new one" with scenarios {
  with_server(() => {
    bat = first_scholar()
    _ = submit_in(bat, "qota", "MS 7")
    removed = submit_in(bat, "qota", "MS 8").text_at("id")
    _ = submit(bat, "qota")
    expect bat.delete("/submissions/{removed}/document").status() == 204
    expect put_rule(bat, "q", "к", "base=1").status() == 200
    expect found("хот") == "[]" and found("кот") == `[{"document":"MS 7","text":"qota","rank":1}]`

    expect submit_in(bat, "qotax", "MS 9").text_at("answer.candidates.0.marked") == "кото[x]"
    expect found("котоx") == "[]" and found("котос") == "[]"
    var book = json.decode<rulebook.Rulebook>(bat.get("/rulebook").json_at("rulebook"))
    book.rules.push(rulebook.Rule { name: "x", from: "x", to: "с" })
    expect put_rulebook(bat, json.encode(book)).status() == 200
    expect found("котос") == `[{"document":"MS 9","text":"qotax","rank":1}]`
  })
}

test "how many candidates a cataloger asks for doesn't decide what readers find" with scenarios {
  with_server(() => {
    bat = first_scholar()
    short = bat.post("/submissions?limit=1", `{"text":"usun","document":"MS 1"}`)
    expect short.int_at("answer.candidates.size") == 1
      and short.json_at("answer.cut_short") == "true"
    expect found("усан") == `[{"document":"MS 1","text":"usun","rank":2}]`

    book = `{"rules":[{"name":"a","from":"a","to":"а","alternatives":[{"to":"э","cost":1}]}]}`
    expect put_rulebook(bat, book).status() == 200
    long = submit_in(bat, "aaaa", "MS 10")
    expect long.int_at("answer.candidates.size") == 10
      and long.json_at("answer.cut_short") == "true"
    expect found("ээээ") == `[{"document":"MS 10","text":"aaaa","rank":16}]`
    expect found("ус") == "[]"
  })
}

test "a page of hits goes on from its cursor after an edit, and any other cursor starts again"
    with scenarios {
  with_server(() => {
    bat = first_scholar()
    ids = ["usun", "us", "usun", "usun"].map(it => submit_in(bat, it, "MS 1").text_at("id"))
    (us, usan) =
      ("/search?spelling={"ус".percent_encode()}", "/search?spelling={"усан".percent_encode()}")
    cursor = anonymous().get("{us}&limit=1").text_at("next")
    expect anonymous().get("{usan}&from={cursor}").int_at("items.size") == 3
    expect anonymous().get("{us}&from=nonsense").int_at("items.size") == 4

    for at in [0, 3] { _ = bat.delete("/submissions/{ids[at]}/document") }
    expect put_rule(bat, "q", "к", "base=1").status() == 200
    rest = anonymous().get("{us}&limit=2&from={cursor}")
    expect rest.text_at("items.0.text") == "us" and rest.text_at("items.1.text") == "usun"
    expect rest.json_at("next") == "null"
  })
}

test "the search works after a start on a full disk" with scenarios {
  with_server(() => {
    _ = submit_in(first_scholar(), "usun", "MS 1")
    set_disk_fault(:full)
    lose_power_and_start()
    expect found("ус") == `[{"document":"MS 1","text":"usun","rank":1}]`
  })
}

test "a decision on an example refuses to be previewed" with scenarios {
  with_server(() => {
    bat = first_scholar()
    qota = approved(bat, "/examples", "qota", "хот")
    expect_refused(bat.post("/examples/{qota}/withdraw?preview=true", ""), "preview")
    expect bat.get("/examples").text_at("items.0.status") == "approved"

    usun = propose(bat, "/examples", "usun", "ус").text_at("id")
    expect_refused(bat.post("/examples/{usun}/approve?preview=true", ""), "preview")
    expect bat.get("/examples").text_at("items.1.status") == "proposed"
    expect bat.post("/examples/{usun}/approve?preview=false", "").text_at("status") == "approved"
  })
}

test "a submission, and the removal of its document, refuse to be previewed" with scenarios {
  with_server(() => {
    (bat, usun) = (first_scholar(), `{"text":"usun","document":"MS 1"}`)
    expect_refused(bat.post("/submissions?preview=true", usun), "preview")
    expect bat.get("/submissions").int_at("items.size") == 0

    id = bat.post("/submissions", usun).text_at("id")
    expect_refused(bat.delete("/submissions/{id}/document?preview=true"), "preview")
    expect found("усан") == `[{"document":"MS 1","text":"usun","rank":2}]`
  })
}

test "a mistyped preview is refused, and isn't carried out" with scenarios {
  with_server(() => {
    bat = first_scholar()
    withdraw = "/exceptions/{approved(bat, "/exceptions", "kümün", "хүн")}/withdraw"
    expect_refused(bat.post("{withdraw}?Preview=true", ""), "Preview")
    expect bat.post(withdraw, `{"preview":true}`).status() == 400
    expect_refused(bat.put("/rulebook?base=2&preveiw=true", `{}`), "preveiw")
    expect bat.get("/exceptions").text_at("items.0.status") == "approved" and revision(bat) == 2

    id = submit_in(bat, "nom", "MS 1").text_at("id")
    expect_refused(bat.delete("/submissions/{id}/document?dry_run=1"), "dry_run")
    expect anonymous().get("/search?spelling={"ном".percent_encode()}&x=1").contains("MS 1")
    expect bat.post(withdraw, `{}`).int_at("revision") == 3
  })
}

// The method, path and body of each write that isn't an edit, in an order in which they all work.
fn other_writes(cataloger: TestClient, member: Str) -> List<(Text, Text, Text)> {
  (word, entry) = (`{"text":"nom","document":"MS 1"}`, `{"word":"nom","spelling":"ном"}`)
  submission = cataloger.post("/submissions", word).text_at("id")
  example = cataloger.post("/examples", entry).text_at("id")
  [
    ("POST", "/submissions", word),
    ("POST", "/submissions/{submission}/respell", ""),
    ("DELETE", "/submissions/{submission}/document", ""),
    ("POST", "/examples", entry),
    ("POST", "/exceptions", entry),
    ("POST", "/examples/{example}/approve", ""),
    ("POST", "/examples/{example}/withdraw", ""),
    ("PUT", "/members/{member}/role", `{"role":"cataloger"}`),
  ]
}

// The edit goes first, and what it makes of the value says what the other writes have to do.
test "every other write goes ahead just when an edit with the same ?preview= is saved"
    with scenarios {
  value = each("true", "false", "", "1", "0", "on", "TRUE", "maybe", "false&preview=true")
  with_server(() => {
    (bat, ann, root) = (first_scholar(), enter("/join", "ann"), admin())
    writes = other_writes(bat, "ann")
    _ = put_rule(bat, "m", "н", "base=1&preview={value}")
    is_meant = revision(bat) == 2

    submission = bat.get("/submissions").text_at("items.0.id")
    pages = ["/submissions/{submission}", "/submissions", "/examples", "/exceptions"]
    for (method, path, body) in writes {
      before = pages.flat_map(page => [bat.get(page).body, ann.get(page).body])
      reply = root.call(method, "{path}?preview={value}", body)
      after = pages.flat_map(page => [bat.get(page).body, ann.get(page).body])
      if is_meant { expect reply.status() < 300 } else { expect_refused(reply, "preview") }
      expect (after != before) == is_meant
    }
  })
}

// Every write but joining, logging in and logging out, with the parameters that it takes.
fn every_write(scholar: TestClient, member: Str) -> List<(Text, Text, Text)> {
  exception = propose(scholar, "/exceptions", "nom", "нам").text_at("id")
  edits: List<(Text, Text, Text)> = [
    ("PUT", "/rulebook/rules/m?base=1&preview=false", `{"name":"m","from":"m","to":"н"}`),
    ("PUT", "/rulebook?base=2&preview=false", `{"rules":[]}`),
    ("POST", "/exceptions/{exception}/approve?preview=false", ""),
    ("POST", "/exceptions/{exception}/withdraw?preview=false", ""),
  ]

  edits + other_writes(scholar, member).map(((method, path, body)) => {
    is_spelled = path == "/submissions" or path.ends_with("/respell")
    (method, "{path}?{if is_spelled { "limit=1&" } else { "" }}%70review=false", body)
  })
}

type ParameterName = Text where 1 <= it.char_count() <= 20

test "a write changes nothing if it has a parameter or a body that it doesn't take" (
  drawn: ParameterName,
) with scenarios {
  set_time_limit(120s)
  with_server(() => {
    (bat, ann, root) = (first_scholar(), enter("/join", "ann"), admin())
    writes = every_write(bat, "ann")
    submission = "/submissions/{bat.get("/submissions").text_at("items.0.id")}"
    pages = [submission, "/submissions", "/examples", "/exceptions", "/revisions"]
    names: List<Text> = [drawn, "Preview", "preview[]", "base", "limit", "from", "text"]
    for (method, target, body) in writes {
      before = pages.flat_map(page => [bat.get(page).body, ann.get(page).body])
      (path, query) = (target.cut('?').0, target.cut('?').1 else "")
      for name in names {
        if name == "preview" or url.find_param(query, name) is not none { continue }
        sent = name.percent_encode()
        for wrong in ["{sent}=1&{query}", "{query}&{sent}=", copy sent] {
          expect_refused(root.call(method, "{path}?{wrong}", body), name)
        }
      }

      wrong_bodies: List<Text> = if body.is_empty() {
        [`{"preview":true}`, "preview=true", "null", "[]", " ", `{`, `{}{}`]
      } else {
        [`{"preview":true,` + body[1..]]
      }

      for wrong in wrong_bodies { expect root.call(method, target, wrong).status() == 400 }
      expect pages.flat_map(page => [bat.get(page).body, ann.get(page).body]) == before

      expect root.call(method, target, body).status() < 300
      expect pages.flat_map(page => [bat.get(page).body, ann.get(page).body]) != before
    }
  })
}

test "a write that takes no body goes ahead with an empty object, of any type" with scenarios {
  (empty, body_type) = each((`{}`, scenarios.BodyType.json), (" \{ }\n", :json), (`{}`, :form))
  with_server(() => {
    (bat, _, root) = (first_scholar(), enter("/join", "ann"), admin())
    for (method, target, body) in every_write(bat, "ann") {
      reply = if body.is_empty() {
        root.call(method, target, empty, body_type)
      } else {
        root.call(method, target, body)
      }

      expect reply.status() < 300
    }
  })
}

test "joining, logging in and logging out ignore what they don't take" with scenarios {
  with_server(() => {
    _ = enter("/join?x=1&preview=true", "ann")
    ann = enter("/login?x=1&preview=true", "ann")
    expect ann.post("/logout?x=1&preview=true", `{"preview":true}`).status() < 300
    expect spell(ann, "nom").status() == 401
  })
}

// Every hit, read two to a page.
fn all_hits(spelling: Str) -> List<Text> {
  var hits = List<Text>(), from = ""
  loop {
    page = anonymous().get("/search?spelling={spelling.percent_encode()}&limit=2&from={from}")
    for at in 0..page.int_at("items.size") { hits.push(page.json_at("items.{at}")) }
    if page.json_at("next") == "null" { return hits }
    expect page.int_at("items.size") == 2
    from = page.text_at("next")
  }
}

// Works out the hits from the catalog and GET /spellings. `seen` gathers every spelling that a word
// has had, finished or not, since those that it has lost have to find nothing.
fn expect_search_is_current(cataloger: TestClient, edit seen: Set<Text>) {
  var hits = Map<Text, List<Text>>()
  catalog = json.parse(cataloger.get("/submissions?limit=200").body)
  for submission in catalog.at("items").items() {
    text = submission.at("text").opt_text() else continue
    tried = json.parse(cataloger.get("/spellings?limit=64&text={text.percent_encode()}").body)
    for at, choice in tried.at("answer").decode<answer.Answer>().candidates {
      seen.add(choice.spelling)
      if choice.uncovered.is_empty() and submission.at("document").opt_text() is some(document) {
        hit = json.object().put("document", document).put("text", text).put("rank", at + 1)
        hits.get_or_insert(choice.spelling, []).push(hit.finish())
      }
    }
  }

  for spelling in seen { expect all_hits(spelling) == (hits.get(spelling) else []) }
  expect_words_are_current(cataloger, edit seen)
}

fn catalog_of(cataloger: TestClient) -> Catalog {
  submissions = json.parse(cataloger.get("/submissions?limit=200").body)
  filed = submissions.at("items").items().filter_map(it => {
    text = it.at("text").opt_text() else it.at("title").text()
    some(Filed { document: try it.at("document").opt_text(), text })
  })

  exceptions = json.parse(cataloger.get("/exceptions?status=approved").body)
  Catalog(filed, exceptions.at("items").items().map(it => it.at("word").text()), word => {
    tried = cataloger.get("/spellings?limit=64&text={word.percent_encode()}")
    json.decode<answer.Answer>(tried.json_at("answer")).candidates
  })
}

// Seeks each spelling alone, and one of them with a number that only titles have.
fn expect_words_are_current(cataloger: TestClient, edit seen: Set<Text>) {
  model = catalog_of(cataloger)
  seen.extend(model.spellings())
  for word in seen {
    if word.has(' ') { continue }
    expect search_words(word).json_at("items") == "[{model.search([word]).join(",")}]"
  }

  expect search_words("1 хо").json_at("items") == "[{model.search(["1", "хо"]).join(",")}]"
}

type CatalogStep =
  | toggle_joining
  | preview_edit
  | send_stale_edit
  | add_word(Sample, has_document: Bool, is_short: Bool)
  | add_title(Sample, is_in_new_document: Bool)
  | respell(u8)
  | remove_document(u8)

// `ids` has the submissions so far.
fn take_catalog_step(
  scholar: TestClient,
  edit exceptions: Map<Text, Text>,
  edit ids: List<Text>,
  step: CatalogStep,
) {
  match step {
    :toggle_joining => _ = toggle(scholar, "/exceptions", edit exceptions, "ta qo")
    :preview_edit => _ = put_rule(scholar, "q", "г", "base={revision(scholar)}&preview=true")
    :send_stale_edit => _ = put_rule(scholar, "q", "г", "base=0")
    :add_word(sample, has_document, is_short) => {
      document: Text? = if has_document { "MS {ids.size}" } else { none }
      word = json.object().put("text", sample.word()).put("document", document).finish()
      path = if is_short { "/submissions?limit=1" } else { "/submissions" }
      ids.push(scholar.post(path, word).text_at("id"))
    }
    :add_title(sample, is_in_new_document) => {
      document = if is_in_new_document { "MS {ids.size}" } else { "MS" }
      ids.push(submit_title(scholar, "Ta  {sample.word()}, 1", document, "limit=1").text_at("id"))
    }
    :respell(n) => _ = scholar.post("/submissions/{ids[Int(n) % ids.size]}/respell?limit=1", "")
    :remove_document(n) => _ = scholar.delete("/submissions/{ids[Int(n) % ids.size]}/document")
  }
}

type Action = rules(RulesStep) | catalog(CatalogStep)
type Actions = List<Action> where it.size <= 13

test "whatever is done, readers find just what GET /spellings lists now" (actions: Actions)
    with scenarios {
  set_time_limit(120s)
  with_server(() => {
    bat = sign_up("bat", :scholar)
    var ids = Sample.all.map(it => submit_in(bat, it.word().upper_ascii(), "MS").text_at("id"))
    var exceptions = Map<Text, Text>(), seen = Set<Text>()
    for action in [Action.rules(:restore_rulebook)] + actions {
      match action {
        :rules(step) => _ = take_step(bat, edit exceptions, step)
        :catalog(step) => take_catalog_step(bat, edit exceptions, edit ids, step)
      }

      expect_search_is_current(bat, edit seen)
    }
  })
}

test "words that are submitted during an edit are found by its rules, and don't make it fail"
    with scenarios {
  with_server(() => {
    bat = sign_up("bat", :scholar)
    var seen = Set<Text>()
    _ = put_rulebook(bat, small_rulebook)
    _ = submit_in(bat, "qo", "MS 1")
    expect_search_is_current(bat, edit seen)

    statuses = simulate(only: [], () => tasks.map_index(3, i => {
      if i == 0 { return [put_rule(bat, "q", "к", "base=1").status()] }
      List.filled_by(2, n => submit_in(bat, "qo", "MS {i}.{n}").status())
        + [submit_title(bat, "q{"o".repeat(i)}-un 1", "MS {i}").status()]
    }))

    expect statuses == [[200], [201, 201, 201], [201, 201, 201]]
    expect_search_is_current(bat, edit seen)
  })
}

test "whatever fails, the search goes by the edits and the words that were saved" with scenarios {
  with_server(() => {
    bat = sign_up("bat", :scholar)
    var seen = Set<Text>()
    _ = put_rulebook(bat, small_rulebook)
    _ = submit_in(bat, "qo", "MS 1")
    expect_search_is_current(bat, edit seen)

    _ = simulate(
      () => (
        put_rule(bat, "q", "к", "base=1"),
        submit_in(bat, "Qo", "MS 2"),
        submit_title(bat, "Qo-un 1", "MS 3"),
      )
    )
    seen.add("ко")
    expect_search_is_current(bat, edit seen)
  })
}

test "the search by a spelling leaves out titles" with scenarios {
  with_server(() => {
    bat = first_scholar()
    _ = submit_title(bat, "ulus", "MS 1")
    _ = submit_in(bat, "ulus", "MS 2")
    for _ in 0..2 {
      expect found("улс") == `[{"document":"MS 2","text":"ulus","rank":1}]`
      expect put_rule(bat, "q", "к", "base={revision(bat)}").status() == 200
    }
  })
}

// Returns the path of the submission in MS 1.
fn submit_uluses(cataloger: TestClient) -> Text {
  id = submit_title(cataloger, history_title, "MS 1").text_at("id")
  for _ in 0..2 { _ = submit_title(cataloger, "mongγol ulus", "MS 3") }
  for word in ["ulus", "mongγol"] { _ = submit_in(cataloger, word, "MS 2") }
  "/submissions/{id}"
}

test "a document is found once, when every word matches in any of its submissions" with scenarios {
  with_server(() => {
    _ = submit_uluses(first_scholar())
    words = "УЛС, монгол улс"
    expect found_by(words) == ["MS 2: 1 1", "MS 3: 1 1", "MS 1: 1s 1"]
    expect search_words(words).json_at("items.2.matches.0")
      == `{"word":"улс","text":"Mongγol ulus-un teüke (1921).","rank":1,"stem":true}`
    expect search_words(words).text_at("items.0.matches.1.text") == "mongγol"

    cursor = search_words(words, "limit=2").text_at("next")
    rest = search_words(words, "limit=2&from={cursor}")
    expect ranks_in(rest) == ["MS 1: 1s 1"] and rest.json_at("next") == "null"

    expect found_by("улсын 1921") == ["MS 1: 1 1"] and found_by("улс ном").is_empty()
    expect found("улс") == `[{"document":"MS 2","text":"ulus","rank":1}]`
  })
}

test "a word is found by any finished spelling of it or its stem, even in a text" with scenarios {
  with_server(() => {
    bat = first_scholar()
    _ = submit_title(bat, "usun-u erdeni-yin qotax", "MS 4", "limit=1")
    id = submit_in(bat, "usun nom", "MS 5").text_at("id")
    expect found_by("усан") == ["MS 5: 2", "MS 4: 2s"]
    expect found_by("эрдэн") == ["MS 4: 1s"] and found_by("хотоx").is_empty()
    expect bat.delete("/submissions/{id}/document").status() == 204
    expect found_by("усан") == ["MS 4: 2s"]
  })
}

test "the search by words follows an exception, though a kept title doesn't" with scenarios {
  with_server(() => {
    bat = first_scholar()
    kept = submit_uluses(bat)
    _ = submit_title(bat, "teükü", "MS 6")
    expect found_by("тэүх") == ["MS 1: 1", "MS 6: 1"]
    id = propose(bat, "/exceptions", "teüke", "түүх").text_at("id")
    expect bat.post("/exceptions/{id}/approve?preview=true", "").status() == 200
    expect found_by("түүх").is_empty()

    expect bat.post("/exceptions/{id}/approve", "").status() == 200
    expect found_by("түүх") == ["MS 1: 1"] and found_by("тэүх") == ["MS 6: 1", "MS 1: 2"]
    expect bat.get(kept).text_at("answer.line") == "монгол улсын тэүх (1921)."
    expect bat.post("{kept}/respell", "").text_at("answer.line") == "монгол улсын түүх (1921)."
  })
}

test "withdrawing an exception regroups an old title's words in the search" with scenarios {
  with_server(() => {
    bat = first_scholar()
    id = approved(bat, "/exceptions", "köke qota", "хөххот")
    _ = approved(bat, "/exceptions", "qota ger", "хот айл")
    kept = "/submissions/{submit_title(bat, "köke qota-yin nom", "MS 7").text_at("id")}"
    _ = submit_title(bat, "qota ger", "MS 8")
    expect found_by("хөххот") == ["MS 7: 1s"]
    expect found_by("айл") == ["MS 8: 1"] and found_by("хот") == ["MS 8: 1"]

    expect bat.post("/exceptions/{id}/withdraw", "").status() == 200
    for _ in 0..2 {
      expect found_by("хөххот").is_empty() and found_by("хот") == ["MS 8: 1", "MS 7: 1s"]
      expect bat.get(kept).int_at("answer.parts.size") == 3
      lose_power_and_start()
    }
  })
}

test "a search has 1 to 10 different words within 500 characters, or else a spelling"
    with scenarios {
  with_server(() => {
    ten = "а б в г д е ж з й 1"
    for words in ["", "...", "{ten} 2", "{ten}-2", "[…]", "ө" + " ".repeat(500)] {
      expect_refused(search_words(words), "words")
    }

    for words in ["{ten} А И\u{306}", "{ten}-1", "ө".repeat(500)] {
      expect found_by(words).is_empty()
    }

    for query in ["", "spelling=", "spelling=a&words=a"] {
      expect_refused(anonymous().get("/search?{query}"), "spelling")
    }
  })
}

test "a page of documents goes on from its cursor after a removal, and any other starts again"
    with scenarios {
  with_server(() => {
    bat = first_scholar()
    names: List<Text> = ["MS", "MS ", "ms", "\u{ff21}-&", "\u{20000}".repeat(500)]
    ids = names.reversed().map(it => submit_title(bat, "usun 1", it).text_at("id")).reversed()
    all = names.map(it => "{it}: 1")
    cursor = search_words("ус", "limit=2").text_at("next")
    expect found_by("ус") == all and ranks_in(search_words("1", "from={cursor}")) == all
    for other in ["nonsense", "{cursor}0", "{cursor}ff", "{cursor}-1"] {
      expect ranks_in(search_words("ус", "from={other}")) == all
    }

    for at in 0..2 { _ = bat.delete("/submissions/{ids[at]}/document") }
    expect ranks_in(search_words("УС.", "from={cursor}")) == all[2..]
  })
}

test "a number finds a word that has it between hyphens, by the stem" with scenarios {
  with_server(() => {
    bat = first_scholar()
    expect submit_title(bat, "1921\u{202f}dür", "MS 3").text_at("answer.line") == "[1][9][2][1]д"
    for at, title in ["1911-1921 on", "1921", "19210-dür 1921a"] {
      _ = submit_title(bat, title, "MS {4 + at}")
    }

    expect found_by("1921") == ["MS 5: 1", "MS 3: 1s", "MS 4: 1s"]
    expect found_by("1911") == ["MS 4: 1s"] and found("1921") == "[]"
    for other in ["dür", "1921a", "1911--1921", "1921-", "1911\u{2011}1921", "01921"] {
      expect found_by(other).is_empty()
    }
  })
}

test "a number in a word is found in a text, and when an exception joins the word to another"
    with scenarios {
  with_server(() => {
    bat = first_scholar()
    _ = approved(bat, "/exceptions", "on 1921-dür", "онд")
    expect submit_title(bat, "on 1921\u{2011}dür", "MS 1").text_at("answer.line") == "онд"
    _ = submit_in(bat, "on\u{180e}1921", "MS 2")
    _ = submit_title(bat, "1921-dür 1921", "MS 3")
    for _ in 0..2 {
      expect found_by("1921") == ["MS 3: 1", "MS 1: 1s", "MS 2: 1s"]
      lose_power_and_start()
    }
  })
}

test "ordinary punctuation doesn't hide a title from readers" with scenarios {
  with_server(() => {
    bat = first_scholar()
    _ = submit_title(bat, "1911-1921 on", "MS 1")
    lines = List.filled_by(4, at => {
      title = ["1911\u{2013}1921", "[1921]", "“nom”", "nom\u{1802} ulus\u{1803}"][at]
      submit_title(bat, title, "MS {at + 2}").text_at("answer.line")
    })

    expect lines == ["1911\u{2013}1921", "[1921]", "“ном”", "ном\u{1802} улс\u{1803}"]
    expect found_by("1911 1921") == ["MS 2: 1 1", "MS 1: 1s 1s"]
    for years in ["1911-1921", "1911\u{2013}1921"] {
      expect search_words(years).body == search_words("1911 1921").body
    }

    expect found_by("1921") == ["MS 2: 1", "MS 3: 1", "MS 1: 1s"]
    expect found_by("“ном”") == ["MS 4: 1", "MS 5: 1"]
    expect_refused(submit_title(bat, "[…]", "MS 6"), "title")
    expect marked(bat, "“nom”") == "[“]ном[”]"
  })
}

test "a write is refused for its caller, a stray parameter, its preview and its body, in that order"
    with scenarios {
  with_server(() => {
    (bat, visitor) = (first_scholar(), enter("/join", "ann"))
    approve = "/examples/{propose(bat, "/examples", "nom", "ном").text_at("id")}/approve"
    stray = "{approve}?preview=true&b=1&a=1"
    expect anonymous().post(stray, "").status() == 401 and visitor.post(stray, "").status() == 403
    expect_refused(bat.post(stray, ""), "b")
    expect_refused(bat.post("{approve}?preview=true", `{"x":1}`), "preview")

    keyed = bat.with_header("idempotency-key", "k")
    expect_refused(keyed.post("{approve}?x=1", ""), "x")
    expect keyed.post(approve, "").text_at("status") == "approved"
  })
}

test "an edit's base is checked before its preview, and a submission's limit after" with scenarios {
  with_server(() => {
    bat = first_scholar()
    expect_refused(bat.put("/rulebook?preview=x&base=x", `{"x":1}`), "base")
    expect_refused(bat.put("/rulebook?preview=x&base=1", `{"x":1}`), "preview")
    expect_refused(bat.post("/submissions?limit=0&preview=true", `{"x":1}`), "preview")
    expect_refused(bat.post("/submissions?limit=0", `{"x":1}`), "limit")

    expect_refused(put_rule(bat, "q", "к", "base=1&base=1"), "base")
    expect put_rule(bat, "q", "к", "base=1&").int_at("revision") == 2
  })
}

test "a cursor from one kind of search starts the other kind again" with scenarios {
  with_server(() => {
    bat = first_scholar()
    for document in ["MS 1", "MS 2"] { _ = submit_in(bat, "nom", document) }
    (one, other) = each(("spelling", "words"), ("words", "spelling"))
    sought = "ном".percent_encode()
    cursor = anonymous().get("/search?{one}={sought}&limit=1").text_at("next")
    expect anonymous().get("/search?{one}={sought}&from={cursor}").int_at("items.size") == 1
    expect anonymous().get("/search?{other}={sought}&from={cursor}").int_at("items.size") == 2
  })
}

// A reported change, as it was saved before reports had marks.
data OldChange { word: Text, expected: Text, difference: OldDifference }

data OldDifference {
  verdict: comparison.Verdict,
  before: OldOutcome,
  after: OldOutcome,
  parted: OldParting?,
}

data OldOutcome { best: Text?, expected_rank: Int?, candidates: Int, cut_short: Bool }
data OldParting { shared_steps: Int, form: Text, before: OldBranch?, after: OldBranch? }
data OldBranch { rank: Int, spelling: Text, step: answer.ShownStep? }

const old_change = OldChange {
  word: "nom",
  expected: "ном",
  difference: OldDifference {
    verdict: :broken,
    before: OldOutcome { best: "ном", expected_rank: 1, candidates: 1, cut_short: false },
    after: OldOutcome { best: "нoм", expected_rank: none, candidates: 1, cut_short: false },
    parted: OldParting {
      shared_steps: 2,
      form: "нoм",
      before: OldBranch { rank: 1, spelling: "ном", step: none },
      after: OldBranch { rank: 1, spelling: "нoм", step: none },
    },
  },
}

// The tables that the release before the separators wrote, without today's rules on them.
type OldState {
  revisions: store.Table<Int, state.Revision> = store.Table(),
  rulebooks: store.Table<Int, rulebook.Rulebook> = store.Table(),
  changes: store.Table<(Int, Text), OldChange> = store.Table(),
  exceptions: store.Table<Text, entry.Entry> = store.Table(),
  submissions: store.Table<Text, state.Submission> = store.Table(),
  answers: store.Table<Text, answer.Answer> = store.Table(),
  title_answers: store.Table<Text, answer.TitleAnswer> = store.Table(),
  documents: store.Table<Text, Text> = store.Table(),
}

OldState is store.Tables

OldState is saved_state.Stored {
  keeps_members = true
  fn rules(_before: OldState, _after: OldState, edit _tx: saved_state.Tx) {}
}

fn old_part(text: Str) -> answer.ShownPart {
  if text == " " { return answer.ShownPart { kind: :gap, text } }
  alone = answer.Answer(1, spelling.spell(samples.grammar_of(sample_rulebook()), text, _ => []))
  answer.ShownPart { kind: :word, text, candidates: alone.candidates, cut_short: alone.cut_short }
}

// That release took each separator for a letter, so it approved all three of these exceptions.
fn OldState.fill(edit self) {
  made = state.Stamp { by: "bat", at: Moment.epoch() }
  tally = replay.Tally { replayed: 0, passing: 0, changed: 0, broken: 0, fixed: 0 }
  @revisions.insert(1, state.Revision { subject: :rulebook, made, tally })
  @rulebooks.insert(1, json.decode<rulebook.Rulebook>(sample_rulebook()))
  @changes.insert((1, "0"), old_change)

  for at, (word, spelled) in [
    ("sin\u{180e}e", "шинээ"),
    ("sin-e", "шинэ"),
    ("Sin\u{2011}e", "шине"),
  ] {
    @exceptions.insert("{at}", entry.Entry {
      word,
      spelling: spelled,
      note: "",
      proposed: made,
      approved: made,
    })
  }

  for at, text in ["ulus\u{202f}un", "sin\u{180e}e"] {
    spellings = spelling.spell(samples.grammar_of(sample_rulebook()), text, _ => [])
    @submissions.insert("0{at}", state.Submission { text, submitted: made })
    @answers.insert("0{at}", answer.Answer(1, spellings))
    @documents.insert("0{at}", "MS {at + 1}")
  }

  // It took this punctuation for letters too. The last title now has 240 numbers.
  for at, text in ["“nom”", "…", "{"1…".repeat(30)} ".repeat(8)] {
    parts = text.char_list().chunks_by(it => it == ' ').map(run => old_part(Text.from_chars(run)))
    @submissions.insert("0{at + 2}", state.Submission { text, submitted: made, is_title: true })
    @title_answers.insert("0{at + 2}", answer.TitleAnswer(1, parts))
    @documents.insert("0{at + 2}", "MS {at + 3}")
  }
}

fn main_on_old_data() -> u8 {
  old_database = saved_state.Database<OldState>.new()
  {
    with saved_state.Store = old_database.open() {
      old_database.change(rules.no_caller(), (tables, _) => tables.fill())
    }
  } catch e {
    panic("the old data wasn't saved: {e}")
  }

  main()
}

fn with_old_data(scenario: fn()) {
  scenarios.run(
    main_on_old_data,
    settings: ["ADMIN_NAME=root", "ADMIN_PASSWORD=root password"],
    scenario,
  )
}

test "an old submission is found as if it had a hyphen, and keeps its answer until it's respelled"
    with scenarios {
  with_old_data(() => {
    (ann, best_marked) = (sign_up("ann", :cataloger), "answer.candidates.0.marked")
    expect found("улсын").contains("MS 1") and found_by("улс") == ["MS 1: 1s"]
    expect ann.get("/submissions/00").text_at(best_marked) == "улас[\u{202f}]ун"
    expect ann.post("/submissions/00/respell", "").text_at(best_marked) == "улсын"
    expect ann.get("/submissions/00").text_at("text") == "ulus\u{202f}un"
  })
}

test "an old title is searched and respelled by the new gaps, however many words it has now"
    with scenarios {
  with_old_data(() => {
    ann = sign_up("ann", :cataloger)
    expect found_by("ном") == ["MS 3: 1"] and found_by("1") == ["MS 5: 1"]
    expect ann.get("/submissions/02").text_at("answer.line") == "[“]ном[”]"
    expect ann.post("/submissions/02/respell", "").text_at("answer.line") == "“ном”"
    expect parts_in(ann.get("/submissions/03")) == ["word:…"]
    expect parts_in(ann.post("/submissions/03/respell", "")) == ["gap:…"]
    expect ann.post("/submissions/04/respell", "").int_at("answer.parts.size") == 480
    expect ann.get("/submissions").int_at("items.size") == 5
  })
}

test "an old report is as it was, with null for its marks" with scenarios {
  with_old_data(() => {
    report = sign_up("ann", :cataloger).get("/revisions/1")
    expect first_change(report, marked_fields) == "null null null null"
    expect first_change(report, [
      "verdict", "before.best", "after.candidates", "parted.after.spelling",
    ]) == `"broken" "ном" 1 "нoм"`
  })
}

test "old exceptions that are now for one word all stay in force, until each is withdrawn"
    with scenarios {
  with_old_data(() => {
    bat = sign_up("bat", :scholar)
    another = propose(bat, "/exceptions", "sin\u{202f}e", "шин").text_at("id")
    var in_force: List<Text> = ["шинэ", "шинээ", "шине"]
    for id in ["1", "0", "2"] {
      for separator in separators {
        sent = json.decode<answer.Answer>(spell(bat, "sin{separator}e").json_at("answer"))
        expect sent.candidates.map(it => it.spelling) == in_force + ["шин"]
        expect sent.candidates.count(it => it.basis is :exception) == in_force.size
      }

      for at, it in in_force { expect found_by(it) == ["MS 2: {at + 1}"] }
      expect bat.post("/exceptions/{another}/approve", "").text_at("error") == "has_exception"
      expect bat.post("/exceptions/{id}/withdraw", "").status() == 200
      expect found_by(in_force.remove(0)).is_empty()
    }

    expect bat.post("/exceptions/{another}/approve", "").status() == 200
  })
}

fn set_up_customer(name: Str) -> Customer {
  (scholar, cataloger) = (sign_up(name, :scholar), sign_up("{name}-cataloger", :cataloger))
  visitor = sign_up("{name}-visitor", :visitor)
  _ = put_rulebook(scholar, small_rulebook)
  _ = approved(scholar, "/examples", "qota", "хот")
  _ = propose(cataloger, "/examples", "nom", "ном")
  _ = approved(scholar, "/exceptions", name, "хот")
  _ = propose(cataloger, "/exceptions", "{name}-u", "ном")
  _ = cataloger.post("/submissions", `{"text":"qo","document":"MS 1"}`)
  _ = cataloger.get("/spellings?text=qo&limit=1")
  _ = spell_title(cataloger, "qo 1", limit: 1)
  _ = submit_title(cataloger, "qo 1", "MS 2")
  _ = cataloger.get("/search?spelling={"хо".percent_encode()}")
  _ = cataloger.get("/search?words=1&limit=1&from=0")
  _ = put_rule(scholar, "q", "к", "base={revision(scholar)}")
  for (method, path, body) in other_writes(cataloger, "{name}-cataloger") {
    _ = admin().call(method, "{path}?preview=false", body)
  }

  Customer {
    people: [scholar, cataloger, visitor],
    staff: [admin()],
    staff_only: ["/members/*"],
    refused: [
      (visitor, "/* except /join /login /logout /healthz /search"),
      (cataloger, "PUT /rulebook/*"),
      (cataloger, "POST /examples/:id/*"),
      (cataloger, "POST /exceptions/:id/*"),
    ],
  }
}

// Everyone works on one archive, so this tests the roles, on every route that there is.
test "each route refuses the roles that may not use it" with scenarios {
  set_time_limit(5m)
  access_test.run(with_server, set_up_customer, [:shared("/*")])
}

// This sends thousands of generated requests, and fails if one breaks a rule in state.stet, causes
// a panic or gets a 500.
test "no sequence of requests breaks a rule" (seed: request_search.Seed) with scenarios {
  set_time_limit(5m)
  request_search.run(with_server, seed, set_up_customer)
}

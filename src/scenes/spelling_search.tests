// The search by one spelling.
import json
import server/scenarios { anonymous, set_disk_fault }
import ../reader
import ../rulebook
import ./steps {
  approved, first_scholar, found, lose_power_and_start, propose, put_rule, put_rulebook, revision,
  sign_up, submit, submit_in, submit_title, with_server,
}

with scenarios

test "a reader finds a document by any finished spelling, until it's unlinked" {
  with_server(() => {
    bat = first_scholar()
    id = bat.post("/submissions", `{"text":"Usun","document":"MS 12"}`).text_at("id")
    _ = bat.post("/submissions", `{"text":"усан","document":"MS 13"}`)  // No rule covers these.
    _ = submit(bat, "usun")
    expect found("Усан") == `[{"document":"MS 12","text":"Usun","rank":2}]`

    expect bat.delete("/submissions/{id}/document").status() == 204
    expect found("усан") == "[]" and bat.get("/submissions/{id}").text_at("text") == "Usun"
  })
}

test "a reader finds a spelling that a suffix takes past 64 letters" {
  with_server(() => {
    bat = first_scholar()
    _ = approved(bat, "/exceptions", "nom", "о".repeat(64))
    _ = bat.post("/submissions", `{"text":"nom-tur","document":"MS 1"}`)
    expect found("о".repeat(64) + "т") == `[{"document":"MS 1","text":"nom-tur","rank":1}]`
  })
}

test "a finished spelling of any length is found, however it's typed" {
  with_server(() => {
    bat = sign_up("bat", :scholar)
    book = `{"rules":[{"name":"a","from":"a","to":"й"},{"name":"b","from":"b","to":"ЙЙЙЙ"},`
      + `{"name":"c","from":"c","to":"йййййййй"}]}`
    expect put_rulebook(bat, book).status() == 200
    for size in 1..=reader.max_letters {
      word = "c".repeat(size / 8) + "b".repeat(size % 8 / 4) + "a".repeat(size % 4)
      sent = json.object().put("text", word).put("document", "MS 1").finish()
      spelling = bat.post("/submissions", sent).text_at("answer.candidates.0.marked")
      expect spelling == "й".repeat(size)
      expect found(spelling).contains(word)
      expect found(spelling.replace("й", "И\u{306}")) == found(spelling)
    }
  })
}

test "the search by a spelling leaves out titles" {
  with_server(() => {
    bat = first_scholar()
    _ = submit_title(bat, "ulus", "MS 1")
    _ = submit_in(bat, "ulus", "MS 2")
    for _ in 0..2 {
      expect found("улс") == `[{"document":"MS 2","text":"ulus","rank":1}]`
      expect put_rule(bat, "q", "к", "base={revision(bat)}").status() == 200
    }
  })
}

test "how many candidates a cataloger asks for doesn't decide what readers find" {
  with_server(() => {
    bat = first_scholar()
    short = bat.post("/submissions?limit=1", `{"text":"usun","document":"MS 1"}`)
    expect short.int_at("answer.candidates.size") == 1
      and short.json_at("answer.cut_short") == "true"
    expect found("усан") == `[{"document":"MS 1","text":"usun","rank":2}]`

    book = `{"rules":[{"name":"a","from":"a","to":"а","alternatives":[{"to":"э","cost":1}]}]}`
    expect put_rulebook(bat, book).status() == 200
    long = submit_in(bat, "aaaa", "MS 10")
    expect long.int_at("answer.candidates.size") == 10
      and long.json_at("answer.cut_short") == "true"
    expect found("ээээ") == `[{"document":"MS 10","text":"aaaa","rank":16}]`
    expect found("ус") == "[]"
  })
}

test "respelling a word brings its answer up to date, and the search needs none" {
  with_server(() => {
    bat = first_scholar()
    id = submit_in(bat, "Tngri", "MS 1").text_at("id")
    _ = approved(bat, "/exceptions", "tngri", "тэнгэр")
    expect found("тэнгэр") == `[{"document":"MS 1","text":"Tngri","rank":1}]`

    reply = bat.post("/submissions/{id}/respell", "")
    expect reply.int_at("answer.revision") == 2 and reply.text_at("text") == "Tngri"
    expect found("тэнгэр") == `[{"document":"MS 1","text":"Tngri","rank":1}]`
    expect bat.post("/submissions/nothing/respell", "").status() == 404
  })
}

test "the search follows an exception from its approval to its withdrawal" {
  with_server(() => {
    bat = first_scholar()
    first = `[{"document":"MS 6","text":"teüke","rank":1}]`
    submitted = submit_in(bat, "teüke", "MS 6")
    kept = "/submissions/{submitted.text_at("id")}"
    id = propose(bat, "/exceptions", "teüke", "түүх").text_at("id")
    expect bat.post("/exceptions/{id}/approve?preview=true", "").status() == 200
    expect found("түүх") == "[]" and found("тэүх") == first

    expect bat.post("/exceptions/{id}/approve", "").status() == 200
    expect found("түүх") == first and found("тэүх") == first.replace("1}", "2}")
    expect bat.get(kept).body == submitted.body and submitted.int_at("answer.candidates.size") == 1

    expect bat.post("{kept}/respell", "").status() == 200
    expect bat.post("/exceptions/{id}/withdraw", "").status() == 200
    for _ in 0..2 {
      expect found("түүх") == "[]" and found("тэүх") == first
      expect bat.get(kept).text_at("answer.candidates.0.spelling") == "түүх"
      lose_power_and_start()
    }
  })
}

test "the search follows a corrected rule, and a new one" {
  with_server(() => {
    bat = first_scholar()
    _ = submit_in(bat, "qota", "MS 7")
    removed = submit_in(bat, "qota", "MS 8").text_at("id")
    _ = submit(bat, "qota")
    expect bat.delete("/submissions/{removed}/document").status() == 204
    expect put_rule(bat, "q", "к", "base=1").status() == 200
    expect found("хот") == "[]" and found("кот") == `[{"document":"MS 7","text":"qota","rank":1}]`

    expect submit_in(bat, "qotax", "MS 9").text_at("answer.candidates.0.marked") == "кото[x]"
    expect found("котоx") == "[]" and found("котос") == "[]"
    var book = json.decode<rulebook.Rulebook>(bat.get("/rulebook").json_at("rulebook"))
    book.rules.push(rulebook.Rule { name: "x", from: "x", to: "с" })
    expect put_rulebook(bat, json.encode(book)).status() == 200
    expect found("котос") == `[{"document":"MS 9","text":"qotax","rank":1}]`
  })
}

test "a page of hits goes on from its cursor after an edit, and any other cursor starts again" {
  with_server(() => {
    bat = first_scholar()
    ids = ["usun", "us", "usun", "usun"].map(it => submit_in(bat, it, "MS 1").text_at("id"))
    (us, usan) =
      ("/search?spelling={"ус".percent_encode()}", "/search?spelling={"усан".percent_encode()}")
    cursor = anonymous().get("{us}&limit=1").text_at("next")
    expect anonymous().get("{usan}&from={cursor}").int_at("items.size") == 3
    expect anonymous().get("{us}&from=nonsense").int_at("items.size") == 4

    for at in [0, 3] { _ = bat.delete("/submissions/{ids[at]}/document") }
    expect put_rule(bat, "q", "к", "base=1").status() == 200
    rest = anonymous().get("{us}&limit=2&from={cursor}")
    expect rest.text_at("items.0.text") == "us" and rest.text_at("items.1.text") == "usun"
    expect rest.json_at("next") == "null"
  })
}

test "a cursor from one kind of search starts the other kind again" {
  with_server(() => {
    bat = first_scholar()
    for document in ["MS 1", "MS 2"] { _ = submit_in(bat, "nom", document) }
    (one, other) = each(("spelling", "words"), ("words", "spelling"))
    sought = "ном".percent_encode()
    cursor = anonymous().get("/search?{one}={sought}&limit=1").text_at("next")
    expect anonymous().get("/search?{one}={sought}&from={cursor}").int_at("items.size") == 1
    expect anonymous().get("/search?{other}={sought}&from={cursor}").int_at("items.size") == 2
  })
}

test "the search works after a start on a full disk" {
  with_server(() => {
    _ = submit_in(first_scholar(), "usun", "MS 1")
    set_disk_fault(:full)
    lose_power_and_start()
    expect found("ус") == `[{"document":"MS 1","text":"usun","rank":1}]`
  })
}

// Spelling and submitting one word.
import server/scenarios
import ../letters
import ./steps {
  expect_refused, first_scholar, lose_power_and_start, put_rule, sign_up, spell, submit, submit_in,
  with_server,
}

with scenarios

test "a submission gets ranked spellings, with every step" {
  with_server(() => {
    reply = submit(first_scholar(), "usun")
    expect reply.status() == 201 and reply.int_at("answer.revision") == 1
    expect reply.int_at("answer.candidates.size") == 2
      and reply.json_at("answer.cut_short") == "false"
    expect reply.text_at("answer.candidates.1.spelling") == "усан"
    expect reply.json_at("answer.candidates.0")
      == `{"spelling":"ус","marked":"ус","uncovered":[],`
        + `"basis":"rules","cost":0,"steps":[`
        + `{"kind":"rewrite","rule":"hidden-n","at":3,"from":"n","to":"","cost":0,"result":"usu"},`
        + `{"kind":"rewrite","rule":"final-vowel","at":2,"from":"u","to":"","cost":0,"result":"us"},`
        + `{"kind":"rewrite","rule":"u","at":0,"from":"u","to":"у","cost":0,"result":"уs"},`
        + `{"kind":"rewrite","rule":"s","at":1,"from":"s","to":"с","cost":0,"result":"ус"}]}`
  })
}

test "an answer marks uncovered letters, and says when its list is cut short" {
  with_server(() => {
    bat = first_scholar()
    reply = spell(bat, "nоm-xy")  // The second letter is Cyrillic already.
    expect reply.text_at("answer.candidates.0.marked") == "н[о]м[-][x][y]"
    expect reply.json_at("answer.candidates.0.uncovered.0") == `{"at":1,"letter":"о"}`

    short = bat.get("/spellings?text=usun&limit=1")
    expect short.int_at("answer.candidates.size") == 1
      and short.json_at("answer.cut_short") == "true"
    expect bat.get("/submissions").int_at("items.size") == 0
  })
}

test "any text is kept exactly, with its answer, through an edit and a power loss" (
  text: letters.Word,
) {
  with_server(() => {
    bat = first_scholar()
    words: List<Text> = [text, " KO\u{308}ke\u{202f}\"\\\u{0}\n"]
    replies = words.map(word => submit(bat, word))
    expect put_rule(bat, "k", "к", "base=1").status() == 200
    lose_power_and_start()
    for at, reply in replies {
      kept = bat.get("/submissions/{reply.text_at("id")}")
      expect kept.text_at("text") == words[at] and kept.body == reply.body
    }
  })
}

test "submissions are listed in pages" {
  with_server(() => {
    ann = sign_up("ann", :cataloger)
    for word in ["nom", "ger", "mal"] { _ = submit(ann, word) }
    first = ann.get("/submissions?limit=2")
    rest = ann.get("/submissions?limit=2&from={first.text_at("next")}")
    expect first.text_at("items.0.text") == "nom" and rest.text_at("items.0.text") == "mal"
    expect rest.json_at("next") == "null"
  })
}

test "a word has 1 to 64 characters" {
  with_server(() => {
    ann = sign_up("ann", :cataloger)
    expect submit(ann, "ö".repeat(64)).text_at("text") == "ö".repeat(64)
    expect submit(ann, "ö".repeat(65)).status() == 400
    expect submit(ann, "").status() == 400
  })
}

test "a document has 1 to 500 characters, and one that isn't there can't be removed" {
  with_server(() => {
    bat = first_scholar()
    expect submit_in(bat, "nom", "ө".repeat(500)).status() == 201
    for size in [0, 501] {
      expect_refused(submit_in(bat, "nom", "ө".repeat(size)), "document")
    }

    expect bat.delete("/submissions/{submit(bat, "nom").text_at("id")}/document").status() == 404
  })
}

test "an answer has 1 to 64 candidates, and a page 1 to 200 items" {
  with_server(() => {
    bat = first_scholar()
    for limit in [0, 65] {
      expect_refused(bat.get("/spellings?text=nom&limit={limit}"), "limit")
    }

    for limit in [0, 201] {
      expect_refused(bat.get("/submissions?limit={limit}"), "limit")
    }
  })
}

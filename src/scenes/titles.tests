// Spelling and submitting a title.
import json
import server/scenarios
import ../answer
import ../letters
import ./steps {
  approved, best, enter, expect_refused, first_scholar, found, found_by, history_title, line_of,
  lose_power_and_start, marked, parts_in, propose, put_rule, put_rulebook, sign_up, spell,
  spell_title, submit_in, submit_title, with_server,
}

with scenarios

fn bad_titles() -> List<Text> {
  ["", "...", "a ".repeat(51), "a".repeat(65), "nom" + " ".repeat(498)]
}

test "a title is spelled part by part, and each word as it is alone" {
  with_server(() => {
    bat = first_scholar()
    reply = spell_title(bat, history_title)
    expect reply.text_at("title") == history_title and reply.int_at("answer.revision") == 1
    expect parts_in(reply).join("|")
      == "word:Mongγol|gap: |word:ulus-un|gap: |word:teüke|gap: (|number:1921|gap:)."
    expect reply.text_at("answer.line") == "монгол улсын тэүх (1921)."
    expect reply.json_at("answer.cut_short") == "false"
    expect reply.json_at("answer.parts.2.candidates")
      == spell(bat, "ulus-un").json_at("answer.candidates")
    expect spell_title(bat, "1.").body
      == `{"title":"1.","answer":{"revision":1,"line":"1.","parts":`
        + `[{"kind":"number","text":"1"},{"kind":"gap","text":"."}],"cut_short":false}}`
  })
}

test "a title's words get their exceptions, their marks and their limit" {
  with_server(() => {
    (bat, title) = (first_scholar(), "sayin kümün-ü qotax 3a")
    _ = approved(bat, "/exceptions", "kümün", "хүн")
    expect line_of(bat, title) == "сайн хүний хото[x] [3]а"

    short = spell_title(bat, title, limit: 1)
    expect short.int_at("answer.parts.2.candidates.size") == 1
    expect short.text_at("answer.parts.2.candidates.0.spelling") == "хүний"
    expect short.text_at("answer.parts.2.candidates.0.basis") == "stem_exception"
    expect short.json_at("answer.parts.2.cut_short") == "true"
    expect short.json_at("answer.cut_short") == "true"
    expect short.json_at("answer.parts.0.cut_short") == "false"
  })
}

test "an exception joins a title's words, from its approval to its withdrawal" {
  with_server(() => {
    bat = first_scholar()
    id = propose(bat, "/exceptions", "köke qota", "хөххот").text_at("id")
    expect line_of(bat, "köke qota") == "хөх хот"
    expect bat.post("/exceptions/{id}/approve", "").status() == 200
    _ = approved(bat, "/exceptions", "qota ger", "хот айл")

    reply = spell_title(bat, "Köke  qota-yin nom")
    expect parts_in(reply) == ["word:Köke  qota-yin", "gap: ", "word:nom"]
    expect reply.text_at("answer.line") == "хөххотын ном"
    expect reply.json_at("answer.parts.0.candidates")
      == spell(bat, "Köke qota-yin").json_at("answer.candidates")
    expect line_of(bat, "köke, qota") == "хөх, хот"
    expect line_of(bat, "köke qota ger") == "хөххот гэр"
    expect line_of(bat, "qota ger") == "хот айл"

    expect bat.post("/exceptions/{id}/withdraw", "").status() == 200
    expect line_of(bat, "köke qota ger") == "хөх хот айл"
  })
}

test "an exception with a dash spells a text, but not a title or the search's words" {
  with_server(() => {
    (bat, word) = (first_scholar(), "köke\u{2013}qota")
    _ = approved(bat, "/exceptions", word, "хөххот")
    expect best(bat, word) == "хөххот by exception" and line_of(bat, word) == "хөх\u{2013}хот"

    _ = submit_in(bat, word, "MS 1")
    expect found("хөххот").contains("MS 1") and found_by("хөх хот") == ["MS 1: 1 1"]
    expect found_by("хөххот").is_empty()
  })
}

test "a word without candidates is in brackets in its title's line" {
  with_server(() => {
    bat = sign_up("bat", :scholar)
    book = `{"rules":[{"name":"a","from":"a","to":"ааааа"},{"name":"b","from":"b","to":"б"}]}`
    expect put_rulebook(bat, book).status() == 200
    reply = spell_title(bat, "b {"A".repeat(64)}.")
    expect reply.text_at("answer.line") == "б [{"A".repeat(64)}]."
    expect reply.json_at("answer.parts.2.candidates") == "[]"
    expect reply.json_at("answer.cut_short") == "true"
  })
}

test "a title's brackets are gaps, and a text's stray space is marked" {
  with_server(() => {
    bat = first_scholar()
    reply = spell_title(bat, "[nom] qotax")
    expect reply.text_at("answer.line") == "[ном] хото[x]"
    expect parts_in(reply) == ["gap:[", "word:nom", "gap:] ", "word:qotax"]
    expect marked(bat, "nom ") == "ном[ ]"
  })
}

test "a title is kept exactly, with its answer, through an edit and a power loss" (
  text: letters.Word,
) {
  with_server(() => {
    bat = first_scholar()
    titles: List<Text> = [
      "{text}/ a",
      "\r\n KO\u{308}ke\u{202f}\"\\\u{0}\t",
      "nom" + " ".repeat(497),
    ]
    replies = titles.map(title => submit_title(bat, title, "MS 1"))
    expect put_rule(bat, "k", "к", "base=1").status() == 200
    lose_power_and_start()
    for at, reply in replies {
      kept = bat.get("/submissions/{reply.text_at("id")}")
      expect kept.text_at("title") == titles[at] and kept.body == reply.body
      parts = json.decode<answer.TitleAnswer>(kept.json_at("answer")).parts
      expect parts.map(part => part.text).join("") == titles[at]
    }
  })
}

test "a title is listed, respelled and unlinked as a word is" {
  with_server(() => {
    bat = first_scholar()
    submitted = submit_title(bat, history_title, "MS 1")
    kept = "/submissions/{submitted.text_at("id")}"
    expect submitted.json_at("answer") == spell_title(bat, history_title).json_at("answer")
    _ = submit_in(bat, "nom", "MS 2")
    names = json.parse(bat.get("/submissions").body)
      .at("items")
      .items()
      .map(it => (it.at("text").opt_text(), it.at("title").opt_text()))
    expect names == [(none, some(history_title)), (some("nom"), none)]

    _ = approved(bat, "/exceptions", "teüke", "түүх")
    expect bat.get(kept).body == submitted.body
    respelled = bat.post("{kept}/respell?limit=1", "")
    expect respelled.text_at("answer.line") == "монгол улсын түүх (1921)."
    expect respelled.json_at("answer") == spell_title(bat, history_title, 1).json_at("answer")
    expect bat.get(kept).body == respelled.body

    expect bat.delete("{kept}/document").status() == 204
    expect not bat.get(kept).contains("MS 1") and bat.get(kept).text_at("title") == history_title
  })
}

test "a spelling is asked for by a text or by a title that's within its limits" {
  with_server(() => {
    ann = sign_up("ann", :cataloger)
    for title in bad_titles() { expect_refused(spell_title(ann, title), "title") }
    for query in ["", "text=", "text=nom&title=nom", "text=&title=nom"] {
      expect_refused(ann.get("/spellings?{query}"), "text")
    }
  })
}

test "a title that's refused isn't saved" {
  with_server(() => {
    ann = sign_up("ann", :cataloger)
    for title in bad_titles() { expect_refused(submit_title(ann, title, "MS 1"), "title") }
    for body in [`{"text":"nom","title":"nom"}`, `{}`, `{"document":"MS 1"}`, `{"title":null}`] {
      expect_refused(ann.post("/submissions", body), "text")
    }

    expect_refused(submit_title(ann, "nom", "MS 1", "preview=true"), "preview")
    expect submit_title(enter("/join", "bat"), "nom", "MS 1").status() == 403
    expect ann.get("/submissions").int_at("items.size") == 0
  })
}

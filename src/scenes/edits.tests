// Editing the rulebook.
import tasks
import server/scenarios
import ./steps {
  approved, expect_refused, first_scholar, put_rule, put_rulebook, revision, sign_up, submit,
  with_server,
}

with scenarios

test "an edit replaces one rule in its place, and earlier rulebooks are kept" {
  with_server(() => {
    bat = sign_up("bat", :scholar)
    book = `{"rules":[{"name":"q","from":"q","to":"х"},{"name":"a","from":"a","to":"а"}]}`
    expect put_rulebook(bat, book).status() == 200
    expect put_rule(bat, "q", "к", "base=1").text_at("subject.rule") == "q"

    expect bat.get("/rulebook").text_at("rulebook.rules.0.to") == "к"
    expect bat.get("/rulebook").text_at("rulebook.rules.1.to") == "а"
    expect bat.get("/rulebook?revision=1").text_at("rulebook.rules.0.to") == "х"
    expect bat.get("/rulebook?revision=0").int_at("rulebook.rules.size") == 0
    expect bat.get("/rulebook?revision=3").status() == 404
  })
}

test "a bad edit is refused with its reason, and saves nothing" {
  with_server(() => {
    bat = first_scholar()
    refusal = put_rulebook(bat, `{"rules":[{"name":"a","from":"<v>","to":"а"}]}`)
    expect_refused(refusal, "rules[0].from")
    expect put_rule(bat, "q", "#", "base=1").status() == 400
    expect put_rule(bat, "x", "х", "base=1").status() == 404
    expect bat.put("/rulebook/rules/q?base=1", `{"name":"k","from":"k","to":"к"}`).status() == 400
    expect put_rule(bat, "q", "к", "base=0").text_at("error") == "stale_base"
    expect put_rule(bat, "q", "к", "base=2").text_at("error") == "stale_base"
    expect revision(bat) == 1
  })
}

test "when scholars edit the same revision at once, only one succeeds" {
  with_server(() => {
    (bat, letters) = (first_scholar(), ["к", "г", "ф"])
    statuses = simulate(
      only: [],
      () => tasks.map_index(3, i => put_rule(bat, "q", letters[i], "base=1").status()),
    )
    expect statuses.sorted() == [200, 409, 409] and revision(bat) == 2
  })
}

// This runs many times, with a crash, a power loss, a full disk or a failed sync at each write.
test "whatever fails, an edit is saved with its report, and a retry saves nothing twice" {
  with_server(() => {
    bat = first_scholar()
    _ = approved(bat, "/examples", "qota", "хот")
    (editor, cataloger) =
      (bat.with_header("idempotency-key", "e"), bat.with_header("idempotency-key", "s"))
    (edited, submitted) =
      simulate(() => (put_rule(editor, "q", "к", "base=1"), submit(cataloger, "Nom")))
    if edited.end is :status(200) { expect bat.get("/revisions/2").body == edited.body }
    if submitted.end is :status(201) {
      expect bat.get("/submissions/{submitted.text_at("id")}").body == submitted.body
    }

    expect put_rule(editor, "q", "к", "base=1").int_at("changes.items.size") == 1
    expect submit(cataloger, "Nom").status() == 201
    expect revision(bat) == 2 and bat.get("/submissions").int_at("items.size") == 1
  })
}

// Proposing examples and exceptions, and deciding on them.
import tasks
import server/scenarios
import ./steps {
  approved, best, expect_refused, first_scholar, propose, put_rule, sign_up, spell, with_server,
}

with scenarios

test "an example is proposed, approved by a scholar, and withdrawn for good" {
  with_server(() => {
    (ann, bat) = (sign_up("ann", :cataloger), sign_up("bat", :scholar))
    id = propose(ann, "/examples", "Nom", "Ном").text_at("id")
    _ = propose(ann, "/examples", "ger", "гэр")
    expect ann.post("/examples/{id}/approve", "").status() == 403
    expect bat.post("/examples/{id}/approve", "").text_at("status") == "approved"
    expect bat.post("/examples/{id}/approve", "").status() == 409

    listed = ann.get("/examples?status=approved")
    expect listed.int_at("items.size") == 1 and listed.text_at("items.0.word") == "Nom"
    expect listed.text_at("items.0.proposed.by") == "ann"
    expect listed.text_at("items.0.approved.by") == "bat"
    expect ann.get("/examples").int_at("items.size") == 2

    expect bat.post("/examples/{id}/withdraw", "").text_at("status") == "withdrawn"
    expect bat.post("/examples/{id}/approve", "").status() == 409
    expect bat.post("/examples/nothing/approve", "").status() == 404
  })
}

test "a proposed spelling has to be Cyrillic" {
  with_server(() => {
    ann = sign_up("ann", :cataloger)
    for spelling in ["", " ", "ном ", "нoм", "н".repeat(65)] {  // The fourth has a Latin o.
      expect_refused(propose(ann, "/examples", "nom", spelling), "spelling")
    }
  })
}

test "an exception outranks the rules from its approval until its withdrawal" {
  with_server(() => {
    (bat, ann) = (first_scholar(), sign_up("ann", :cataloger))
    _ = approved(bat, "/examples", "čaγan-u", "цагааны")
    id = propose(ann, "/exceptions", "C\u{30c}aγan", "Цагаан").text_at("id")
    expect bat.post("/exceptions/{id}/approve?preview=true", "").int_at("tally.fixed") == 1
    expect best(ann, "čaγan") == "цаан by rules"

    report = bat.post("/exceptions/{id}/approve", "")
    expect report.int_at("tally.fixed") == 1
    expect report.text_at("changes.items.0.parted.after.step.rule") == id
    expect best(ann, "čaγan") == "цагаан by exception"
    expect best(ann, "čaγan-ača") == "цагаанаас by stem_exception"
    expect spell(ann, "čaγan").text_at("answer.candidates.1.spelling") == "цаан"
    expect ann.get("/exceptions?status=approved").text_at("items.0.id") == id

    // The rulebook is as it was at revision 1, so that's still a good base.
    expect put_rule(bat, "n", "ң", "base=1").int_at("tally.passing") == 1
    expect bat.post("/exceptions/{id}/withdraw", "").int_at("tally.broken") == 1
    expect best(ann, "čaγan") == "цааң by rules"
  })
}

test "the longest exception comes first, however its word is typed" {
  with_server(() => {
    bat = first_scholar()
    _ = approved(bat, "/exceptions", "Ö".repeat(32), "Ө".repeat(64))
    expect best(bat, "o\u{308}".repeat(32)) == "{"ө".repeat(64)} by exception"
    expect best(bat, "ö".repeat(32) + "-TÜR") == "{"ө".repeat(64)}т by stem_exception"
    expect best(bat, "ö".repeat(33)).ends_with(" by rules")
  })
}

test "withdrawing an exception that's only proposed makes a revision with no changes" {
  with_server(() => {
    (bat, proposal) =
      (first_scholar(), `{"word":"ger","spelling":"гэр","note":"from a dictionary"}`)
    id = bat.post("/exceptions", proposal).text_at("id")
    report = bat.post("/exceptions/{id}/withdraw", "")
    expect report.int_at("revision") == 2 and report.text_at("subject.withdrawn_exception") == id
    expect report.json_at("changes.items") == "[]"

    listed = bat.get("/exceptions?status=withdrawn")
    expect listed.int_at("items.size") == 1 and listed.text_at("items.0.id") == id
    expect listed.text_at("items.0.note") == "from a dictionary"
    expect not listed.body.contains(`"approved"`)
    expect bat.get("/exceptions?status=proposed").json_at("items") == "[]"
    expect_refused(bat.get("/exceptions?status=x"), "status")
  })
}

test "when two exceptions for a word are approved at once, only one takes effect" {
  with_server(() => {
    (bat, spellings) = (first_scholar(), ["тэнгэр", "тэнгэрь"])
    ids = spellings.map(it => propose(bat, "/exceptions", "tngri", it).text_at("id"))
    statuses = simulate(
      only: [],
      () => tasks.map_index(2, i => bat.post("/exceptions/{ids[i]}/approve", "").status()),
    )
    expect statuses.sorted() == [200, 409]

    winner = if statuses[0] == 200 { 0 } else { 1 }
    expect best(bat, "tngri") == "{spellings[winner]} by exception"
    expect bat.post("/exceptions/{ids[1 - winner]}/approve", "").text_at("error") == "has_exception"
  })
}

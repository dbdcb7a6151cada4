// What a write accepts: its parameters, `?preview=` and its body.
import url
import server/scenarios { TestClient, anonymous }
import ./steps {
  admin, approved, enter, expect_refused, first_scholar, found, propose, put_rule, revision, spell,
  submit_in, with_server,
}

with scenarios

// The method, path and body of each write that isn't an edit, in an order in which they all work.
pub fn other_writes(cataloger: TestClient, member: Str) -> List<(Text, Text, Text)> {
  (word, entry) = (`{"text":"nom","document":"MS 1"}`, `{"word":"nom","spelling":"ном"}`)
  submission = cataloger.post("/submissions", word).text_at("id")
  example = cataloger.post("/examples", entry).text_at("id")
  [
    ("POST", "/submissions", word),
    ("POST", "/submissions/{submission}/respell", ""),
    ("DELETE", "/submissions/{submission}/document", ""),
    ("POST", "/examples", entry),
    ("POST", "/exceptions", entry),
    ("POST", "/examples/{example}/approve", ""),
    ("POST", "/examples/{example}/withdraw", ""),
    ("PUT", "/members/{member}/role", `{"role":"cataloger"}`),
  ]
}

// Every write but joining, logging in and logging out, with the parameters that it takes.
fn every_write(scholar: TestClient, member: Str) -> List<(Text, Text, Text)> {
  exception = propose(scholar, "/exceptions", "nom", "нам").text_at("id")
  edits: List<(Text, Text, Text)> = [
    ("PUT", "/rulebook/rules/m?base=1&preview=false", `{"name":"m","from":"m","to":"н"}`),
    ("PUT", "/rulebook?base=2&preview=false", `{"rules":[]}`),
    ("POST", "/exceptions/{exception}/approve?preview=false", ""),
    ("POST", "/exceptions/{exception}/withdraw?preview=false", ""),
  ]

  edits + other_writes(scholar, member).map(((method, path, body)) => {
    is_spelled = path == "/submissions" or path.ends_with("/respell")
    (method, "{path}?{if is_spelled { "limit=1&" } else { "" }}%70review=false", body)
  })
}

type ParameterName = Text where 1 <= it.char_count() <= 20

test "a decision on an example refuses to be previewed" {
  with_server(() => {
    bat = first_scholar()
    qota = approved(bat, "/examples", "qota", "хот")
    expect_refused(bat.post("/examples/{qota}/withdraw?preview=true", ""), "preview")
    expect bat.get("/examples").text_at("items.0.status") == "approved"

    usun = propose(bat, "/examples", "usun", "ус").text_at("id")
    expect_refused(bat.post("/examples/{usun}/approve?preview=true", ""), "preview")
    expect bat.get("/examples").text_at("items.1.status") == "proposed"
    expect bat.post("/examples/{usun}/approve?preview=false", "").text_at("status") == "approved"
  })
}

test "a submission, and the removal of its document, refuse to be previewed" {
  with_server(() => {
    (bat, usun) = (first_scholar(), `{"text":"usun","document":"MS 1"}`)
    expect_refused(bat.post("/submissions?preview=true", usun), "preview")
    expect bat.get("/submissions").int_at("items.size") == 0

    id = bat.post("/submissions", usun).text_at("id")
    expect_refused(bat.delete("/submissions/{id}/document?preview=true"), "preview")
    expect found("усан") == `[{"document":"MS 1","text":"usun","rank":2}]`
  })
}

// The edit goes first, and what it makes of the value says what the other writes have to do.
test "every other write goes ahead just when an edit with the same ?preview= is saved" {
  value = each("true", "false", "", "1", "0", "on", "TRUE", "maybe", "false&preview=true")
  with_server(() => {
    (bat, ann, root) = (first_scholar(), enter("/join", "ann"), admin())
    writes = other_writes(bat, "ann")
    _ = put_rule(bat, "m", "н", "base=1&preview={value}")
    is_meant = revision(bat) == 2

    submission = bat.get("/submissions").text_at("items.0.id")
    pages = ["/submissions/{submission}", "/submissions", "/examples", "/exceptions"]
    for (method, path, body) in writes {
      before = pages.flat_map(page => [bat.get(page).body, ann.get(page).body])
      reply = root.call(method, "{path}?preview={value}", body)
      after = pages.flat_map(page => [bat.get(page).body, ann.get(page).body])
      if is_meant { expect reply.status() < 300 } else { expect_refused(reply, "preview") }
      expect (after != before) == is_meant
    }
  })
}

test "a mistyped preview is refused, and isn't carried out" {
  with_server(() => {
    bat = first_scholar()
    withdraw = "/exceptions/{approved(bat, "/exceptions", "kümün", "хүн")}/withdraw"
    expect_refused(bat.post("{withdraw}?Preview=true", ""), "Preview")
    expect bat.post(withdraw, `{"preview":true}`).status() == 400
    expect_refused(bat.put("/rulebook?base=2&preveiw=true", `{}`), "preveiw")
    expect bat.get("/exceptions").text_at("items.0.status") == "approved" and revision(bat) == 2

    id = submit_in(bat, "nom", "MS 1").text_at("id")
    expect_refused(bat.delete("/submissions/{id}/document?dry_run=1"), "dry_run")
    expect anonymous().get("/search?spelling={"ном".percent_encode()}&x=1").contains("MS 1")
    expect bat.post(withdraw, `{}`).int_at("revision") == 3
  })
}

test "a write changes nothing if it has a parameter or a body that it doesn't take" (
  drawn: ParameterName,
) {
  set_time_limit(120s)
  with_server(() => {
    (bat, ann, root) = (first_scholar(), enter("/join", "ann"), admin())
    writes = every_write(bat, "ann")
    submission = "/submissions/{bat.get("/submissions").text_at("items.0.id")}"
    pages = [submission, "/submissions", "/examples", "/exceptions", "/revisions"]
    names: List<Text> = [drawn, "Preview", "preview[]", "base", "limit", "from", "text"]
    for (method, target, body) in writes {
      before = pages.flat_map(page => [bat.get(page).body, ann.get(page).body])
      (path, query) = (target.cut('?').0, target.cut('?').1 else "")
      for name in names {
        if name == "preview" or url.find_param(query, name) is not none { continue }
        sent = name.percent_encode()
        for wrong in ["{sent}=1&{query}", "{query}&{sent}=", copy sent] {
          expect_refused(root.call(method, "{path}?{wrong}", body), name)
        }
      }

      wrong_bodies: List<Text> = if body.is_empty() {
        [`{"preview":true}`, "preview=true", "null", "[]", " ", `{`, `{}{}`]
      } else {
        [`{"preview":true,` + body[1..]]
      }

      for wrong in wrong_bodies { expect root.call(method, target, wrong).status() == 400 }
      expect pages.flat_map(page => [bat.get(page).body, ann.get(page).body]) == before

      expect root.call(method, target, body).status() < 300
      expect pages.flat_map(page => [bat.get(page).body, ann.get(page).body]) != before
    }
  })
}

test "a write that takes no body goes ahead with an empty object, of any type" {
  (empty, body_type) = each((`{}`, scenarios.BodyType.json), (" \{ }\n", :json), (`{}`, :form))
  with_server(() => {
    (bat, _, root) = (first_scholar(), enter("/join", "ann"), admin())
    for (method, target, body) in every_write(bat, "ann") {
      reply = if body.is_empty() {
        root.call(method, target, empty, body_type)
      } else {
        root.call(method, target, body)
      }

      expect reply.status() < 300
    }
  })
}

test "a write is refused for its caller, a stray parameter, its preview and its body, in that order" {
  with_server(() => {
    (bat, visitor) = (first_scholar(), enter("/join", "ann"))
    approve = "/examples/{propose(bat, "/examples", "nom", "ном").text_at("id")}/approve"
    stray = "{approve}?preview=true&b=1&a=1"
    expect anonymous().post(stray, "").status() == 401 and visitor.post(stray, "").status() == 403
    expect_refused(bat.post(stray, ""), "b")
    expect_refused(bat.post("{approve}?preview=true", `{"x":1}`), "preview")

    keyed = bat.with_header("idempotency-key", "k")
    expect_refused(keyed.post("{approve}?x=1", ""), "x")
    expect keyed.post(approve, "").text_at("status") == "approved"
  })
}

test "an edit's base is checked before its preview, and a submission's limit after" {
  with_server(() => {
    bat = first_scholar()
    expect_refused(bat.put("/rulebook?preview=x&base=x", `{"x":1}`), "base")
    expect_refused(bat.put("/rulebook?preview=x&base=1", `{"x":1}`), "preview")
    expect_refused(bat.post("/submissions?limit=0&preview=true", `{"x":1}`), "preview")
    expect_refused(bat.post("/submissions?limit=0", `{"x":1}`), "limit")

    expect_refused(put_rule(bat, "q", "к", "base=1&base=1"), "base")
    expect put_rule(bat, "q", "к", "base=1&").int_at("revision") == 2
  })
}

test "joining, logging in and logging out ignore what they don't take" {
  with_server(() => {
    _ = enter("/join?x=1&preview=true", "ann")
    ann = enter("/login?x=1&preview=true", "ann")
    expect ann.post("/logout?x=1&preview=true", `{"preview":true}`).status() < 300
    expect spell(ann, "nom").status() == 401
  })
}

// These tests run the real server on a simulated network, disk and clock.
import json
import url
import server/access_test { Customer }
import server/request_search
import server/rules
import server/scenarios { TestClient, anonymous }
import server/store
import ./answer
import ./catalog_model { separators }
import ./comparison
import ./entry
import ./replay
import ./samples { sample_rulebook }
import ./spelling
import ./scenes/steps {
  admin, approved, enter, expect_refused, first_change, first_scholar, found, found_by,
  marked_fields, parts_in, propose, put_rule, put_rulebook, revision, sign_up, small_rulebook,
  spell, spell_title, submit_in, submit_title, with_server,
}

test "a decision on an example refuses to be previewed" with scenarios {
  with_server(() => {
    bat = first_scholar()
    qota = approved(bat, "/examples", "qota", "хот")
    expect_refused(bat.post("/examples/{qota}/withdraw?preview=true", ""), "preview")
    expect bat.get("/examples").text_at("items.0.status") == "approved"

    usun = propose(bat, "/examples", "usun", "ус").text_at("id")
    expect_refused(bat.post("/examples/{usun}/approve?preview=true", ""), "preview")
    expect bat.get("/examples").text_at("items.1.status") == "proposed"
    expect bat.post("/examples/{usun}/approve?preview=false", "").text_at("status") == "approved"
  })
}

test "a submission, and the removal of its document, refuse to be previewed" with scenarios {
  with_server(() => {
    (bat, usun) = (first_scholar(), `{"text":"usun","document":"MS 1"}`)
    expect_refused(bat.post("/submissions?preview=true", usun), "preview")
    expect bat.get("/submissions").int_at("items.size") == 0

    id = bat.post("/submissions", usun).text_at("id")
    expect_refused(bat.delete("/submissions/{id}/document?preview=true"), "preview")
    expect found("усан") == `[{"document":"MS 1","text":"usun","rank":2}]`
  })
}

test "a mistyped preview is refused, and isn't carried out" with scenarios {
  with_server(() => {
    bat = first_scholar()
    withdraw = "/exceptions/{approved(bat, "/exceptions", "kümün", "хүн")}/withdraw"
    expect_refused(bat.post("{withdraw}?Preview=true", ""), "Preview")
    expect bat.post(withdraw, `{"preview":true}`).status() == 400
    expect_refused(bat.put("/rulebook?base=2&preveiw=true", `{}`), "preveiw")
    expect bat.get("/exceptions").text_at("items.0.status") == "approved" and revision(bat) == 2

    id = submit_in(bat, "nom", "MS 1").text_at("id")
    expect_refused(bat.delete("/submissions/{id}/document?dry_run=1"), "dry_run")
    expect anonymous().get("/search?spelling={"ном".percent_encode()}&x=1").contains("MS 1")
    expect bat.post(withdraw, `{}`).int_at("revision") == 3
  })
}

// The method, path and body of each write that isn't an edit, in an order in which they all work.
fn other_writes(cataloger: TestClient, member: Str) -> List<(Text, Text, Text)> {
  (word, entry) = (`{"text":"nom","document":"MS 1"}`, `{"word":"nom","spelling":"ном"}`)
  submission = cataloger.post("/submissions", word).text_at("id")
  example = cataloger.post("/examples", entry).text_at("id")
  [
    ("POST", "/submissions", word),
    ("POST", "/submissions/{submission}/respell", ""),
    ("DELETE", "/submissions/{submission}/document", ""),
    ("POST", "/examples", entry),
    ("POST", "/exceptions", entry),
    ("POST", "/examples/{example}/approve", ""),
    ("POST", "/examples/{example}/withdraw", ""),
    ("PUT", "/members/{member}/role", `{"role":"cataloger"}`),
  ]
}

// The edit goes first, and what it makes of the value says what the other writes have to do.
test "every other write goes ahead just when an edit with the same ?preview= is saved"
    with scenarios {
  value = each("true", "false", "", "1", "0", "on", "TRUE", "maybe", "false&preview=true")
  with_server(() => {
    (bat, ann, root) = (first_scholar(), enter("/join", "ann"), admin())
    writes = other_writes(bat, "ann")
    _ = put_rule(bat, "m", "н", "base=1&preview={value}")
    is_meant = revision(bat) == 2

    submission = bat.get("/submissions").text_at("items.0.id")
    pages = ["/submissions/{submission}", "/submissions", "/examples", "/exceptions"]
    for (method, path, body) in writes {
      before = pages.flat_map(page => [bat.get(page).body, ann.get(page).body])
      reply = root.call(method, "{path}?preview={value}", body)
      after = pages.flat_map(page => [bat.get(page).body, ann.get(page).body])
      if is_meant { expect reply.status() < 300 } else { expect_refused(reply, "preview") }
      expect (after != before) == is_meant
    }
  })
}

// Every write but joining, logging in and logging out, with the parameters that it takes.
fn every_write(scholar: TestClient, member: Str) -> List<(Text, Text, Text)> {
  exception = propose(scholar, "/exceptions", "nom", "нам").text_at("id")
  edits: List<(Text, Text, Text)> = [
    ("PUT", "/rulebook/rules/m?base=1&preview=false", `{"name":"m","from":"m","to":"н"}`),
    ("PUT", "/rulebook?base=2&preview=false", `{"rules":[]}`),
    ("POST", "/exceptions/{exception}/approve?preview=false", ""),
    ("POST", "/exceptions/{exception}/withdraw?preview=false", ""),
  ]

  edits + other_writes(scholar, member).map(((method, path, body)) => {
    is_spelled = path == "/submissions" or path.ends_with("/respell")
    (method, "{path}?{if is_spelled { "limit=1&" } else { "" }}%70review=false", body)
  })
}

type ParameterName = Text where 1 <= it.char_count() <= 20

test "a write changes nothing if it has a parameter or a body that it doesn't take" (
  drawn: ParameterName,
) with scenarios {
  set_time_limit(120s)
  with_server(() => {
    (bat, ann, root) = (first_scholar(), enter("/join", "ann"), admin())
    writes = every_write(bat, "ann")
    submission = "/submissions/{bat.get("/submissions").text_at("items.0.id")}"
    pages = [submission, "/submissions", "/examples", "/exceptions", "/revisions"]
    names: List<Text> = [drawn, "Preview", "preview[]", "base", "limit", "from", "text"]
    for (method, target, body) in writes {
      before = pages.flat_map(page => [bat.get(page).body, ann.get(page).body])
      (path, query) = (target.cut('?').0, target.cut('?').1 else "")
      for name in names {
        if name == "preview" or url.find_param(query, name) is not none { continue }
        sent = name.percent_encode()
        for wrong in ["{sent}=1&{query}", "{query}&{sent}=", copy sent] {
          expect_refused(root.call(method, "{path}?{wrong}", body), name)
        }
      }

      wrong_bodies: List<Text> = if body.is_empty() {
        [`{"preview":true}`, "preview=true", "null", "[]", " ", `{`, `{}{}`]
      } else {
        [`{"preview":true,` + body[1..]]
      }

      for wrong in wrong_bodies { expect root.call(method, target, wrong).status() == 400 }
      expect pages.flat_map(page => [bat.get(page).body, ann.get(page).body]) == before

      expect root.call(method, target, body).status() < 300
      expect pages.flat_map(page => [bat.get(page).body, ann.get(page).body]) != before
    }
  })
}

test "a write that takes no body goes ahead with an empty object, of any type" with scenarios {
  (empty, body_type) = each((`{}`, scenarios.BodyType.json), (" \{ }\n", :json), (`{}`, :form))
  with_server(() => {
    (bat, _, root) = (first_scholar(), enter("/join", "ann"), admin())
    for (method, target, body) in every_write(bat, "ann") {
      reply = if body.is_empty() {
        root.call(method, target, empty, body_type)
      } else {
        root.call(method, target, body)
      }

      expect reply.status() < 300
    }
  })
}

test "joining, logging in and logging out ignore what they don't take" with scenarios {
  with_server(() => {
    _ = enter("/join?x=1&preview=true", "ann")
    ann = enter("/login?x=1&preview=true", "ann")
    expect ann.post("/logout?x=1&preview=true", `{"preview":true}`).status() < 300
    expect spell(ann, "nom").status() == 401
  })
}

test "a write is refused for its caller, a stray parameter, its preview and its body, in that order"
    with scenarios {
  with_server(() => {
    (bat, visitor) = (first_scholar(), enter("/join", "ann"))
    approve = "/examples/{propose(bat, "/examples", "nom", "ном").text_at("id")}/approve"
    stray = "{approve}?preview=true&b=1&a=1"
    expect anonymous().post(stray, "").status() == 401 and visitor.post(stray, "").status() == 403
    expect_refused(bat.post(stray, ""), "b")
    expect_refused(bat.post("{approve}?preview=true", `{"x":1}`), "preview")

    keyed = bat.with_header("idempotency-key", "k")
    expect_refused(keyed.post("{approve}?x=1", ""), "x")
    expect keyed.post(approve, "").text_at("status") == "approved"
  })
}

test "an edit's base is checked before its preview, and a submission's limit after" with scenarios {
  with_server(() => {
    bat = first_scholar()
    expect_refused(bat.put("/rulebook?preview=x&base=x", `{"x":1}`), "base")
    expect_refused(bat.put("/rulebook?preview=x&base=1", `{"x":1}`), "preview")
    expect_refused(bat.post("/submissions?limit=0&preview=true", `{"x":1}`), "preview")
    expect_refused(bat.post("/submissions?limit=0", `{"x":1}`), "limit")

    expect_refused(put_rule(bat, "q", "к", "base=1&base=1"), "base")
    expect put_rule(bat, "q", "к", "base=1&").int_at("revision") == 2
  })
}

// A reported change, as it was saved before reports had marks.
data OldChange { word: Text, expected: Text, difference: OldDifference }

data OldDifference {
  verdict: comparison.Verdict,
  before: OldOutcome,
  after: OldOutcome,
  parted: OldParting?,
}

data OldOutcome { best: Text?, expected_rank: Int?, candidates: Int, cut_short: Bool }
data OldParting { shared_steps: Int, form: Text, before: OldBranch?, after: OldBranch? }
data OldBranch { rank: Int, spelling: Text, step: answer.ShownStep? }

const old_change = OldChange {
  word: "nom",
  expected: "ном",
  difference: OldDifference {
    verdict: :broken,
    before: OldOutcome { best: "ном", expected_rank: 1, candidates: 1, cut_short: false },
    after: OldOutcome { best: "нoм", expected_rank: none, candidates: 1, cut_short: false },
    parted: OldParting {
      shared_steps: 2,
      form: "нoм",
      before: OldBranch { rank: 1, spelling: "ном", step: none },
      after: OldBranch { rank: 1, spelling: "нoм", step: none },
    },
  },
}

// The tables that the release before the separators wrote, without today's rules on them.
type OldState {
  revisions: store.Table<Int, state.Revision> = store.Table(),
  rulebooks: store.Table<Int, rulebook.Rulebook> = store.Table(),
  changes: store.Table<(Int, Text), OldChange> = store.Table(),
  exceptions: store.Table<Text, entry.Entry> = store.Table(),
  submissions: store.Table<Text, state.Submission> = store.Table(),
  answers: store.Table<Text, answer.Answer> = store.Table(),
  title_answers: store.Table<Text, answer.TitleAnswer> = store.Table(),
  documents: store.Table<Text, Text> = store.Table(),
}

OldState is store.Tables

OldState is saved_state.Stored {
  keeps_members = true
  fn rules(_before: OldState, _after: OldState, edit _tx: saved_state.Tx) {}
}

fn old_part(text: Str) -> answer.ShownPart {
  if text == " " { return answer.ShownPart { kind: :gap, text } }
  alone = answer.Answer(1, spelling.spell(samples.grammar_of(sample_rulebook()), text, _ => []))
  answer.ShownPart { kind: :word, text, candidates: alone.candidates, cut_short: alone.cut_short }
}

// That release took each separator for a letter, so it approved all three of these exceptions.
fn OldState.fill(edit self) {
  made = state.Stamp { by: "bat", at: Moment.epoch() }
  tally = replay.Tally { replayed: 0, passing: 0, changed: 0, broken: 0, fixed: 0 }
  @revisions.insert(1, state.Revision { subject: :rulebook, made, tally })
  @rulebooks.insert(1, json.decode<rulebook.Rulebook>(sample_rulebook()))
  @changes.insert((1, "0"), old_change)

  for at, (word, spelled) in [
    ("sin\u{180e}e", "шинээ"),
    ("sin-e", "шинэ"),
    ("Sin\u{2011}e", "шине"),
  ] {
    @exceptions.insert("{at}", entry.Entry {
      word,
      spelling: spelled,
      note: "",
      proposed: made,
      approved: made,
    })
  }

  for at, text in ["ulus\u{202f}un", "sin\u{180e}e"] {
    spellings = spelling.spell(samples.grammar_of(sample_rulebook()), text, _ => [])
    @submissions.insert("0{at}", state.Submission { text, submitted: made })
    @answers.insert("0{at}", answer.Answer(1, spellings))
    @documents.insert("0{at}", "MS {at + 1}")
  }

  // It took this punctuation for letters too. The last title now has 240 numbers.
  for at, text in ["“nom”", "…", "{"1…".repeat(30)} ".repeat(8)] {
    parts = text.char_list().chunks_by(it => it == ' ').map(run => old_part(Text.from_chars(run)))
    @submissions.insert("0{at + 2}", state.Submission { text, submitted: made, is_title: true })
    @title_answers.insert("0{at + 2}", answer.TitleAnswer(1, parts))
    @documents.insert("0{at + 2}", "MS {at + 3}")
  }
}

fn main_on_old_data() -> u8 {
  old_database = saved_state.Database<OldState>.new()
  {
    with saved_state.Store = old_database.open() {
      old_database.change(rules.no_caller(), (tables, _) => tables.fill())
    }
  } catch e {
    panic("the old data wasn't saved: {e}")
  }

  main()
}

fn with_old_data(scenario: fn()) {
  scenarios.run(
    main_on_old_data,
    settings: ["ADMIN_NAME=root", "ADMIN_PASSWORD=root password"],
    scenario,
  )
}

test "an old submission is found as if it had a hyphen, and keeps its answer until it's respelled"
    with scenarios {
  with_old_data(() => {
    (ann, best_marked) = (sign_up("ann", :cataloger), "answer.candidates.0.marked")
    expect found("улсын").contains("MS 1") and found_by("улс") == ["MS 1: 1s"]
    expect ann.get("/submissions/00").text_at(best_marked) == "улас[\u{202f}]ун"
    expect ann.post("/submissions/00/respell", "").text_at(best_marked) == "улсын"
    expect ann.get("/submissions/00").text_at("text") == "ulus\u{202f}un"
  })
}

test "an old title is searched and respelled by the new gaps, however many words it has now"
    with scenarios {
  with_old_data(() => {
    ann = sign_up("ann", :cataloger)
    expect found_by("ном") == ["MS 3: 1"] and found_by("1") == ["MS 5: 1"]
    expect ann.get("/submissions/02").text_at("answer.line") == "[“]ном[”]"
    expect ann.post("/submissions/02/respell", "").text_at("answer.line") == "“ном”"
    expect parts_in(ann.get("/submissions/03")) == ["word:…"]
    expect parts_in(ann.post("/submissions/03/respell", "")) == ["gap:…"]
    expect ann.post("/submissions/04/respell", "").int_at("answer.parts.size") == 480
    expect ann.get("/submissions").int_at("items.size") == 5
  })
}

test "an old report is as it was, with null for its marks" with scenarios {
  with_old_data(() => {
    report = sign_up("ann", :cataloger).get("/revisions/1")
    expect first_change(report, marked_fields) == "null null null null"
    expect first_change(report, [
      "verdict", "before.best", "after.candidates", "parted.after.spelling",
    ]) == `"broken" "ном" 1 "нoм"`
  })
}

test "old exceptions that are now for one word all stay in force, until each is withdrawn"
    with scenarios {
  with_old_data(() => {
    bat = sign_up("bat", :scholar)
    another = propose(bat, "/exceptions", "sin\u{202f}e", "шин").text_at("id")
    var in_force: List<Text> = ["шинэ", "шинээ", "шине"]
    for id in ["1", "0", "2"] {
      for separator in separators {
        sent = json.decode<answer.Answer>(spell(bat, "sin{separator}e").json_at("answer"))
        expect sent.candidates.map(it => it.spelling) == in_force + ["шин"]
        expect sent.candidates.count(it => it.basis is :exception) == in_force.size
      }

      for at, it in in_force { expect found_by(it) == ["MS 2: {at + 1}"] }
      expect bat.post("/exceptions/{another}/approve", "").text_at("error") == "has_exception"
      expect bat.post("/exceptions/{id}/withdraw", "").status() == 200
      expect found_by(in_force.remove(0)).is_empty()
    }

    expect bat.post("/exceptions/{another}/approve", "").status() == 200
  })
}

fn set_up_customer(name: Str) -> Customer {
  (scholar, cataloger) = (sign_up(name, :scholar), sign_up("{name}-cataloger", :cataloger))
  visitor = sign_up("{name}-visitor", :visitor)
  _ = put_rulebook(scholar, small_rulebook)
  _ = approved(scholar, "/examples", "qota", "хот")
  _ = propose(cataloger, "/examples", "nom", "ном")
  _ = approved(scholar, "/exceptions", name, "хот")
  _ = propose(cataloger, "/exceptions", "{name}-u", "ном")
  _ = cataloger.post("/submissions", `{"text":"qo","document":"MS 1"}`)
  _ = cataloger.get("/spellings?text=qo&limit=1")
  _ = spell_title(cataloger, "qo 1", limit: 1)
  _ = submit_title(cataloger, "qo 1", "MS 2")
  _ = cataloger.get("/search?spelling={"хо".percent_encode()}")
  _ = cataloger.get("/search?words=1&limit=1&from=0")
  _ = put_rule(scholar, "q", "к", "base={revision(scholar)}")
  for (method, path, body) in other_writes(cataloger, "{name}-cataloger") {
    _ = admin().call(method, "{path}?preview=false", body)
  }

  Customer {
    people: [scholar, cataloger, visitor],
    staff: [admin()],
    staff_only: ["/members/*"],
    refused: [
      (visitor, "/* except /join /login /logout /healthz /search"),
      (cataloger, "PUT /rulebook/*"),
      (cataloger, "POST /examples/:id/*"),
      (cataloger, "POST /exceptions/:id/*"),
    ],
  }
}

// Everyone works on one archive, so this tests the roles, on every route that there is.
test "each route refuses the roles that may not use it" with scenarios {
  set_time_limit(5m)
  access_test.run(with_server, set_up_customer, [:shared("/*")])
}

// This sends thousands of generated requests, and fails if one breaks a rule in state.stet, causes
// a panic or gets a 500.
test "no sequence of requests breaks a rule" (seed: request_search.Seed) with scenarios {
  set_time_limit(5m)
  request_search.run(with_server, seed, set_up_customer)
}

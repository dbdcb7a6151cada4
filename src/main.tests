// These tests try every route of the real server, on a simulated network, disk and clock. The
// scenes about each feature are in scenes/, and the steps that they share are in
// scenes/steps.tests.
import server/access_test { Customer }
import server/request_search
import server/scenarios { TestClient }
import ./scenes/steps {
  admin, approved, propose, put_rule, put_rulebook, revision, sign_up, small_rulebook, spell_title,
  submit_title, with_server,
}
import ./scenes/writes { other_writes }

const full_rule = `
  {"name":"q","from":"q","to":"х","left":"#","right":"<v>","note":"n",
    "alternatives":[{"to":"г","cost":2},{"to":"к"}]}
  `

const full_rulebook = `
  {"classes":{"v":"ao","w":"e"},
    "rules":[{"name":"q","from":"q","to":"х","left":"#","right":"<v>","note":"n",
    "alternatives":[{"to":"г","cost":2},{"to":"к"}]}],
    "suffixes":[{"name":"s","forms":["-u"],"to":"ы","left":"н","note":"n",
    "alternatives":[{"to":"и","cost":2},{"to":"ий"}]}],
    "harmony":[{"name":"h","vowels":"а","agree":[{"after":"о","to":"о"}],"otherwise":"э",
    "note":"n"}]}
  `

// The tests can't see inside write_inputs.stet's queries. They vary the parameters that are sent
// here, and an edit needs its `base` before they can try its body's fields.
fn send_every_option(scholar: TestClient, name: Str) {
  previews = ["preview=true", "preview=false"]
  for (path, body) in [("/rulebook", full_rulebook), ("/rulebook/rules/q", full_rule)] {
    for preview in previews {
      _ = scholar.put("{path}?base={revision(scholar)}&{preview}", body)
    }
  }

  exception = propose(scholar, "/exceptions", "{name}-a", "ном").text_at("id")
  for decision in ["approve", "withdraw"] {
    for preview in previews {
      _ = scholar.post("/exceptions/{exception}/{decision}?{preview}", "")
    }
  }

  id = submit_title(scholar, "qo 2", "MS 3", "limit=1").text_at("id")
  _ = scholar.post("/submissions/{id}/respell?limit=1", "")
}

fn set_up_customer(name: Str) -> Customer {
  (scholar, cataloger) = (sign_up(name, :scholar), sign_up("{name}-cataloger", :cataloger))
  visitor = sign_up("{name}-visitor", :visitor)
  send_every_option(scholar, name)
  _ = put_rulebook(scholar, small_rulebook)
  _ = approved(scholar, "/examples", "qota", "хот")
  _ = propose(cataloger, "/examples", "nom", "ном")
  _ = approved(scholar, "/exceptions", name, "хот")
  _ = propose(cataloger, "/exceptions", "{name}-u", "ном")
  _ = cataloger.post("/submissions", `{"text":"qo","document":"MS 1"}`)
  _ = cataloger.get("/spellings?text=qo&limit=1")
  _ = spell_title(cataloger, "qo 1", limit: 1)
  _ = submit_title(cataloger, "qo 1", "MS 2")
  _ = cataloger.get("/search?spelling={"хо".percent_encode()}")
  _ = cataloger.get("/search?words=1&limit=1&from=0")
  _ = put_rule(scholar, "q", "к", "base={revision(scholar)}")
  for (method, path, body) in other_writes(cataloger, "{name}-cataloger") {
    _ = admin().call(method, "{path}?preview=false", body)
  }

  Customer {
    people: [scholar, cataloger, visitor],
    staff: [admin()],
    staff_only: ["/members/*"],
    refused: [
      (visitor, "/* except /join /login /logout /healthz /search"),
      (cataloger, "PUT /rulebook/*"),
      (cataloger, "POST /examples/:id/*"),
      (cataloger, "POST /exceptions/:id/*"),
    ],
  }
}

// Everyone works on one archive, so this tests the roles, on every route that there is.
test "each route refuses the roles that may not use it" with scenarios {
  set_time_limit(5m)
  access_test.run(with_server, set_up_customer, [:shared("/*")])
}

// This sends thousands of generated requests, and fails if one breaks a rule in state.stet, causes
// a panic or gets a 500.
test "no sequence of requests breaks a rule" (seed: request_search.Seed) with scenarios {
  set_time_limit(5m)
  request_search.run(with_server, seed, set_up_customer, requests: 1_500)
}

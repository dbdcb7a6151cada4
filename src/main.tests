// These tests run the real server on a simulated network, disk and clock.
import json
import server/access_test { Customer }
import server/request_search
import server/scenarios { Reply, TestClient, anonymous, as_user }

fn with_server(scenario: fn()) { scenarios.run(main, scenario) }

fn sign_up(name: Str) -> TestClient {
  as_user(name).with_login(anonymous().post("/join", "name={name}&password={name}+password", :form))
}

fn submit(client: TestClient, text: Str) -> Reply {
  client.post("/submissions", json.object().put("text", text).finish())
}

test "a word has 1 to 64 characters, and comes from someone who's signed in" with scenarios {
  with_server(() => {
    ann = sign_up("ann")
    expect submit(ann, "ö".repeat(64)).text_at("text") == "ö".repeat(64)
    expect submit(ann, "ö".repeat(65)).status() == 400
    expect submit(ann, "").status() == 400
    expect submit(anonymous(), "nom").status() == 401
  })
}

fn set_up_customer(name: Str) -> Customer { Customer { people: [sign_up(name)] } }

// This sends thousands of generated requests, and fails if one breaks a rule in state.stet, causes
// a panic or gets a 500.
test "no sequence of requests breaks a rule" (seed: request_search.Seed) with scenarios {
  request_search.run(with_server, seed, set_up_customer)
}

// These tests run the real server on a simulated network, disk and clock.
import json
import server/access_test { Customer }
import server/request_search
import server/scenarios { Reply, TestClient, anonymous, as_user }

fn with_server(scenario: fn()) {
  scenarios.run(main, settings: ["ADMIN_NAME=root", "ADMIN_PASSWORD=root password"], scenario)
}

fn enter(path: Str, name: Str) -> TestClient {
  as_user(name).with_login(anonymous().post(path, "name={name}&password={name}+password", :form))
}

fn admin() -> TestClient { enter("/login", "root") }

fn set_role(by: TestClient, name: Str, role: access.Role) -> Int {
  by.put("/members/{name}/role", json.object().put("role", role.name).finish()).status()
}

fn sign_up(name: Str, role: access.Role) -> TestClient {
  client = enter("/join", name)
  expect set_role(admin(), name, role) == 204
  client
}

fn submit(client: TestClient, text: Str) -> Reply {
  client.post("/submissions", json.object().put("text", text).finish())
}

test "only an admin gives a role, and it ends when it's taken away" with scenarios {
  with_server(() => {
    (ann, bat) = (enter("/join", "ann"), sign_up("bat", :scholar))
    expect submit(anonymous(), "nom").status() == 401
    expect submit(ann, "nom").status() == 403
    expect set_role(ann, "ann", :cataloger) == 403 and set_role(bat, "ann", :cataloger) == 403
    expect set_role(admin(), "nobody", :cataloger) == 404

    expect set_role(admin(), "ann", :cataloger) == 204
    expect submit(ann, "nom").status() == 201
    expect set_role(admin(), "ann", :visitor) == 204
    expect submit(ann, "nom").status() == 403
  })
}

test "a word has 1 to 64 characters" with scenarios {
  with_server(() => {
    ann = sign_up("ann", :cataloger)
    expect submit(ann, "ö".repeat(64)).text_at("text") == "ö".repeat(64)
    expect submit(ann, "ö".repeat(65)).status() == 400
    expect submit(ann, "").status() == 400
  })
}

fn set_up_customer(name: Str) -> Customer {
  (scholar, cataloger) = (sign_up(name, :scholar), sign_up("{name}-cataloger", :cataloger))
  visitor = sign_up("{name}-visitor", :visitor)
  Customer {
    people: [scholar, cataloger, visitor],
    staff: [admin()],
    staff_only: ["/members/*"],
    refused: [(visitor, "/* except /join /login /logout /healthz")],
  }
}

// Everyone works on one archive, so this tests the roles, on every route that there is.
test "each route refuses the roles that may not use it" with scenarios {
  set_time_limit(5m)
  access_test.run(with_server, set_up_customer, [:shared("/*")])
}

// This sends thousands of generated requests, and fails if one breaks a rule in state.stet, causes
// a panic or gets a 500.
test "no sequence of requests breaks a rule" (seed: request_search.Seed) with scenarios {
  request_search.run(with_server, seed, set_up_customer)
}

// Roles, and the admin in charge.
import server/members
import server/saved_state
import server/scenarios { TestClient, anonymous, as_user, set_disk_fault, start }
import ../access
import ../main
import ../state { database }
import ./steps { admin, enter, put_rulebook, set_role, sign_up, spell, submit, with_server }

with scenarios

// An empty name leaves ADMIN_NAME unset.
fn restart_naming(name: Str) {
  start(["ADMIN_NAME={name}", "ADMIN_PASSWORD={name} password"])
}

// Whether this caller can demote bat, who's an admin before and after.
fn can_demote_an_admin(client: TestClient) -> Bool {
  set_role(client, "bat", :visitor) == 204 and set_role(client, "bat", :admin) == 204
}

type Person = root | ann | dorj
type RoleAction = start_naming(Person?) | join(Person) | give(Person, access.Role)
type RoleActions = List<RoleAction> where it.size <= 8

// An earlier release added root and then root2, and left both in charge.
fn main_after_two_admins() -> u8 {
  {
    with saved_state.Store = database.open() {
      members.add_admin_from_env("FIRST", "FIRST_PASSWORD", database, role: access.in_charge_level)
      members.add_admin_from_env(
        "SECOND",
        "SECOND_PASSWORD",
        database,
        role: access.in_charge_level,
      )
    }
  } catch e {
    panic("the old admins weren't saved: {e}")
  }

  main.main()
}

fn with_two_in_charge(scenario: fn()) {
  scenarios.run(
    main_after_two_admins,
    settings: [
      "FIRST=root",
      "FIRST_PASSWORD=root password",
      "SECOND=root2",
      "SECOND_PASSWORD=root2 password",
    ],
    scenario,
  )
}

test "only an admin gives a role, and it ends when it's taken away" {
  with_server(() => {
    (ann, bat) = (enter("/join", "ann"), sign_up("bat", :scholar))
    expect submit(anonymous(), "nom").status() == 401
    expect submit(ann, "nom").status() == 403
    expect set_role(ann, "ann", :cataloger) == 403 and set_role(bat, "ann", :cataloger) == 403
    expect set_role(admin(), "nobody", :cataloger) == 404

    expect set_role(admin(), "ann", :cataloger) == 204
    expect submit(ann, "nom").status() == 201
    expect set_role(admin(), "ann", :visitor) == 204
    expect submit(ann, "nom").status() == 403
  })
}

test "a member who was made an admin by mistake can be demoted" {
  with_server(() => {
    ann = sign_up("ann", :admin)
    expect set_role(admin(), "ann", :cataloger) == 204
    expect put_rulebook(ann, `{}`).status() == 403
  })
}

test "any role that can be given can be changed to any other, and its rights go with it" {
  with_server(() => {
    (root, ann, _) = (admin(), enter("/join", "ann"), enter("/join", "bat"))
    for given in access.Role.all {
      for role in access.Role.all {
        expect set_role(root, "ann", given) == 204 and set_role(root, "ann", role) == 204
        expect (spell(ann, "nom").status() == 200) == (role is not :visitor)
        preview = ann.put("/rulebook?base=0&preview=true", `{}`)
        expect (preview.status() == 200) == (role is :scholar | :admin)
        expect (set_role(ann, "bat", :cataloger) == 204) == (role is :admin)
        expect set_role(ann, "root", :visitor) == 403
      }
    }
  })
}

test "a new ADMIN_NAME replaces the admin in charge, who can then be shut out for good" {
  with_server(() => {
    (root, _) = (admin(), sign_up("bat", :admin))
    restart_naming("root2")
    root2 = enter("/login", "root2")
    expect set_role(root, "bat", :visitor) == 403 and set_role(root, "root2", :visitor) == 403
    expect set_role(root2, "root", :visitor) == 204
    expect root.put("/rulebook?base=0", `{}`).status() == 403

    restart_naming("root")
    expect spell(admin(), "nom").status() == 403 and set_role(root2, "bat", :visitor) == 204
  })
}

test "a start without ADMIN_NAME, or with the name of one who joined, changes no role" {
  with_server(() => {
    (_, dorj) = (sign_up("bat", :admin), enter("/join", "dorj"))
    for name in ["", "dorj"] { restart_naming(name) }
    expect spell(dorj, "nom").status() == 403 and set_role(admin(), "bat", :visitor) == 204
  })
}

test "whatever the starts name, only the last admin that one added can demote another" (
  actions: RoleActions,
) {
  set_time_limit(120s)
  with_server(() => {
    _ = sign_up("bat", :admin)
    var in_charge = Person.root, clients = Map.of_pairs([(Person.root, admin())])
    var roles = Map.of_pairs([(Person.root, access.Role.admin)])
    for action in actions {
      match action {
        :start_naming(named) => {
          restart_naming(named?.name else "")
          if named is some(person) and not roles.has(person) {
            clients[person] = enter("/login", person.name)
            roles[person] = :admin
            in_charge = person
          }
        }
        :join(person) => if not roles.has(person) {
          clients[person] = enter("/join", person.name)
          roles[person] = :visitor
        }
        :give(person, role) => if roles.has(person) and person != in_charge {
          expect set_role(clients[in_charge], person.name, role) == 204
          roles[person] = role
        }
      }

      for person, client in clients {
        expect can_demote_an_admin(client) == (person == in_charge)
        expect (set_role(client, "nobody", :visitor) == 404) == (roles[person] is :admin)
        expect (spell(client, "nom").status() == 403) == (roles[person] is :visitor)
      }
    }
  })
}

test "whatever fails as an admin is replaced, just one is left in charge" {
  with_server(() => {
    (root, _) = (admin(), sign_up("bat", :admin))
    simulate(() => restart_naming("root2"))
    restart_naming("")
    login = anonymous().post("/login", "name=root2&password=root2+password", :form)
    is_replaced = login.status() == 200
    expect can_demote_an_admin(root) == not is_replaced
    if is_replaced {
      expect can_demote_an_admin(as_user("root2").with_login(login))
    }
  })
}

test "of two admins that an earlier release left in charge, the one who's named stays so" {
  (named, other) = each(("root2", "root"), ("ROOT", "root2"))
  with_two_in_charge(() => {
    restart_naming(named)
    expect set_role(enter("/login", named.lower_ascii()), other, :visitor) == 204
  })
}

test "a start that can't save who's in charge doesn't serve, unless it names nobody" {
  with_two_in_charge(() => {
    set_disk_fault(:full)
    since = scenarios.checkpoint()
    restart_naming("root2")
    expect since.exit_codes() == [0, 1]  // The first is that of the server that was running.

    restart_naming("")
    expect anonymous().get("/search?words=1").status() == 200
  })
}

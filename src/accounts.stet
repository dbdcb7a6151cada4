// Signing up, logging in and out, and giving members their roles.
import error
import json { Json }
import settings
import server/http { Anyone, NoLimit, Request, Response, SignedIn }
import server/members
import server/rules
import server/saved_state { Tx }
import server/verbs { Verbs }
import ./access { Admin, in_charge_level, Role }
import ./state { database }
import ./write_inputs { NoOptions, WriteQuery }

pub fn add_routes(edit router: http.Router<Text>) {
  router.write("POST /logout", log_out)
  router.write("PUT /members/:name/role", set_role)

  // These hash a password, so they get a longer time limit.
  router.with(members.slow, group => {
    group.write("POST /join", join)
    group.write("POST /login", log_in)
  })
}

// server/members limits these two itself.
fn join(_: Anyone<NoLimit>, request: Request) -> Response {
  members.sign_up_by_name(request, database)
}

fn log_in(_: Anyone<NoLimit>, request: Request) -> Response {
  members.log_in_by_name(request, database)
}

fn log_out(caller: SignedIn<Text>, request: Request) -> Response {
  members.log_out(request, caller, database)
}

pub data NewRole is Json { role: Role }

fn set_role(
  admin: Admin,
  request: Request,
  name: Str,
  _: WriteQuery<NoOptions>,
  new: NewRole,
) -> Response {
  database.write(request, admin, (_, tx) => {
    member = error.found(tx.members.by_name(name))
    members.set_role(
      edit tx,
      member.id,
      access.level_of(new.role),
      members.as_staff(admin),
      database,
    )
    http.empty(204)
  })
}

// Adds the admin that ADMIN_NAME names, if the name is new, and leaves no other in charge.
pub fn put_named_admin_in_charge() {
  // It's one change, so that no crash leaves two in charge.
  members.add_admin_from_env_with(
    "ADMIN_NAME",
    "ADMIN_PASSWORD",
    database,
    role: in_charge_level,
    (draft, added) => replace_others(edit draft.tx, added.id),
  )

  // An earlier release may have left several. If this can't be saved, the server doesn't start.
  name = settings.text("ADMIN_NAME") else return
  known = database.members()
  named = known.by_name(name) else return
  if named.role == in_charge_level and ids_in_charge(known.value).size > 1 {
    database.change(rules.no_caller(), (_, tx) => {
      tx.allow_when_full()
      replace_others(edit tx, named.id)
    })
  }
}

fn ids_in_charge(known: members.Members) -> List<Text> {
  known.list().items.filter(it => it.role == in_charge_level).map(it => it.id)
}

// Everyone else who's in charge becomes an ordinary admin.
fn replace_others(edit tx: Tx, successor: Str) {
  for id in ids_in_charge(tx.members) {
    if id == successor { continue }
    members.set_role(edit tx, id, access.admin_level, members.allowed_by_app(), database)
  }
}

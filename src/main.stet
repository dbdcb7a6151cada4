// A service that spells romanized traditional Mongolian words in Cyrillic, by scholars' rules.
// NOTES.md lists what must always hold.

import cores
import semaphore
import settings
import system
import server/auth
import server/config
import server/http
import server/members
import server/saved_state
import ./access
import ./accounts
import ./history
import ./lexicon { Lexicon }
import ./proposals
import ./rebuild
import ./revisions
import ./rulebook
import ./search
import ./state { database }
import ./submissions
import ./write_inputs { NoPreview, Previewing }

// No route saves anything before it has read that its request isn't a preview.
claim before saved_state.Database.write(_, _, _, _) inside http.run_route {
  (any http.Sent.read<Previewing>(_, _) returned asked { not asked.preview })
    or any http.Sent.read<NoPreview>(_, _) returned asked { not asked.preview }
}

// Nor before it has refused any parameter that it doesn't take.
claim before saved_state.Database.write(_, _, _, _) inside http.run_route {
  write_inputs.check_parameters returned _
}

// Nor before it has read its body, as nothing or as a record that has no room for unknown fields.
claim before saved_state.Database.write(_, _, _, _) inside http.run_route {
  http.has_read<write_inputs.NoBody> returned _
    or http.has_read<accounts.NewRole> returned _
    or http.has_read<proposals.Proposal> returned _
    or http.has_read<rulebook.Rule> returned _
    or http.has_read<rulebook.Rulebook> returned _
    or http.has_read<submissions.NewSubmission> returned _
}

fn add_routes(edit router: http.Router<Text>) {
  accounts.add_routes(edit router)
  history.add_routes(edit router)
  proposals.add_routes(edit router)
  revisions.add_routes(edit router)
  search.add_routes(edit router)
  submissions.add_routes(edit router)
  router.health("/healthz", () => true)
}

fn sign_in(request: http.SignInRequest) -> auth.SignIn<Text> {
  members.identify_caller(request, database.members())
}

// HOSTS lists the names that the server answers to, and DATA is the folder for its data.
pub fn main() {
  system.private_file_modes()  // so that this machine's other users can't read what it saves
  host = settings.host("HOST") else "127.0.0.1"
  port = settings.port("PORT") else 8080
  http_config = http.Config {
    max_body: 65_536,
    staff_role: access.admin_level,
    logged_params: ["id", "name"],
  }

  // Check the settings first, since opening the data may upgrade it, and that can't be undone.
  http_config.validate(host)
  with saved_state.Store = database.open() {
    accounts.put_named_admin_in_charge()
    with settings.Given = settings.give(Lexicon.of(database.state().value)),
        rebuild.Intake = semaphore.Semaphore.new(1),
        rebuild.Lanes = semaphore.Semaphore.new(rebuild.lane_count) {
      cores.each(config.core_count(port), _ => {
        http.serve(
          host,
          port,
          http_config,
          sign_in,
          http.coded_errors,
          add_routes,
          store: database.upkeep(),
        )
      })
    }
  }
}

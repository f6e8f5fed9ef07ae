// A service that grafts members' family trees onto a shared one. NOTES.md lists what must never
// happen, and README.md says how each of those is checked.

import cores
import settings
import system
import server/auth
import server/config
import server/http
import server/members
import server/private_rows
import server/saved_state
import ./access
import ./accounts
import ./commits
import ./duplicates
import ./matching
import ./merges
import ./people
import ./reviews
import ./state { database, moderator_role }
import ./strong_match_route
import ./tree
import ./uploads

// A saved upload can only be read through src/access.stet, whose claims say for whom, and by the
// store's rules.
claim never uses private_rows.read_as except [
  access.viewer_for,
  access.writer_for,
  access.submitted_graft,
  state.State.rules,
]

// Nothing gets into the shared tree without a moderator's approval, which only their route gives.
claim never uses tree.Tree.graft except [commits.commit]
claim never uses commits.commit except [reviews.commit]

// Nor is anyone merged without it.
claim never uses tree.Tree.merged except [merges.preview_merge, merges.commit]
claim never uses merges.commit except [duplicates.merge]

fn add_routes(edit router: http.Router<Text>) {
  accounts.add_routes(edit router)
  uploads.add_routes(edit router)
  matching.add_routes(edit router)
  strong_match_route.add_routes(edit router)
  reviews.add_routes(edit router)
  duplicates.add_routes(edit router)
  people.add_routes(edit router)
  router.health("/healthz", () => true)
}

fn sign_in(request: http.SignInRequest) -> auth.SignIn<Text> {
  members.identify_caller(request, database.members())
}

// HOSTS lists the names that the server answers to, and DATA is the folder for its data.
pub fn main() {
  system.private_file_modes()  // so that this machine's other users can't read what it saves
  host = settings.host("HOST") else "127.0.0.1"
  port = settings.port("PORT") else 8080

  http_config = http.Config {
    max_body: 65_536,
    staff_role: moderator_role,
    logged_params: ["id"],  // The log shows each write's :id, so it mustn't be a secret.
  }

  // Check the settings first, since opening the data may upgrade it, and that can't be undone.
  http_config.validate(host)
  with saved_state.Store = database.open() {
    members.add_admin_from_env("MODERATOR_NAME", "MODERATOR_PASSWORD", database, moderator_role)

    // Up to four cores serve requests. They share what's provided above, and each has its own
    // copy of anything that's created inside this call.
    cores.each(config.core_count(port), _ => {
      http.serve(
        host,
        port,
        http_config,
        sign_in,
        http.coded_errors,
        add_routes,
        store: database.upkeep(),
      )
    })
  }
}

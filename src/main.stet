// Checks proposed avoidance burns against every known close approach, and sees them through
// approval before the ground contacts run out. NOTES.md lists what must never happen.

import cores
import settings
import system
import server/auth
import server/config
import server/http
import server/members
import server/saved_state
import ./changes
import ./routes/cases
import ./routes/checks
import ./routes/contacts
import ./routes/inbox
import ./routes/people
import ./routes/satellites
import ./routes/threats
import ./routes/warnings
import ./state { Person, Role, database }

fn add_routes(edit router: http.Router<Text>) {
  people.add_routes(edit router)

  // A change here can check 20 cases against 5,000 warnings, and mustn't be refused for its cost.
  router.with(http.Options { cpu: 1s }, group => {
    satellites.add_routes(edit group)
    warnings.add_routes(edit group)
    contacts.add_routes(edit group)
    checks.add_routes(edit group)
    cases.add_routes(edit group)
    threats.add_routes(edit group)
  })

  inbox.add_routes(edit router)
  router.health("/healthz", () => true)
}

fn sign_in(request: http.SignInRequest) -> auth.SignIn<Text> {
  members.identify_caller(request, database.members())
}

// Each new admin outranks the earlier ones, and so can disable them.
fn add_admin() {
  rank = database.state().people.count_by(it => it.role, Role.admin.name) + 1
  members.add_admin_from_env_with(
    "ADMIN_NAME",
    "ADMIN_PASSWORD",
    database,
    rank,
    (draft, admin) => {
      draft.state.people.insert(admin.id, Person { name: admin.name, role: :admin })
    },
  )
}

pub fn main() {
  system.private_file_modes()
  host = settings.host("HOST") else "127.0.0.1"
  port = settings.port("PORT") else 8080
  http_config = http.Config { max_body: 65_536, staff_role: 1, logged_params: ["name", "id"] }

  // Check the settings first, since opening the data may upgrade it, and that can't be undone.
  http_config.validate(host)
  with saved_state.Store = database.open() {
    add_admin()
    changes.catch_up()
    cores.each(config.core_count(port), _ => {
      http.serve(
        host,
        port,
        http_config,
        sign_in,
        http.coded_errors,
        add_routes,
        store: database.upkeep(),
      )
    })
  }
}

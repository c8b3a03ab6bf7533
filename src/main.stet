// A service that interviews veterans about their duties, and finds them civilian work. NOTES.md has
// the rules that must always hold, and README.md says what makes sure of each.

import cores
import settings
import system
import server/auth
import server/config
import server/http
import server/members
import server/private_rows
import server/saved_state
import ./access
import ./profile { Profile }
import ./routes/accounts
import ./routes/answers
import ./routes/careers
import ./routes/counseling
import ./routes/credentials
import ./routes/postings
import ./routes/skills
import ./routes/statements
import ./state { admin_role, counselor_role, database }

// With the claims on these two functions, this says that a profile is only opened for its owner.
claim never uses private_rows.read_as except [access.reader_for, access.reader_in]

// With the claims on Profile, these say that only the veteran's own request for it does each thing.
claim never uses Profile.put_answer except [answers.save]
claim never uses Profile.approve except [statements.approve]
claim never uses Profile.reword except [statements.reword]
claim never uses Profile.put_license except [credentials.put_license]

fn add_routes(edit router: http.Router<Text>) {
  accounts.add_routes(edit router)
  counseling.add_routes(edit router)
  postings.add_routes(edit router)
  answers.add_routes(edit router)
  skills.add_routes(edit router)
  credentials.add_routes(edit router)
  careers.add_routes(edit router)
  statements.add_routes(edit router)
  router.health("/healthz", () => true)
}

fn sign_in(request: http.SignInRequest) -> auth.SignIn<Text> {
  members.identify_caller(request, database.members())
}

pub fn main() {
  system.private_file_modes()  // so that this machine's other users can't read what it saves
  host = settings.host("HOST") else "127.0.0.1"
  port = settings.port("PORT") else 8080
  http_config = http.Config {
    max_body: 65_536,
    staff_role: counselor_role,
    logged_params: ["id"],  // The log shows each write's :id, so it mustn't be private.
  }

  // Check the settings first, since opening the data may upgrade it, and that can't be undone.
  http_config.validate(host)
  with saved_state.Store = database.open() {
    members.add_admin_from_env("ADMIN_NAME", "ADMIN_PASSWORD", database, role: admin_role)
    for path in database.state().catalog.misworded_entries() {
      Log.line("{path} is blank or reads as a license, so a counselor should reword it")
    }

    cores.each(config.core_count(port), _ => {
      http.serve(
        host,
        port,
        http_config,
        sign_in,
        http.coded_errors,
        add_routes,
        store: database.upkeep(),
      )
    })
  }
}

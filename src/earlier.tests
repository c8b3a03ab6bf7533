// A stand-in for earlier versions of the server, which saved data that this one wouldn't.
import json
import server/auth
import server/http { Request, Response, Staff }
import server/members
import server/saved_state
import server/scenarios { TestClient, send_sigterm, start }
import server/verbs { Verbs }
import ./catalog { put_unchecked }
import ./entries { CourseId, DutyId }
import ./main as current
import ./profile { drop_course_name }
import ./routes/own { Veteran }
import ./scenes { admin_settings }
import ./state { counselor_role, database }
import ./steps { save_entry }
import ./text_types { Sentence }

// Like `with_server`, but the scene may use the steps below.
pub fn with_earlier_version(scene: fn()) { scenarios.run(main, settings: admin_settings, scene) }

// Leaves the veteran's record of this course as it was saved before records had names.
pub fn save_without_name(veteran: TestClient, course: Str) {
  on_earlier_version(() => expect veteran.delete("/course-names/{course}").status() == 204)
}

// Lists a license, even if a skill's name or a duty's statement mentions it.
pub fn save_license_unchecked(admin: TestClient, id: Str, body: Str) {
  on_earlier_version(() => save_entry(admin, "licenses/{id}", body))
}

// That version saves any skill, license, duty, own words or approval that it's sent.
pub fn on_earlier_version(step: fn()) {
  _ = send_sigterm()
  start(["VERSION=earlier"])
  step()
  _ = send_sigterm()
  start(["VERSION=current"])
}

fn main() -> u8 {
  if Env.get("VERSION") != "earlier" { return current.main() }
  with saved_state.Store = database.open() {
    config = http.Config { staff_role: counselor_role }
    upkeep = database.upkeep()
    http.serve("127.0.0.1", 8090, config, sign_in, http.coded_errors, add_routes, store: upkeep)
  }

  0
}

fn sign_in(request: http.SignInRequest) -> auth.SignIn<Text> {
  members.identify_caller(request, database.members())
}

fn add_routes(edit router: http.Router<Text>) {
  router.write("DELETE /course-names/:course", remove_course_name)
  router.write("PUT /catalog/:kind/:id", put_entry)
  router.write("PUT /me/statements/:duty/approval", approve)
  router.write("PUT /me/statements/:duty/wording", reword)
}

fn put_entry(by: Staff<Text>, request: Request, kind: Str, id: Str, body: http.Body) -> Response {
  database.write(request, by, (state, _) => {
    put_unchecked(edit state.catalog, kind, id, body.bytes) catch _ { panic("that isn't an entry") }
    http.empty(200)
  })
}

data Approval is json.Json { text: Text }

fn approve(caller: Veteran, request: Request, duty: DutyId, sent: Approval) -> Response {
  own.write(caller, request, (_, profile, _) => {
    profile.approve(duty, sent.text)
    http.empty(204)
  })
}

data Wording is json.Json { words: Sentence }

fn reword(caller: Veteran, request: Request, duty: DutyId, sent: Wording) -> Response {
  own.write(caller, request, (_, profile, _) => {
    profile.reword(duty, sent.words)
    http.empty(204)
  })
}

fn remove_course_name(caller: Veteran, request: Request, course: CourseId) -> Response {
  own.write(caller, request, (_, profile, _) => {
    drop_course_name(edit profile, course)
    http.empty(204)
  })
}

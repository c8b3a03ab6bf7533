// Helpers for tests that run the real server on a simulated network, disk and clock.
import server/scenarios { TestClient, anonymous, as_user }
import ./fixtures
import ./main

pub const admin_settings = ["ADMIN_NAME=admin", "ADMIN_PASSWORD=admin password"]

pub fn with_server(scene: fn()) { scenarios.run(main.main, settings: admin_settings, scene) }

pub fn load_sample_catalog() {
  admin = logged_in("admin")
  for (path, body) in fixtures.sample_entries() {
    expect admin.put("/catalog/{path}", body).status() == 200
  }
}

pub fn with_sample_catalog(scene: fn()) {
  with_server(() => {
    load_sample_catalog()
    scene()
  })
}

fn enter(path: Str, name: Str) -> TestClient {
  as_user(name).with_login(anonymous().post(path, "name={name}&password={name}+password", :form))
}

pub fn signed_up(name: Str) -> TestClient { enter("/join", name) }
pub fn logged_in(name: Str) -> TestClient { enter("/login", name) }

pub const mechanic_posting =
  `{"title":"Motor pool","specialty":"army-91b","from":"2020-01","to":"2023-12"}`

// Returns the new posting's path.
pub fn add_posting(veteran: TestClient) -> Text {
  "/me/postings/{veteran.post("/me/postings", mechanic_posting).text_at("id")}"
}

pub const engines_answer = `{"question":"Did you diagnose and repair diesel engines?",`
  + `"performed":[{"from":"2021-01","to":"2023-12","independence":"independent"}]}`

pub const engines_approval = `{"text":"Diagnosed and repaired diesel engines `
  + `(36 months working independently, most recently in December 2023)"}`

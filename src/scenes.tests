// How a scene starts. A scene runs the real server on a simulated network, disk and clock, and
// steps.tests has what people then do.
import server/scenarios { TestClient, anonymous, as_user }
import ./fixtures
import ./main
import ./steps { add_posting, confirm, save_entry }

pub const admin_settings = ["ADMIN_NAME=admin", "ADMIN_PASSWORD=admin password"]

pub fn with_server(scene: fn()) { scenarios.run(main.main, settings: admin_settings, scene) }

pub fn load_sample_catalog() {
  admin = logged_in("admin")
  for (path, body) in fixtures.sample_entries() { save_entry(admin, path, body) }
}

pub fn with_sample_catalog(scene: fn()) {
  with_server(() => {
    load_sample_catalog()
    scene()
  })
}

fn enter(path: Str, name: Str) -> TestClient {
  as_user(name).with_login(anonymous().post(path, "name={name}&password={name}+password", :form))
}

pub fn signed_up(name: Str) -> TestClient { enter("/join", name) }
pub fn logged_in(name: Str) -> TestClient { enter("/login", name) }

// The scene is given Ann, who confirmed `engines`, and the path of that answer.
pub fn with_ann(scene: fn(TestClient, Str)) {
  with_sample_catalog(() => {
    ann = signed_up("ann")
    scene(ann, confirm(ann, add_posting(ann)))
  })
}

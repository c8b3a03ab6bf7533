// These tests run the real server on a simulated network, disk and clock.
import server/scenarios { TestClient, anonymous, as_user }

with scenarios

fn with_server(scene: fn()) {
  scenarios.run(main, settings: ["ADMIN_NAME=admin", "ADMIN_PASSWORD=admin password"], scene)
}

fn enter(path: Str, name: Str) -> TestClient {
  as_user(name).with_login(anonymous().post(path, "name={name}&password={name}+password", :form))
}

fn sign_up(name: Str) -> TestClient { enter("/join", name) }
fn log_in(name: Str) -> TestClient { enter("/login", name) }

test "a skill needs a counselor, an id and a name" {
  with_server(() => {
    (admin, skill) = (log_in("admin"), `{"name":"Welding"}`)
    expect anonymous().put("/catalog/skills/welding", skill).status() == 401
    expect sign_up("ann").put("/catalog/skills/welding", skill).status() == 403
    expect admin.put("/catalog/skills/Welding!", skill).status() == 404
    expect admin.put("/catalog/skills/welding", `{"name":" "}`).status() == 400
    expect admin.put("/catalog/skills/welding", `{"name":"a\nb"}`).status() == 400
    expect admin.put("/catalog/skills/welding", skill).body == `{"id":"welding","name":"Welding"}`
  })
}

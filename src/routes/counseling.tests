import server/scenarios { anonymous }
import /src/scenes { logged_in, signed_up, with_server }

with scenarios

test "a skill needs a counselor, an id and a name" {
  with_server(() => {
    (admin, skill) = (logged_in("admin"), `{"name":"Welding"}`)
    expect anonymous().put("/catalog/skills/welding", skill).status() == 401
    expect signed_up("ann").put("/catalog/skills/welding", skill).status() == 403
    expect admin.put("/catalog/skills/Welding!", skill).status() == 404
    expect admin.put("/catalog/skills/welding", `{"name":" "}`).status() == 400
    expect admin.put("/catalog/skills/welding", `{"name":"a\nb"}`).status() == 400
    expect admin.put("/catalog/skills/welding", skill).body == `{"id":"welding","name":"Welding"}`
  })
}

import server/scenarios { day, wait }
import /src/scenes { logged_in, signed_up, with_sample_catalog }

with scenarios

test "a license is held through its last day" {
  with_sample_catalog(() => {
    ann = signed_up("ann")
    expect ann.put("/me/licenses/pilot", `{}`).status() == 404
    expect ann.put("/me/licenses/cdl", `{"expires":"2027-03-01"}`).status() == 204
    expect ann.get("/me/licenses").json_at("items.0.is_held") == "true"
    wait(day)
    expect ann.get("/me/licenses").json_at("items.0.is_held") == "false"
    expect ann.delete("/me/licenses/cdl").status() == 204
    expect ann.delete("/me/licenses/cdl").status() == 404
  })
}

test "renaming a license doesn't give its holders the new one" {
  with_sample_catalog(() => {
    ann = signed_up("ann")
    expect ann.put("/me/licenses/emt", `{}`).status() == 204
    expect logged_in("admin").put("/catalog/licenses/emt", `{"name":"Paramedic"}`).status() == 200
    expect ann.get("/me/licenses").json_at("items")
      == `[{"id":"emt","name":"Emergency Medical Technician","is_held":false}]`
  })
}

test "a veteran can see that a renamed course has to be recorded again" {
  with_sample_catalog(() => {
    ann = signed_up("ann")
    expect ann.put("/me/courses/cpr", `{"finished":"2027-03"}`).status() == 204
    renamed = `{"name":"Surgery","hours":6}`
    expect logged_in("admin").put("/catalog/courses/cpr", renamed).status() == 200
    expect ann.get("/me/courses").json_at("items")
      == `[{"id":"cpr","name":"CPR","finished":"2027-03","counts":false}]`
  })
}

test "a finished course is recorded, and gives neither a skill nor a license" {
  with_sample_catalog(() => {
    ann = signed_up("ann")
    expect ann.put("/me/courses/nothing", `{"finished":"2027-03"}`).status() == 404
    expect ann.put("/me/courses/cdl-prep", `{"finished":"2027-04"}`).status() == 400
    expect ann.put("/me/courses/cdl-prep", `{"finished":"2027-03"}`).status() == 204
    expect ann.get("/me/courses").json_at("items")
      == `[{"id":"cdl-prep","name":"CDL Preparation","finished":"2027-03","counts":true}]`
    expect ann.get("/me/skills").int_at("items.size") == 0
    expect ann.get("/me/licenses").int_at("items.size") == 0
    expect ann.delete("/me/courses/cdl-prep").status() == 204
    expect ann.get("/me/courses").int_at("items.size") == 0
  })
}

import server/scenarios { day, wait }
import /src/earlier { save_without_name, with_earlier_version }
import /src/scenes { load_sample_catalog, logged_in, signed_up, with_ann, with_sample_catalog }
import /src/steps { column, finish, name_json, save_entry }

with scenarios

test "a license is held through its last day" {
  with_sample_catalog(() => {
    ann = signed_up("ann")
    expect ann.put("/me/licenses/pilot", `{}`).status() == 404
    expect ann.put("/me/licenses/cdl", `{"expires":"2027-03-01"}`).status() == 204
    expect ann.get("/me/licenses").json_at("items.0.is_held") == "true"
    wait(day)
    expect ann.get("/me/licenses").json_at("items.0.is_held") == "false"
    expect ann.delete("/me/licenses/cdl").status() == 204
    expect ann.delete("/me/licenses/cdl").status() == 404
  })
}

test "renaming a license doesn't give its holders the new one" {
  with_sample_catalog(() => {
    ann = signed_up("ann")
    expect ann.put("/me/licenses/emt", `{}`).status() == 204
    save_entry(logged_in("admin"), "licenses/emt", `{"name":"Paramedic"}`)
    expect ann.get("/me/licenses").json_at("items")
      == `[{"id":"emt","name":"Emergency Medical Technician","is_held":false}]`
  })
}

test "a veteran can see that a renamed course has to be recorded again" {
  with_sample_catalog(() => {
    ann = signed_up("ann")
    finish(ann, "cpr", "2027-03")
    renamed = `{"name":"Surgery","hours":6}`
    save_entry(logged_in("admin"), "courses/cpr", renamed)
    expect ann.get("/me/courses").json_at("items")
      == `[{"id":"cpr","name":"CPR","finished":"2027-03","counts":false}]`
  })
}

test "a finished course is recorded, and gives neither a skill nor a license" {
  with_sample_catalog(() => {
    ann = signed_up("ann")
    expect ann.put("/me/courses/nothing", `{"finished":"2027-03"}`).status() == 404
    expect ann.put("/me/courses/cdl-prep", `{"finished":"2027-04"}`).status() == 400
    finish(ann, "cdl-prep", "2027-03")
    expect ann.get("/me/courses").json_at("items")
      == `[{"id":"cdl-prep","name":"CDL Preparation","finished":"2027-03","counts":true}]`
    expect ann.get("/me/skills").int_at("items.size") == 0
    expect ann.get("/me/licenses").int_at("items.size") == 0
    expect ann.delete("/me/courses/cdl-prep").status() == 204
    expect ann.get("/me/courses").int_at("items.size") == 0
  })
}

test "a record with no name doesn't count as the course that has its id now" {
  with_earlier_version(() => {
    load_sample_catalog()
    (admin, ann) = (logged_in("admin"), signed_up("ann"))
    save_entry(admin, "courses/intro", `{"name":"Typing","hours":2}`)
    finish(ann, "intro", "2026-01")
    save_without_name(ann, "intro")
    expect admin.delete("/catalog/courses/intro").status() == 204
    basics = `{"name":"Hydraulics Basics","hours":20,"teaches":["hydraulics"]}`
    save_entry(admin, "courses/intro", basics)
    expect ann.get("/me/occupations/equipment-technician").json_at("met_by_training") == "[]"
  })
}

test "a record with no name is listed, and counts once it's recorded again" {
  with_earlier_version(() => {
    load_sample_catalog()
    (cy, path) = (signed_up("cy"), "/me/occupations/equipment-technician")
    finish(cy, "safety", "2026-01")
    save_without_name(cy, "safety")
    expect cy.get("/me/courses").json_at("items")
      == `[{"id":"safety","finished":"2026-01","counts":false}]`
    before = cy.get(path)
    expect before.text_at("route.courses.0.id") == "safety"
    expect before.text_at("route.courses.1.id") == "equipment"
    expect before.int_at("route.hours") == 70

    finish(cy, "safety", "2026-01")
    expect cy.get("/me/courses").json_at("items.0.counts") == "true"
    after = cy.get(path)
    expect after.text_at("route.courses.0.id") == "equipment" and after.int_at("route.hours") == 60
  })
}

test "a renamed license is held again once it has its old name back" {
  with_ann((ann, _) => {
    (admin, driver) = (logged_in("admin"), "/me/occupations/truck-driver")
    expect ann.put("/me/licenses/cdl", `{}`).status() == 204
    save_entry(admin, "licenses/cdl", name_json("Truck Permit"))
    expect ann.get("/me/resume").json_at("licenses") == "[]"
    expect ann.get(driver).json_at("missing_licenses") == `["cdl"]`

    save_entry(admin, "licenses/cdl", name_json("Commercial Driver's License"))
    expect column(ann.get("/me/resume"), "licenses") == ["cdl"]
    expect ann.get(driver).json_at("missing_licenses") == "[]"
  })
}

test "at a quota of licenses or courses, one can be recorded again, but a new one needs room" {
  set_time_limit(2m)
  (kind, quota, entry, record) = each(
    ("licenses", 100, `{"name":"Permit"}`, `{}`),
    ("courses", 500, `{"name":"N","hours":1}`, `{"finished":"2026-12"}`),
  )

  with_ann((ann, _) => {
    admin = logged_in("admin")
    for id in 0..=quota { save_entry(admin, "{kind}/{id}", entry) }
    for id in 0..quota { expect ann.put("/me/{kind}/{id}", record).status() == 204 }

    refusal = ann.put("/me/{kind}/{quota}", record)
    expect refusal.status() == 409 and refusal.text_at("error") == "full"
    expect ann.put("/me/{kind}/0", record).status() == 204
    expect ann.delete("/me/{kind}/0").status() == 204
    expect ann.put("/me/{kind}/{quota}", record).status() == 204
  })
}

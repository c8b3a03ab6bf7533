import server/scenarios { TestClient }
import /src/scenes { logged_in, signed_up, with_ann, with_sample_catalog }
import /src/steps { add_posting, column, confirm, finish, save_entry }

with scenarios

test "following a route qualifies a veteran" {
  with_sample_catalog(() => {
    (ann, path) = (signed_up("ann"), "/me/occupations/equipment-technician")
    expect ann.get("/me/occupations/nothing").status() == 404
    expect ann.get(path).json_at("route.no_course_for") == `[{"skill":"diesel"}]`
    _ = confirm(ann, add_posting(ann))
    for (course, hours) in [("safety", 70), ("equipment", 60)] {
      standing = ann.get(path)
      expect standing.json_at("is_qualified") == "false"
      expect standing.text_at("route.courses.0.id") == course
      expect standing.int_at("route.hours") == hours
      finish(ann, course, "2027-03")
    }

    trained = ann.get(path)
    expect trained.json_at("is_qualified") == "true"
    expect trained.json_at("met_by_experience") == `["diesel"]`
    expect trained.json_at("met_by_training") == `["hydraulics","electrical"]`
  })
}

test "a route to a license doesn't qualify anyone until they hold it" {
  with_sample_catalog(() => {
    (ann, path) = (signed_up("ann"), "/me/occupations/truck-driver")
    finish(ann, "cdl-prep", "2027-03")
    expect ann.get(path).json_at("is_qualified") == "false"
    expect ann.get(path).json_at("missing_licenses") == `["cdl"]`
    expect ann.put("/me/licenses/cdl", `{}`).status() == 204
    expect ann.get(path).json_at("is_qualified") == "true"
  })
}

test "the shortlist comes with courses that close several of its gaps" {
  with_sample_catalog(() => {
    ann = signed_up("ann")
    posting = add_posting(ann)
    expect ann.get("/me/shortlist").body == `{"occupations":[],"courses":[]}`
    _ = confirm(ann, posting)
    listed = ann.get("/me/shortlist")
    expect listed.text_at("occupations.0.id") == "diesel-mechanic"
    expect listed.json_at("occupations.1") == ann.get("/me/occupations/equipment-technician").body
    expect listed.int_at("courses.size") == 1
    expect listed.json_at("courses.0.closes") == `[{"skill":"hydraulics"},{"skill":"electrical"}]`
    expect listed.text_at("courses.0.route.0.id") == "safety"
  })
}

fn let_mechanics_train(admin: TestClient) {
  mechanic = `{"name":"Diesel Mechanic","skills":[{"skill":"diesel","months":24,`
    + `"independence":"independent","within_months":120,"accepts_training":true}]}`
  save_entry(admin, "occupations/diesel-mechanic", mechanic)
}

test "a short course replaces years of work only once a counselor says so" {
  with_sample_catalog(() => {
    (admin, di, path) = (logged_in("admin"), signed_up("di"), "/me/occupations/diesel-mechanic")
    open_day = `{"name":"Open Day","hours":1,"teaches":["diesel"]}`
    save_entry(admin, "courses/open-day", open_day)
    expect di.get(path).json_at("route")
      == `{"courses":[],"hours":0,"is_shortest":true,"no_course_for":[{"skill":"diesel"}],`
        + `"waived":[]}`

    finish(di, "open-day", "2027-02")
    expect di.get(path).json_at("is_qualified") == "false"
    expect di.get(path).json_at("met_by_training") == "[]"

    let_mechanics_train(admin)
    expect di.get(path).json_at("is_qualified") == "true"
    expect di.get(path).json_at("met_by_training") == `["diesel"]`
  })
}

test "a new course under a removed one's id isn't finished by those who took the old one" {
  with_sample_catalog(() => {
    (admin, ann) = (logged_in("admin"), signed_up("ann"))
    let_mechanics_train(admin)
    save_entry(admin, "courses/intro", `{"name":"Typing","hours":2}`)
    finish(ann, "intro", "2026-01")
    expect admin.delete("/catalog/courses/intro").status() == 204
    engines = `{"name":"Engines","hours":200,"teaches":["diesel"]}`
    save_entry(admin, "courses/intro", engines)

    reply = ann.get("/me/occupations/diesel-mechanic")
    expect reply.json_at("is_qualified") == "false"
    expect reply.text_at("route.courses.0.id") == "intro"
  })
}

// Returns Bob, who has the experience to drive trucks, and finished `cdl-prep` in this month.
fn bob_trained_in(month: Str) -> TestClient {
  bob = signed_up("bob")
  posting = add_posting(bob)
  _ = confirm(bob, posting, "recovery")
  _ = confirm(bob, posting, "engines", "2022-01", "2022-12")
  finish(bob, "cdl-prep", month)
  bob
}

test "a license that lapsed after its course needs that course again" {
  with_sample_catalog(() => {
    bob = bob_trained_in("1995-01")
    expect bob.put("/me/licenses/cdl", `{"expires":"2000-01-31"}`).status() == 204
    driver = bob.get("/me/occupations/truck-driver")
    expect driver.json_at("missing_licenses") == `["cdl"]`
    expect driver.json_at("route.courses")
      == `[{"id":"cdl-prep","name":"CDL Preparation","hours":160}]`
    expect driver.int_at("route.hours") == 160

    listed = bob.get("/me/shortlist")
    expect column(listed, "occupations")
      == ["equipment-technician", "truck-driver", "diesel-mechanic"]
    expect listed.int_at("occupations.0.route.hours") == 70
    expect bob.get("/me/courses").json_at("items.0.counts") == "true"
  })
}

test "a course prepares for a lapsed license only from the month of its expiry" {
  (finished, expires, hours) = each(
    ("1999-12", "2000-01-31", 160),
    ("1999-12", "2000-01-01", 160),
    ("2000-01", "2000-01-31", 0),
    ("1995-01", "", 0),  // He has no record of the license.
    ("1900-01", "1899-12-31", 0),
    ("2027-01", "2027-02-28", 160),
  )

  with_sample_catalog(() => {
    bob = bob_trained_in(finished)
    if expires != "" {
      expect bob.put("/me/licenses/cdl", `{"expires":"DAY"}`.replace("DAY", expires)).status()
        == 204
    }

    driver = bob.get("/me/occupations/truck-driver")
    expect driver.int_at("route.hours") == hours
    expect driver.int_at("route.courses.size") == if hours == 0 { 0 } else { 1 }
    expect driver.json_at("missing_licenses") == `["cdl"]`
  })
}

test "a lapsed record under a license's old name takes no training away" {
  with_sample_catalog(() => {
    bob = bob_trained_in("1995-01")
    expect bob.put("/me/licenses/cdl", `{"expires":"2000-01-31"}`).status() == 204
    save_entry(logged_in("admin"), "licenses/cdl", `{"name":"Truck Permit"}`)
    expect bob.get("/me/occupations/truck-driver").int_at("route.hours") == 0
  })
}

test "a course is suggested again once the license that it prepared for has lapsed" {
  with_ann((ann, _) => {
    hauler =
      `{"name":"Hauler","skills":[{"skill":"driving","within_months":12}],"licenses":["cdl"]}`
    save_entry(logged_in("admin"), "occupations/hauler", hauler)
    finish(ann, "cdl-prep", "1995-01")
    expect column(ann.get("/me/shortlist"), "courses") == ["equipment"]

    expect ann.put("/me/licenses/cdl", `{"expires":"2000-01-31"}`).status() == 204
    listed = ann.get("/me/shortlist")
    expect column(listed, "courses") == ["cdl-prep", "equipment"]
    expect listed.json_at("courses.0.closes") == `[{"license":"cdl"},{"skill":"driving"}]`
    expect listed.json_at("courses.0.occupations") == `["truck-driver","hauler"]`
    expect listed.int_at("courses.0.hours") == 160
  })
}

test "of courses that close the same gaps, the ten shortest are suggested" {
  with_ann((ann, _) => {
    admin = logged_in("admin")
    for hours in 1..=11 {
      course = `{"name":"N","hours":HOURS,"teaches":["hydraulics","electrical"]}`
      save_entry(admin, "courses/c{hours}", course.replace("HOURS", "{hours}"))
    }

    expect column(ann.get("/me/shortlist"), "courses") == List.filled_by(10, i => "c{i + 1}")
  })
}

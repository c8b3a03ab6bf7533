import server/scenarios { TestClient }
import /src/scenes { add_posting, engines_answer, logged_in, signed_up, with_sample_catalog }

with scenarios

test "following a route qualifies a veteran" {
  with_sample_catalog(() => {
    (ann, path) = (signed_up("ann"), "/me/occupations/equipment-technician")
    expect ann.get("/me/occupations/nothing").status() == 404
    expect ann.get(path).json_at("route.no_course_for") == `[{"skill":"diesel"}]`
    expect ann.put("{add_posting(ann)}/answers/engines", engines_answer).status() == 200
    for (course, hours) in [("safety", 70), ("equipment", 60)] {
      standing = ann.get(path)
      expect standing.json_at("is_qualified") == "false"
      expect standing.text_at("route.courses.0.id") == course
      expect standing.int_at("route.hours") == hours
      expect ann.put("/me/courses/{course}", `{"finished":"2027-03"}`).status() == 204
    }

    trained = ann.get(path)
    expect trained.json_at("is_qualified") == "true"
    expect trained.json_at("met_by_experience") == `["diesel"]`
    expect trained.json_at("met_by_training") == `["hydraulics","electrical"]`
  })
}

test "a route to a license doesn't qualify anyone until they hold it" {
  with_sample_catalog(() => {
    (ann, path) = (signed_up("ann"), "/me/occupations/truck-driver")
    expect ann.put("/me/courses/cdl-prep", `{"finished":"2027-03"}`).status() == 204
    expect ann.get(path).json_at("is_qualified") == "false"
    expect ann.get(path).json_at("missing_licenses") == `["cdl"]`
    expect ann.put("/me/licenses/cdl", `{}`).status() == 204
    expect ann.get(path).json_at("is_qualified") == "true"
  })
}

test "the shortlist comes with courses that close several of its gaps" {
  with_sample_catalog(() => {
    ann = signed_up("ann")
    posting = add_posting(ann)
    expect ann.get("/me/shortlist").body == `{"occupations":[],"courses":[]}`
    expect ann.put("{posting}/answers/engines", engines_answer).status() == 200
    listed = ann.get("/me/shortlist")
    expect listed.text_at("occupations.0.id") == "diesel-mechanic"
    expect listed.json_at("occupations.1") == ann.get("/me/occupations/equipment-technician").body
    expect listed.int_at("courses.size") == 1
    expect listed.json_at("courses.0.closes") == `[{"skill":"hydraulics"},{"skill":"electrical"}]`
    expect listed.text_at("courses.0.route.0.id") == "safety"
  })
}

fn let_mechanics_train(admin: TestClient) {
  mechanic = `{"name":"Diesel Mechanic","skills":[{"skill":"diesel","months":24,`
    + `"independence":"independent","within_months":120,"accepts_training":true}]}`
  expect admin.put("/catalog/occupations/diesel-mechanic", mechanic).status() == 200
}

test "a short course replaces years of work only once a counselor says so" {
  with_sample_catalog(() => {
    (admin, di, path) = (logged_in("admin"), signed_up("di"), "/me/occupations/diesel-mechanic")
    open_day = `{"name":"Open Day","hours":1,"teaches":["diesel"]}`
    expect admin.put("/catalog/courses/open-day", open_day).status() == 200
    expect di.get(path).json_at("route")
      == `{"courses":[],"hours":0,"is_shortest":true,"no_course_for":[{"skill":"diesel"}],`
        + `"waived":[]}`

    expect di.put("/me/courses/open-day", `{"finished":"2027-02"}`).status() == 204
    expect di.get(path).json_at("is_qualified") == "false"
    expect di.get(path).json_at("met_by_training") == "[]"

    let_mechanics_train(admin)
    expect di.get(path).json_at("is_qualified") == "true"
    expect di.get(path).json_at("met_by_training") == `["diesel"]`
  })
}

test "a new course under a removed one's id isn't finished by those who took the old one" {
  with_sample_catalog(() => {
    (admin, ann) = (logged_in("admin"), signed_up("ann"))
    let_mechanics_train(admin)
    expect admin.put("/catalog/courses/intro", `{"name":"Typing","hours":2}`).status() == 200
    expect ann.put("/me/courses/intro", `{"finished":"2026-01"}`).status() == 204
    expect admin.delete("/catalog/courses/intro").status() == 204
    engines = `{"name":"Engines","hours":200,"teaches":["diesel"]}`
    expect admin.put("/catalog/courses/intro", engines).status() == 200

    reply = ann.get("/me/occupations/diesel-mechanic")
    expect reply.json_at("is_qualified") == "false"
    expect reply.text_at("route.courses.0.id") == "intro"
  })
}

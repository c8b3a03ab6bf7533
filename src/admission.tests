// Conditions on courses, as veterans see them. The scenes are in January 2027.
import json
import server/scenarios { Reply, TestClient, move_clock }
import ./scenes { load_sample_catalog, logged_in, signed_up, with_server }
import ./steps { add_posting, column, confirm, duty_json, finish, save_entries, save_entry }

with scenarios

// The scene is on 2027-01-09, and is given an admin.
fn in_january(scene: fn(TestClient)) {
  with_server(() => {
    move_clock(-51 * 24h)
    load_sample_catalog()
    scene(logged_in("admin"))
  })
}

fn posting_json(from: Str, to: Str) -> Text {
  json.object()
    .put("title", "T")
    .put("specialty", "army-68w")
    .put("from", from)
    .put("to", to)
    .finish()
}

// Adds a posting, all of which the veteran spent on this duty, and returns its path.
fn serve(veteran: TestClient, duty: Str, from: Str, to: Str) -> Text {
  posting = add_posting(veteran, posting_json(from, to))
  _ = confirm(veteran, posting, duty, from, to)
  posting
}

fn waived_at(reply: Reply, path: Str) -> Text {
  column(reply, path, "course").map(id => " -{id}").join("")
}

// As in "emt-basic: 150 -cpr", where `cpr` is waived.
fn route_to(veteran: TestClient, occupation: Str) -> Text {
  reply = veteran.get("/me/occupations/{occupation}")
  "{column(reply, "route.courses").join(" ")}: {reply.int_at("route.hours")}"
    + waived_at(reply, "route.waived")
}

// The same for one course, which has to be open.
fn training_for(veteran: TestClient, course: Str) -> Text {
  reply = veteran.get("/me/training/{course}")
  expect reply.json_at("is_open") == "true"
  "{column(reply, "route").join(" ")}: {reply.int_at("hours")}" + waived_at(reply, "waived")
}

const bridge_is_closed = `{"is_open":false,"blocked_by":[{"course":"emt-bridge",`
  + `"unmet":[{"skill":"trauma","months":24,"independence":"independent"}]}]}`

test "someone who never treated a patient isn't sent to the bridge course" {
  in_january(_ => {
    cy = signed_up("cy")
    expect route_to(cy, "ambulance-crew") == "cpr emt-basic: 156"
    finish(cy, "emt-basic")
    expect cy.get("/me/occupations/ambulance-crew").json_at("met_by_training") == `["trauma"]`
    expect cy.get("/me/training/emt-bridge").body == bridge_is_closed
  })
}

test "overlapping postings don't open a course, and a correction does at once" {
  in_january(_ => {
    bo = signed_up("bo")
    _ = serve(bo, "casualties", "2025-01", "2026-06")
    second = serve(bo, "casualties", "2025-07", "2026-11")
    expect route_to(bo, "ambulance-crew") == "emt-basic: 150 -cpr"
    expect bo.get("/me/training/emt-bridge").body == bridge_is_closed

    expect bo.put(second, posting_json("2025-07", "2026-12")).status() == 200
    _ = confirm(bo, second, "casualties", "2025-07", "2026-12")
    expect route_to(bo, "ambulance-crew") == "emt-bridge: 80 -cpr"
  })
}

fn add_fuel_hauling(admin: TestClient) {
  save_entries(admin, [
    ("skills/fuel", `{"name":"Fuel handling"}`),
    ("courses/tanker", `{"name":"Tanker","hours":8,"requires":[{"license":"cdl"}]}`),
    (
      "courses/hazmat",
      `{"name":"Hazmat","hours":12,"teaches":["fuel"],"prerequisites":["tanker"]}`,
    ),
    ("occupations/fuel-hauler", `{"name":"N","skills":[{"skill":"fuel"}],"licenses":["cdl"]}`),
  ])
}

test "a license opens a course through its last day, and preparing for one doesn't" {
  in_january(admin => {
    add_fuel_hauling(admin)
    (ed, path) = (signed_up("ed"), "/me/occupations/fuel-hauler")
    expect ed.put("/me/licenses/cdl", `{"expires":"2027-01-08"}`).status() == 204
    expect route_to(ed, "fuel-hauler") == "cdl-prep: 160"
    expect ed.get(path).json_at("route.no_course_for") == `[{"skill":"fuel"}]`
    expect ed.get("/me/training/hazmat").json_at("blocked_by")
      == `[{"course":"tanker","unmet":[{"license":"cdl"}]}]`
    finish(ed, "cdl-prep")  // That was in December, before his license expired.
    expect route_to(ed, "fuel-hauler") == "cdl-prep: 160"
    finish(ed, "cdl-prep", "2027-01")
    expect route_to(ed, "fuel-hauler") == ": 0"

    expect ed.put("/me/licenses/cdl", `{"expires":"2027-01-09"}`).status() == 204
    expect route_to(ed, "fuel-hauler") == "tanker hazmat: 20"
    move_clock(24h)
    expect ed.get(path).json_at("route.no_course_for") == `[{"skill":"fuel"}]`
  })
}

test "a closed course that's finished opens what builds on it" {
  in_january(admin => {
    add_fuel_hauling(admin)
    flo = signed_up("flo")
    finish(flo, "tanker")
    expect route_to(flo, "fuel-hauler") == "cdl-prep hazmat: 172"
    expect flo.get("/me/training/tanker").json_at("is_open") == "false"
  })
}

const recent_trauma = `{"skill":"trauma","months":12,"independence":"assisted","within_months":36}`

test "a medic skips CPR, and has a waiver to show for it until she's finished it" {
  in_january(_ => {
    (ann, path) = (signed_up("ann"), "/me/occupations/ambulance-crew")
    _ = serve(ann, "casualties", "2019-01", "2026-12")
    expect route_to(ann, "ambulance-crew") == "emt-bridge: 80 -cpr"
    expect ann.get(path).json_at("route.waived") == `[{"course":"cpr","by":` + recent_trauma + `}]`
    expect ann.get(path).json_at("is_qualified") == "false"
    expect ann.get(path).json_at("missing_licenses") == `["emt"]`
    expect ann.get("/me/courses").body == `{"items":[]}`

    finish(ann, "cpr")
    expect route_to(ann, "ambulance-crew") == "emt-bridge: 80"
  })
}

test "a waiver names the first condition that's met" {
  in_january(admin => {
    save_entries(admin, [
      ("courses/stock", `{"name":"N","hours":1,"teaches":["inventory"],"prerequisites":["cpr"]}`),
      ("occupations/clerk", `{"name":"N","skills":[{"skill":"inventory"}]}`),
    ])

    (ann, path) = (signed_up("ann"), "/me/occupations/clerk")
    expect ann.put("/me/licenses/emt", `{}`).status() == 204
    expect ann.get(path).json_at("route.waived") == `[{"course":"cpr","by":{"license":"emt"}}]`
    _ = serve(ann, "casualties", "2026-01", "2026-12")
    expect ann.get(path).json_at("route.waived.0.by") == recent_trauma
  })
}

// Returns Di, whose work waives `safety` and `fluid-power`.
fn waive_shop_courses(admin: TestClient) -> TestClient {
  waived = `"waived_by":[{"skill":"diesel","months":12}]}`
  save_entries(admin, [
    ("courses/safety", `{"name":"Shop Safety","hours":10,` + waived),
    (
      "courses/fluid-power",
      `{"name":"N","hours":40,"teaches":["hydraulics"],"prerequisites":["safety"],` + waived,
    ),
    (
      "courses/controls",
      `{"name":"N","hours":10,"teaches":["electrical"],"prerequisites":["fluid-power"]}`,
    ),
  ])

  di = signed_up("di")
  _ = serve(di, "engines", "2025-01", "2026-12")
  di
}

test "a waived course closes no gap, so it's taken in full before what builds on it" {
  in_january(admin => {
    di = waive_shop_courses(admin)
    standing = di.get("/me/occupations/equipment-technician")
    expect standing.int_at("missing_skills.size") == 2
    expect standing.text_at("missing_skills.0.skill") == "hydraulics"
    expect standing.text_at("missing_skills.1.skill") == "electrical"
    expect route_to(di, "equipment-technician") == "fluid-power controls: 50 -safety"

    listed = di.get("/me/shortlist")
    expect column(listed, "courses") == ["equipment"]
    expect column(listed, "courses.0.route") == ["equipment"]
    expect listed.int_at("courses.0.hours") == 60
    expect waived_at(listed, "courses.0.waived") == " -safety"
    expect training_for(di, "controls") == "controls: 10 -fluid-power"
  })
}

test "a waived course prepares for no license, and puts no occupation on the shortlist" {
  in_january(admin => {
    prep = `{"name":"N","hours":160,"teaches":["driving"],"prepares_for":["cdl"],`
      + `"waived_by":[{"skill":"inventory"}]}`
    save_entry(admin, "courses/cdl-prep", prep)
    ann = signed_up("ann")
    _ = serve(ann, "property", "2025-01", "2026-12")
    expect ann.get("/me/shortlist").body == `{"occupations":[],"courses":[]}`
    _ = serve(ann, "recovery", "2025-01", "2026-12")
    expect route_to(ann, "truck-driver") == "cdl-prep: 160"
  })
}

test "a veteran can ask about a course that's waived or finished, but not an unknown one" {
  in_january(admin => {
    di = waive_shop_courses(admin)
    expect di.get("/me/training/nothing").status() == 404
    expect training_for(di, "fluid-power") == "fluid-power: 40 -safety"
    finish(di, "safety")
    expect di.get("/me/training/safety").body
      == `{"is_open":true,"route":[{"id":"safety","name":"Shop Safety","hours":10}],"hours":10,`
        + `"waived":[]}`
  })
}

test "a closed course lists all that blocks it, but not what's behind a waiver" {
  in_january(admin => {
    (cdl, emt, work) = (`{"license":"cdl"}`, `{"license":"emt"}`, `{"skill":"diesel"}`)
    for (id, prerequisites, requires, waived_by) in [
      ("hidden", "", cdl, ""),
      ("waived", `"hidden"`, cdl, work),
      ("z-first", "", "{emt},{work},{cdl}", ""),
      ("between", `"z-first"`, work, ""),
      ("last", `"waived","between"`, cdl, ""),
    ] {
      body = `{"name":"N","hours":1,`
        + "\"prerequisites\":[{prerequisites}],\"requires\":[{requires}],"
        + "\"waived_by\":[{waived_by}]}"
      save_entry(admin, "courses/{id}", body)
    }

    ann = signed_up("ann")
    _ = serve(ann, "engines", "2026-01", "2026-01")
    expect ann.get("/me/training/last").json_at("blocked_by")
      == `[{"course":"last","unmet":[{"license":"cdl"}]},`
        + `{"course":"z-first","unmet":[{"license":"emt"},{"license":"cdl"}]}]`
  })
}

test "a question that could open a course is asked before those that it ties with" {
  in_january(admin => {
    save_entry(admin, "duties/ammo", duty_json("Issued ammunition", ["inventory"]))
    gil = signed_up("gil")
    expect gil.post("/me/postings", posting_json("2022-01", "2024-12")).status() == 201
    _ = serve(gil, "casualties", "2026-01", "2026-12")
    expect column(gil.get("/me/questions"), "items", "duty") == ["casualties", "ammo", "property"]
  })
}

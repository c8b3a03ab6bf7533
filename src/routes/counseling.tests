import server/scenarios { anonymous, kill, start }
import /src/scenes { logged_in, signed_up, with_ann, with_sample_catalog, with_server }

with scenarios

test "a skill needs a counselor, an id and a name" {
  with_server(() => {
    (admin, skill) = (logged_in("admin"), `{"name":"Welding"}`)
    expect anonymous().put("/catalog/skills/welding", skill).status() == 401
    expect signed_up("ann").put("/catalog/skills/welding", skill).status() == 403
    expect admin.put("/catalog/skills/Welding!", skill).status() == 404
    expect admin.put("/catalog/skills/welding", `{"name":" "}`).status() == 400
    expect admin.put("/catalog/skills/welding", `{"name":"a\nb"}`).status() == 400
    expect admin.put("/catalog/skills/welding", skill).body == `{"id":"welding","name":"Welding"}`
  })
}

const welding_duty = `{"question":"Did you weld?","statement":"Welded","specialties":["army-91e"],"skills":["welding"]}`

test "an entry never refers to one that isn't there" {
  with_server(() => {
    admin = logged_in("admin")
    expect admin.put("/catalog/duties/weld", welding_duty).text_at("field") == "specialties[0]"
    expect admin.put("/catalog/specialties/army-91e", `{"name":"Allied trades"}`).status() == 200
    expect admin.put("/catalog/duties/weld", welding_duty).text_at("field") == "skills[0]"
    expect admin.put("/catalog/skills/welding", `{"name":"Welding"}`).status() == 200
    expect admin.put("/catalog/duties/weld", welding_duty).status() == 200
    repeated = welding_duty.replace(`"welding"`, `"welding","welding"`)
    expect admin.put("/catalog/duties/weld", repeated).status() == 400

    used = ["/catalog/skills/welding", "/catalog/specialties/army-91e"]
    for path in used {
      refusal = admin.delete(path)
      expect refusal.status() == 409 and refusal.text_at("field") == "duties/weld"
    }

    expect admin.delete("/catalog/duties/weld").status() == 204
    for path in used {
      expect admin.delete(path).status() == 204
      expect admin.delete(path).status() == 404 and admin.get(path).status() == 404
    }
  })
}

test "a veteran can read the catalog, a page at a time" {
  with_server(() => {
    (admin, ann) = (logged_in("admin"), signed_up("ann"))
    for id in ["c", "a", "b"] {
      expect admin.put("/catalog/skills/{id}", `{"name":"N"}`).status() == 200
    }

    first = ann.get("/catalog/skills?limit=2")
    expect first.json_at("items") == `[{"id":"a","name":"N"},{"id":"b","name":"N"}]`
    expect ann.get("/catalog/skills?from={first.text_at("next")}").body
      == `{"items":[{"id":"c","name":"N"}]}`
    expect ann.get("/catalog/skills/a").text_at("name") == "N"
    expect ann.delete("/catalog/skills/a").status() == 403
  })
}

test "experience can't be worded as a license, whichever is listed first" {
  (path, body) = each(
    ("/catalog/skills/care", `{"name":"WORDS"}`),
    ("/catalog/duties/care", `{"question":"Q?","statement":"WORDS","specialties":[],"skills":[]}`),
  )

  with_server(() => {
    admin = logged_in("admin")
    emt = `{"name":"Emergency Medical Technician","aliases":["EMT"]}`
    expect admin.put(path, body.replace("WORDS", "EMT care")).status() == 200
    expect admin.put("/catalog/licenses/emt", emt).status() == 409
    expect admin.put(path, body.replace("WORDS", "Trauma care")).status() == 200
    expect admin.put("/catalog/licenses/emt", emt).status() == 200
    for words in [
      "EMT care",
      "Was an emergency medical technician",
      "Certified medic",
      "Recertified as medic",
      "Was relicensed",
    ] {
      expect admin.put(path, body.replace("WORDS", words)).text_at("error") == "names_license"
    }
  })
}

test "an occupation's requirements have defaults, and name each skill once" {
  with_sample_catalog(() => {
    (admin, path) = (logged_in("admin"), "/catalog/occupations/truck-driver")
    expect admin.get(path).json_at("skills")
      == `[{"skill":"driving","months":6,"independence":"assisted","accepts_training":true}]`
    for skills in ["", `{"skill":"diesel"},{"skill":"diesel"}`, `{"skill":"diesel","months":0}`] {
      expect admin.put(path, `{"name":"N","skills":[LIST]}`.replace("LIST", skills)).status() == 400
    }
  })
}

fn job_with(requirement: Str) -> Text { `{"name":"N","skills":[ONE]}`.replace("ONE", requirement) }

test "a requirement accepts training as it's sent, or else if it's one month of assisting" {
  with_sample_catalog(() => {
    (admin, path) = (logged_in("admin"), "/catalog/occupations/new")
    for (requirement, accepts) in [
      (`{"skill":"diesel"}`, true),
      (`{"skill":"diesel","months":1,"independence":"assisted"}`, true),
      (`{"skill":"diesel","within_months":12}`, true),
      (`{"skill":"diesel","within_months":null}`, true),
      (`{"skill":"diesel","months":2}`, false),
      (`{"skill":"diesel","independence":"supervised"}`, false),
      (`{"skill":"diesel","accepts_training":false}`, false),
      (`{"skill":"diesel","months":24,"independence":"led","accepts_training":true}`, true),
    ] {
      saved = admin.put(path, job_with(requirement))
      expect saved.json_at("skills.0.accepts_training") == "{accepts}"
      expect admin.get(path).body == saved.body
    }

    expect admin.put(path, job_with(`{"skill":"diesel","accepts_training":null}`)).status() == 400
  })
}

// An earlier version saved the value that it showed, just as this one saves a value that's sent.
test "a saved occupation goes on accepting training after a restart" {
  with_sample_catalog(() => {
    (admin, path) = (logged_in("admin"), "/catalog/occupations/old")
    job = job_with(`{"skill":"diesel","months":24,"accepts_training":true}`)
    expect admin.put(path, job).status() == 200
    kill()
    start([])
    expect admin.get(path).json_at("skills.0.accepts_training") == "true"
  })
}

fn course_with(list: Str, conditions: [Str]) -> Text {
  `{"name":"N","hours":1,"FIELD":[ITEMS]}`
    .replace("FIELD", list)
    .replace("ITEMS", conditions.join(","))
}

test "a course's conditions are shown with their defaults, and outlast a restart" {
  (list, other) = each(("requires", "waived_by"), ("waived_by", "requires"))
  with_sample_catalog(() => {
    (admin, path) = (logged_in("admin"), "/catalog/courses/new")
    full = `{"skill":"trauma","months":1200,"independence":"led","within_months":36}`
    plain = `{"skill":"trauma","months":1,"independence":"assisted"}`
    license = `{"license":"emt"}`
    sent = [full, `{"skill":"trauma"}`, license, `{"skill":"trauma","within_months":null}`]
    saved = admin.put(path, course_with(list, sent))
    expect saved.json_at(list) == "[{full},{plain},{license},{plain}]"
    expect saved.json_at(other) == "[]"

    kill()
    start([])
    expect admin.get(path).body == saved.body
  })
}

test "a course with a bad condition, or too many, isn't saved" {
  list = each("requires", "waived_by")
  with_sample_catalog(() => {
    (admin, path) = (logged_in("admin"), "/catalog/courses/new")
    for condition in [
      `{}`,
      `{"months":3}`,
      `{"skill":"trauma","license":"emt"}`,
      `{"license":"emt","months":3}`,
      `{"license":"emt","months":1}`,
      `{"license":"emt","independence":"assisted"}`,
      `{"license":"emt","within_months":3}`,
      `{"skill":"trauma","accepts_training":true}`,
      `{"skill":"trauma","accepts_training":false}`,
      `{"skill":"trauma","months":0}`,
      `{"skill":"trauma","months":1201}`,
      `{"skill":"trauma","months":null}`,
      `{"skill":"trauma","within_months":0}`,
      `{"skill":"nothing"}`,
      `{"license":"nothing"}`,
    ] {
      refusal = admin.put(path, course_with(list, [`{"skill":"diesel"}`, condition]))
      expect refusal.status() == 400 and refusal.text_at("field").starts_with("{list}[1]")
    }

    many = List<Str>.filled(21, `{"skill":"trauma"}`)
    expect admin.put(path, course_with(list, many)).status() == 400
    expect admin.get(path).status() == 404
    expect admin.put(path, course_with(list, many[..20])).status() == 200
  })
}

test "a skill or a license that only a condition names can't be removed" {
  list = each("requires", "waived_by")
  (path, condition) = each(
    ("/catalog/licenses/forklift", `{"license":"forklift"}`),
    ("/catalog/skills/forklift", `{"skill":"forklift"}`),
  )

  with_sample_catalog(() => {
    admin = logged_in("admin")
    expect admin.put(path, `{"name":"Forklift"}`).status() == 200
    expect admin.put("/catalog/courses/new", course_with(list, [condition])).status() == 200
    refusal = admin.delete(path)
    expect refusal.status() == 409 and refusal.text_at("field") == "courses/new"
    expect admin.put("/catalog/courses/new", course_with(list, [])).status() == 200
    expect admin.delete(path).status() == 204
  })
}

// An earlier version saved neither list, so each takes its default, as it does when it's left out.
test "a course that was saved with neither list shows both empty, and its routes waive nothing" {
  with_sample_catalog(() => {
    kill()
    start([])
    ann = signed_up("ann")
    expect ann.get("/catalog/courses/safety").body
      == `{"id":"safety","name":"Shop Safety","hours":10,"teaches":[],"prepares_for":[],`
        + `"prerequisites":[],"requires":[],"waived_by":[]}`
    route = ann.get("/me/occupations/equipment-technician")
    expect route.int_at("route.hours") == 70 and route.json_at("route.waived") == "[]"
  })
}

test "each kind of entry is saved and deleted by a counselor, and read by any member" {
  with_ann((ann, _) => {
    cal = signed_up("cal")
    expect logged_in("admin").put("/counselors/cal", "").status() == 204
    for (kind, body) in [
      ("specialties", `{"name":"Spare"}`),
      ("skills", `{"name":"Spare"}`),
      ("licenses", `{"name":"Spare","aliases":["Extra"]}`),
      (
        "duties",
        `{"question":"Q?","statement":"S","specialties":["army-91b"],"skills":["diesel"]}`,
      ),
      (
        "courses",
        `{"name":"Spare","hours":2,"teaches":["diesel"],"prepares_for":["cdl"],`
          + `"prerequisites":["cpr"],"requires":[{"license":"cdl"}],"waived_by":[{"license":"emt"}]}`,
      ),
      (
        "occupations",
        `{"name":"Spare","skills":[{"skill":"diesel","months":2,"independence":"led",`
          + `"accepts_training":true}],"licenses":["cdl"]}`,
      ),
    ] {
      (list, path) = ("/catalog/{kind}", "/catalog/{kind}/spare")
      (saved, shown) = (cal.put(path, body), `{"id":"spare",` + body[1..])
      expect saved.status() == 200 and saved.body == shown
      expect ann.get(path).body == shown and ann.get(list).json_at("items").contains(shown)
      expect ann.put(path, body).status() == 403 and ann.delete(path).status() == 403
      expect [0, 201, 200].map(limit => ann.get("{list}?limit={limit}").status()) == [400, 400, 200]

      expect cal.delete(path).status() == 204
      expect cal.delete(path).status() == 404 and ann.get(path).status() == 404
    }
  })
}

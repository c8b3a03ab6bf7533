// Tests of the whole server: who may do what, and what survives a fault.
import json
import tasks
import server/access_test { Customer }
import server/request_search
import server/scenarios { Reply, TestClient, anonymous, power_loss, start }
import server/two_worlds
import ./fixtures { sample_entries }
import ./scenes { logged_in, signed_up, with_sample_catalog, with_server }
import ./steps {
  add_posting, approve, approve_own_words, confirm, engines_statement, finish, mechanic_posting,
  save_entry,
}

with scenarios

test "the health check needs no token" {
  with_server(() => expect anonymous().get("/healthz").status() == 200)
}

fn fill_profile(veteran: TestClient, name: Str) -> Reply {
  _ = confirm(veteran, add_posting(veteran))
  expect approve(veteran, engines_statement).status() == 204
  words = "Kept the trucks of {name} running"
  approve_own_words(veteran, words)
  expect veteran.get("/me/statements/engines/wording").body
    == json.object().put("words", words).finish()
  expect veteran.put("/me/licenses/cdl", `{"expires":"2030-01-01"}`).status() == 204
  finish(veteran, "safety")
  veteran.post("/me/postings", mechanic_posting.replace("Motor pool", name))
}

test "a profile and the catalog outlast a power failure" {
  with_sample_catalog(() => {
    ann = signed_up("ann")
    _ = fill_profile(ann, "ann")
    paths = [
      "/me/postings", "/me/questions", "/me/shortlist", "/me/statements", "/me/resume",
      "/catalog/courses",
    ]
    before = paths.map(path => ann.get(path).body)
    power_loss()
    start([])
    expect paths.map(path => ann.get(path).body) == before
  })
}

fn post_once(veteran: TestClient, i: Int) -> Reply {
  veteran.with_header("idempotency-key", "key-{i}")
    .post("/me/postings", `{"title":"T","from":"2020-01"}`)
}

// A profile is one row, so these three writes all edit the same one at once.
test "whatever fails, an acknowledged posting is kept and a retry doesn't save it twice" {
  with_server(() => {
    ann = signed_up("ann")
    replies = simulate(() => tasks.map_index(3, i => post_once(ann, i)))
    saved = ann.get("/me/postings")
    for reply in replies {
      if reply.end is :status(201) { expect saved.contains(reply.text_at("id")) }
    }

    expect tasks.map_index(3, i => post_once(ann, i)).all(reply => reply.status() == 201)
    expect ann.get("/me/postings").int_at("items.size") == 3
  })
}

test "two counselors can't make two courses each other's prerequisite at once" {
  with_sample_catalog(() => {
    counselors = [logged_in("admin"), signed_up("cal")]
    expect counselors[0].put("/counselors/cal", "").status() == 204
    courses = ["cpr", "safety"]
    statuses = simulate(only: [], () => tasks.map_index(2, i => {
      body = `{"name":"N","hours":1,"prerequisites":["OTHER"]}`.replace("OTHER", courses[1 - i])
      counselors[i].put("/catalog/courses/{courses[i]}", body).status()
    }))

    expect statuses.sorted() == [200, 409]
  })
}

test "a license can't be removed just as a condition comes to name it" {
  with_sample_catalog(() => {
    (admin, cal, path) = (logged_in("admin"), signed_up("cal"), "/catalog/licenses/forklift")
    expect admin.put("/counselors/cal", "").status() == 204
    expect admin.put(path, `{"name":"Forklift"}`).status() == 200
    course = `{"name":"N","hours":1,"waived_by":[{"license":"forklift"}]}`
    statuses = simulate(only: [], () => tasks.map_index(2, i => {
      if i == 0 {
        admin.put("/catalog/courses/new", course).status()
      } else {
        cal.delete(path).status()
      }
    }))

    expect statuses == [200, 409] or statuses == [400, 204]
  })
}

// The searches below copy these requests, which they wouldn't hit on by chance.
fn use_staff_routes(admin: TestClient, member: Str) {
  for (path, body) in [
    ("/catalog/specialties/spare", `{"name":"Spare"}`),
    ("/catalog/skills/spare", `{"name":"Spare"}`),
    ("/catalog/licenses/spare", `{"name":"Spare"}`),
    (
      "/catalog/courses/spare",
      `{"name":"Spare","hours":1,"teaches":["diesel","trauma"],"prepares_for":["cdl","emt"],`
        + `"requires":[{"skill":"diesel","months":12}],"waived_by":[{"license":"cdl"}]}`,
    ),
    (
      "/catalog/occupations/spare",
      `{"name":"Spare","skills":[{"skill":"diesel"},{"skill":"trauma"}]}`,
    ),
  ] {
    expect admin.put(path, body).status() == 200 and admin.delete(path).status() == 204
  }

  expect admin.put("/counselors/{member}", "").status() == 204
  expect admin.delete("/counselors/{member}").status() == 204
}

fn set_up_veteran(name: Str) -> Customer {
  (veteran, spare, admin) = (signed_up(name), logged_in(name), logged_in("admin"))
  use_staff_routes(admin, name)

  // The access test acts as staff too, and may have removed the duties since the last set-up.
  for (path, body) in sample_entries() {
    if path.starts_with("duties/") { save_entry(admin, path, body) }
  }

  _ = fill_profile(veteran, name)
  Customer {
    people: [veteran],
    leavers: [(spare, spare.new_request("POST", "/logout", ""))],
    staff: [admin],
    staff_only: ["PUT DELETE /catalog/*", "/counselors/*"],
  }
}

test "each route keeps veterans apart" {
  set_time_limit(5m)
  access_test.run(with_sample_catalog, set_up_veteran, [:shared("GET /catalog/*")])
}

test "no sequence of requests breaks a rule or panics" (seed: request_search.Seed) {
  set_time_limit(5m)
  request_search.run(with_sample_catalog, seed, set_up_veteran)
}

test "nobody else can tell what Ann has said, not even an admin" {
  set_time_limit(5m)
  two_worlds.run(with_sample_catalog, worlds => {
    ann = signed_up("ann")
    outsiders = [signed_up("bo"), logged_in("admin"), anonymous()]
    use_staff_routes(outsiders[1], "bo")
    _ = worlds.secretly(owner: ann, outsiders: outsiders, () => fill_profile(ann, "ann"))
  })
}

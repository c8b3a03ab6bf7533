// Routes, waivers and blocked courses against a plain model of the rules, on drawn catalogs.
import json { Json }
import random
import server/scenarios { Reply, TestClient }
import ./scenes { logged_in, signed_up, with_server }
import ./steps { add_posting, column, finish, save_entries, save_entry }

with scenarios

// The veteran works in "known" for some of 2023, and may hold the license "held".
const conditions = [
  `{"skill":"known","months":3,"independence":"assisted"}`,
  `{"skill":"known","months":1,"independence":"independent"}`,
  `{"skill":"known","months":1,"independence":"assisted","within_months":45}`,
  `{"license":"held"}`,
  `{"skill":"a","months":1,"independence":"assisted"}`,
  `{"license":"l"}`,
]

// The occupation asks for these. The last is a license, and the others are skills.
const wants = ["a", "b", "c", "l"]

// They're saved in this order, which isn't that of their ids.
const ids = ["t", "q", "u", "p", "s", "r"]

data Plain {
  hours: Int,
  closes: List<Text>,
  prerequisites: List<Text>,
  requires: List<Int>,  // places in `conditions`
  waived_by: List<Int>,
}

type Model {
  courses: Map<Text, Plain> = Map(),
  finished: List<Text> = [],
  finished_lately: List<Text> = [],  // those of them that were finished in June 2026 or later
  has_lapsed: Bool = false,          // whether they held "l" until some day in that month
  months: Int = 0,                   // from January 2023
  was_independent: Bool = false,
  is_licensed: Bool = false,
}

fn Model.meets(self, condition: Int) -> Bool {
  [@months >= 3, @was_independent, @months >= 6, @is_licensed, false, false][condition]
}

fn Model.skips(self, id: Str) -> Bool {
  @finished.has(id) or @courses[id].waived_by.any(it => @meets(it))
}

fn Model.is_open(self, id: Str) -> Bool {
  @courses[id].requires.all(it => @meets(it))
    and @courses[id].prerequisites.all(needed => @skips(needed) or @is_open(needed))
}

// This course and all that has to be taken first, in order of id.
fn Model.to_take(self, id: Str) -> List<Text> {
  first = @courses[id].prerequisites.filter(needed => not @skips(needed))
  Set.of(first.flat_map(needed => @to_take(needed)) + [Text(id)]).keys().sorted()
}

fn Model.builds_on(self, id: Str, other: Str) -> Bool {
  @courses[id].prerequisites.any(needed => needed == other or @builds_on(needed, other))
}

fn Model.any_closes(self, courses: [Text], gap: Str) -> Bool {
  courses.any(id => @courses[id].closes.has(gap))
}

fn Model.has_prerequisites(self, route: [Text]) -> Bool {
  route.all(id => @courses[id].prerequisites.all(needed => route.has(needed) or @skips(needed)))
}

fn Model.hours(self, route: [Text]) -> Int { route.sum(id => @courses[id].hours) }

fn list_of(items: [Text]) -> Text { "[{items.join(",")}]" }
fn conditions_json(places: [Int]) -> Text { list_of(places.map(at => Text(conditions[at]))) }

fn entry_json(course: Str, field: Str, value: Str) -> Text {
  "\{\"course\":\"{course}\",\"{field}\":{value}}"
}

// Checks what's true of every route, and returns its courses. `at` is where its other fields are.
fn Model.checked_route(self, reply: Reply, at: Str, steps: Str) -> List<Text> {
  route = column(reply, "{at}{steps}")
  expect route.all(id => @is_open(id)) and @has_prerequisites(route)
  for place, id in route {
    expect not route[place + 1..].any(later => @builds_on(id, later))
  }

  expect reply.int_at("{at}hours") == @hours(route)

  waived = @courses.keys().sorted().filter(id => {
    not route.has(id)
      and not @finished.has(id)
      and route.any(it => @courses[it].prerequisites.has(id))
  })

  expect reply.json_at("{at}waived") == list_of(waived.map(id => {
    entry_json(id, "by", conditions[@courses[id].waived_by.filter(it => @meets(it))[0]])
  }))

  route
}

fn Model.check_training(self, ann: TestClient, id: Str) {
  reply = ann.get("/me/training/{id}")
  expect reply.json_at("is_open") == "{@is_open(id)}"
  if @is_open(id) {
    expect @checked_route(reply, "", "route").sorted() == @to_take(id)
  } else {
    expect reply.json_at("blocked_by") == list_of(@to_take(id).filter_map(other => {
      unmet = @courses[other].requires.filter(it => not @meets(it))
      if unmet.is_empty() { none } else { entry_json(other, "unmet", conditions_json(unmet)) }
    }))
  }
}

fn Model.check_shortlist(self, ann: TestClient) {
  open = @courses.keys().filter(id => @is_open(id))
  gaps = wants.filter(gap => {
    not @any_closes(if gap == "l" and @has_lapsed { @finished_lately } else { @finished }, gap)
  })

  closable = gaps.filter(gap => @any_closes(open, gap))
  var valid_hours = List<Int>()
  for bits in 0..(1 << open.size) {
    taken =
      List.filled_by(open.size, at => at).filter(at => ((bits >> at) & 1) == 1).map(at => open[at])
    if @has_prerequisites(taken) and closable.all(gap => @any_closes(taken, gap)) {
      valid_hours.push(@hours(taken))
    }
  }

  reply = ann.get("/me/shortlist")
  expect reply.json_at("occupations.0") == ann.get("/me/occupations/o").body
  route = @checked_route(reply, "occupations.0.route.", "courses")
  expect closable.all(gap => @any_closes(route, gap)) and @hours(route) == valid_hours.min()
  expect reply.json_at("occupations.0.route.no_course_for")
    == list_of(gaps.filter(gap => not closable.has(gap)).map(gap => {
      json.object().put(if gap == "l" { "license" } else { "skill" }, gap).finish()
    }))

  suggested = column(reply, "courses")
  expect suggested.sorted()
    == open.filter(id => gaps.count(gap => @any_closes([id], gap)) >= 2).sorted()
  for i, id in suggested {
    expect @checked_route(reply, "courses.{i}.", "route").sorted() == @to_take(id)
  }
}

data CourseBody is Json {
  name: Text = "N",
  hours: Int,
  teaches: List<Text>,
  prepares_for: List<Text>,
  prerequisites: List<Text>,
  requires: json.Tree,
  waived_by: json.Tree,
}

fn Model.draw_course(edit self, edit rng: random.Rng, admin: TestClient, place: Int) {
  course = Plain {
    hours: 1 + rng.below(9),
    closes: wants.filter(_ => rng.below(3) == 0).map(it => Text(it)),
    prerequisites: ids[..place].filter(_ => rng.below(2) == 0).map(it => Text(it)),
    requires: List.filled_by([0, 0, 0, 1, 2][rng.below(5)], _ => rng.below(6)),
    waived_by: List.filled_by(rng.below(3), _ => rng.below(6)),
  }

  body = json.encode(CourseBody {
    hours: course.hours,
    teaches: course.closes.filter(gap => gap != "l"),
    prepares_for: course.closes.filter(gap => gap == "l"),
    prerequisites: course.prerequisites,
    requires: json.decode<json.Tree>(conditions_json(course.requires)),
    waived_by: json.decode<json.Tree>(conditions_json(course.waived_by)),
  })

  save_entry(admin, "courses/{ids[place]}", body)
  @courses[ids[place]] = course
}

fn Model.draw_profile(edit self, edit rng: random.Rng, ann: TestClient, posting: Str) {
  @months = 1 + rng.below(8)
  @was_independent = rng.below(2) == 0
  answer = `{"question":"Q?","performed":[{"from":"2023-01","to":"2023-0N","independence":"HOW"}]}`
    .replace("N", "{@months}")
    .replace("HOW", if @was_independent { "independent" } else { "supervised" })
  expect ann.put("{posting}/answers/work", answer).status() == 200

  @is_licensed = rng.below(2) == 0
  expires = if @is_licensed { `{"expires":"2027-03-01"}` } else { `{"expires":"2027-02-28"}` }
  expect ann.put("/me/licenses/held", expires).status() == 204

  for id in @finished { expect ann.delete("/me/courses/{id}").status() == 204 }
  @finished = @courses.keys().filter(_ => rng.below(6) == 0)
  @finished_lately = @finished.filter(_ => rng.below(2) == 0)
  for id in @finished {
    choices = if @finished_lately.has(id) { ["2026-06", "2027-01"] } else { ["2026-05", "1995-12"] }
    finish(ann, id, choices[rng.below(2)])
  }

  if @has_lapsed { expect ann.delete("/me/licenses/l").status() == 204 }
  @has_lapsed = rng.below(2) == 0
  if @has_lapsed {
    body = json.object().put("expires", ["2026-06-01", "2026-06-30"][rng.below(2)]).finish()
    expect ann.put("/me/licenses/l", body).status() == 204
  }
}

test "routes, waivers and blocked courses agree with a plain model" (seed: u64) {
  set_time_limit(5m)
  with_server(() => {
    (admin, ann) = (logged_in("admin"), signed_up("ann"))
    save_entries(admin, [
      ("specialties/army-91b", `{"name":"N"}`),
      ("skills/known", `{"name":"N"}`),
      ("skills/a", `{"name":"N"}`),
      ("skills/b", `{"name":"N"}`),
      ("skills/c", `{"name":"N"}`),
      ("licenses/l", `{"name":"Pilot"}`),
      ("licenses/held", `{"name":"Diver"}`),
      ("duties/work", `{"question":"Q?","statement":"S","specialties":[],"skills":["known"]}`),
      (
        "occupations/o",
        `{"name":"N","licenses":["l"],`
          + `"skills":[{"skill":"known"},{"skill":"a"},{"skill":"b"},{"skill":"c"}]}`,
      ),
    ])

    var rng = random.new(seed), model = Model {}
    posting = add_posting(ann)
    for place in 0..ids.size { model.draw_course(edit rng, admin, place) }
    for _ in 0..6 {
      model.draw_course(edit rng, admin, rng.below(ids.size))
      model.draw_profile(edit rng, ann, posting)
      model.check_shortlist(ann)
      for id in ids { model.check_training(ann, id) }
    }
  })
}

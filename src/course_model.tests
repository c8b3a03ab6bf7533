// Finished courses against a plain model, while a counselor edits and replaces them.
import json
import random
import server/scenarios { TestClient }
import ./earlier { save_without_name, with_earlier_version }
import ./scenes { logged_in, signed_up }
import ./steps { column, finish, save_entries, save_entry }

with scenarios

// The first is a prerequisite, the second teaches a skill, and the third prepares for a license.
const ids = ["basics", "lessons", "prep"]

type Model {
  editions: List<Int> = [0, 0, 0],  // A new edition is another course, with the same id.
  hours: List<Int> = [1, 1, 1],
  finished: Set<Text> = Set(),  // the names of the courses that the veteran has on record
}

fn Model.name(self, course: Int) -> Text { "{ids[course]} {@editions[course]}" }

fn Model.put_course(self, admin: TestClient, course: Int) {
  var body = json.object().put("name", @name(course)).put("hours", @hours[course])
  if ids[course] == "lessons" { body = body.put("teaches", ["taught"]) }
  if ids[course] == "prep" { body = body.put("prepares_for", ["l"]) }
  save_entry(admin, "courses/{ids[course]}", body.finish())
}

// Nobody finishes this course, so it's in every route.
fn put_final(admin: TestClient, prerequisites: [Text]) {
  body = json.object()
    .put("name", "Final")
    .put("hours", 100)
    .put("teaches", ["untaught"])
    .put("prerequisites", prerequisites)
  save_entry(admin, "courses/final", body.finish())
}

fn Model.take_step(edit self, edit rng: random.Rng, ann: TestClient, admin: TestClient) {
  course = rng.below(3)
  match rng.below(7) {
    0 => {
      @hours[course] += 1
      @put_course(admin, course)
    }
    1 => {
      @editions[course] += 1
      @put_course(admin, course)
    }
    2 => {
      put_final(admin, [])
      expect admin.delete("/catalog/courses/{ids[course]}").status() == 204
      @editions[course] += rng.below(2)  // It may be put back as it was.
      @put_course(admin, course)
      put_final(admin, ["basics"])
    }
    3 => if @finished.has(@name(course)) {
      _ = @finished.swap_remove(@name(course))
      expect ann.delete("/me/courses/{ids[course]}").status() == 204
    }
    4 => if @finished.has(@name(course)) {
      _ = @finished.swap_remove(@name(course))  // Nothing says which course it was any more.
      save_without_name(ann, ids[course])
    }
    else => {
      @finished.add(@name(course))
      finish(ann, ids[course], "2027-01")
    }
  }
}

fn Model.check(self, ann: TestClient) {
  left = List.filled_by(3, course => course).filter(course => not @finished.has(@name(course)))
  reply = ann.get("/me/occupations/o")
  route = column(reply, "route.courses")
  expect route.sorted() == (left.map(course => Text(ids[course])) + ["final"]).sorted()
  expect reply.int_at("route.hours") == 100 + left.sum(course => @hours[course])
  expect reply.json_at("met_by_training")
    == if @finished.has(@name(1)) { `["known","taught"]` } else { `["known"]` }
  expect ann.get("/me/shortlist").json_at("occupations.0") == reply.body
}

test "a course counts as finished exactly if it's one that the veteran recorded" (seed: u64) {
  set_time_limit(5m)
  with_earlier_version(() => {
    (admin, ann) = (logged_in("admin"), signed_up("ann"))
    save_entries(admin, [
      ("skills/known", `{"name":"N"}`),
      ("skills/taught", `{"name":"N"}`),
      ("skills/untaught", `{"name":"N"}`),
      ("licenses/l", `{"name":"Pilot"}`),
      ("courses/first", `{"name":"First","hours":1,"teaches":["known"]}`),
      (
        "occupations/o",
        `{"name":"N","licenses":["l"],`
          + `"skills":[{"skill":"known"},{"skill":"taught"},{"skill":"untaught"}]}`,
      ),
    ])

    // This puts the occupation on the shortlist.
    finish(ann, "first", "2027-01")
    var rng = random.new(seed), model = Model {}
    for course in 0..3 { model.put_course(admin, course) }
    put_final(admin, ["basics"])
    for _ in 0..18 {
      model.take_step(edit rng, ann, admin)
      model.check(ann)
    }
  })
}

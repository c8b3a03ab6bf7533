import graph
import random
import ./catalog { Entry }
import ./entries { Course, Requirement, Skill }
import ./fixtures { put_entry, sample_catalog, teachable, test_day, this_month }
import ./profile { Profile }

// The route for a veteran with no experience or licenses.
fn plan(catalog: Catalog, finished: [CourseId], gaps: Gaps) -> Route {
  var profile = Profile()
  for id in finished {
    profile.put_course(id, catalog.courses.get(id)?.name else "Gone", this_month, this_month)
  }

  candidate = Candidate(catalog, profile, test_day)
  Planner(candidate).route(gaps)
}

fn route_for(skills: [SkillId], licenses: [LicenseId] = [], finished: [CourseId] = []) -> Route {
  var catalog = sample_catalog()
  put_entry(edit catalog, "licenses/pilot", `{"name":"Pilot"}`)
  plan(catalog, finished, Gaps { skills: skills.map(skill => teachable(skill)), licenses })
}

test "one course that closes two gaps beats two that close one each" {
  expect route_for(["hydraulics"]).courses == ["safety", "fluid-power"]
  expect route_for(["hydraulics", "electrical"])
    == Route { courses: ["safety", "equipment"], hours: 70, is_shortest: true, no_course_for: [] }
}

test "a finished prerequisite costs nothing" {
  route = route_for(["hydraulics"], finished: ["safety", "removed-since"])
  expect route.courses == ["fluid-power"] and route.hours == 40
}

test "a course that was finished too long ago is taken again" {
  expect route_for(["hydraulics"], finished: ["safety", "fluid-power"]).courses == ["fluid-power"]
}

test "the route to a license ends once its course is finished" {
  expect route_for([], ["emt"]).courses == ["cpr", "emt-basic"]
  expect route_for([], ["emt"], finished: ["emt-bridge"])
    == Route { courses: [], hours: 0, is_shortest: true, no_course_for: [] }
}

test "a route names the gaps that no course closes, and closes the rest" {
  route = route_for(["diesel", "driving"], ["pilot"])
  expect route.courses == ["cdl-prep"]
  expect route.no_course_for == [:skill("diesel"), :license("pilot")]
}

test "no course is offered where only experience will do" {
  catalog = sample_catalog()
  gaps = Gaps { skills: [Requirement { skill: "driving", accepts_training: false }], licenses: [] }
  route = plan(catalog, [], gaps)
  expect route.courses.is_empty() and route.no_course_for == [:skill("driving")]
}

const drawn_skills: List<SkillId> = ["a", "b", "c", "d"]

// Returns a catalog of eight courses, and their ids.
fn draw_courses(edit rng: random.Rng) -> (Catalog, List<CourseId>) {
  var catalog = Catalog(), ids = List.filled_by(8, i => CourseId("{i}"))
  for id in drawn_skills { Skill.put(edit catalog, id, Skill { name: "N" }) }
  rng.shuffle(edit ids)
  for at, id in ids {
    teaches = drawn_skills.filter(_ => rng.below(4) == 0)
    prerequisites = ids[..at].filter(_ => rng.below(3) == 0)
    Course.put(edit catalog, id, Course {
      name: "N",
      hours: 1 + rng.below(9),
      teaches,
      prerequisites,
    })
  }

  (catalog, ids)
}

test "a route through any catalog closes its gaps, in order, in the hours that it says" (
  seed: u64,
) {
  var rng = random.new(seed)
  (skills, (catalog, ids)) = (drawn_skills, draw_courses(edit rng))
  finished = ids.filter(_ => rng.below(3) == 0)
  gaps = Gaps { skills: skills.map(skill => teachable(skill)), licenses: [] }
  route = plan(catalog, finished, gaps)
  taken = route.courses.map(id => catalog.course(id))
  expect route.hours == taken.sum(course => course.hours)
  for skill in skills {
    is_taught = ids.any(id => catalog.course(id).teaches.has(skill))
    expect taken.any(course => course.teaches.has(skill)) == is_taught
    expect route.no_course_for.has(:skill(skill)) != is_taught
  }

  // Even a finished prerequisite comes first, if it's taken again.
  for at, course in taken {
    for needed in course.prerequisites {
      expect if route.courses.find(needed) is some(place) {
        place < at
      } else {
        finished.has(needed)
      }
    }
  }
}

test "no set of courses closes the same gaps in fewer hours" (seed: u64) {
  var rng = random.new(seed)
  (catalog, ids) = draw_courses(edit rng)
  finished = ids.filter(_ => rng.below(3) == 0)
  courses = ids.map(id => catalog.course(id))
  wanted = drawn_skills.filter(skill => courses.any(course => course.teaches.has(skill)))
  var valid_hours = List<Int>()
  for bits in 0..256 {
    places = List.filled_by(8, at => at).filter(at => ((bits >> at) & 1) == 1)
    (taken, done) = (places.map(at => courses[at]), finished + places.map(at => ids[at]))
    if wanted.all(skill => taken.any(course => course.teaches.has(skill)))
        and taken.all(course => course.prerequisites.all(needed => done.has(needed))) {
      valid_hours.push(taken.sum(course => course.hours))
    }
  }

  gaps = Gaps { skills: wanted.map(skill => teachable(skill)), licenses: [] }
  route = plan(catalog, finished, gaps)
  expect route.is_shortest and route.hours == valid_hours.min()
}

test "a course that's taken again comes before all that builds on it, however far back" (
  seed: u64,
) {
  var rng = random.new(seed)
  (catalog, ids) = draw_courses(edit rng)
  gaps = Gaps { skills: drawn_skills.map(skill => teachable(skill)), licenses: [] }
  route = plan(catalog, ids.filter(_ => rng.below(4) > 0), gaps).courses
  for at, id in route {
    builds_on = graph.reachable([id], other => catalog.course(other).prerequisites)
    expect not builds_on.has_any(Set.of(route[at + 1..]))
  }
}

test "a route has no course that a longer one in it makes pointless" {
  var catalog = Catalog()
  skills = List.filled_by(9, i => SkillId("{i}"))
  for id in skills { Skill.put(edit catalog, id, Skill { name: "N" }) }
  put_entry(edit catalog, "courses/part", `{"name":"N","hours":40,"teaches":["0"]}`)
  put_entry(edit catalog, "courses/whole", `{"name":"N","hours":100,"teaches":["0","1"]}`)
  put_entry(edit catalog, "courses/long", `{"name":"N","hours":300,"teaches":["1"]}`)

  // Choosing among these uses up the search's budget.
  for skill in skills[2..] {
    for i in 0..4 {
      course = Course { name: "N", hours: 40 + i, teaches: [skill] }
      Course.put(edit catalog, CourseId("{skill}-{i}"), course)
    }
  }

  gaps = Gaps { skills: skills.map(skill => teachable(skill)), licenses: [] }
  expect plan(catalog, [], gaps).hours == 100 + 7 * 40
}

test "a closed course that's finished counts, but isn't taken again" {
  var catalog = sample_catalog()
  put_entry(
    edit catalog,
    "courses/cdl-prep",
    `{"name":"N","hours":1,"teaches":["driving"],"prepares_for":["cdl"],`
      + `"requires":[{"skill":"diesel"}]}`,
  )
  gaps = Gaps { skills: [teachable("driving")], licenses: ["cdl"] }
  expect plan(catalog, [], gaps).no_course_for == [:skill("driving"), :license("cdl")]
  route = plan(catalog, ["cdl-prep"], gaps)
  expect route.courses.is_empty() and route.no_course_for == [:skill("driving")]
}

import random
import ./catalog { Entry }
import ./entries { Course, Requirement, Skill }
import ./fixtures { put_entry, sample_catalog }

fn route_for(skills: [SkillId], licenses: [LicenseId] = [], finished: [CourseId] = []) -> Route {
  var catalog = sample_catalog()
  put_entry(edit catalog, "licenses/pilot", `{"name":"Pilot"}`)
  Planner(catalog, finished)
    .route(Gaps { skills: skills.map(skill => Requirement { skill }), licenses })
}

test "one course that closes two gaps beats two that close one each" {
  expect route_for(["hydraulics"]).courses == ["safety", "fluid-power"]
  expect route_for(["hydraulics", "electrical"])
    == Route { courses: ["safety", "equipment"], hours: 70, is_shortest: true, no_course_for: [] }
}

test "a finished prerequisite costs nothing" {
  route = route_for(["hydraulics"], finished: ["safety", "removed-since"])
  expect route.courses == ["fluid-power"] and route.hours == 40
}

test "a course that was finished too long ago is taken again" {
  expect route_for(["hydraulics"], finished: ["safety", "fluid-power"]).courses == ["fluid-power"]
}

test "the route to a license ends once its course is finished" {
  expect route_for([], ["emt"]).courses == ["cpr", "emt-bridge"]
  expect route_for([], ["emt"], finished: ["emt-bridge"])
    == Route { courses: [], hours: 0, is_shortest: true, no_course_for: [] }
}

test "a route names the gaps that no course closes, and closes the rest" {
  route = route_for(["diesel", "driving"], ["pilot"])
  expect route.courses == ["cdl-prep"]
  expect route.no_course_for == [:skill("diesel"), :license("pilot")]
}

test "no course is offered where only experience will do" {
  catalog = sample_catalog()
  gaps = Gaps { skills: [Requirement { skill: "driving", accepts_training: false }], licenses: [] }
  route = Planner(catalog, []).route(gaps)
  expect route.courses.is_empty() and route.no_course_for == [:skill("driving")]
}

test "a route through any catalog closes its gaps, in order, in the hours that it says" (
  seed: u64,
) {
  skills: List<SkillId> = ["a", "b", "c", "d"]
  var rng = random.new(seed), catalog = Catalog(), ids = List.filled_by(8, i => CourseId("{i}"))
  for id in skills { Skill.put(edit catalog, id, Skill { name: "N" }) }
  rng.shuffle(edit ids)
  for at, id in ids {
    teaches = skills.filter(_ => rng.below(4) == 0)
    prerequisites = ids[..at].filter(_ => rng.below(3) == 0)
    Course.put(edit catalog, id, Course {
      name: "N",
      hours: 1 + rng.below(9),
      teaches,
      prerequisites,
    })
  }

  finished = ids.filter(_ => rng.below(3) == 0)
  gaps = Gaps { skills: skills.map(skill => Requirement { skill }), licenses: [] }
  route = Planner(catalog, finished).route(gaps)
  taken = route.courses.map(id => catalog.course(id))
  expect route.hours == taken.sum(course => course.hours)
  for skill in skills {
    is_taught = ids.any(id => catalog.course(id).teaches.has(skill))
    expect taken.any(course => course.teaches.has(skill)) == is_taught
    expect route.no_course_for.has(:skill(skill)) != is_taught
  }

  // Even a finished prerequisite comes first, if it's taken again.
  for at, course in taken {
    for needed in course.prerequisites {
      expect if route.courses.find(needed) is some(place) {
        place < at
      } else {
        finished.has(needed)
      }
    }
  }
}

import ./catalog { Catalog }
import ./entries { DutyId }
import ./fixtures { answer_duty, mechanic, put_entry, sample_catalog, stint_of, test_day }
import ./profile { Profile }

fn mechanic_after(catalog: Catalog, duties: [DutyId]) -> Profile {
  var profile = mechanic()
  for duty in duties {
    answer_duty(edit profile, catalog, duty, [stint_of("2024-01", "2026-12")])
  }

  profile
}

fn prospects_of(candidate: Candidate) -> List<Prospect> {
  shortlist(candidate, Planner(candidate)).map(listed => listed.0)
}

fn listed_after(catalog: Catalog, duties: [DutyId]) -> List<OccupationId> {
  profile = mechanic_after(catalog, duties)
  prospects_of(Candidate(catalog, profile, test_day)).map(prospect => prospect.id)
}

test "the shortlist has occupations that use the veteran's skills, by hours of training" {
  catalog = sample_catalog()
  expect listed_after(catalog, []).is_empty()
  expect listed_after(catalog, ["engines"]) == ["diesel-mechanic", "equipment-technician"]
  expect listed_after(catalog, ["engines", "recovery", "casualties"])
    == ["diesel-mechanic", "equipment-technician", "ambulance-crew", "truck-driver"]
}

test "occupations that no course leads to don't crowd out those that one does" {
  var catalog = sample_catalog()
  put_entry(edit catalog, "licenses/pilot", `{"name":"Pilot"}`)
  for i in 0..=planned_count {
    put_entry(
      edit catalog,
      "occupations/a{i}",
      `{"name":"N","skills":[{"skill":"diesel"}],"licenses":["pilot"]}`,
    )
  }

  listed = listed_after(catalog, ["engines"])
  expect listed.size == 10
  expect listed[..3] == ["diesel-mechanic", "equipment-technician", "a0"]
}

test "a course is suggested if it closes several gaps, with its prerequisites" {
  var catalog = sample_catalog()
  put_entry(
    edit catalog,
    "courses/fleet",
    `{"name":"N","hours":200,"teaches":["hydraulics"],"prepares_for":["cdl"]}`,
  )
  profile = mechanic_after(catalog, ["engines", "recovery"])
  candidate = Candidate(catalog, profile, test_day)
  suggested = suggested_courses(Planner(candidate), prospects_of(candidate))
  expect suggested.map(it => it.course) == ["fleet", "equipment"]
  expect suggested[0].benefit.occupations.keys() == ["equipment-technician", "truck-driver"]
  expect suggested[1].route == ["safety", "equipment"] and suggested[1].hours == 70
}

test "a closed course isn't suggested, and doesn't help an occupation's rank" {
  var catalog = sample_catalog()
  put_entry(
    edit catalog,
    "courses/safety",
    `{"name":"N","hours":10,"requires":[{"license":"cdl"}]}`,
  )
  profile = mechanic_after(catalog, ["engines", "recovery"])
  candidate = Candidate(catalog, profile, test_day)
  prospects = prospects_of(candidate)
  expect prospects.map(it => it.id) == ["diesel-mechanic", "truck-driver", "equipment-technician"]
  expect suggested_courses(Planner(candidate), prospects).is_empty()
}

import ./catalog { Catalog }
import ./entries { DutyId }
import ./fixtures { answer_duty, mechanic, put_entry, sample_catalog, stint_of, test_day }

fn prospects_after(catalog: Catalog, duties: [DutyId]) -> List<Prospect> {
  var profile = mechanic()
  for duty in duties {
    answer_duty(edit profile, catalog, duty, [stint_of("2024-01", "2026-12")])
  }

  shortlist(Candidate(catalog, profile, test_day), Planner(catalog, [])).map(listed => listed.0)
}

fn listed_after(catalog: Catalog, duties: [DutyId]) -> List<OccupationId> {
  prospects_after(catalog, duties).map(prospect => prospect.id)
}

test "the shortlist has occupations that use the veteran's skills, by hours of training" {
  catalog = sample_catalog()
  expect listed_after(catalog, []).is_empty()
  expect listed_after(catalog, ["engines"]) == ["diesel-mechanic", "equipment-technician"]
  expect listed_after(catalog, ["engines", "recovery", "casualties"])
    == ["diesel-mechanic", "equipment-technician", "ambulance-crew", "truck-driver"]
}

test "occupations that no course leads to don't crowd out those that one does" {
  var catalog = sample_catalog()
  put_entry(edit catalog, "licenses/pilot", `{"name":"Pilot"}`)
  for i in 0..=planned_count {
    put_entry(
      edit catalog,
      "occupations/a{i}",
      `{"name":"N","skills":[{"skill":"diesel"}],"licenses":["pilot"]}`,
    )
  }

  listed = listed_after(catalog, ["engines"])
  expect listed.size == 10
  expect listed[..3] == ["diesel-mechanic", "equipment-technician", "a0"]
}

test "a course is suggested if it closes several gaps, with its prerequisites" {
  var catalog = sample_catalog()
  put_entry(
    edit catalog,
    "courses/fleet",
    `{"name":"N","hours":200,"teaches":["hydraulics"],"prepares_for":["cdl"]}`,
  )
  prospects = prospects_after(catalog, ["engines", "recovery"])
  suggested = suggested_courses(Planner(catalog, []), prospects)
  expect suggested.map(it => it.course) == ["fleet", "equipment"]
  expect suggested[0].benefit.occupations.keys() == ["equipment-technician", "truck-driver"]
  expect suggested[1].route == ["safety", "equipment"] and suggested[1].hours == 70
}

import ./catalog { Entry }
import ./fixtures { answer_duty, mechanic, posting_of, sample_catalog, stint_of, this_month }

test "a posting or a denied duty credits nothing" {
  catalog = sample_catalog()
  var profile = mechanic()
  expect credited_skills(catalog, profile.answers).is_empty()
  answer_duty(edit profile, catalog, "engines", [])
  expect credited_skills(catalog, profile.answers).is_empty()
}

test "a denial in one posting leaves another's confirmation" {
  (catalog, stint) = (sample_catalog(), stint_of("2020-01", "2020-06"))
  var profile = mechanic()
  profile.put_posting("other", posting_of("army-91b", "2020-01", "2020-12"), this_month)
  answer_duty(edit profile, catalog, "engines", [stint])
  answer_duty(edit profile, catalog, "engines", [], posting: "other")
  expect credited_skills(catalog, profile.answers)["diesel"] == [stint]
}

test "a confirmation follows a duty's skills, but not a change to its question" {
  var catalog = sample_catalog(), profile = mechanic()
  answer_duty(edit profile, catalog, "engines", [stint_of("2020-01", "2020-06")])
  engines = catalog.duties.get("engines") else panic("it's in the sample")
  Duty.put(edit catalog, "engines", Duty { ..engines, skills: ["hydraulics"] })
  expect credited_skills(catalog, profile.answers).keys() == ["hydraulics"]
  Duty.put(edit catalog, "engines", Duty { ..engines, question: "Did you repair jet engines?" })
  expect credited_skills(catalog, profile.answers).is_empty()
  Duty.remove(edit catalog, "engines")
  expect credited_skills(catalog, profile.answers).is_empty()
}

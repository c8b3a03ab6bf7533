import ./catalog { Catalog, Entry }
import ./fixtures {
  answer_duty, mechanic, month, posting_of, sample_catalog, stint_of, test_day, this_month,
}
import ./profile { Holding, Profile }

fn questions_for(catalog: Catalog, profile: Profile) -> List<Question> {
  open_questions(Candidate(catalog, profile, test_day))
}

fn duties_asked(catalog: Catalog, profile: Profile) -> List<DutyId> {
  questions_for(catalog, profile).map(question => question.duty)
}

test "questions start from the veteran's postings" {
  catalog = sample_catalog()
  var profile = Profile()
  expect duties_asked(catalog, profile).is_empty()
  profile.put_posting("clerk", Posting { title: "Clerk", from: month("2020-01") }, this_month)
  expect duties_asked(catalog, profile) == ["property"]
  profile.put_posting("medic", posting_of("army-68w", "2025-01", "2025-12"), this_month)
  questions = questions_for(catalog, profile)
  expect questions.map(it => it.duty) == ["casualties", "property"]
  expect questions[0].postings == ["medic"] and questions[1].postings == ["clerk", "medic"]
}

test "what would open an occupation comes first, then what would bring one closer" {
  catalog = sample_catalog()
  expect duties_asked(catalog, mechanic()) == ["engines", "recovery", "property"]
  expect questions_for(catalog, mechanic()).map(it => it.worth.could_open) == [1, 0, 0]
}

test "a duty only opens a licensed occupation to someone who holds the license" {
  var profile = mechanic()
  profile.put_license("cdl", Holding { name: "Commercial Driver's License", expires: none })
  expect questions_for(sample_catalog(), profile).map(it => it.worth.could_open) == [1, 1, 0]
}

test "a posting that's too short, too old or mostly still to come opens nothing" {
  (from, to) = each(("2025-01", "2026-11"), ("2000-01", "2017-02"), ("2026-01", "2099-01"))
  var profile = Profile()
  profile.put_posting("a", posting_of("army-91b", from, to), this_month)
  expect questions_for(sample_catalog(), profile).map(it => it.worth.could_open) == [0, 0, 0]
}

test "a question's worth depends on the months that are already confirmed" {
  catalog = sample_catalog()
  var profile = mechanic()
  profile.put_posting("depot", posting_of("army-91b", "2025-01", "2025-12"), this_month)
  answer_duty(edit profile, catalog, "engines", [stint_of("2024-01", "2024-12")])
  expect duties_asked(catalog, profile) == ["engines", "recovery", "property"]

  // These are the depot's own months, so it couldn't add to them.
  answer_duty(edit profile, catalog, "engines", [stint_of("2025-01", "2025-12")])
  expect duties_asked(catalog, profile) == ["recovery", "engines", "property"]
}

test "an answered question isn't asked again, unless it changes" {
  var catalog = sample_catalog(), profile = mechanic()
  answer_duty(edit profile, catalog, "engines", [])
  answer_duty(edit profile, catalog, "casualties", [stint_of("2024-01", "2024-12")])
  expect duties_asked(catalog, profile) == ["recovery", "property"]
  duty = catalog.duties.get("casualties") else panic("it's in the sample")
  Duty.put(edit catalog, "casualties", Duty { ..duty, question: "Did you perform surgery?" })
  expect duties_asked(catalog, profile).has("casualties")
}

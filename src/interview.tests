import random
import ./admission { meets_condition }
import ./catalog { Catalog, Entry }
import ./entries {
  Condition, Course, CourseId, MonthCount, Occupation, OccupationId, Skill, Skills,
}
import ./fixtures {
  answer_duty, mechanic, month, posting_of, put_entry, sample_catalog, stint_of, teachable, work_in,
  test_day, this_month,
}
import ./profile { Holding, Profile }

fn questions_for(catalog: Catalog, profile: Profile) -> List<Question> {
  open_questions(Candidate(catalog, profile, test_day))
}

fn duties_asked(catalog: Catalog, profile: Profile) -> List<DutyId> {
  questions_for(catalog, profile).map(question => question.duty)
}

test "questions start from the veteran's postings" {
  catalog = sample_catalog()
  var profile = Profile()
  expect duties_asked(catalog, profile).is_empty()
  profile.put_posting("clerk", Posting { title: "Clerk", from: month("2020-01") }, this_month)
  expect duties_asked(catalog, profile) == ["property"]
  profile.put_posting("medic", posting_of("army-68w", "2025-01", "2025-12"), this_month)
  questions = questions_for(catalog, profile)
  expect questions.map(it => it.duty) == ["casualties", "property"]
  expect questions[0].postings == ["medic"] and questions[1].postings == ["clerk", "medic"]
}

test "what would open an occupation comes first, then what would bring one closer" {
  catalog = sample_catalog()
  expect duties_asked(catalog, mechanic()) == ["engines", "recovery", "property"]
  expect questions_for(catalog, mechanic()).map(it => it.worth.could_open) == [1, 0, 0]
}

test "a duty only opens a licensed occupation to someone who holds the license" {
  var profile = mechanic()
  profile.put_license("cdl", Holding { name: "Commercial Driver's License", expires: none })
  expect questions_for(sample_catalog(), profile).map(it => it.worth.could_open) == [1, 1, 0]
}

test "a posting that's too short, too old or mostly still to come opens nothing" {
  (from, to) = each(("2025-01", "2026-11"), ("2000-01", "2017-02"), ("2026-01", "2099-01"))
  var profile = Profile()
  profile.put_posting("a", posting_of("army-91b", from, to), this_month)
  expect questions_for(sample_catalog(), profile).map(it => it.worth.could_open) == [0, 0, 0]
}

test "a question's worth depends on the months that are already confirmed" {
  catalog = sample_catalog()
  var profile = mechanic()
  profile.put_posting("depot", posting_of("army-91b", "2025-01", "2025-12"), this_month)
  answer_duty(edit profile, catalog, "engines", [stint_of("2024-01", "2024-12")])
  expect duties_asked(catalog, profile) == ["engines", "recovery", "property"]

  // These are the depot's own months, so it couldn't add to them.
  answer_duty(edit profile, catalog, "engines", [stint_of("2025-01", "2025-12")])
  expect duties_asked(catalog, profile) == ["recovery", "engines", "property"]
}

test "an answered question isn't asked again, unless it changes" {
  var catalog = sample_catalog(), profile = mechanic()
  answer_duty(edit profile, catalog, "engines", [])
  answer_duty(edit profile, catalog, "casualties", [stint_of("2024-01", "2024-12")])
  expect duties_asked(catalog, profile) == ["recovery", "property"]
  duty = catalog.duties.get("casualties") else panic("it's in the sample")
  Duty.put(edit catalog, "casualties", Duty { ..duty, question: "Did you perform surgery?" })
  expect duties_asked(catalog, profile).has("casualties")
}

test "a condition only breaks a tie, and comes before gaps that wouldn't close" {
  var catalog = sample_catalog(), profile = Profile()
  profile.put_posting("a", posting_of("army-91b", "2026-01", "2026-05"), this_month)
  put_entry(edit catalog, "occupations/x", `{"name":"N","skills":[{"skill":"diesel"}]}`)
  expect duties_asked(catalog, profile) == ["engines", "recovery", "property"]
  course = `{"name":"N","hours":1,"LIST":[{"skill":"inventory"}]}`
  put_entry(edit catalog, "courses/x", course.replace("LIST", each("requires", "waived_by")))
  expect duties_asked(catalog, profile) == ["engines", "property", "recovery"]
}

fn draw_work(edit rng: random.Rng) -> Condition {
  :work(Requirement {
    skill: if rng.below(4) == 0 { "driving" } else { "diesel" },
    months: 1 + rng.below(24),
    independence: Independence.all[rng.below(4)],
    within_months: MonthCount.of(rng.below(24)),
    accepts_training: false,
  })
}

test "a question could meet a condition exactly if giving its best answer then does" (seed: u64) {
  var rng = random.new(seed), catalog = sample_catalog(), profile = mechanic()
  var conditions = List<Condition>()
  for id in 0..3 {
    requires = List.filled_by(rng.below(4), _ => draw_work(edit rng))
    waived_by = List.filled_by(rng.below(4), _ => draw_work(edit rng))
    Course.put(edit catalog, CourseId("{id}"), Course { name: "N", hours: 1, requires, waived_by })
    conditions += requires + waived_by
  }

  earlier =
    stint_of("2025-{(1 + rng.below(6)).zero_pad(2)}", "2025-06", Independence.all[rng.below(4)])
  answer_duty(edit profile, catalog, "engines", [earlier])
  end = "2026-{(1 + rng.below(12)).zero_pad(2)}"
  profile.put_posting("depot", posting_of("army-91b", "2026-01", end), this_month)
  var at_best = copy profile
  answer_duty(edit at_best, catalog, "engines", [stint_of("2026-01", end, :led)], "depot")

  (now, later) = (Candidate(catalog, profile, test_day), Candidate(catalog, at_best, test_day))
  question = open_questions(now).first_where(it => it.duty == "engines") else panic("it's open")
  expect question.worth.meets_condition
    == conditions.any(it => not meets_condition(now, it) and meets_condition(later, it))
}

expect List.filled_by(40, i => i + 1).all(gap_count => whole_share % gap_count == 0)

// The occupation "a" asks for the skills "a0" to "a9", and likewise "b" and "c".
fn jobs_of_ten_gaps() -> Catalog {
  var catalog = Catalog()
  for id in ["a", "b", "c"] {
    skills = List.filled_by(10, i => SkillId("{id}{i}"))
    for skill in skills { Skill.put(edit catalog, skill, Skill { name: "N" }) }
    job = Occupation { name: "N", skills: skills.map(skill => teachable(skill)) }
    Occupation.put(edit catalog, OccupationId(id), job)
  }

  catalog
}

fn duty_showing(skills: Skills) -> Duty {
  Duty { question: "Q?", statement: "S", specialties: [], skills }
}

test "a tenth and two tenths of the gaps tie with three tenths" {
  var catalog = jobs_of_ten_gaps()
  Duty.put(edit catalog, "split", duty_showing(["a0", "b0", "b1"]))
  Duty.put(edit catalog, "whole", duty_showing(["c0", "c1", "c2"]))
  expect duties_asked(catalog, mechanic()) == ["split", "whole"]
  Course.put(edit catalog, "x", Course { name: "N", hours: 1, requires: [work_in("c0")] })
  expect duties_asked(catalog, mechanic()) == ["whole", "split"]
}

test "of two questions that tie in every other way, the larger rounded share is asked first" {
  var catalog = jobs_of_ten_gaps()
  Duty.put(edit catalog, "a-whole", duty_showing(["c0", "c1", "c2"]))
  Duty.put(edit catalog, "split", duty_showing(["a0", "b0", "b1"]))
  expect duties_asked(catalog, mechanic()) == ["split", "a-whole"]
}

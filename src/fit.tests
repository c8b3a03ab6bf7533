import ./fixtures {
  answer_duty, mechanic, month, sample_catalog, stint_of, teachable, test_day, this_month,
}
import ./profile { Holding, Stint }

const seasoned = Requirement {
  skill: "diesel",
  months: 12,
  independence: :independent,
  within_months: 24,
  accepts_training: true,
}

fn is_seasoned(stints: [Stint]) -> Bool {
  catalog = sample_catalog()
  var profile = mechanic()
  answer_duty(edit profile, catalog, "engines", stints)
  Candidate(catalog, profile, test_day).meets(seasoned) == :experience
}

test "experience has to be long, recent and independent enough" {
  expect is_seasoned([stint_of("2024-04", "2025-03")])
  expect is_seasoned([stint_of("2024-04", "2025-03", :led)])
  expect is_seasoned([stint_of("2010-01", "2010-11"), stint_of("2027-03", "2027-03")])
  expect not is_seasoned([])
  expect not is_seasoned([stint_of("2024-05", "2025-03")])
  expect not is_seasoned([stint_of("2024-03", "2025-02")])
  expect not is_seasoned([stint_of("2024-04", "2025-03", :supervised)])
}

test "overlapping stints don't add up to enough" {
  expect not is_seasoned([stint_of("2026-01", "2026-08"), stint_of("2026-04", "2026-11")])
}

test "recent supervised work doesn't make old independent work recent" {
  expect not is_seasoned([
    stint_of("2010-01", "2015-01"),
    stint_of("2026-01", "2027-01", :supervised),
  ])
}

test "a course meets a requirement that accepts training, while it's recent enough" {
  catalog = sample_catalog()
  var profile = mechanic()
  profile.put_course("equipment", "Heavy Equipment Systems", month("2026-03"), this_month)
  profile.put_course("fluid-power", "Fluid Power", month("2001-01"), this_month)
  candidate = Candidate(catalog, profile, test_day)
  expect candidate.meets(Requirement { ..teachable("hydraulics"), within_months: 12 }) == :training
  expect candidate.meets(Requirement { ..teachable("hydraulics"), within_months: 11 }) is none
  expect candidate.meets(Requirement { skill: "hydraulics", accepts_training: false }) is none
  expect candidate.meets(teachable("diesel")) is none
}

test "years of driving and the course for a license still leave the license to get" {
  catalog = sample_catalog()
  driver = catalog.occupations.get("truck-driver") else panic("it's in the sample")
  var profile = mechanic()
  answer_duty(edit profile, catalog, "recovery", [stint_of("2000-01", "2027-03", :led)])
  profile.put_course("cdl-prep", "CDL Preparation", this_month, this_month)
  expect Candidate(catalog, profile, test_day).gaps(driver)
    == Gaps { skills: [], licenses: ["cdl"] }
  profile.put_license("cdl", Holding { name: "Commercial Driver's License", expires: none })
  expect Candidate(catalog, profile, test_day).gaps(driver).count() == 0
}

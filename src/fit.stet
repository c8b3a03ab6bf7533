// How a veteran measures up to an occupation.
import time
import ./catalog { Catalog }
import ./credit { confirms_skill, credited_skills }
import ./entries { Independence, LicenseId, Occupation, Requirement, SkillId }
import ./experience { Tally, tally }
import ./licensing { holds_license }
import ./months { month_number, month_of }
import ./profile { Profile }

// A veteran on one day, with what's worked out once for all occupations.
pub type Candidate {
  pub readonly catalog: read Catalog,
  pub readonly profile: read Profile,
  pub readonly today: time.Date,
  pub readonly now: Size,              // this month's number
  tallies: Map<SkillId, List<Tally>>,  // one for each level of independence
  last_trained: Map<SkillId, Size>,
}
  claim every skill, _ in @tallies {
    any answer in @profile.answers { confirms_skill(@catalog, answer, skill) }
  }

pub fn Candidate.new(catalog: Catalog, profile: Profile, today: time.Date) -> Candidate {
  var tallies = Map<SkillId, List<Tally>>()
  for skill, stints in credited_skills(catalog, profile.answers) {
    tallies[skill] = Independence.all.map(least => tally(stints, least))
  }

  now = month_number(month_of(today))
  Candidate {
    catalog,
    profile,
    today,
    now,
    tallies,
    last_trained: training_months(catalog, profile),
  }
}

// The number of the latest month in which the veteran finished a course in each skill.
fn training_months(catalog: Catalog, profile: Profile) -> Map<SkillId, Size> {
  var latest = Map<SkillId, Size>()
  for id, finished in profile.courses {
    course = catalog.courses.get(id) else continue  // A counselor has removed it.
    for skill in course.teaches {
      latest[skill] = max(latest.get(skill) else 0, month_number(finished))
    }
  }

  latest
}

fn is_recent(required: Requirement, last: Size?, now: Size) -> Bool {
  number = last else return false
  required.within_months is not some(limit) or now - number <= limit
}

// `counted` is the work that was as independent as the requirement asks.
pub fn is_enough(required: Requirement, counted: Tally, now: Size) -> Bool {
  counted.months >= required.months and is_recent(required, counted.last, now)
}

// Whether the veteran has any experience or training in this skill, however little or old.
pub fn Candidate.has_background_in(self, skill: SkillId) -> Bool {
  @tallies.has(skill) or @last_trained.has(skill)
}

pub type Basis = experience | training

// How the requirement is met, or none if it's a gap.
pub fn Candidate.meets(self, required: Requirement) -> Basis? {
  claim if result == :experience {
    any answer in @profile.answers { confirms_skill(@catalog, answer, required.skill) }
  }

  if @tallies.get(required.skill) is some(levels)
      and is_enough(required, levels[Int(required.independence)], @now) {
    :experience
  } else if required.accepts_training
      and is_recent(required, @last_trained.get(required.skill), @now) {
    :training
  } else {
    none
  }
}

pub fn Candidate.holds(self, license: LicenseId) -> Bool {
  holds_license(@catalog, @profile.licenses, license, @today)
}

pub data Gaps { skills: List<Requirement>, licenses: List<LicenseId> }

pub fn Gaps.count(self) -> Int { @skills.size + @licenses.size }

pub fn Candidate.gaps(self, occupation: Occupation) -> Gaps {
  // Whatever the veteran has done or studied, a license is a gap until they hold it.
  claim every license in occupation.licenses {
    result.licenses.has(license)
      or (@profile.licenses.get(license) is some(holding)
        and @today <= (holding.expires else @today))
  }

  Gaps {
    skills: occupation.skills.filter(required => @meets(required) is none),
    licenses: occupation.licenses.filter(license => not @holds(license)),
  }
}

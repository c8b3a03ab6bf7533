// How a veteran measures up to an occupation.
import time
import ./catalog { Catalog }
import ./credit {
  Tallies, are_tallies_of, confirmed_months, confirms_skill, is_confirmed_month, skill_tallies,
}
import ./entries { LicenseId, Occupation, Requirement, SkillId }
import ./experience { Tally }
import ./licensing { holds_license }
import ./months { month_number, month_of }
import ./profile { Profile }

// A veteran on one day, with what's worked out once for all occupations.
pub type Candidate {
  pub readonly catalog: read Catalog,
  pub readonly profile: read Profile,
  pub readonly today: time.Date,
  pub readonly now: Size,  // this month's number
  tallies: Tallies,
  last_trained: Map<SkillId, Size>,
}
  claim @now == (@today.year - 1900) * 12 + @today.month - 1
  claim are_tallies_of(@catalog, @profile.answers, @tallies)

pub fn Candidate.new(catalog: Catalog, profile: Profile, today: time.Date) -> Candidate {
  claim identical(result.catalog, catalog) and identical(result.profile, profile)
  claim result.today == today

  tallies = skill_tallies(catalog, profile.answers)
  now = month_number(month_of(today))
  Candidate {
    catalog,
    profile,
    today,
    now,
    tallies,
    last_trained: training_months(catalog, profile),
  }
}

// The number of the latest month in which the veteran finished a course in each skill.
fn training_months(catalog: Catalog, profile: Profile) -> Map<SkillId, Size> {
  var latest = Map<SkillId, Size>()
  for id, finished in profile.courses {
    course = catalog.courses.get(id) else continue  // A counselor has removed it.
    for skill in course.teaches {
      latest[skill] = max(latest.get(skill) else 0, month_number(finished))
    }
  }

  latest
}

fn is_recent(required: Requirement, last: Size?, now: Size) -> Bool {
  number = last else return false
  required.within_months is not some(limit) or now - number <= limit
}

// `counted` is the work that was as independent as the requirement asks.
pub fn is_enough(required: Requirement, counted: Tally, now: Size) -> Bool {
  counted.months >= required.months and is_recent(required, counted.last, now)
}

// Whether the veteran has any experience or training in this skill, however little or old.
pub fn Candidate.has_background_in(self, skill: SkillId) -> Bool {
  @tallies.has(skill) or @last_trained.has(skill)
}

pub type Basis = experience | training

spec fn Candidate.is_within(self, required: Requirement, number: Int) -> Bool {
  if required.within_months is some(limit) { number >= @now - limit }
}

// Confirmed work that was independent enough fills enough months, and one of them is recent enough.
pub spec fn Candidate.has_experience_for(self, required: Requirement) -> Bool {
  (answers, skill, least) = (@profile.answers, required.skill, required.independence)
  confirmed_months(@catalog, answers, skill, least) >= required.months and any number: Int {
    is_confirmed_month(@catalog, answers, skill, least, number) and @is_within(required, number)
  }
}

// How the requirement is met, or none if it's a gap.
pub fn Candidate.meets(self, required: Requirement) -> Basis? {
  claim (result == :experience) == @has_experience_for(required)
  claim if result == :experience {
    any answer in @profile.answers { confirms_skill(@catalog, answer, required.skill) }
  }

  if @tallies.get(required.skill) is some(levels)
      and is_enough(required, levels[Int(required.independence)], @now) {
    :experience
  } else if required.accepts_training
      and is_recent(required, @last_trained.get(required.skill), @now) {
    :training
  } else {
    none
  }
}

pub fn Candidate.holds(self, license: LicenseId) -> Bool {
  holds_license(@catalog, @profile.licenses, license, @today)
}

pub data Gaps { skills: List<Requirement>, licenses: List<LicenseId> }

pub fn Gaps.count(self) -> Int { @skills.size + @licenses.size }

pub fn Candidate.gaps(self, occupation: Occupation) -> Gaps {
  // Whatever the veteran has done or studied, a license is a gap until they hold it.
  claim every license in occupation.licenses {
    result.licenses.has(license)
      or (@profile.licenses.get(license) is some(holding)
        and @today <= (holding.expires else @today))
  }

  Gaps {
    skills: occupation.skills.filter(required => @meets(required) is none),
    licenses: occupation.licenses.filter(license => not @holds(license)),
  }
}

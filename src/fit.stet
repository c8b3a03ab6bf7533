// How a veteran measures up to an occupation.
import time
import ./catalog { Catalog }
import ./credit {
  Tallies, are_tallies_of, confirmed_months, confirms_skill, is_confirmed_month, skill_tallies,
}
import ./entries { CourseId, LicenseId, Occupation, Requirement, SkillId }
import ./experience { Tally }
import ./licensing { holds_license, is_held }
import ./months { month_number, month_of }
import ./profile { Profile, differ_only_in_own_words }
import ./schooling { has_finished, is_finished }

// A veteran on one day, with what's worked out once for all occupations.
pub type Candidate {
  pub readonly catalog: read Catalog,
  pub readonly profile: read Profile,
  pub readonly today: time.Date,
  pub readonly now: Size,  // this month's number
  tallies: Tallies,
  last_trained: Map<SkillId, Size>,
}
  claim @now == (@today.year - 1900) * 12 + @today.month - 1
  claim are_tallies_of(@catalog, @profile.answers, @tallies)
  claim are_training_months(@catalog, @profile, @last_trained)

pub fn Candidate.new(catalog: Catalog, profile: Profile, today: time.Date) -> Candidate {
  claim identical(result.catalog, catalog) and identical(result.profile, profile)
  claim result.today == today

  tallies = skill_tallies(catalog, profile.answers)
  now = month_number(month_of(today))
  Candidate {
    catalog,
    profile,
    today,
    now,
    tallies,
    last_trained: training_months(catalog, profile),
  }
}

// The veteran finished a course that teaches this skill, in the month with this number.
pub spec fn is_trained(catalog: Catalog, profile: Profile, skill: SkillId, number: Int) -> Bool {
  any id: CourseId {
    profile.completion(id) is some(recorded)
      and has_taught(catalog, profile, id, skill)
      and month_number(recorded.finished) == number
  }
}

spec fn has_taught(catalog: Catalog, profile: Profile, id: CourseId, skill: SkillId) -> Bool {
  is_finished(catalog, profile, id)
    and catalog.courses.row(id) is some(course)
    and course.teaches.has(skill)
}

spec fn are_training_months(
  catalog: Catalog,
  profile: Profile,
  latest: Map<SkillId, Size>,
) -> Bool {
  (every skill, number in latest { is_trained(catalog, profile, skill, number) })
    and every id: CourseId { is_counted_in(catalog, profile, id, latest) }
}

// If the veteran finished this course, none of its skills has an earlier month than that.
spec fn is_counted_in(
  catalog: Catalog,
  profile: Profile,
  id: CourseId,
  latest: Map<SkillId, Size>,
) -> Bool {
  every skill: SkillId {
    if profile.completion(id) is some(recorded) and has_taught(catalog, profile, id, skill) {
      latest.get(skill) is some(last) and month_number(recorded.finished) <= last
    }
  }
}

// The number of the latest month in which the veteran finished a course in each skill.
fn training_months(catalog: Catalog, profile: Profile) -> Map<SkillId, Size> {
  claim are_training_months(catalog, profile, result)

  completions = profile.completions()
  var latest = Map<SkillId, Size>()
  for id, recorded in completions {
    invariant every skill, number in latest { is_trained(catalog, profile, skill, number) }
    invariant every done: CourseId {
      _rest.has(done) or is_counted_in(catalog, profile, done, latest)
    }

    if has_finished(catalog, profile, id) {
      raise_to(edit latest, catalog.course(id).teaches, month_number(recorded.finished))
    }
  }

  latest
}

fn raise_to(edit latest: Map<SkillId, Size>, skills: [SkillId], number: Size) {
  claim every skill: SkillId {
    latest.get(skill)
      == if skills.has(skill) {
        some(max((old latest).get(skill) else 0, number))
      } else {
        (old latest).get(skill)
      }
  }

  for skill in skills { latest[skill] = max(latest.get(skill) else 0, number) }
}

fn is_recent(required: Requirement, last: Size?, now: Size) -> Bool {
  number = last else return false
  required.within_months is not some(limit) or now - number <= limit
}

// `counted` is the work that was as independent as the requirement asks.
pub fn is_enough(required: Requirement, counted: Tally, now: Size) -> Bool {
  counted.months >= required.months and is_recent(required, counted.last, now)
}

// Whether the veteran has any experience or training in this skill, however little or old.
pub fn Candidate.has_background_in(self, skill: SkillId) -> Bool {
  @tallies.has(skill) or @last_trained.has(skill)
}

pub type Basis = experience | training

spec fn Candidate.is_within(self, required: Requirement, number: Int) -> Bool {
  if required.within_months is some(limit) { number >= @now - limit }
}

// Confirmed work that was independent enough fills enough months, and one of them is recent enough.
pub spec fn Candidate.has_experience_for(self, required: Requirement) -> Bool {
  (answers, skill, least) = (@profile.answers, required.skill, required.independence)
  confirmed_months(@catalog, answers, skill, least) >= required.months and any number: Int {
    is_confirmed_month(@catalog, answers, skill, least, number) and @is_within(required, number)
  }
}

pub spec fn Candidate.has_training_for(self, required: Requirement) -> Bool {
  required.accepts_training and any id: CourseId {
    @profile.completion(id) is some(recorded)
      and has_taught(@catalog, @profile, id, required.skill)
      and @is_within(required, month_number(recorded.finished))
  }
}

pub spec fn Candidate.lacks(self, required: Requirement) -> Bool {
  not @has_experience_for(required) and not @has_training_for(required)
}

// How the requirement is met, or none if it's a gap.
pub fn Candidate.meets(self, required: Requirement) -> Basis? {
  claim (result == :experience) == @has_experience_for(required)
  claim (result is none) == @lacks(required)
  claim if result == :experience {
    any answer in @profile.answers { confirms_skill(@catalog, answer, required.skill) }
  }

  if @tallies.get(required.skill) is some(levels)
      and is_enough(required, levels[Int(required.independence)], @now) {
    :experience
  } else if required.accepts_training
      and is_recent(required, @last_trained.get(required.skill), @now) {
    :training
  } else {
    none
  }
}

pub fn Candidate.holds(self, license: LicenseId) -> Bool {
  holds_license(@catalog, @profile.licenses, license, @today)
}

pub data Gaps { skills: List<Requirement>, licenses: List<LicenseId> }

pub fn Gaps.count(self) -> Int { @skills.size + @licenses.size }

pub fn Candidate.gaps(self, occupation: Occupation) -> Gaps {
  claim every required: Requirement {
    result.skills.has(required) == (occupation.skills.has(required) and @lacks(required))
  }

  claim every id: LicenseId {
    result.licenses.has(id)
      == (occupation.licenses.has(id) and not is_held(@catalog, @profile.licenses, id, @today))
  }

  // Whatever the veteran has done or studied, a license is a gap until they hold it. This is a
  // second check, which doesn't go through `is_held`. So it fails if that and `holds_license` are
  // both changed to let work, a course or an expired record stand in for a license.
  claim every license in occupation.licenses {
    result.licenses.has(license)
      or (@profile.licenses.get(license) is some(holding)
        and @today <= (holding.expires else @today))
  }

  Gaps {
    skills: occupation.skills.filter(required => @meets(required) is none),
    licenses: occupation.licenses.filter(license => not @holds(license)),
  }
}

// However a veteran words their statements, they lack the same skills and licenses.
pub proof fn own_words_change_no_gap(a: Candidate, b: Candidate, occupation: Occupation) {
  require identical(a.catalog, b.catalog) and a.today == b.today
  require differ_only_in_own_words(a.profile, b.profile)

  claim every required: Requirement {
    a.gaps(occupation).skills.has(required) == b.gaps(occupation).skills.has(required)
  }

  claim every id: LicenseId {
    a.gaps(occupation).licenses.has(id) == b.gaps(occupation).licenses.has(id)
  }
}

// The kinds of entry in the catalog, as they're saved. sent_entries.stet has what a counselor
// sends to save one.
import json { Json }
import ./text_types { Name, Sentence }

// A counselor chooses each entry's id, such as "diesel-repair".
pub type SpecialtyId = distinct Text where is_id(Str(it)), "isn't an id"
pub type SkillId = distinct Text where is_id(Str(it)), "isn't an id"
pub type LicenseId = distinct Text where is_id(Str(it)), "isn't an id"
pub type DutyId = distinct Text where is_id(Str(it)), "isn't an id"
pub type CourseId = distinct Text where is_id(Str(it)), "isn't an id"
pub type OccupationId = distinct Text where is_id(Str(it)), "isn't an id"

fn is_id(text: Str) -> Bool {
  1 <= text.size <= 64 and text.bytes.all(byte => byte is 'a'..='z' | '0'..='9' | '-')
}

pub fn has_no_repeats<T: Equal>(items: [T]) -> Bool {
  every i in 0..items.size { not items[..i].has(items[i]) }
}

// A military job, such as the Army's 91B.
pub data Specialty is Json { name: Name }

// Something that civilian employers look for.
pub data Skill is Json { name: Name }

pub type Aliases = List<Name> where it.size <= 5, "must be at most 5 names"

// A license or a certificate, which only its issuer can give.
pub data License is Json {
  name: Name,
  aliases: Aliases = [],  // what else it or its holder is called, such as "EMT"
}

pub type Specialties = List<SpecialtyId>
  where it.size <= 200 and has_no_repeats(it), "must be at most 200 different specialties"

pub type Skills = List<SkillId>
  where it.size <= 20 and has_no_repeats(it), "must be at most 20 different skills"

pub data Duty is Json {
  question: Sentence,        // as in "Did you diagnose and repair diesel engines?"
  statement: Sentence,       // for a résumé, as in "Diagnosed and repaired diesel engines"
  specialties: Specialties,  // Who is asked about it. If this is empty, everyone is.
  skills: Skills,
}

pub type Licenses = List<LicenseId>
  where it.size <= 10 and has_no_repeats(it), "must be at most 10 different licenses"

pub type Prerequisites = List<CourseId>
  where it.size <= 10 and has_no_repeats(it), "must be at most 10 different courses"

pub type Hours = Int where 1 <= it <= 100_000

pub data Course is Json {
  name: Name,
  hours: Hours,
  teaches: Skills = [],
  prepares_for: Licenses = [],
  prerequisites: Prerequisites = [],
  requires: Conditions = [],   // All of these must be met to take it.
  waived_by: Conditions = [],  // Any one of these excuses it as a prerequisite.
}

pub fn Course.has_condition(self, matches: fn(Condition) -> Bool) -> Bool {
  @requires.any(matches) or @waived_by.any(matches)
}

// How independently a duty was performed, from least to most.
pub type Independence = assisted | supervised | independent | led

pub fn Independence.is_at_least(self, other: Independence) -> Bool { Int(self) >= Int(other) }

pub proof fn independence_is_a_ladder(a: Independence) {
  claim a.is_at_least(:assisted)
  claim a.is_at_least(:supervised) == (a is not :assisted)
  claim a.is_at_least(:independent) == (a is :independent | :led)
  claim a.is_at_least(:led) == (a is :led)
}

pub type MonthCount = Int where 1 <= it <= 1_200

// What an occupation asks for in one skill. Only work that was at least this independent counts,
// both toward `months` and as being recent.
pub data Requirement is Json {
  skill: SkillId,
  months: MonthCount = 1,
  independence: Independence = :assisted,
  within_months: MonthCount? = none,
  accepts_training: Bool,  // whether a course that teaches the skill will do instead
}

pub type Requirements = List<Requirement>
  where 1 <= it.size <= 30 and has_no_repeats(it.map(required => required.skill)),
    "must be 1 to 30 different skills"

pub data Occupation is Json { name: Name, skills: Requirements, licenses: Licenses = [] }

// What a course may ask of a veteran, besides other courses.
pub type Condition = license(LicenseId) | work(WorkRequirement)

pub type Conditions = List<Condition> where it.size <= 20, "must be at most 20 conditions"

// A requirement that only confirmed work meets.
pub type WorkRequirement = Requirement where not it.accepts_training

// A condition has this one shape, whether it's sent, shown or saved.
// Only `within_months` may be null.
pub data ConditionFields {
  license: LicenseId? = none,
  skill: SkillId? = none,
  months: MonthCount? = none,
  independence: Independence? = none,
  within_months: MonthCount?? = none,
}

pub ConditionFields is Json { null_is_none = false }

pub Condition is StandIn {
  rejection = "must have either a skill, or a license and nothing else"

  fn stand_in(self) -> ConditionFields {
    match self {
      :license(license) => ConditionFields { license }
      :work(work) => ConditionFields {
        skill: work.skill,
        months: work.months,
        independence: work.independence,
        within_months: if work.within_months is some(limit) { some(some(limit)) } else { none },
      }
    }
  }

  fn from_stand_in(take fields: ConditionFields) -> Condition? {
    if fields.license is some(license) {
      return if fields == ConditionFields { license } { :license(license) } else { none }
    }

    :work(Requirement {
      skill: try fields.skill,
      months: fields.months else 1,
      independence: fields.independence else :assisted,
      within_months: fields.within_months else none,
      accepts_training: false,
    })
  }
}

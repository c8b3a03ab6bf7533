// The kinds of entry in the catalog, as a counselor sends them.
//
// Each saved type in entries.stet has a twin here, because a request has to pass a stricter test
// than saved data does. Its text can't be invisible, but an earlier version may have saved such
// text, and that still has to open. Only a requirement differs in more than that, since one of its
// defaults depends on its other fields.
import json { Json }
import ./catalog { Entry }
import ./entries {
  Conditions, Course, Duty, Hours, Independence, License, Licenses, MonthCount, Occupation,
  Prerequisites, Requirement, Skill, SkillId, Skills, Specialties, Specialty, has_no_repeats,
}
import ./text_types { Name, SentName, SentSentence }

// Names a kind of entry's twin, and makes the entry from it.
pub trait Sendable: Entry {
  type Sent: Json + Owned
  from_sent(sent: Self.Sent) -> Self
}

pub data SentSpecialty is Json { name: SentName }

pub Specialty is Sendable {
  fn from_sent(sent: SentSpecialty) -> Specialty { Specialty { name: sent.name } }
}

pub data SentSkill is Json { name: SentName }

pub Skill is Sendable {
  fn from_sent(sent: SentSkill) -> Skill { Skill { name: sent.name } }
}

pub type SentAliases = List<SentName> where it.size <= 5, "must be at most 5 names"
pub data SentLicense is Json { name: SentName, aliases: SentAliases = [] }

pub License is Sendable {
  fn from_sent(sent: SentLicense) -> License {
    License { name: sent.name, aliases: sent.aliases.map(alias => Name(alias)) }
  }
}

pub data SentDuty is Json {
  question: SentSentence,
  statement: SentSentence,
  specialties: Specialties,
  skills: Skills,
}

pub Duty is Sendable {
  fn from_sent(sent: SentDuty) -> Duty {
    Duty {
      question: sent.question,
      statement: sent.statement,
      specialties: sent.specialties,
      skills: sent.skills,
    }
  }
}

pub data SentCourse is Json {
  name: SentName,
  hours: Hours,
  teaches: Skills = [],
  prepares_for: Licenses = [],
  prerequisites: Prerequisites = [],
  requires: Conditions = [],
  waived_by: Conditions = [],
}

pub Course is Sendable {
  fn from_sent(sent: SentCourse) -> Course {
    SentCourse { name, hours, teaches, prepares_for, prerequisites, requires, waived_by } = sent
    Course { name, hours, teaches, prepares_for, prerequisites, requires, waived_by }
  }
}

// Only `within_months` may be null.
pub data SentRequirement {
  skill: SkillId,
  months: MonthCount = 1,
  independence: Independence = :assisted,
  within_months: MonthCount?? = none,
  accepts_training: Bool? = none,
}

pub SentRequirement is Json { null_is_none = false }

// Unless the counselor says otherwise, a course only stands in for a month of assisting.
pub fn SentRequirement.with_defaults(self) -> Requirement {
  claim result.skill == @skill and result.months == @months and result.independence == @independence
  claim result.within_months == (@within_months else none)
  claim if @accepts_training is some(said) {
    result.accepts_training == said
  } else {
    result.accepts_training == (@months == 1 and @independence is :assisted)
  }

  Requirement {
    skill: @skill,
    months: @months,
    independence: @independence,
    within_months: @within_months else none,
    accepts_training: @accepts_training else (@months == 1 and @independence is :assisted),
  }
}

pub type SentRequirements = List<SentRequirement>
  where 1 <= it.size <= 30 and has_no_repeats(it.map(sent => sent.skill)),
    "must be 1 to 30 different skills"

pub data SentOccupation is Json {
  name: SentName,
  skills: SentRequirements,
  licenses: Licenses = [],
}

pub Occupation is Sendable {
  fn from_sent(sent: SentOccupation) -> Occupation {
    // No course stands in for longer or more independent work unless the counselor said so.
    claim every required in result.skills {
      if required.accepts_training
          and (required.months > 1 or required.independence.is_at_least(:supervised)) {
        any asked in sent.skills {
          asked.skill == required.skill and asked.accepts_training == true
        }
      }
    }

    Occupation {
      name: sent.name,
      skills: sent.skills.map(it => it.with_defaults()),
      licenses: sent.licenses,
    }
  }
}

// Which civilian skills a veteran's answers earn.
import ./catalog { Catalog }
import ./entries { Duty, DutyId, Independence, SkillId }
import ./experience { Tally, is_worked, tally }
import ./months { month_count }
import ./profile { Answer, Stint }

// The veteran said yes to this duty's question, as it's worded now.
pub spec fn confirms_duty(catalog: Catalog, answer: Answer, id: DutyId) -> Bool {
  answer.duty == id
    and answer.performed.size > 0
    and catalog.duties.row(id)?.question == answer.question
}

// The veteran said yes to this duty's question, as it's worded now, and the duty shows this skill.
pub spec fn confirms_skill(catalog: Catalog, answer: Answer, skill: SkillId) -> Bool {
  answer.performed.size > 0
    and catalog.duties.row(answer.duty) is some(duty)
    and duty.question == answer.question
    and duty.skills.has(skill)
}

// Returns the duty that this answer confirms. That's none once a counselor has changed its
// question, since the id may then stand for work that the veteran never did.
pub fn confirmed_duty(catalog: Catalog, answer: Answer) -> Duty? {
  duty = try catalog.duties.get(answer.duty)
  if answer.performed.is_empty() or duty.question != answer.question { none } else { duty }
}

// Each credited skill, with the stints that it comes from.
pub type Credits = Map<SkillId, List<Stint>>

pub spec fn is_credited(credits: Credits, skill: SkillId, stint: Stint) -> Bool {
  credits.get(skill) is some(stints) and stints.has(stint)
}

pub spec fn is_confirmed(
  catalog: Catalog,
  answers: [Answer],
  skill: SkillId,
  stint: Stint,
) -> Bool {
  any answer in answers {
    confirms_skill(catalog, answer, skill) and answer.performed.has(stint)
  }
}

pub fn credited_skills(catalog: Catalog, answers: [Answer]) -> Credits {
  claim every skill: SkillId {
    result.has(skill) == any answer in answers { confirms_skill(catalog, answer, skill) }
  }

  claim every skill: SkillId {
    every stint: Stint {
      is_credited(result, skill, stint) == is_confirmed(catalog, answers, skill, stint)
    }
  }

  var credits: Credits = Map()
  for answer in answers {
    if confirmed_duty(catalog, answer) is some(duty) {
      add_credit(edit credits, duty.skills, answer.performed)
    }
  }

  credits
}

fn add_credit(edit credits: Credits, skills: [SkillId], stints: [Stint]) {
  claim every skill: SkillId {
    credits.has(skill) == ((old credits).has(skill) or skills.has(skill))
  }

  claim every skill: SkillId {
    every stint: Stint {
      is_credited(credits, skill, stint)
        == (is_credited(old credits, skill, stint) or (skills.has(skill) and stints.has(stint)))
    }
  }

  for at, next in skills {
    invariant every skill: SkillId {
      every stint: Stint {
        is_credited(credits, skill, stint)
          == (is_credited(old credits, skill, stint)
            or (skills[..at].has(skill) and stints.has(stint)))
      }
    }

    credits.get_or_insert(next, []).extend(stints)
  }
}

// In the month with this number, the veteran was at least this independent in some confirmed duty
// that shows the skill.
pub spec fn is_confirmed_month(
  catalog: Catalog,
  answers: [Answer],
  skill: SkillId,
  least: Independence,
  number: Int,
) -> Bool {
  any answer in answers {
    confirms_skill(catalog, answer, skill) and is_worked(answer.performed, least, number)
  }
}

// Goes through the calendar, so that it can't count a month twice.
pub spec fn confirmed_months(
  catalog: Catalog,
  answers: [Answer],
  skill: SkillId,
  least: Independence,
) -> Int {
  range_list(0, month_count)
    .count(number => is_confirmed_month(catalog, answers, skill, least, number))
}

pub spec fn is_tally_of(
  catalog: Catalog,
  answers: [Answer],
  skill: SkillId,
  least: Independence,
  counted: Tally,
) -> Bool {
  counted.months == confirmed_months(catalog, answers, skill, least)
    and (if counted.last is some(last) { is_confirmed_month(catalog, answers, skill, least, last) })
    and every number: Int {
      if is_confirmed_month(catalog, answers, skill, least, number) {
        counted.last is some(last) and number <= last
      }
    }
}

// Each credited skill, with a tally for each level of independence.
pub type Tallies = Map<SkillId, List<Tally>>

pub spec fn are_tallies_of(catalog: Catalog, answers: [Answer], tallies: Tallies) -> Bool {
  (every skill: SkillId {
    tallies.has(skill) == any answer in answers { confirms_skill(catalog, answer, skill) }
  }) and every skill, levels in tallies { are_levels_of(catalog, answers, skill, levels) }
}

pub spec fn are_levels_of(
  catalog: Catalog,
  answers: [Answer],
  skill: SkillId,
  levels: [Tally],
) -> Bool {
  every least: Independence {
    levels.get(Int(least)) is some(counted) and is_tally_of(catalog, answers, skill, least, counted)
  }
}

pub fn skill_tallies(catalog: Catalog, answers: [Answer]) -> Tallies {
  claim are_tallies_of(catalog, answers, result)

  var tallies: Tallies = Map()
  for skill, stints in credited_skills(catalog, answers) {
    invariant every other, levels in tallies { are_levels_of(catalog, answers, other, levels) }

    levels = Independence.all.map(least => tally(stints, least))
    prove every stint: Stint {
      stints.has(stint) == is_confirmed(catalog, answers, skill, stint)
    }

    prove every least: Independence {
      levels.get(Int(least)) is some(counted)
        and is_tally_of(catalog, answers, skill, least, counted)
    } by {
      same_months(catalog, answers, skill, least, stints)
    }

    tallies[skill] = levels
  }

  tallies
}

proof fn same_months(
  catalog: Catalog,
  answers: [Answer],
  skill: SkillId,
  least: Independence,
  stints: [Stint],
) {
  require every stint: Stint {
    stints.has(stint) == is_confirmed(catalog, answers, skill, stint)
  }

  claim every number: Int {
    is_worked(stints, least, number) == is_confirmed_month(catalog, answers, skill, least, number)
  }

  claim experience.calendar_count(stints, least) == confirmed_months(catalog, answers, skill, least)
}

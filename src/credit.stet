// Which civilian skills a veteran's answers earn.
import ./catalog { Catalog }
import ./entries { Duty, SkillId }
import ./profile { Answer, Stint }

// The veteran said yes to this duty's question, as it's worded now, and the duty shows this skill.
pub spec fn confirms_skill(catalog: Catalog, answer: Answer, skill: SkillId) -> Bool {
  answer.performed.size > 0
    and catalog.duties.row(answer.duty) is some(duty)
    and duty.question == answer.question
    and duty.skills.has(skill)
}

// Returns the duty that this answer confirms. That's none once a counselor has changed its
// question, since the id may then stand for work that the veteran never did.
pub fn confirmed_duty(catalog: Catalog, answer: Answer) -> Duty? {
  duty = try catalog.duties.get(answer.duty)
  if answer.performed.is_empty() or duty.question != answer.question { none } else { duty }
}

// Each credited skill, with the stints that it comes from.
pub type Credits = Map<SkillId, List<Stint>>

pub spec fn is_credited(credits: Credits, skill: SkillId, stint: Stint) -> Bool {
  credits.get(skill) is some(stints) and stints.has(stint)
}

pub spec fn is_confirmed(
  catalog: Catalog,
  answers: [Answer],
  skill: SkillId,
  stint: Stint,
) -> Bool {
  any answer in answers {
    confirms_skill(catalog, answer, skill) and answer.performed.has(stint)
  }
}

pub fn credited_skills(catalog: Catalog, answers: [Answer]) -> Credits {
  claim every skill: SkillId {
    result.has(skill) == any answer in answers { confirms_skill(catalog, answer, skill) }
  }

  claim every skill: SkillId {
    every stint: Stint {
      is_credited(result, skill, stint) == is_confirmed(catalog, answers, skill, stint)
    }
  }

  var credits: Credits = Map()
  for answer in answers {
    if confirmed_duty(catalog, answer) is some(duty) {
      add_credit(edit credits, duty.skills, answer.performed)
    }
  }

  credits
}

fn add_credit(edit credits: Credits, skills: [SkillId], stints: [Stint]) {
  claim every skill: SkillId {
    credits.has(skill) == ((old credits).has(skill) or skills.has(skill))
  }

  claim every skill: SkillId {
    every stint: Stint {
      is_credited(credits, skill, stint)
        == (is_credited(old credits, skill, stint) or (skills.has(skill) and stints.has(stint)))
    }
  }

  for at, next in skills {
    invariant every skill: SkillId {
      every stint: Stint {
        is_credited(credits, skill, stint)
          == (is_credited(old credits, skill, stint)
            or (skills[..at].has(skill) and stints.has(stint)))
      }
    }

    credits.get_or_insert(next, []).extend(stints)
  }
}

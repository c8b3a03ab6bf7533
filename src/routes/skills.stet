// The skills that a veteran is credited with.
import json { Json }
import server/http { Request }
import server/verbs { Verbs }
import /src/catalog { Catalog, is_refused }
import /src/credit {
  confirmed_duty, confirmed_months, confirms_skill, is_confirmed_month, skill_tallies,
}
import /src/entries { DutyId, Independence, SkillId }
import /src/experience { Tally }
import /src/months { Month, month_number, numbered_month }
import /src/profile { Answer }
import ./own { Veteran }
import ./replies { Items }

pub fn add_routes(edit router: http.Router<Text>) { router.read("GET /me/skills", list) }

data Level { at_least: Independence, months: Int, last: Month }
data SkillView is Json { id: SkillId, name: Text?, duties: List<DutyId>, experience: List<Level> }

fn list(caller: Veteran, request: Request) -> Items<SkillView> {
  own.read(caller, request, (catalog, profile, _) => {
    Items { items: skill_views(catalog, profile.answers) }
  })
}

fn skill_views(catalog: Catalog, answers: [Answer]) -> List<SkillView> {
  claim every skill: SkillId {
    (any view in result { view.id == skill })
      == any answer in answers { confirms_skill(catalog, answer, skill) }
  }

  claim every view in result {
    every level in view.experience {
      level.months == confirmed_months(catalog, answers, view.id, level.at_least)
        and is_confirmed_month(catalog, answers, view.id, level.at_least, month_number(level.last))
    }
  }

  claim every view in result { is_shown_as(catalog, view.id, view.name) }

  sources = duties_by_skill(catalog, answers)
  skill_tallies(catalog, answers).map((id, tallies) => SkillView {
    id,
    name: shown_name(catalog, id),
    duties: sources[id].keys(),
    experience: levels(tallies),
  })
}

spec fn is_shown_as(catalog: Catalog, id: SkillId, name: Text?) -> Bool {
  catalog.skills.row(id) is some(skill)
    and if is_refused(catalog, skill.name) { name is none } else { name == skill.name }
}

fn shown_name(catalog: Catalog, id: SkillId) -> Text? {
  name = catalog.skill(id).name
  if catalog.refuses(name) { none } else { name }
}

fn duties_by_skill(catalog: Catalog, answers: [Answer]) -> Map<SkillId, Set<DutyId>> {
  var sources = Map<SkillId, Set<DutyId>>()
  for answer in answers {
    duty = confirmed_duty(catalog, answer) else continue
    for skill in duty.skills { sources.get_or_insert(skill, Set()).add(answer.duty) }
  }

  sources
}

fn levels(tallies: [Tally]) -> List<Level> {
  Independence.all.filter_map(at_least => {
    counted = tallies[Int(at_least)]
    Level { at_least, months: counted.months, last: numbered_month(try counted.last) }
  })
}

// The skills that a veteran is credited with.
import json { Json }
import server/http { Request }
import server/verbs { Verbs }
import /src/catalog { Catalog }
import /src/credit { confirmed_duty, credited_skills }
import /src/entries { DutyId, Independence, SkillId }
import /src/experience { tally }
import /src/months { Month, numbered_month }
import /src/profile { Answer, Stint }
import ./own { Veteran }
import ./replies { Items }

pub fn add_routes(edit router: http.Router<Text>) { router.read("GET /me/skills", list) }

data Level { at_least: Independence, months: Int, last: Month }
data SkillView is Json { id: SkillId, name: Text, duties: List<DutyId>, experience: List<Level> }

fn list(caller: Veteran, request: Request) -> Items<SkillView> {
  own.read(caller, request, (catalog, profile, _) => {
    sources = duties_by_skill(catalog, profile.answers)
    items = credited_skills(catalog, profile.answers).map((id, stints) => SkillView {
      id,
      name: catalog.skill(id).name,
      duties: sources[id].keys(),
      experience: levels(stints),
    })

    Items { items }
  })
}

fn duties_by_skill(catalog: Catalog, answers: [Answer]) -> Map<SkillId, Set<DutyId>> {
  var sources = Map<SkillId, Set<DutyId>>()
  for answer in answers {
    duty = confirmed_duty(catalog, answer) else continue
    for skill in duty.skills { sources.get_or_insert(skill, Set()).add(answer.duty) }
  }

  sources
}

fn levels(stints: [Stint]) -> List<Level> {
  Independence.all.filter_map(at_least => {
    counted = tally(stints, at_least)
    Level { at_least, months: counted.months, last: numbered_month(try counted.last) }
  })
}

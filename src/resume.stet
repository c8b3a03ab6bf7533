// Résumé statements, and the résumé that's made of the approved ones.
import json { Json }
import time
import ./catalog { Catalog }
import ./credit { confirmed_duty, credited_skills }
import ./entries { DutyId, Independence, LicenseId }
import ./experience { tally }
import ./licensing { holds_license }
import ./months { numbered_month }
import ./profile { Profile, Stint }

pub data Statement is Json { duty: DutyId, text: Text }

// One statement for each confirmed duty, over all the postings that it was performed in.
pub fn draft_statements(catalog: Catalog, profile: Profile) -> List<Statement> {
  var work = Map<DutyId, (Text, List<Stint>)>()
  for answer in profile.answers {
    duty = confirmed_duty(catalog, answer) else continue
    work.get_or_insert(answer.duty, (duty.statement, [])).1.extend(answer.performed)
  }

  work.map((duty, (words, stints)) => Statement { duty, text: "{words} ({describe(stints)})" })
}

fn describe(stints: [Stint]) -> Text {
  best = stints.max_by(stint => Int(stint.independence)) else panic("a confirmed duty has a stint")
  (overall, at_best) = (tally(stints, :assisted), tally(stints, best.independence))
  last = numbered_month(overall.last else panic("a stint has a month"))
  (length, how) = (overall.months.with_noun("month", "months"), manner(best.independence))
  recency = "most recently in {time.month_names[last.month - 1]} {last.year}"
  if at_best.months == overall.months {
    "{length} {how}, {recency}"
  } else {
    "{length}, {recency}, including {at_best.months} {how}"
  }
}

table manner(independence: Independence) -> Str {
  :assisted    => "as an assistant"
  :supervised  => "under supervision"
  :independent => "working independently"
  :led         => "leading others"
}

// An approval is of exact words, so it lapses if an answer or a counselor changes them.
pub fn is_approved(profile: Profile, statement: Statement) -> Bool {
  profile.approved.get(statement.duty) == statement.text
}

pub data HeldLicense { id: LicenseId, name: Text, expires: time.Date? }

pub data Resume is Json {
  statements: List<Statement>,
  skills: List<Text>,
  licenses: List<HeldLicense>,
}

pub fn write_resume(catalog: Catalog, profile: Profile, today: time.Date) -> Resume {
  claim every shown in result.statements { profile.approved.get(shown.duty) == shown.text }
  claim every shown in result.licenses {
    profile.licenses.get(shown.id) is some(recorded)
      and shown.name == recorded.name
      and today <= (recorded.expires else today)
  }

  statements = draft_statements(catalog, profile).filter(draft => is_approved(profile, draft))

  // A duty that the veteran keeps off the résumé doesn't show through its skills either.
  shown_duties = Set.of(statements.map(statement => statement.duty))
  shown_answers = profile.answers.filter(answer => shown_duties.has(answer.duty))
  skills = credited_skills(catalog, shown_answers).map((id, _) => Text(catalog.skill(id).name))

  var licenses = List<HeldLicense>()
  for id, holding in profile.licenses {
    if holds_license(catalog, profile.licenses, id, today) {
      licenses.push(HeldLicense { id, name: holding.name, expires: holding.expires })
    }
  }

  Resume { statements, skills, licenses }
}

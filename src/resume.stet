// Résumé statements, and the résumé that's made of the approved ones.
import json { Json }
import time
import ./catalog { Catalog, is_refused }
import ./credit { confirmed_duty, confirms_duty, confirms_skill, credited_skills }
import ./entries { DutyId, Independence, LicenseId, SkillId }
import ./experience { calendar_count, tally }
import ./licensing { holds_license, is_held }
import ./months { numbered_month }
import ./profile { Answer, OwnWords, Profile, Stint }

pub data Statement is Json { duty: DutyId, text: Text }

// Each confirmed duty's words, with its stints from all the postings that it was performed in.
type ConfirmedWork = Map<DutyId, (Text, List<Stint>)>

// The veteran's own words for a listed duty, or else the counselor's.
spec fn is_worded(catalog: Catalog, own_words: OwnWords, id: DutyId, words: Text) -> Bool {
  catalog.duties.row(id) is some(duty)
    and if own_words.get(id) is some(own) { words == own } else { words == duty.statement }
}

spec fn is_work_of(
  catalog: Catalog,
  answers: [Answer],
  own_words: OwnWords,
  work: ConfirmedWork,
) -> Bool {
  (every id: DutyId {
    work.has(id) == any answer in answers { confirms_duty(catalog, answer, id) }
  })
    and every id, done in work {
      is_worded(catalog, own_words, id, done.0) and every stint: Stint {
        done.1.has(stint) == any answer in answers {
          confirms_duty(catalog, answer, id) and answer.performed.has(stint)
        }
      }
    }
}

fn confirmed_work(catalog: Catalog, answers: [Answer], own_words: OwnWords) -> ConfirmedWork {
  claim is_work_of(catalog, answers, own_words, result)

  var work: ConfirmedWork = Map()
  for at, answer in answers {
    invariant is_work_of(catalog, answers[..at], own_words, work)

    duty = confirmed_duty(catalog, answer) else continue
    words = own_words.get(answer.duty) else duty.statement
    work.get_or_insert(answer.duty, (words, [])).1.extend(answer.performed)
  }

  work
}

spec fn is_withheld(catalog: Catalog, own_words: OwnWords, id: DutyId) -> Bool {
  catalog.duties.row(id) is some(duty)
    and is_refused(catalog, own_words.get(id) else duty.statement)
}

// One statement for each confirmed duty, unless the catalog would now refuse its words.
pub fn draft_statements(
  catalog: Catalog,
  answers: [Answer],
  own_words: OwnWords,
) -> List<Statement> {
  claim every id: DutyId {
    (any draft in result { draft.duty == id })
      == ((any answer in answers { confirms_duty(catalog, answer, id) })
        and not is_withheld(catalog, own_words, id))
  }

  claim every draft in result {
    confirmed_work(catalog, answers, own_words).get(draft.duty) is some((words, stints))
      and draft.text == statement_text(words, stints)
  }

  // Whoever wrote a draft's words, they don't read as a license.
  claim every draft in result {
    any words: Text {
      is_worded(catalog, own_words, draft.duty, words)
        and not is_refused(catalog, words)
        and draft.text.bytes.starts_with(words.bytes + " (".bytes)
    }
  }

  var drafts = List<Statement>()
  work = confirmed_work(catalog, answers, own_words)
  prove every id, done in work {
    is_withheld(catalog, own_words, id) == is_refused(catalog, done.0)
  }

  for duty, (words, stints) in work {
    invariant every id: DutyId {
      (any draft in drafts { draft.duty == id })
        == (work.has(id) and not _rest.has(id) and not is_withheld(catalog, own_words, id))
    }

    if not catalog.refuses(words) {
      drafts.push(Statement { duty, text: statement_text(words, stints) })
    }
  }

  drafts
}

// The other confirmed duties, in order of id.
pub fn withheld_duties(catalog: Catalog, answers: [Answer], own_words: OwnWords) -> List<DutyId> {
  claim every id: DutyId {
    result.has(id)
      == ((any answer in answers { confirms_duty(catalog, answer, id) })
        and is_withheld(catalog, own_words, id))
  }

  work = confirmed_work(catalog, answers, own_words)
  work.keys().filter(duty => catalog.refuses(work[duty].0)).sorted()
}

fn statement_text(words: Str, stints: [Stint]) -> Text {
  spec months = decimal_with_commas(calendar_count(stints, :assisted))
  claim result.bytes.starts_with(words.bytes + " (".bytes + months + " month".bytes)

  "{words} ({describe(stints)})"
}

fn describe(stints: [Stint]) -> Text {
  best = stints.max_by(stint => Int(stint.independence)) else panic("a confirmed duty has a stint")
  (overall, at_best) = (tally(stints, :assisted), tally(stints, best.independence))
  last = numbered_month(overall.last else panic("a stint has a month"))
  (length, how) = (overall.months.with_noun("month", "months"), manner(best.independence))
  recency = "most recently in {time.month_names[last.month - 1]} {last.year}"
  if at_best.months == overall.months {
    "{length} {how}, {recency}"
  } else {
    "{length}, {recency}, including {at_best.months} {how}"
  }
}

table manner(independence: Independence) -> Str {
  :assisted    => "as an assistant"
  :supervised  => "under supervision"
  :independent => "working independently"
  :led         => "leading others"
}

// An approval is of exact words, so it lapses if an answer or a counselor changes them.
pub fn is_approved(profile: Profile, statement: Statement) -> Bool {
  profile.approved.get(statement.duty) == statement.text
}

pub data HeldLicense { id: LicenseId, name: Text, expires: time.Date? }

pub data Resume is Json {
  statements: List<Statement>,
  skills: List<Text>,
  licenses: List<HeldLicense>,
}

// Some confirmed duty that's among the statements shows a skill of this name.
spec fn backs_skill(
  catalog: Catalog,
  answers: [Answer],
  statements: [Statement],
  name: Text,
) -> Bool {
  any skill: SkillId {
    catalog.skills.row(skill) is some(listed) and listed.name == name and any answer in answers {
      confirms_skill(catalog, answer, skill)
        and any shown in statements { shown.duty == answer.duty }
    }
  }
}

pub fn write_resume(catalog: Catalog, profile: Profile, today: time.Date) -> Resume {
  claim every statement: Statement {
    result.statements.has(statement)
      == (draft_statements(catalog, profile.answers, profile.own_words).has(statement)
        and profile.approved.get(statement.duty) == statement.text)
  }

  claim every name: Text {
    result.skills.has(name)
      == (backs_skill(catalog, profile.answers, result.statements, name)
        and not is_refused(catalog, name))
  }

  claim every shown in result.licenses {
    profile.licenses.get(shown.id) is some(recorded)
      and shown.name == recorded.name
      and shown.expires == recorded.expires
      and today <= (recorded.expires else today)
  }

  claim every id: LicenseId {
    (any shown in result.licenses { shown.id == id })
      == is_held(catalog, profile.licenses, id, today)
  }

  statements = draft_statements(catalog, profile.answers, profile.own_words)
    .filter(draft => is_approved(profile, draft))
  skills =
    skill_names(catalog, profile.answers, statements).filter(name => not catalog.refuses(name))
  var licenses = List<HeldLicense>()
  for id, holding in profile.licenses {
    invariant every done: LicenseId {
      (any shown in licenses { shown.id == done })
        == (is_held(catalog, profile.licenses, done, today) and not _rest.has(done))
    }

    if holds_license(catalog, profile.licenses, id, today) {
      licenses.push(HeldLicense { id, name: holding.name, expires: holding.expires })
    }
  }

  Resume { statements, skills, licenses }
}

// A duty that the veteran keeps off the résumé doesn't show through its skills either.
fn skill_names(catalog: Catalog, answers: [Answer], statements: [Statement]) -> List<Text> {
  claim every name: Text {
    result.has(name) == backs_skill(catalog, answers, statements, name)
  }

  shown_duties = Set.of(statements.map(statement => statement.duty))
  shown_answers = answers.filter(answer => shown_duties.has(answer.duty))
  credits = credited_skills(catalog, shown_answers)
  prove every skill: SkillId {
    credits.has(skill) == any answer in answers {
      confirms_skill(catalog, answer, skill)
        and any shown in statements { shown.duty == answer.duty }
    }
  }

  credits.map((id, _) => Text(catalog.skill(id).name))
}

// The catalog's own rules. A new catalog obeys them, and `State.rules` proves that no change to it,
// by any route, stops that being so. None of this code runs.
import server/store { Table }
import ./catalog { Catalog, LicenseTable }
import ./credential_words { speaks_of_credentials }
import ./entries { Condition, CourseId, DutyId, License, LicenseId, OccupationId, SkillId }
import ./license_titles { Title, mentions }
import ./text_types { Name }
import ./wording { Words }

pub proof fn new_catalog_obeys_them() {
  claim has_no_missing_reference(Catalog())
    and has_no_cycle(Catalog())
    and names_no_license(Catalog())
}

pub spec fn has_no_missing_reference(catalog: Catalog) -> Bool {
  duties_refer_to_listed(catalog)
    and courses_refer_to_listed(catalog)
    and occupations_refer_to_listed(catalog)
}

spec fn duties_refer_to_listed(catalog: Catalog) -> Bool {
  every id: DutyId {
    if catalog.duties.row(id) is some(duty) {
      are_listed(duty.specialties, catalog.specialties) and are_listed(duty.skills, catalog.skills)
    }
  }
}

spec fn courses_refer_to_listed(catalog: Catalog) -> Bool {
  every id: CourseId {
    if catalog.courses.row(id) is some(course) {
      are_listed(course.teaches, catalog.skills)
        and are_listed(course.prepares_for, catalog.licenses)
        and are_listed(course.prerequisites, catalog.courses)
        and conditions_refer_to_listed(catalog, course.requires)
        and conditions_refer_to_listed(catalog, course.waived_by)
    }
  }
}

spec fn conditions_refer_to_listed(catalog: Catalog, conditions: [Condition]) -> Bool {
  every condition in conditions {
    match condition {
      :license(license) => catalog.licenses.row(license) is not none
      :work(work) => catalog.skills.row(work.skill) is not none
    }
  }
}

spec fn occupations_refer_to_listed(catalog: Catalog) -> Bool {
  every id: OccupationId {
    if catalog.occupations.row(id) is some(job) {
      are_listed(job.licenses, catalog.licenses)
        and every required in job.skills { catalog.skills.row(required.skill) is not none }
    }
  }
}

spec fn are_listed<K: store.SavedKey, V: Copy + Owned, By: store.Indexes<K, V>>(
  ids: [K],
  rows: Table<K, V, store.InMemory, By>,
) -> Bool {
  every id in ids { rows.row(id) is not none }
}

// Nothing that's used to describe a veteran's experience reads as a license.
pub spec fn names_no_license(catalog: Catalog) -> Bool {
  skills_describe_work(catalog) and duties_describe_work(catalog)
}

spec fn skills_describe_work(catalog: Catalog) -> Bool {
  every id: SkillId {
    if catalog.skills.row(id) is some(skill) and Words(skill.name) returns words {
      describes_work(catalog.licenses, words)
    }
  }
}

spec fn duties_describe_work(catalog: Catalog) -> Bool {
  every id: DutyId {
    if catalog.duties.row(id) is some(duty) and Words(duty.statement) returns words {
      describes_work(catalog.licenses, words)
    }
  }
}

pub spec fn describes_work(licenses: LicenseTable, words: Words) -> Bool {
  (if speaks_of_credentials(words) returns does { not does }) and every id: LicenseId {
    if licenses.row(id) is some(license) { avoids_license(words, license) }
  }
}

pub spec fn avoids_license(words: Words, license: License) -> Bool {
  avoids_title(words, license.name)
    and every alias in license.aliases { avoids_title(words, alias) }
}

spec fn avoids_title(words: Words, name: Name) -> Bool {
  if Title(name) returns title and mentions(words, title) returns does { not does }
}

// No courses all wait for each other, as those of a cycle would.
pub spec fn has_no_cycle(catalog: Catalog) -> Bool {
  every group: List<CourseId> { not is_stuck(catalog, group) }
}

spec fn is_stuck(catalog: Catalog, group: [CourseId]) -> Bool {
  group.size > 0 and every id in group { waits_for_any(catalog, id, group) }
}

spec fn waits_for_any(catalog: Catalog, id: CourseId, group: [CourseId]) -> Bool {
  catalog.courses.row(id) is some(course)
    and any needed in course.prerequisites { group.has(needed) }
}

// `earlier` has all that the saved course builds on. If a group were stuck now, its part in
// `earlier` would have been stuck before.
pub proof fn saving_adds_no_cycle(
  before: Catalog,
  after: Catalog,
  id: CourseId,
  earlier: Set<CourseId>,
) {
  require has_no_cycle(before)
  require after.courses.differs_only_at(before.courses, id)
  require not earlier.has(id)
  require after.courses.row(id) is some(saved)
    and every needed in saved.prerequisites { earlier.has(needed) }
  require every other: CourseId {
    if earlier.has(other) and before.courses.row(other) is some(course) {
      every needed in course.prerequisites { earlier.has(needed) }
    }
  }

  claim has_no_cycle(after)

  prove every group: List<CourseId> { not is_stuck(after, group) } by {
    if is_stuck(after, group) {
      if group.has(id) {
        part = group.filter(other => earlier.has(other))

        // All that these wait for is in `earlier` too, and none of them was changed.
        prove every other in part { waits_for_any(before, other, part) }
        prove is_stuck(before, part)  // which can't be, so the group isn't stuck
      }
    }
  }
}

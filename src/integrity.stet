// The catalog's own rules. A new catalog obeys them, and `State.rules` proves that no change to it,
// by any route, stops that being so. None of this code runs.
import server/store { Table }
import ./catalog { Catalog }
import ./entries { CourseId, DutyId, OccupationId }

pub spec fn is_sound(catalog: Catalog) -> Bool { has_no_missing_reference(catalog) }

pub proof fn new_catalog_is_sound() { claim is_sound(Catalog()) }

pub spec fn has_no_missing_reference(catalog: Catalog) -> Bool {
  duties_refer_to_listed(catalog)
    and courses_refer_to_listed(catalog)
    and occupations_refer_to_listed(catalog)
}

spec fn duties_refer_to_listed(catalog: Catalog) -> Bool {
  every id: DutyId {
    if catalog.duties.row(id) is some(duty) {
      are_listed(duty.specialties, catalog.specialties) and are_listed(duty.skills, catalog.skills)
    }
  }
}

spec fn courses_refer_to_listed(catalog: Catalog) -> Bool {
  every id: CourseId {
    if catalog.courses.row(id) is some(course) {
      are_listed(course.teaches, catalog.skills)
        and are_listed(course.prepares_for, catalog.licenses)
        and are_listed(course.prerequisites, catalog.courses)
    }
  }
}

spec fn occupations_refer_to_listed(catalog: Catalog) -> Bool {
  every id: OccupationId {
    if catalog.occupations.row(id) is some(job) {
      are_listed(job.licenses, catalog.licenses)
        and every required in job.skills { catalog.skills.row(required.skill) is not none }
    }
  }
}

spec fn are_listed<K: store.SavedKey, V: Copy + Owned>(ids: [K], rows: Table<K, V>) -> Bool {
  every id in ids { rows.row(id) is not none }
}

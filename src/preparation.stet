// Which licenses a veteran's finished courses have prepared them for. A route needs no further
// course for those.
import ./entries { CourseId, LicenseId }
import ./fit { Candidate }
import ./licensing { has_lapsed_since, is_lapsed_since }
import ./schooling { has_finished, is_finished }

spec fn is_course_for(candidate: Candidate, id: CourseId, license: LicenseId) -> Bool {
  candidate.catalog.courses.row(id) is some(course) and course.prepares_for.has(license)
}

pub spec fn is_prepared_for(candidate: Candidate, license: LicenseId) -> Bool {
  any id: CourseId {
    is_finished(candidate.catalog, candidate.profile, id) and prepares(candidate, id, license)
  }
}

// A finished course counts here even if it's closed, but not if the license has lapsed since.
spec fn prepares(candidate: Candidate, id: CourseId, license: LicenseId) -> Bool {
  (catalog, profile) = (candidate.catalog, candidate.profile)
  is_course_for(candidate, id, license)
    and profile.completion(id) is some(recorded)
    and not is_lapsed_since(catalog, profile.licenses, license, recorded.finished, candidate.today)
}

// The veteran's license has expired, and they've finished no course for it in or after that month.
// This is for a second check on routes, so it doesn't build on `prepares` or `is_lapsed_since`.
pub spec fn is_lapsed_and_untrained(candidate: Candidate, license: LicenseId) -> Bool {
  candidate.profile.licenses.get(license) is some(recorded)
    and candidate.catalog.licenses.row(license)?.name == recorded.name
    and recorded.expires is some(last_day)
    and last_day < candidate.today
    and every id: CourseId {
      if candidate.profile.completion(id) is some(course)
          and is_course_for(candidate, id, license) {
        course.finished < last_day.year_month()
      }
    }
}

pub fn licenses_prepared_for(candidate: Candidate) -> Set<LicenseId> {
  claim every license: LicenseId { result.has(license) == is_prepared_for(candidate, license) }

  (catalog, profile, today) = (candidate.catalog, candidate.profile, candidate.today)
  completions = profile.completions()
  var licenses = Set<LicenseId>()
  for next, recorded in completions {
    invariant every license: LicenseId {
      licenses.has(license) == any id: CourseId {
        not _rest.has(id) and is_finished(catalog, profile, id) and prepares(candidate, id, license)
      }
    }

    if not has_finished(catalog, profile, next) { continue }
    licenses.extend(catalog.course(next).prepares_for.filter(license => {
      not has_lapsed_since(catalog, profile.licenses, license, recorded.finished, today)
    }))
  }

  licenses
}

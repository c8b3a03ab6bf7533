// Which of the catalog's courses a veteran has finished.
import ./catalog { Catalog }
import ./entries { CourseId }
import ./profile { Profile }

// The veteran recorded this very course, and not just one that had its id.
pub spec fn is_finished(catalog: Catalog, profile: Profile, id: CourseId) -> Bool {
  profile.completion(id) is some(recorded)
    and catalog.courses.row(id) is some(course)
    and recorded.name == course.name
}

// A course that a counselor has renamed has to be recorded again, since the id may now stand for
// another one. So does one whose record has no name.
pub fn has_finished(catalog: Catalog, profile: Profile, id: CourseId) -> Bool {
  claim result == is_finished(catalog, profile, id)

  recorded = profile.completion(id) else return false
  catalog.courses.read(id, course => recorded.name == course.name) else false
}

pub fn finished_courses(catalog: Catalog, profile: Profile) -> List<CourseId> {
  claim every id: CourseId { result.has(id) == is_finished(catalog, profile, id) }

  profile.completions().keys().filter(id => has_finished(catalog, profile, id))
}

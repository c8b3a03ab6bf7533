// Which courses are open to a veteran today.
import ./entries { Condition, CourseId }
import ./fit { Candidate }
import ./licensing { is_held }
import ./schooling { finished_courses, is_finished }
import ./sequence { can_be_followed, with_prerequisites }

// No course has any part in this, whether it's finished or planned.
pub spec fn is_met(candidate: Candidate, condition: Condition) -> Bool {
  match condition {
    :license(id) => is_held(candidate.catalog, candidate.profile.licenses, id, candidate.today)
    :work(work) => candidate.has_experience_for(work)
  }
}

pub fn meets_condition(candidate: Candidate, condition: Condition) -> Bool {
  claim result == is_met(candidate, condition)

  match condition {
    :license(id) => candidate.holds(id)
    :work(work) => candidate.meets(work) == :experience
  }
}

// The veteran meets all of the course's own `requires`.
pub spec fn is_admitted(candidate: Candidate, id: CourseId) -> Bool {
  candidate.catalog.courses.row(id) is some(course)
    and every condition in course.requires { is_met(candidate, condition) }
}

// Since there's no cycle of prerequisites, only one set of courses is `open` by this rule.
spec fn can_take(
  candidate: Candidate,
  skipped: Set<CourseId>,
  open: [CourseId],
  id: CourseId,
) -> Bool {
  is_admitted(candidate, id)
    and candidate.catalog.courses.row(id) is some(course)
    and every needed in course.prerequisites { skipped.has(needed) or open.has(needed) }
}

pub type Admissions {
  pub readonly candidate: read Candidate,
  pub readonly skipped: Set<CourseId>,  // those that aren't needed as prerequisites
  pub readonly open: List<CourseId>,    // Each comes after all that it builds on.
}
  claim every id: CourseId {
    @skipped.has(id) == is_finished(@candidate.catalog, @candidate.profile, id)
  }
  claim every id: CourseId { @open.has(id) == can_take(@candidate, @skipped, @open, id) }

pub fn Admissions.new(candidate: Candidate) -> Admissions {
  claim identical(result.candidate, candidate)

  catalog = candidate.catalog
  skipped = Set.of(finished_courses(catalog, candidate.profile))
  var open = List<CourseId>(), is_open = Set<CourseId>()
  for id in with_prerequisites(catalog, Set(), catalog.courses.all().keys()) {
    course = catalog.course(id)
    if course.requires.all(condition => meets_condition(candidate, condition))
        and course.prerequisites.all(needed => skipped.has(needed) or is_open.has(needed)) {
      open.push(id)
      is_open.add(id)
    }
  }

  Admissions { candidate, skipped, open }
}

// The veteran can take these courses in this order.
pub spec fn Admissions.allows(self, route: [CourseId]) -> Bool {
  can_be_followed(@candidate.catalog, @skipped, route) and every id in route { @open.has(id) }
}

// Returns the wanted courses, and all that has to be taken first.
pub fn Admissions.route_through(self, wanted: [CourseId]) -> List<CourseId> {
  proved require every id in wanted { @open.has(id) }
  claim @allows(result)
  claim every id in wanted { result.has(id) }

  with_prerequisites(@candidate.catalog, @skipped, wanted)
}

// Which courses are open to a veteran today, and which prerequisites they may skip.
import ./catalog { Catalog }
import ./entries { Condition, CourseId }
import ./fit { Candidate }
import ./licensing { is_held }
import ./schooling { finished_courses, has_finished, is_finished }
import ./sequence { can_be_followed, with_prerequisites }

// No course has any part in this, whether it's finished or planned.
pub spec fn is_met(candidate: Candidate, condition: Condition) -> Bool {
  match condition {
    :license(id) => is_held(candidate.catalog, candidate.profile.licenses, id, candidate.today)
    :work(work) => candidate.has_experience_for(work)
  }
}

pub fn meets_condition(candidate: Candidate, condition: Condition) -> Bool {
  claim result == is_met(candidate, condition)

  match condition {
    :license(id) => candidate.holds(id)
    :work(work) => candidate.meets(work) == :experience
  }
}

// The veteran meets all of the course's own `requires`.
pub spec fn is_admitted(candidate: Candidate, id: CourseId) -> Bool {
  candidate.catalog.courses.row(id) is some(course)
    and every condition in course.requires { is_met(candidate, condition) }
}

pub spec fn is_waived(candidate: Candidate, id: CourseId) -> Bool {
  candidate.catalog.courses.row(id) is some(course)
    and any condition in course.waived_by { is_met(candidate, condition) }
}

// The course isn't needed as a prerequisite.
pub spec fn may_skip(candidate: Candidate, id: CourseId) -> Bool {
  is_finished(candidate.catalog, candidate.profile, id) or is_waived(candidate, id)
}

fn skipped_courses(candidate: Candidate) -> Set<CourseId> {
  claim every id: CourseId { result.has(id) == may_skip(candidate, id) }

  var skipped = Set.of(finished_courses(candidate.catalog, candidate.profile))
  for row in candidate.catalog.courses.all() {
    if row.value().waived_by.any(condition => meets_condition(candidate, condition)) {
      skipped.add(row.key())
    }
  }

  skipped
}

// Since there's no cycle of prerequisites, only one set of courses is `open` by this rule.
spec fn can_take(
  candidate: Candidate,
  skipped: Set<CourseId>,
  open: [CourseId],
  id: CourseId,
) -> Bool {
  is_admitted(candidate, id)
    and candidate.catalog.courses.row(id) is some(course)
    and every needed in course.prerequisites { skipped.has(needed) or open.has(needed) }
}

pub type Admissions {
  pub readonly candidate: read Candidate,
  pub readonly skipped: Set<CourseId>,  // finished or waived
  pub readonly open: List<CourseId>,    // Each comes after all that it builds on.
}
  claim every id: CourseId { @skipped.has(id) == may_skip(@candidate, id) }
  claim every id: CourseId { @open.has(id) == can_take(@candidate, @skipped, @open, id) }

pub fn Admissions.new(candidate: Candidate) -> Admissions {
  claim identical(result.candidate, candidate)

  (catalog, skipped) = (candidate.catalog, skipped_courses(candidate))
  var open = List<CourseId>(), is_open = Set<CourseId>()
  for id in with_prerequisites(catalog, Set(), catalog.courses.all().keys()) {
    course = catalog.course(id)
    if course.requires.all(condition => meets_condition(candidate, condition))
        and course.prerequisites.all(needed => skipped.has(needed) or is_open.has(needed)) {
      open.push(id)
      is_open.add(id)
    }
  }

  Admissions { candidate, skipped, open }
}

// The veteran can take these courses in this order.
pub spec fn Admissions.allows(self, route: [CourseId]) -> Bool {
  can_be_followed(@candidate.catalog, @skipped, route) and every id in route { @open.has(id) }
}

// Returns the wanted courses, and all that has to be taken first.
pub fn Admissions.route_through(self, wanted: [CourseId]) -> List<CourseId> {
  proved require every id in wanted { @open.has(id) }
  claim @allows(result)
  claim every id in wanted { result.has(id) }

  with_prerequisites(@candidate.catalog, @skipped, wanted)
}

pub data Waiver { course: CourseId, by: Condition }

spec fn is_prerequisite_in(catalog: Catalog, route: [CourseId], needed: CourseId) -> Bool {
  any id in route {
    catalog.courses.row(id) is some(course) and course.prerequisites.has(needed)
  }
}

// These name just the prerequisites of the route's courses that are neither finished nor in it.
pub spec fn are_waivers_of(candidate: Candidate, route: [CourseId], waivers: [Waiver]) -> Bool {
  (every id: CourseId {
    (any waiver in waivers { waiver.course == id })
      == (is_prerequisite_in(candidate.catalog, route, id)
        and not route.has(id)
        and not is_finished(candidate.catalog, candidate.profile, id))
  }) and every waiver in waivers { is_first_met(candidate, waiver) }
}

spec fn is_first_met(candidate: Candidate, waiver: Waiver) -> Bool {
  candidate.catalog.courses.row(waiver.course) is some(course)
    and course.waived_by.first_where(condition => is_met(candidate, condition)) == waiver.by
}

// The waivers that a route relies on, in order of id.
pub fn waivers_in(candidate: Candidate, route: [CourseId]) -> List<Waiver> {
  claim are_waivers_of(candidate, route, result)

  catalog = candidate.catalog
  prerequisites = Set.of(route.flat_map(id => catalog.course(id).prerequisites))
  left_out = prerequisites.difference(Set.of(route)).keys().sorted()
  left_out.filter(id => not has_finished(catalog, candidate.profile, id)).map(id => {
    by = catalog.course(id).waived_by
        .first_where(condition => meets_condition(candidate, condition))
      else panic("a route only leaves out a prerequisite that's finished or waived")
    Waiver { course: id, by }
  })
}

pub data Blocker { course: CourseId, unmet: List<Condition> }

// Of this course and all that would have to be taken first, those whose own `requires` the veteran
// fails, in order of id.
pub fn Admissions.blockers(self, wanted: CourseId) -> List<Blocker> {
  claim every blocker in result {
    @candidate.catalog.courses.row(blocker.course) is some(course)
      and blocker.unmet == course.requires.filter(condition => not is_met(@candidate, condition))
      and not is_admitted(@candidate, blocker.course)
  }

  catalog = @candidate.catalog
  with_prerequisites(catalog, @skipped, [wanted]).sorted().filter_map(id => {
    unmet = catalog.course(id).requires.filter(it => not meets_condition(@candidate, it))
    if unmet.is_empty() { none } else { Blocker { course: id, unmet } }
  })
}

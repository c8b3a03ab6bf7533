// Which courses are open to a veteran today, and which prerequisites they may skip.
import ./catalog { Catalog }
import ./entries { Condition, CourseId }
import ./fit { Candidate }
import ./licensing { is_held }
import ./schooling { finished_courses, has_finished, is_finished }
import ./sequence { can_be_followed, is_self_contained, with_prerequisites }

// No course has any part in this, whether it's finished or planned.
pub spec fn is_met(candidate: Candidate, condition: Condition) -> Bool {
  match condition {
    :license(id) => is_held(candidate.catalog, candidate.profile.licenses, id, candidate.today)
    :work(work) => candidate.has_experience_for(work)
  }
}

pub fn meets_condition(candidate: Candidate, condition: Condition) -> Bool {
  claim result == is_met(candidate, condition)

  match condition {
    :license(id) => candidate.holds(id)
    :work(work) => candidate.meets(work) == :experience
  }
}

// The veteran meets all of the course's own `requires`.
pub spec fn is_admitted(candidate: Candidate, id: CourseId) -> Bool {
  candidate.catalog.courses.row(id) is some(course)
    and every condition in course.requires { is_met(candidate, condition) }
}

pub spec fn is_waived(candidate: Candidate, id: CourseId) -> Bool {
  candidate.catalog.courses.row(id) is some(course)
    and any condition in course.waived_by { is_met(candidate, condition) }
}

// The course isn't needed as a prerequisite.
pub spec fn may_skip(candidate: Candidate, id: CourseId) -> Bool {
  is_finished(candidate.catalog, candidate.profile, id) or is_waived(candidate, id)
}

// The first condition in the course's `waived_by` that the veteran meets.
fn waiving_condition(candidate: Candidate, id: CourseId) -> Condition? {
  claim (result is not none) == is_waived(candidate, id)
  claim if result is some(by) { is_first_met(candidate, id, by) }

  candidate.catalog.course(id).waived_by.first_where(it => meets_condition(candidate, it))
}

spec fn is_first_met(candidate: Candidate, id: CourseId, by: Condition) -> Bool {
  candidate.catalog.courses.row(id) is some(course) and any at, condition in course.waived_by {
    condition == by
      and is_met(candidate, by)
      and every earlier in course.waived_by[..at] { not is_met(candidate, earlier) }
  }
}

fn skipped_courses(candidate: Candidate) -> Set<CourseId> {
  claim every id: CourseId { result.has(id) == may_skip(candidate, id) }

  listed = candidate.catalog.courses.all().keys()
  waived = listed.filter(id => waiving_condition(candidate, id) is not none)
  Set.of(finished_courses(candidate.catalog, candidate.profile) + waived)
}

// Since there's no cycle of prerequisites, only one set of courses is `open` by this rule.
spec fn can_take(
  candidate: Candidate,
  skipped: Set<CourseId>,
  open: [CourseId],
  id: CourseId,
) -> Bool {
  is_admitted(candidate, id)
    and candidate.catalog.courses.row(id) is some(course)
    and every needed in course.prerequisites { skipped.has(needed) or open.has(needed) }
}

pub type Admissions {
  pub readonly candidate: read Candidate,
  pub readonly skipped: Set<CourseId>,  // finished or waived
  pub readonly open: List<CourseId>,    // Each comes after all that it builds on.
}
  claim every id: CourseId { @skipped.has(id) == may_skip(@candidate, id) }
  claim every id: CourseId { @open.has(id) == can_take(@candidate, @skipped, @open, id) }

pub fn Admissions.new(candidate: Candidate) -> Admissions {
  claim identical(result.candidate, candidate)

  (catalog, skipped) = (candidate.catalog, skipped_courses(candidate))
  var open = List<CourseId>(), is_open = Set<CourseId>()
  ids = with_prerequisites(catalog, Set(), catalog.courses.all().keys())
  for at, id in ids {
    invariant every other: CourseId { is_open.has(other) == open.has(other) }
    invariant every other in open {
      ids[..at].has(other) and can_take(candidate, skipped, open, other)
    }

    invariant every other in ids[..at] {
      catalog.courses.row(other) is some(done)
        and every needed in done.prerequisites { ids[..at].has(needed) }
    }

    invariant every other in ids[..at] {
      open.has(other) or not can_take(candidate, skipped, open, other)
    }

    course = catalog.course(id)
    if course.requires.all(condition => meets_condition(candidate, condition))
        and course.prerequisites.all(needed => skipped.has(needed) or is_open.has(needed)) {
      open.push(id)
      is_open.add(id)
    }
  }

  Admissions { candidate, skipped, open }
}

// The veteran can take these courses in this order.
pub spec fn Admissions.allows(self, route: [CourseId]) -> Bool {
  can_be_followed(@candidate.catalog, @skipped, route) and every id in route { @open.has(id) }
}

// Returns the wanted courses, and all that has to be taken first.
pub fn Admissions.route_through(self, wanted: [CourseId]) -> List<CourseId> {
  proved require every id in wanted { @open.has(id) }
  claim @allows(result)
  claim every id in wanted { result.has(id) }

  // An open course only needs other open ones, so the route can't lead to a closed one.
  prove is_self_contained(@candidate.catalog, @skipped, @open)
  with_prerequisites(@candidate.catalog, @skipped, wanted)
}

pub data Waiver { course: CourseId, by: Condition }

spec fn is_prerequisite_in(catalog: Catalog, route: [CourseId], needed: CourseId) -> Bool {
  any id in route {
    catalog.courses.row(id) is some(course) and course.prerequisites.has(needed)
  }
}

// These name just the prerequisites of the route's courses that are neither finished nor in it.
pub spec fn are_waivers_of(candidate: Candidate, route: [CourseId], waivers: [Waiver]) -> Bool {
  (every id: CourseId {
    (any waiver in waivers { waiver.course == id })
      == (is_prerequisite_in(candidate.catalog, route, id)
        and not route.has(id)
        and not is_finished(candidate.catalog, candidate.profile, id))
  }) and every waiver in waivers { is_first_met(candidate, waiver.course, waiver.by) }
}

fn prerequisites_in(catalog: Catalog, route: [CourseId]) -> Set<CourseId> {
  claim every id: CourseId { result.has(id) == is_prerequisite_in(catalog, route, id) }

  var needed = Set<CourseId>()
  for next in route { needed.extend(catalog.course(next).prerequisites) }
  needed
}

// The waivers that a route relies on, in order of id.
pub fn waivers_in(candidate: Candidate, route: [CourseId]) -> List<Waiver> {
  claim are_waivers_of(candidate, route, result)

  (catalog, profile) = (candidate.catalog, candidate.profile)
  left_out = prerequisites_in(catalog, route).difference(Set.of(route)).keys()
  prove every id: CourseId {
    left_out.has(id) == (is_prerequisite_in(catalog, route, id) and not route.has(id))
  }

  var waived = left_out.filter(id => not has_finished(catalog, profile, id))
  spec unsorted = waived
  waived.sort()
  prove every id: CourseId { waived.has(id) == unsorted.has(id) }

  waived.map(id => {
    by = waiving_condition(candidate, id)
      else panic("a route only leaves out a prerequisite that's finished or waived")
    Waiver { course: id, by }
  })
}

pub data Blocker { course: CourseId, unmet: List<Condition> }

spec fn lists_unmet(candidate: Candidate, blocker: Blocker) -> Bool {
  candidate.catalog.courses.row(blocker.course) is some(course) and every condition: Condition {
    blocker.unmet.has(condition)
      == (course.requires.has(condition) and not is_met(candidate, condition))
  }
}

fn blocker_at(candidate: Candidate, id: CourseId) -> Blocker? {
  claim (result is none) == is_admitted(candidate, id)
  claim if result is some(blocker) { blocker.course == id and lists_unmet(candidate, blocker) }

  unmet = candidate.catalog.course(id).requires.filter(it => not meets_condition(candidate, it))
  if unmet.is_empty() { none } else { Blocker { course: id, unmet } }
}

// Of this course and all that would have to be taken first, those whose own `requires` the veteran
// fails, in order of id.
pub fn Admissions.blockers(self, wanted: CourseId) -> List<Blocker> {
  claim every blocker in result {
    not is_admitted(@candidate, blocker.course) and lists_unmet(@candidate, blocker)
  }

  to_take = with_prerequisites(@candidate.catalog, @skipped, [wanted])
  to_take.sorted().filter_map(id => blocker_at(@candidate, id))
}

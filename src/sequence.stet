// The order in which to take courses.
import ./catalog { Catalog }
import ./entries { CourseId }

// No course comes twice, and each one's prerequisites come earlier, unless they may be skipped
// and aren't in the route.
pub spec fn can_be_followed(catalog: Catalog, skipped: Set<CourseId>, route: [CourseId]) -> Bool {
  every at in 0..route.size {
    catalog.courses.row(route[at]) is some(course)
      and not route[..at].has(route[at])
      and every needed in course.prerequisites {
        route[..at].has(needed) or (skipped.has(needed) and not route.has(needed))
      }
  }
}

// The group has all that has to be taken before any of its courses.
pub spec fn is_self_contained(catalog: Catalog, skipped: Set<CourseId>, group: [CourseId]) -> Bool {
  every id in group {
    catalog.courses.row(id) is some(course)
      and every needed in course.prerequisites { skipped.has(needed) or group.has(needed) }
  }
}

// Every such group that has the wanted courses has these too.
spec fn are_needed(
  catalog: Catalog,
  skipped: Set<CourseId>,
  wanted: [CourseId],
  courses: [CourseId],
) -> Bool {
  every group: List<CourseId> {
    if is_self_contained(catalog, skipped, group) and (every id in wanted { group.has(id) }) {
      every id in courses { group.has(id) }
    }
  }
}

// Returns the wanted courses, and all that has to be taken first, in an order that can be followed.
pub fn with_prerequisites(
  catalog: Catalog,
  skipped: Set<CourseId>,
  wanted: [CourseId],
) -> List<CourseId> {
  claim can_be_followed(catalog, skipped, result)
  claim every id in wanted { result.has(id) }
  claim are_needed(catalog, skipped, wanted, result)

  // A finished or waived course that's wanted anyway comes before the courses that build on it.
  passed = skipped.difference(Set.of(wanted))
  var route = List<CourseId>(), placed = Set<CourseId>(), waiting = wanted.reversed()
  while waiting.last() is some(next) {
    invariant every id in waiting { not passed.has(id) }
    invariant every at in 0..route.size {
      catalog.courses.row(route[at]) is some(course)
        and every needed in course.prerequisites { passed.has(needed) or route[..at].has(needed) }
    }

    invariant every id: CourseId { placed.has(id) == route.has(id) }
    invariant every id in wanted { placed.has(id) or waiting.has(id) }
    invariant are_needed(catalog, skipped, wanted, waiting)
    invariant are_needed(catalog, skipped, wanted, route)

    // This ends because the catalog refuses a cycle of prerequisites.
    prerequisites = catalog.course(next).prerequisites
    if prerequisites.first_where(id => not passed.has(id) and not placed.has(id)) is some(first) {
      waiting.push(first)
    } else {
      if placed.add(next) { route.push(next) }
      _ = waiting.pop()
    }
  }

  route
}

pub spec fn hours_of(catalog: Catalog, route: [CourseId]) -> Int {
  route.sum(id => catalog.courses.row(id)?.hours else 0)
}

pub fn route_hours(catalog: Catalog, route: [CourseId]) -> Int {
  claim result == hours_of(catalog, route)

  var hours = 0
  for at, id in route {
    invariant hours == hours_of(catalog, route[..at])

    hours += catalog.courses.read(id, course => course.hours)
      else panic("a route's courses are listed")
  }

  hours
}

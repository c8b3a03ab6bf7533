// The order in which to take courses.
import ./catalog { Catalog }
import ./entries { CourseId }

// Each course's prerequisites are already passed, or come earlier in the route.
pub spec fn can_be_followed(catalog: Catalog, passed: Set<CourseId>, route: [CourseId]) -> Bool {
  every at in 0..route.size {
    catalog.courses.row(route[at]) is some(course)
      and every needed in course.prerequisites { passed.has(needed) or route[..at].has(needed) }
  }
}

// Returns the wanted courses, and all that has to be taken first, in an order that can be followed.
pub fn with_prerequisites(
  catalog: Catalog,
  passed: Set<CourseId>,
  wanted: [CourseId],
) -> List<CourseId> {
  claim can_be_followed(catalog, passed, result)
  claim every id in wanted { result.has(id) }
  claim every at in 0..result.size { not result[..at].has(result[at]) }

  var route = List<CourseId>(), placed = Set<CourseId>(), waiting = wanted.reversed()
  while waiting.last() is some(next) {
    invariant every id: CourseId { placed.has(id) == route.has(id) }
    invariant every id in wanted { placed.has(id) or waiting.has(id) }

    // This ends because the catalog refuses a cycle of prerequisites.
    prerequisites = catalog.course(next).prerequisites
    if prerequisites.first_where(id => not passed.has(id) and not placed.has(id)) is some(first) {
      waiting.push(first)
    } else {
      if placed.add(next) { route.push(next) }
      _ = waiting.pop()
    }
  }

  route
}

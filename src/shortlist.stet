// The occupations that suit a veteran best, and the courses that help with several of their gaps.
import ./entries { CourseId, Occupation, OccupationId }
import ./fit { Candidate, Gaps }
import ./sequence { hours_of, route_hours }
import ./training { Gap, Planner, Route }

const shortlist_size = 10
const suggestion_count = 10

// Planning a route is a search, so it's only done for this many of the closest occupations.
const planned_count = 50

pub data Prospect { id: OccupationId, occupation: Occupation, gaps: Gaps }

fn Prospect.met_count(self) -> Int {
  @occupation.skills.size + @occupation.licenses.size - @gaps.count()
}

// Gaps that no course closes rank first, or an occupation that no training leads to would look as
// if it took no hours.
pub fn shortlist(candidate: Candidate, planner: Planner) -> List<(Prospect, Route)> {
  claim every listed in result {
    planner.admissions.allows(listed.1.courses)
      and listed.1.hours == hours_of(planner.catalog, listed.1.courses)
      and planner.is_complete(listed.0.gaps, listed.1)
      and listed.0.gaps == candidate.gaps(listed.0.occupation)
  }

  var planned =
    closest(candidate, planner).map(prospect => (prospect, planner.route(prospect.gaps)))
  planned.sort_by(((_, route)) => (route.no_course_for.size, route.hours))
  planned.truncate(shortlist_size)
  planned
}

fn closest(candidate: Candidate, planner: Planner) -> List<Prospect> {
  claim every prospect in result { prospect.gaps == candidate.gaps(prospect.occupation) }

  var ranked = List<((Int, Int, Int), Prospect)>()
  for row in candidate.catalog.occupations.all() {
    invariant every entry in ranked { entry.1.gaps == candidate.gaps(entry.1.occupation) }

    occupation = row.value()
    if not occupation.skills.any(required => candidate.has_background_in(required.skill)) {
      continue
    }

    prospect = Prospect { id: row.key(), occupation, gaps: candidate.gaps(occupation) }
    without_course = planner.options(prospect.gaps).count(((_, courses)) => courses.is_empty())
    ranked.push(((without_course, prospect.gaps.count(), -prospect.met_count()), prospect))
  }

  ranked.sort_by(((rank, _)) => rank)
  ranked.first_items(planned_count).map(((_, prospect)) => prospect)
}

pub data Benefit { gaps: Set<Gap> = Set(), occupations: Set<OccupationId> = Set() }

// `route` is the course's prerequisites and then the course, and `hours` is for all of those.
pub data Suggestion { course: CourseId, benefit: Benefit, route: List<CourseId>, hours: Int }

// The open courses that close two or more different gaps of these occupations.
pub fn suggested_courses(planner: Planner, prospects: [Prospect]) -> List<Suggestion> {
  claim every suggestion in result {
    planner.admissions.allows(suggestion.route)
      and suggestion.hours == hours_of(planner.catalog, suggestion.route)
      and suggestion.route.has(suggestion.course)
      and suggestion.benefit.gaps.size >= 2
  }

  var benefits = Map<Size, Benefit>()
  for prospect in prospects {
    for (gap, courses) in planner.options(prospect.gaps) {
      for number in courses.iter() {
        edit benefit = benefits.get_or_insert(number, Benefit {})
        benefit.gaps.add(gap)
        benefit.occupations.add(prospect.id)
      }
    }
  }

  var ranked = benefits.filter_map((number, benefit) => {
    if benefit.gaps.size >= 2 { (number, benefit, planner.hours_to_finish(number)) } else { none }
  })

  ranked.sort_by(((_, benefit, hours)) => (-benefit.gaps.size, -benefit.occupations.size, hours))
  ranked.first_items(suggestion_count).map(((number, benefit, _)) => {
    route = planner.route_to_course(number)
    Suggestion {
      course: planner.admissions.open[number],
      benefit,
      route,
      hours: route_hours(planner.catalog, route),
    }
  })
}

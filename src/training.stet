// Training routes that close a veteran's gaps.
import bitset { BitSet }
import graph
import json { Json }
import ./catalog { Catalog }
import ./cover { Offer, shortest_cover, total_hours }
import ./entries { CourseId, LicenseId, SkillId }
import ./fit { Gaps }
import ./sequence { can_be_followed, hours_of, route_hours, with_prerequisites }

const search_budget = 10_000

pub type Gap = skill(SkillId) | license(LicenseId)
pub Gap is Json

// The catalog's courses as one veteran could take them. Each is numbered by its place in `ids`.
pub type Planner {
  pub readonly catalog: read Catalog,
  pub readonly finished: Set<CourseId>,
  pub readonly ids: List<CourseId>,
  finished_numbers: BitSet,
  offers: List<Offer>,
  closers: Map<Gap, BitSet>,
}

pub fn Planner.new(catalog: Catalog, finished_courses: [CourseId]) -> Planner {
  claim every id: CourseId { result.finished.has(id) == finished_courses.has(id) }

  (ids, finished) = (prerequisites_first(catalog), Set.of(finished_courses))
  var numbers = Map<CourseId, Size>(), offers = List<Offer>(), closers = Map<Gap, BitSet>()
  for number, id in ids {
    course = catalog.course(id)
    var bundle = BitSet.of([number])
    for needed in course.prerequisites {
      if not finished.has(needed) { bundle.add_all(offers[numbers[needed]].bundle) }
    }

    numbers[id] = number
    offers.push(Offer { hours: course.hours, bundle })
    for skill in course.teaches { closers.get_or_insert(:skill(skill), BitSet()).add(number) }
    for license in course.prepares_for {
      closers.get_or_insert(:license(license), BitSet()).add(number)
    }
  }

  finished_numbers = BitSet.of(finished_courses.filter_map(id => numbers.get(id)))
  Planner { catalog, finished, ids, finished_numbers, offers, closers }
}

fn prerequisites_first(catalog: Catalog) -> List<CourseId> {
  ids = catalog.courses.all().keys()
  edges = ids.flat_map(id => catalog.course(id).prerequisites.map(needed => (id, needed)))
  :sorted(order) = graph.dependency_order(ids, edges) else panic("the catalog refuses a cycle")
  order
}

// Each gap that calls for a course, with the courses that would close it, if there are any. A
// license calls for none once the veteran has finished one that prepares for it.
pub fn Planner.options(self, gaps: Gaps) -> List<(Gap, BitSet)> {
  var options = List<(Gap, BitSet)>()
  for required in gaps.skills {
    gap = Gap.skill(required.skill)
    options.push((gap, if required.accepts_training { @closers_of(gap) } else { BitSet() }))
  }

  for license in gaps.licenses {
    courses = @closers_of(:license(license))
    if not courses.has_any(@finished_numbers) { options.push((:license(license), courses)) }
  }

  options
}

fn Planner.closers_of(self, gap: Gap) -> BitSet { @closers.get(gap) else BitSet() }

pub data Route {
  courses: List<CourseId>,  // in the order to take them
  hours: Int,
  is_shortest: Bool,
  no_course_for: List<Gap>,
}

pub fn Planner.route(self, gaps: Gaps) -> Route {
  claim can_be_followed(@catalog, @finished, result.courses)
  claim result.hours == hours_of(@catalog, result.courses)

  var closable = List<BitSet>(), no_course_for = List<Gap>()
  for (gap, courses) in @options(gaps) {
    if courses.is_empty() { no_course_for.push(gap) } else { closable.push(courses) }
  }

  cover = shortest_cover(@offers, closable, search_budget)
  courses = @in_order(cover.courses)
  Route {
    courses,
    hours: route_hours(@catalog, courses),
    is_shortest: cover.is_shortest,
    no_course_for,
  }
}

pub fn Planner.route_to_course(self, number: Size) -> List<CourseId> {
  claim can_be_followed(@catalog, @finished, result)

  @in_order(@offers[number].bundle)
}

pub fn Planner.hours_to_finish(self, number: Size) -> Int {
  total_hours(@offers, @offers[number].bundle)
}

fn Planner.in_order(self, numbers: BitSet) -> List<CourseId> {
  claim can_be_followed(@catalog, @finished, result)

  with_prerequisites(@catalog, @finished, numbers.list().map(number => @ids[number]))
}

// Training routes that close a veteran's gaps.
import bitset { BitSet }
import json { Json }
import ./admission { Admissions, is_admitted }
import ./catalog { Catalog }
import ./cover { Offer, is_closed, shortest_cover, total_hours }
import ./entries { Course, CourseId, LicenseId, SkillId }
import ./fit { Candidate, Gaps }
import ./preparation { is_lapsed_and_untrained, is_prepared_for, licenses_prepared_for }
import ./sequence { hours_of, route_hours }

const search_budget = 10_000

pub type Gap = skill(SkillId) | license(LicenseId)
pub Gap is Json

pub spec fn closes(catalog: Catalog, id: CourseId, gap: Gap) -> Bool {
  catalog.courses.row(id) is some(course) and is_for(course, gap)
}

spec fn is_for(course: Course, gap: Gap) -> Bool {
  match gap {
    :skill(skill) => course.teaches.has(skill)
    :license(license) => course.prepares_for.has(license)
  }
}

// The numbers of the courses that close each gap.
type Closers = Map<Gap, BitSet>

spec fn lists(closers: Closers, gap: Gap, number: Int) -> Bool {
  closers.get(gap) is some(numbers) and numbers.has(number)
}

spec fn are_closers(catalog: Catalog, ids: [CourseId], closers: Closers) -> Bool {
  every gap: Gap {
    every number: Int {
      lists(closers, gap, number) == (ids.get(number) is some(id) and closes(catalog, id, gap))
    }
  }
}

// The courses that are open to one veteran. Each is numbered by its place in `admissions.open`.
pub type Planner {
  pub readonly catalog: read Catalog,
  pub readonly admissions: Admissions,
  prepared_for: Set<LicenseId>,
  offers: List<Offer>,
  closers: Closers,
}
  claim identical(@catalog, @admissions.candidate.catalog)
  claim every license: LicenseId {
    @prepared_for.has(license) == is_prepared_for(@admissions.candidate, license)
  }
  claim every number, offer in @offers { offer.bundle.has(number) }
  claim are_closers(@catalog, @admissions.open, @closers)

pub fn Planner.new(candidate: Candidate) -> Planner {
  claim identical(result.admissions.candidate, candidate)

  (catalog, admissions) = (candidate.catalog, Admissions(candidate))
  var numbers = Map<CourseId, Size>(), offers = List<Offer>(), closers: Closers = Map()
  for number, id in admissions.open {
    invariant are_closers(catalog, admissions.open[..number], closers)

    course = catalog.course(id)
    var bundle = BitSet.of([number])
    for needed in course.prerequisites {
      if not admissions.skipped.has(needed) { bundle.add_all(offers[numbers[needed]].bundle) }
    }

    numbers[id] = number
    offers.push(Offer { hours: course.hours, bundle })
    add_closer(edit closers, course, number)
  }

  Planner { catalog, admissions, prepared_for: licenses_prepared_for(candidate), offers, closers }
}

fn add_closer(edit closers: Closers, course: Course, number: Size) {
  claim every gap: Gap {
    every other: Int {
      lists(closers, gap, other)
        == (lists(old closers, gap, other) or (other == number and is_for(course, gap)))
    }
  }

  gaps = course.teaches.map(skill => Gap.skill(skill))
    + course.prepares_for.map(license => Gap.license(license))
  prove every gap: Gap { gaps.has(gap) == is_for(course, gap) }
  for at, next in gaps {
    invariant every gap: Gap {
      every other: Int {
        lists(closers, gap, other)
          == (lists(old closers, gap, other) or (other == number and gaps[..at].has(gap)))
      }
    }

    closers.get_or_insert(next, BitSet()).add(number)
  }
}

spec fn Planner.has_course_for(self, gap: Gap) -> Bool {
  any id in @admissions.open { closes(@catalog, id, gap) }
}

// This is one of the gaps, and a course may close it.
spec fn Planner.calls_for_course(self, gaps: Gaps, gap: Gap) -> Bool {
  match gap {
    :skill(skill) => any required in gaps.skills {
      required.skill == skill and required.accepts_training
    }
    :license(license) =>
      gaps.licenses.has(license) and not is_prepared_for(@admissions.candidate, license)
  }
}

spec fn needs_experience(gaps: Gaps, gap: Gap) -> Bool {
  gap is :skill(skill)
    and any required in gaps.skills { required.skill == skill and not required.accepts_training }
}

spec fn Planner.are_closers_of(self, gap: Gap, numbers: BitSet) -> Bool {
  every number: Int { numbers.has(number) == lists(@closers, gap, number) }
}

spec fn has_none(numbers: BitSet) -> Bool {
  every number: Int { not numbers.has(number) }
}

// Each gap that calls for a course, with the open courses that would close it, if there are any.
// A license calls for none once the veteran has finished one for it, unless it has lapsed since.
pub fn Planner.options(self, gaps: Gaps) -> List<(Gap, BitSet)> {
  claim every option in result {
    (@calls_for_course(gaps, option.0) and @are_closers_of(option.0, option.1))
      or (needs_experience(gaps, option.0) and has_none(option.1))
  }

  claim every gap: Gap {
    if @calls_for_course(gaps, gap) {
      any option in result { option.0 == gap and @are_closers_of(gap, option.1) }
    }
  }

  claim every gap: Gap {
    if needs_experience(gaps, gap) {
      any option in result { option.0 == gap and has_none(option.1) }
    }
  }

  var options = List<(Gap, BitSet)>()
  for required in gaps.skills {
    gap = Gap.skill(required.skill)
    options.push((gap, if required.accepts_training { @closers_of(gap) } else { BitSet() }))
  }

  for license in gaps.licenses {
    if not @prepared_for.has(license) {
      options.push((:license(license), @closers_of(:license(license))))
    }
  }

  options
}

fn Planner.closers_of(self, gap: Gap) -> BitSet {
  claim @are_closers_of(gap, result)

  @closers.get(gap) else BitSet()
}

pub data Route {
  courses: List<CourseId>,  // in the order to take them
  hours: Int,
  is_shortest: Bool,
  no_course_for: List<Gap>,
}

// The route closes each gap that some open course would, and names just the others.
pub spec fn Planner.is_complete(self, gaps: Gaps, route: Route) -> Bool {
  (every gap: Gap {
    if @calls_for_course(gaps, gap) and @has_course_for(gap) {
      any id in route.courses { closes(@catalog, id, gap) }
    }
  })
    and every gap: Gap {
      route.no_course_for.has(gap)
        == (needs_experience(gaps, gap)
          or (@calls_for_course(gaps, gap) and not @has_course_for(gap)))
    }
}

pub fn Planner.route(self, gaps: Gaps) -> Route {
  claim @admissions.allows(result.courses)
  claim result.hours == hours_of(@catalog, result.courses)
  claim @is_complete(gaps, result)
  claim every id in result.courses { is_admitted(@admissions.candidate, id) }

  // A lapsed license never looks as if it took no training, on the strength of an older course.
  claim every license in gaps.licenses {
    if is_lapsed_and_untrained(@admissions.candidate, license) {
      result.no_course_for.has(:license(license))
        or any id in result.courses { closes(@catalog, id, :license(license)) }
    }
  }

  options = @options(gaps)
  closable = options.filter(((_, courses)) => not courses.is_empty()).map(((_, courses)) => courses)
  no_course_for = options.filter(((_, courses)) => courses.is_empty()).map(((gap, _)) => gap)
  prove every option in options { option.1.is_empty() == has_none(option.1) }
  prove every option in options {
    if @are_closers_of(option.0, option.1) { has_none(option.1) != @has_course_for(option.0) }
  }

  cover = shortest_cover(@offers, closable, search_budget)
  courses = @in_order(cover.courses)
  prove every option in options { has_none(option.1) or is_closed(option.1, cover.courses) }
  prove every option in options {
    has_none(option.1) or any id in courses { closes(@catalog, id, option.0) }
  }

  prove every gap: Gap {
    no_course_for.has(gap) == any option in options { option.0 == gap and has_none(option.1) }
  }

  Route {
    courses,
    hours: route_hours(@catalog, courses),
    is_shortest: cover.is_shortest,
    no_course_for,
  }
}

pub fn Planner.route_to_course(self, number: Size) -> List<CourseId> {
  claim @admissions.allows(result)
  claim @admissions.open.get(number) is some(id) and result.has(id)

  @in_order(@offers[number].bundle)
}

pub fn Planner.hours_to_finish(self, number: Size) -> Int {
  total_hours(@offers, @offers[number].bundle)
}

fn Planner.in_order(self, numbers: BitSet) -> List<CourseId> {
  claim @admissions.allows(result)
  claim every number: Int {
    if numbers.has(number) { @admissions.open.get(number) is some(id) and result.has(id) }
  }

  @admissions.route_through(numbers.list().map(number => @admissions.open[number]))
}

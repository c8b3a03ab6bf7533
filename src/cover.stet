// Chooses the courses that close some gaps in the fewest hours. Here a course is just a number.
//
// That's a weighted set cover, which has no fast exact method. So this is a branch-and-bound search
// that tries the best value first, and settles for the best that it has once its budget is spent.
import bitset { BitSet }
import ./entries { Hours }

// `bundle` has the course itself, and the bundles of all that has to be taken before it. Those have
// lower numbers.
pub data Offer { hours: Hours, bundle: BitSet }

pub spec fn is_closed(gap: BitSet, courses: BitSet) -> Bool {
  any course: Int { gap.has(course) and courses.has(course) }
}

pub fn total_hours(offers: [Offer], courses: BitSet) -> Int {
  var hours = 0
  for course in courses.iter() { hours += offers[course].hours }
  hours
}

pub data Cover {
  courses: BitSet,
  hours: Int,
  is_shortest: Bool,  // false if the search was cut short, so that a shorter one may exist
}

// Each gap is the set of courses that would close it. `budget` is how many courses may be weighed.
pub fn shortest_cover(offers: [Offer], gaps: [BitSet], budget: Int) -> Cover {
  require gaps.all(gap => not gap.is_empty())
  claim every gap in gaps { is_closed(gap, result.courses) }

  var search = Search { offers, gaps, budget }
  narrowest_first = List.filled_by(gaps.size, gap => gap).sorted_by(gap => gaps[gap].count())
  search.explore(BitSet(), 0, narrowest_first, BitSet())
  (found, _) = search.best else panic("the search's first descent always closes every gap")
  courses = without_needless(offers, gaps, found)
  Cover { courses, hours: total_hours(offers, courses), is_shortest: not search.was_cut_short }
}

// A search that's cut short may have chosen a course, and later another that closes the same gaps.
// This goes backward, so that a dropped course's prerequisites can be dropped too.
fn without_needless(offers: [Offer], gaps: [BitSet], found: BitSet) -> BitSet {
  proved require every gap in gaps { is_closed(gap, found) }
  claim every gap in gaps { is_closed(gap, result) }

  var courses = copy found, needed = BitSet()
  for course in found.list().reversed() {
    if needed.has(course) { continue }
    var others = copy courses
    others.remove(course)
    if gaps.all(gap => gap.has_any(others)) {
      courses = others
    } else {
      needed.add_all(offers[course].bundle)
    }
  }

  courses
}

type Search {
  offers: [Offer],
  gaps: [BitSet],
  budget: Int,
  best: (BitSet, Int)? = none,
  was_cut_short: Bool = false,
}
  claim if @best is some((courses, _)) {
    every gap in @gaps { is_closed(gap, courses) }
  }

spec fn leaves_only(gaps: [BitSet], chosen: BitSet, open: [Int]) -> Bool {
  every gap in 0..gaps.size { open.has(gap) or is_closed(gaps[gap], chosen) }
}

data Choice { course: Size, added_hours: Int, still_open: List<Int> }

// Tries to close the `open` gaps by adding to `chosen`. Every cover that has a `tried` course has
// been looked at already.
fn Search.explore(edit self, chosen: BitSet, hours: Int, open: [Int], take tried: BitSet) {
  proved require leaves_only(@gaps, chosen, open)
  claim identical(@gaps, old @gaps) and identical(@offers, old @offers)

  if open.is_empty() {
    @best = (chosen, hours)
    return
  }

  if @budget <= 0 and @best is not none {
    @was_cut_short = true
    return
  }

  choices = @choices(chosen, open)
  @budget -= choices.size
  for choice in choices {
    total = hours + choice.added_hours
    if @best is some((_, fewest)) and total >= fewest { continue }
    var courses = copy @offers[choice.course].bundle
    if courses.has_any(tried) { continue }
    courses.add_all(chosen)

    // allow(may-not-terminate): each level closes one of an occupation's few gaps.
    @explore(courses, total, choice.still_open, copy tried)
    tried.add(choice.course)
  }
}

// The ways to close the first open gap, starting with the fewest hours for each gap closed.
fn Search.choices(self, chosen: BitSet, open: [Int]) -> List<Choice> {
  claim every choice in result {
    choice.course < @offers.size and every gap in open {
      choice.still_open.has(gap)
        or (0 <= gap < @gaps.size and is_closed(@gaps[gap], @offers[choice.course].bundle))
    }
  }

  var choices = @gaps[open[0]].list().map(course => {
    var added = copy @offers[course].bundle
    added.remove_all(chosen)
    added_hours = total_hours(@offers, added)
    Choice { course, added_hours, still_open: open.filter(gap => not @gaps[gap].has_any(added)) }
  })

  choices.sort_by(choice => F64(choice.added_hours) / F64(open.size - choice.still_open.size))
  choices
}

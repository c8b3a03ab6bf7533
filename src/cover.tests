import random

fn alone(hours: [Hours]) -> List<Offer> {
  List.filled_by(hours.size, course => Offer { hours: hours[course], bundle: BitSet.of([course]) })
}

test "no gaps need no courses" {
  cover = shortest_cover([], [], 0)
  expect cover.courses.is_empty() and cover.hours == 0 and cover.is_shortest
}

test "a short course loses if its prerequisites are long" {
  var offers = alone([100, 1, 50])
  offers[1].bundle.add(0)
  expect shortest_cover(offers, [BitSet.of([1, 2])], 100).courses.list() == [2]
}

test "the best value isn't always shortest, and a search that's cut short says so" {
  offers = alone([4, 9, 10, 1, 1])
  gaps = [BitSet.of([0, 2]), BitSet.of([1, 2]), BitSet.of([3, 4])]
  (hasty, full) = (shortest_cover(offers, gaps, 0), shortest_cover(offers, gaps, 100))
  expect hasty.hours == 14 and not hasty.is_shortest
  expect full.hours == 11 and full.is_shortest
}

test "it agrees with trying every set of courses" (seed: u64) {
  var rng = random.new(seed), offers = List<Offer>(), prerequisites = List<List<Int>>()
  count = 1 + rng.below(8)
  for course in 0..count {
    prerequisites.push(List.filled_by(course, it => it).filter(_ => rng.below(4) == 0))
    var bundle = BitSet.of([course])
    for earlier in prerequisites[course] { bundle.add_all(offers[earlier].bundle) }
    offers.push(Offer { hours: 1 + rng.below(20), bundle })
  }

  gaps =
    List.filled_by(rng.below(7), _ => List<Size>.filled_by(1 + rng.below(4), _ => rng.below(count)))

  // Each set that closes every gap and has its own prerequisites, with its hours.
  var valid = List<(List<Size>, Int)>()
  for bits in 0..(1 << count) {
    taken = List<Size>.filled_by(count, it => it).filter(course => ((bits >> course) & 1) == 1)
    if gaps.all(gap => gap.any(it => taken.has(it)))
        and taken.all(course => prerequisites[course].all(it => taken.has(it))) {
      valid.push((taken, taken.sum(course => offers[course].hours)))
    }
  }

  for budget in [0, 5, 100_000] {
    cover = shortest_cover(offers, gaps.map(gap => BitSet.of(gap)), budget)
    expect valid.has((cover.courses.list(), cover.hours))
    expect cover.is_shortest or budget < 100_000
    expect not cover.is_shortest or valid.all(((_, hours)) => cover.hours <= hours)
  }
}

test "no course of a cover could be left out, even if the search is cut short" (seed: u64) {
  var rng = random.new(seed), offers = List<Offer>()
  for course in 0..16 {
    var bundle = BitSet.of([course])
    if course > 0 and rng.below(4) == 0 { bundle.add_all(offers[rng.below(course)].bundle) }
    offers.push(Offer { hours: 1 + rng.below(100), bundle })
  }

  gaps = List.filled_by(12, _ => BitSet.of(List<Size>.filled_by(3, _ => rng.below(16))))
  for budget in [0, 20, 100_000] {
    cover = shortest_cover(offers, gaps, budget)
    expect cover.hours == total_hours(offers, cover.courses)
    for course in cover.courses.iter() {
      var others = copy cover.courses
      others.remove(course)
      expect gaps.any(gap => not gap.has_any(others))
        or others.list().any(other => offers[other].bundle.has(course))
    }
  }
}

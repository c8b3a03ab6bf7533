import ./fixtures { month, stint_of }
import ./months { numbered_month }

test "overlapping, nested and repeated stints count each month once" {
  year = stint_of("2020-01", "2020-12")
  expect tally([], :assisted) == Tally { months: 0, last: none }
  expect tally([year, year], :assisted).months == 12
  expect tally([stint_of("2020-03", "2020-04"), year], :assisted).months == 12
  expect tally([stint_of("2020-12", "2021-01"), year], :assisted).months == 13
  expect tally([stint_of("2025-06", "2025-06"), year], :assisted)
    == Tally { months: 13, last: month_number(month("2025-06")) }
}

test "the first and last possible months are counted" {
  expect tally([stint_of("1900-01", "9999-12")], :assisted).months == 8_100 * 12
}

type Offset = Int where 0 <= it < 80

test "a tally agrees with a set of month names" (
  drawn: List<(Offset, Offset, Independence)>,
  least: Independence,
) {
  stints = drawn.map(((start, length, independence)) => {
    Stint { from: numbered_month(start), to: numbered_month(start + length), independence }
  })

  ladder = ["assisted", "supervised", "independent", "led"]
  enough = ladder[ladder.find(least.name) else panic("it's on the ladder")..]
  var names = Set<Text>()
  for stint in stints {
    if enough.has(stint.independence.name) {
      names.extend(stint.from.through(stint.to).map(it => "{it}"))
    }
  }

  counted = tally(stints, least)
  expect counted.months == names.size
  expect counted.last.map(last => "{numbered_month(last)}") == names.keys().sorted().last()
}

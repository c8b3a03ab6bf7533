// How much experience some stints add up to.
import bitset { BitSet }
import ./entries { Independence }
import ./months { month_number, month_count }
import ./profile { Stint }

// Whether the month with this number is in a stint that was at least this independent.
pub spec fn is_worked(stints: [Stint], least: Independence, number: Int) -> Bool {
  any stint in stints {
    stint.independence.is_at_least(least)
      and month_number(stint.from) <= number <= month_number(stint.to)
  }
}

// Goes through the calendar, so that it can't count a month twice.
pub spec fn calendar_count(stints: [Stint], least: Independence) -> Int {
  range_list(0, month_count).count(number => is_worked(stints, least, number))
}

pub fn months_worked(stints: [Stint], least: Independence) -> BitSet {
  claim every number: Int { result.has(number) == is_worked(stints, least, number) }

  var numbers = BitSet()
  for stint in stints {
    if stint.independence.is_at_least(least) {
      _ = numbers.add_range(month_number(stint.from), month_number(stint.to) + 1)
    }
  }

  numbers
}

// `last` is the number of the latest month, if there are any.
pub data Tally { months: Size, last: Size? }

pub fn tally(stints: [Stint], least: Independence) -> Tally {
  claim result.months == calendar_count(stints, least)
  claim if result.last is some(last) { is_worked(stints, least, last) }
  claim every number: Int {
    if is_worked(stints, least, number) { result.last is some(last) and number <= last }
  }

  numbers = months_worked(stints, least).list()
  proof size_of_ascending(numbers, month_count)
  Tally { months: numbers.size, last: numbers.last() }
}

// An ascending list has no repeats, so its size is how many different numbers it has.
proof fn size_of_ascending(numbers: [Size], limit: Size) {
  require every i in 0..numbers.size {
    numbers[i] < limit and every j in 0..i { numbers[j] < numbers[i] }
  }

  claim numbers.size == range_list(0, limit).count(number => numbers.has(number))
  decreases limit

  if limit == 0 { return }
  rest = if numbers.last() == limit - 1 { numbers[..numbers.size - 1] } else { numbers }
  size_of_ascending(rest, limit - 1)
  count_same(range_list(0, limit - 1), number => numbers.has(number), number => rest.has(number))
}

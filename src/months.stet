// Experience is counted in calendar months.
import time

pub type Month = time.YearMonth where it.year >= 1900, "can't be before 1900"

// How many months this one is after January 1900.
pub fn month_number(month: Month) -> Size { (month.year - 1900) * 12 + month.month - 1 }

pub const month_count = (10_000 - 1900) * 12

pub fn numbered_month(number: Size) -> Month {
  require number < month_count
  claim month_number(result) == number

  time.YearMonth { year: 1900 + number / 12, month: number % 12 + 1 }
}

pub proof fn numbers_follow_the_calendar(a: Month, b: Month) {
  claim (month_number(a) == month_number(b)) == (a == b)
  claim month_number(b) - month_number(a) == a.months_until(b)
}

pub fn month_of(day: time.Date) -> Month {
  Month.of(day.year_month()) else panic("the clock isn't set before 1900")
}

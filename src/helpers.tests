import time { Date }

// Day 0 is 2027-01-01.
pub fn day(number: Int) -> Date {
  Date { year: 2027, month: 1, day: 1 }.plus_days(number) else panic("a test's day is in range")
}

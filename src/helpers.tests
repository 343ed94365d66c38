import time { Date }
import ./closed_days { ClosedDay, ClosedDays }
import ./policy { Policy, Stage }

// Day 0 is Friday 2027-01-01.
pub fn day(number: Int) -> Date {
  Date { year: 2027, month: 1, day: 1 }.plus_days(number) else panic("a test's day is in range")
}

pub fn four_stages() -> Policy {
  Policy {
    ladder: [
      Stage { name: "Reminder", action: :letter, wait_days: 10 },
      Stage { name: "Call", action: :call, wait_days: 7 },
      Stage { name: "Final", action: :letter, wait_days: 5 },
      Stage { name: "Hold", action: :hold, wait_days: 30 },
    ],
  }
}

pub fn closed_on(days: [ClosedDay]) -> ClosedDays { ClosedDays { days: Set.of(days) } }

// The days on which nobody is here to take a payment.
import time { Date }

pub type Weekday = monday | tuesday | wednesday | thursday | friday | saturday | sunday

pub type ClosedDay = weekly(Weekday) | once(Date)

pub ClosedDay is Shown {
  fn text(self) -> Text {
    match self {
      :weekly(weekday) => weekday.name
      :once(date) => "{date}"
    }
  }
}

pub ClosedDay is FromText {
  fn read(text: Str) -> ClosedDay? {
    if Weekday.from_name(text.lower_ascii()) is some(weekday) { return :weekly(weekday) }
    :once(try Date.parse(text))
  }
}

pub data ClosedDays { days: Set<ClosedDay> = Set() }

// It's written as a list, since a Set's reader would refuse a repeat.
pub ClosedDays is StandIn {
  rejection = "can't close all seven weekdays"

  fn stand_in(self) -> List<ClosedDay> { @days.keys() }

  fn from_stand_in(take listed: List<ClosedDay>) -> ClosedDays? {
    days = Set.of(listed)
    if Weekday.all.all(weekday => days.has(:weekly(weekday))) { return none }
    ClosedDays { days }
  }
}

// Whether the policy lists this date, or its weekday.
pub spec fn ClosedDays.is_closed(self, date: Date) -> Bool {
  any listed in @days {
    match listed {
      :weekly(weekday) => Int(weekday) + 1 == date.weekday()
      :once(each) => each == date
    }
  }
}

// Whether this is the first open day from the day with that number on.
pub spec fn ClosedDays.is_first_open(self, from: Int, date: Date) -> Bool {
  from <= date.day_number() and not @is_closed(date) and every earlier: Date {
    if from <= earlier.day_number() < date.day_number() { @is_closed(earlier) }
  }
}

fn ClosedDays.has(self, date: Date) -> Bool {
  claim result == @is_closed(date)

  @days.has(:once(date)) or @days.has(:weekly(Weekday.all[date.weekday() - 1]))
}

// The first open day that's no earlier than this one. It's none if that's after the year 9999.
pub fn ClosedDays.first_open(self, from: Date) -> Date? {
  claim if result is some(open) { @is_first_open(from.day_number(), open) }
  claim if result is none {
    every later: Date { later.day_number() < from.day_number() or @is_closed(later) }
  }

  var date = from
  while @has(date) {
    invariant from.day_number() <= date.day_number() and every earlier: Date {
      if from.day_number() <= earlier.day_number() < date.day_number() { @is_closed(earlier) }
    }

    date = try date.plus_days(1)
  }

  date
}

// The days on which nobody is here to take a payment.
import time { Date }

pub type Weekday = monday | tuesday | wednesday | thursday | friday | saturday | sunday

pub type ClosedDay = weekly(Weekday) | once(Date)

pub ClosedDay is Shown {
  fn text(self) -> Text {
    match self {
      :weekly(weekday) => weekday.name
      :once(date) => "{date}"
    }
  }
}

pub ClosedDay is FromText {
  fn read(text: Str) -> ClosedDay? {
    if Weekday.from_name(text.lower_ascii()) is some(weekday) { return :weekly(weekday) }
    :once(try Date.parse(text))
  }
}

pub data ClosedDays { days: Set<ClosedDay> = Set() }

// It's written as a list, since a Set's reader would refuse a repeat.
pub ClosedDays is StandIn {
  rejection = "can't close all seven weekdays"

  fn stand_in(self) -> List<ClosedDay> { @days.keys() }

  fn from_stand_in(take listed: List<ClosedDay>) -> ClosedDays? {
    days = Set.of(listed)
    if Weekday.all.all(weekday => days.has(:weekly(weekday))) { return none }
    ClosedDays { days }
  }
}

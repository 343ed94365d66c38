// The bookkeeper's ladder of reminders, and what pauses it.
import json { Json }
import time { Date }
import unicode
import ./closed_days { ClosedDays }
import ./wording { Wording }

// No two dates are further apart than this.
pub type Days = Int where 0 <= it <= 3_652_424

// With no wait, a customer could get the whole ladder in one day.
pub type Wait = Days where it >= 1, "must be at least 1"

pub type Name = Text where not it.is_blank(), "can't be blank"

pub type Action = letter | call | hold

pub data Stage {
  name: Name,
  action: Action,
  wait_days: Wait,           // How long the customer has after this stage's notice is sent.
  text: List<Text>? = none,  // A letter's wording.
}

pub data BadText { stage: Text, reason: Text }

pub BadText is Shown {
  fn text(self) -> Text { "the text of {@stage} {@reason}" }
}

pub fn Stage.wording(self) -> Wording? {
  lines = try @text
  if @action is not :letter {
    fail BadText { stage: @name, reason: "isn't allowed, since it's a {@action.name}" }
  }

  wording.parse(lines) catch e { fail BadText { stage: @name, reason: "{e}" } }
}

pub fn Stage.gives_pay_by(self) -> Bool {
  @text is some(lines) and wording.has_field(lines, :pay_by)
}

pub type Stages = List<Stage>
  where not it.is_empty(), "needs at least one stage",
    has_distinct_names(it), "has two stages with the same name"

// How much an open dispute keeps from being chased: the disputed amount, all of its invoice, or all
// of the customer's invoices.
pub type DisputeScope = amount | invoice | customer

pub data Policy {
  ladder: Stages,
  grace_days: Days = 0,  // How long an invoice may be overdue before it's chased.
  dispute_pauses: DisputeScope = :amount,
  promise_grace_days: Days = 0,    // How long a promised payment may take to arrive after its date.
  max_promise_days: Days? = none,  // The longest that one promise may pause the ladder.
  closed_days: ClosedDays = ClosedDays {},
}

pub Policy is Json

pub data BadClosedDay { entry: Text }  // As it's written in JSON.

pub BadClosedDay is Shown {
  fn text(self) -> Text {
    "\"closed_days\": {@entry} is neither a weekday nor a real date"
  }
}

// An unknown setting is refused, since a misspelled one would quietly take its default.
pub fn parse(text: Str) -> Policy {
  policy = json.decode_strict<Policy>(text) catch e {
    // The reader only gives an entry's position.
    at = e.path.strip_prefix("closed_days[")?.strip_suffix("]")?.to_int() else fail e
    fail BadClosedDay { entry: json.parse(text).at("closed_days").item(at).json() }
  }

  // A mistake in a letter shouldn't wait to be found until the day that the letter is due.
  for stage in policy.ladder { _ = stage.wording() }
  policy
}

// Names are typed by hand, so case and the spaces around them don't count.
pub fn Policy.find_stage(self, name: Str) -> Size? {
  claim if result is some(stage) {
    stage < @ladder.size and unicode.name_key(@ladder[stage].name) == unicode.name_key(name)
  }

  claim if result is none {
    every stage in @ladder { unicode.name_key(stage.name) != unicode.name_key(name) }
  }

  key = unicode.name_key(name)
  @ladder.find_where(stage => unicode.name_key(stage.name) == key)
}

// The last day of a letter's wait, or the first open day after it if we're closed then. It's none
// if the stage's wording gives no such date, or if it's after the year 9999.
pub fn Policy.pay_by(self, stage: Size, sent: Date) -> Date? {
  spec last_day = sent.day_number() + @ladder[stage].wait_days - 1

  // It's never a closed day or one within the wait, and only closed days are passed over.
  claim if result is some(date) {
    @ladder[stage].gives_pay_by() and @closed_days.is_first_open(last_day, date)
  }

  claim if result is none and @ladder[stage].gives_pay_by() {
    every date: Date { date.day_number() < last_day or @closed_days.is_closed(date) }
  }

  claim if @closed_days.days.is_empty() and result is some(date) { date.day_number() == last_day }

  if not @ladder[stage].gives_pay_by() { return none }
  @closed_days.first_open(try sent.plus_days(@ladder[stage].wait_days - 1))
}

fn has_distinct_names(stages: [Stage]) -> Bool {
  Set.of(stages.map(stage => unicode.name_key(stage.name))).size == stages.size
}

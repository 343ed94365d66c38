// Compares `review` with a slow model of README.md and NOTES.md. The model lives through each day,
// hands out money a cent at a time, and calls none of the library's code.
import ./events { Entry, Event }
import ./followup
import ./helpers { day }
import ./money { Amount }
import ./policy { DisputeScope, Policy, Stage }

type Few = Int where 0 <= it <= 3
type Cents = Int where 1 <= it <= 9

type Step =
  | idle(days: Few)
  | follow_the_list(days: Cents)
  | bill(cents: Cents, due_in: Few)
  | pay(cents: Cents, invoice: Few?)
  | bounce(payment: Few)
  | dispute(invoice: Few, cents: Cents?)
  | resolve(invoice: Few)
  | promise(days_ahead: Few)
  | send(stage: Few)
  | release

data Settings { grace: Few, promise_grace: Few, promise_limit: Few?, scope: DisputeScope }

const waits = [2, 1, 3, 2]
const hold_stage = 2

data Bill { cents: Int, due: Int, disputed: Int = 0, notice: Int? = none }
data Sent { stage: Int, listed: List<Int>, days_waited: Int = 0, is_before_hold: Bool = false }
data Check { cents: Int, invoice: Int?, has_bounced: Bool = false }
data Owed { payable: Int, disputed: Int }

data Model {
  settings: Settings,
  today: Int = 0,
  bills: List<Bill> = [],
  checks: List<Check> = [],
  notices: List<Sent> = [],  // Only those that were sent in turn.
  paused_through: Int = -1,
  is_on_hold: Bool = false,
  history: List<Entry> = [],
}

fn Sent.has_any(self, bills: [Int]) -> Bool { @listed.any(at => bills.has(at)) }

fn Model.by_due(self) -> List<Int> {
  List.filled_by(@bills.size, at => at).sorted_by(at => @bills[at].due)
}

fn Model.owed(self) -> List<Owed> {
  var owed = @bills.map(bill => {
    disputed = min(bill.disputed, bill.cents)
    Owed { payable: bill.cents - disputed, disputed }
  })

  var spare = 0
  for check in @checks.filter(each => not each.has_bounced) {
    for _ in 0..check.cents {
      if check.invoice is some(at) and owed[at].payable > 0 {
        owed[at].payable -= 1
      } else if check.invoice is some(at) and owed[at].disputed > 0 {
        owed[at].disputed -= 1
      } else {
        spare += 1
      }
    }
  }

  for _ in 0..spare {
    if @by_due().first_where(at => owed[at].payable > 0) is some(at) { owed[at].payable -= 1 }
  }

  owed
}

fn Model.chased(self) -> List<Int> {
  owed = @owed()
  @by_due().filter(at => {
    owed[at].payable > 0
      and @today > @bills[at].due + @settings.grace
      and (@settings.scope is :amount or owed[at].disputed == 0)
  })
}

fn Model.notices_of(self, bills: [Int]) -> List<Sent> {
  bills.filter_map(at => @bills[at].notice).map(at => @notices[at])
}

fn Model.furthest(self, bills: [Int]) -> Int? { @notices_of(bills).map(sent => sent.stage).max() }

fn Model.days_left(self) -> Int {
  @notices_of(@chased()).map(sent => waits[sent.stage] - sent.days_waited).max() else 0
}

fn Model.is_all_paused(self) -> Bool {
  @settings.scope is :customer and @owed().any(owed => owed.disputed > 0)
}

// The stage whose notice is due today, or 4 when the ladder has run out.
fn Model.due_stage(self) -> Int? {
  if @chased().is_empty() or @is_all_paused() or @today <= @paused_through { return none }
  if @days_left() > 0 { return none }
  @furthest(@chased()).map(stage => stage + 1) else 0
}

fn Model.end_day(edit self) {
  owed = @owed()
  chased = @chased()
  is_paused = @today <= @paused_through or @is_all_paused()
  for edit sent in @notices {
    is_disputed = not sent.has_any(chased) and sent.listed.any(at => owed[at].disputed > 0)
    if not (is_paused or is_disputed) { sent.days_waited += 1 }
  }

  @today += 1
}

fn Model.write(edit self, take event: Event) {
  @history.push(Entry { date: day(@today), customer: "Acme", event })
}

fn Model.send(edit self, stage: Int) {
  chased = @chased()
  if @due_stage() == stage {
    if stage == hold_stage and not @is_on_hold {
      for edit sent in @notices { sent.is_before_hold = true }
    }

    for at in chased { @bills[at].notice = @notices.size }
    @notices.push(Sent { stage, listed: chased })
  } else {
    for edit sent in @notices { sent.days_waited = 0 }
  }

  if stage == hold_stage { @is_on_hold = true }
  @write(:sent("stage {stage}"))
}

fn Model.take_step(edit self, step: Step) {
  match step {
    :idle(days) => for _ in 0..days { @end_day() }
    :follow_the_list(days) => for _ in 0..days {
      @end_day()
      @expect_agreement()
      if @due_stage() is some(stage) and stage < waits.size { @send(stage) }
    }
    :bill(cents, due_in) => {
      @write(:invoice("{@bills.size}", Amount.units(cents), day(@today + due_in)))
      @bills.push(Bill { cents, due: @today + due_in })
    }
    :pay(cents, choice) => {
      invoice = choice.map(at => at % @bills.size)
      @write(:payment(Amount.units(cents), invoice.map(at => "{at}"), "{@checks.size}"))
      @checks.push(Check { cents, invoice })
    }
    :bounce(at) => if at < @checks.size and not @checks[at].has_bounced {
      @checks[at].has_bounced = true
      @write(:bounce("{at}"))
    }
    :dispute(choice, cents) => {
      at = choice % @bills.size
      @bills[at].disputed += cents else @bills[at].cents
      @write(:dispute("{at}", cents.map(each => Amount.units(each))))
    }
    :resolve(choice) => {
      at = choice % @bills.size
      if @bills[at].disputed > 0 { @write(:resolved("{at}")) }
      @bills[at].disputed = 0
    }
    :promise(days_ahead) => {
      @paused_through = @today + days_ahead + @settings.promise_grace
      if @settings.promise_limit is some(limit) {
        @paused_through = min(@paused_through, @today + limit - 1)
      }

      @write(:promise(1, day(@today + days_ahead)))
    }
    :send(stage) => @send(stage)
    :release => {
      @is_on_hold = false
      chased = @chased()
      for edit sent in @notices {
        if sent.stage >= hold_stage and not sent.is_before_hold and not sent.has_any(chased) {
          sent.stage = hold_stage - 1
          sent.days_waited = waits[hold_stage - 1]
        }
      }

      @write(:released)
    }
  }
}

fn Settings.policy(self) -> Policy {
  Policy {
    ladder: List.filled_by(waits.size, at => Stage {
      name: "stage {at}",
      action: if at == hold_stage { :hold } else { :letter },
      wait_days: waits[at],
    }),
    grace_days: @grace,
    dispute_pauses: @scope,
    promise_grace_days: @promise_grace,
    max_promise_days: @promise_limit,
  }
}

fn Model.expect_agreement(self) {
  [standing] =
    followup.review(@settings.policy(), @history, day(@today)) else panic("there's one customer")
  owed = @owed()
  expect standing.statement.balances.map(
    each => (each.invoice, each.payable.units, each.disputed.units)
  )
    == @by_due()
      .filter(at => owed[at].payable + owed[at].disputed > 0)
      .map(at => ("{at}", owed[at].payable, owed[at].disputed))
  open = @by_due().filter(at => owed[at].payable + owed[at].disputed > 0)
  expect standing.last_notice?.stage == (@furthest(@chased()) else @furthest(open))
  expect standing.is_on_hold == @is_on_hold
  expect standing.should_lift_hold == (@is_on_hold and @chased().is_empty())

  match standing.next {
    :send(notice) => {
      expect @due_stage() == notice.stage
      expect notice.demand.balances.map(each => each.invoice) == @chased().map(at => "{at}")
      expect notice.demand.total.units == @chased().sum(at => owed[at].payable)
    }
    :ladder_finished(_) => expect @due_stage() == waits.size
    :wait(days) => expect @due_stage() is none and days == @days_left()
    :paused_by_promise(days) => expect days > 0 and @today + days - 1 == @paused_through
    :paused_by_dispute => expect @is_all_paused()
    :nothing_to_demand => expect @chased().is_empty()
  }
}

// The head start puts some runs high on the ladder before their first step.
test "review agrees with the model" (settings: Settings, head_start: Cents, steps: [Step; 20]) {
  var model = Model { settings }
  model.take_step(:bill(5, 0))
  model.take_step(:follow_the_list(head_start))
  for step in steps {
    model.take_step(step)
    model.expect_agreement()
  }
}

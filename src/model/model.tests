// A slow model of README.md and NOTES.md. It lives through each day, hands out money a cent at a
// time, and calls none of the library's code until the two are compared, at the end of this file.
// The tests are in this folder's other files. One that needs a narrower mix of steps than
// `ModelStep` has a type of its own, just above it.
import ../account { BrokenPromise, SentNotice }
import ../closed_days { ClosedDay, Weekday }
import ../events { Entry, Event }
import ../followup { Standing }
import ../helpers { closed_on, day }
import ../money { Amount, Total }
import ../policy { DisputeScope, Policy, Stage }

pub type UpToThree = Int where 0 <= it <= 3
pub type Pick = Int where 0 <= it <= 11
pub type Cents = Int where 1 <= it <= 9

// A check's number that's used again on the same day is the same check, and on a later day another.
pub type Means = new_check | last_check | earlier_check(Pick) | credit_note

pub data Settings {
  grace: UpToThree,
  promise_grace: UpToThree,
  promise_limit: UpToThree?,
  scope: DisputeScope,
  is_hold: [Bool; 4],  // For each stage.
  omits_pay_by: [Bool; 4] = [false; 4],
  closed_weekdays: [Weekday?; 4] = [none; 4],
  closed_dates: [Pick?; 4] = [none; 4],
}

const waits = [2, 1, 3, 2]

pub data Bill {
  cents: Int,
  due: Int,
  disputed: Int = 0,
  notice: Int? = none,
  is_held: Bool = false,
  release: Int? = none,  // The entry that has made its hold due again, until its next notice.
}

pub data Paid { day: Int, invoice: Int?, check: Int?, has_bounced: Bool = false }
pub data Cent { payment: Int, stays_on: Int? = none }
pub data Promised { cents: Int, by: Int, payments: List<Int> = [] }  // Those that came in time.
pub data Owed { payable: Int, disputed: Int }
pub data StoppedDay { bills: List<Bill>, cents: List<Cent> }

pub data Sent {
  stage: Int,  // This is -1 if the first stage is a hold, and is due again.
  day: Int,
  listed: List<Int>,
  pay_by: Int?,
  hold: Int?,  // The entry that placed the latest hold that it is or follows.
  days_waited: Int = 0,
  stopped_days: List<StoppedDay> = [],
  excused: List<Int> = [],  // The bills that a release has freed from its pay-by date.
}

pub data Model {
  settings: Settings,
  today: Int = 0,
  bills: List<Bill> = [],
  payments: List<Paid> = [],
  checks: Int = 0,           // How many numbers have been used.
  cents: List<Cent> = [],    // The oldest is first.
  notices: List<Sent> = [],  // Only those that were sent in turn.
  paused_through: Int = -1,
  promise: Promised? = none,
  out_of_turn: SentNotice? = none,
  is_on_hold: Bool = false,
  history: List<Entry> = [],
}

fn Sent.has_any(self, bills: [Int]) -> Bool { @listed.any(at => bills.has(at)) }

fn Model.by_due(self) -> List<Int> {
  List.filled_by(@bills.size, at => at).sorted_by(at => @bills[at].due)
}

// What each invoice is owed after the money that names it, and the cents that are still to place.
fn Model.after_named(self) -> (List<Owed>, List<Int>) {
  var owed = @bills.map(bill => {
    disputed = min(bill.disputed, bill.cents)
    Owed { payable: bill.cents - disputed, disputed }
  })

  var spare = List<Int>()
  for number, cent in @cents {
    if cent.stays_on is not none { continue }
    named = @payments[cent.payment].invoice
    if named is some(at) and owed[at].payable > 0 {
      owed[at].payable -= 1
    } else if named is some(at) and owed[at].disputed > 0 {
      owed[at].disputed -= 1
    } else {
      spare.push(number)
    }
  }

  (owed, spare)
}

// What each invoice is owed in the end, and the invoice that each spare cent pays.
fn Model.placed(self) -> (List<Owed>, List<(Int, Int)>) {
  (after_named, spare) = @after_named()
  var owed = after_named, places = List<(Int, Int)>()
  for cent in @cents {
    if cent.stays_on is some(at) { owed[at].payable -= 1 }
  }

  by_due = @by_due()
  for number in spare {
    at = by_due.first_where(each => owed[each].payable > 0) else break
    owed[at].payable -= 1
    places.push((number, at))
  }

  (owed, places)
}

fn Model.owed(self) -> List<Owed> { @placed().0 }

// Frees the latest cents that an invoice no longer needs, and then has each cent that pays a listed
// invoice stay on it.
fn Model.settle(edit self) {
  loop {
    owed = @owed()
    number =
      @cents.find_last_where(cent => cent.stays_on is some(at) and owed[at].payable < 0) else break
    @cents[number].stays_on = none
  }

  for (number, at) in @placed().1 {
    if @bills[at].notice is not none { @cents[number].stays_on = at }
  }
}

fn Model.overdue(self) -> List<Int> {
  owed = @owed()
  @by_due().filter(at => owed[at].payable > 0 and @today > @bills[at].due + @settings.grace)
}

fn Model.demandable(self) -> List<Int> {
  owed = @owed()
  @overdue().filter(at => @settings.scope is :amount or owed[at].disputed == 0)
}

fn Model.notices_of(self, bills: [Int]) -> List<Sent> {
  bills.filter_map(at => @bills[at].notice).map(at => @notices[at]).filter(sent => sent.stage >= 0)
}

fn Model.furthest(self, bills: [Int]) -> Int? { @notices_of(bills).map(sent => sent.stage).max() }

// The entry that placed the latest hold that an invoice that can be demanded stands at or past.
fn Model.latest_hold(self) -> Int? {
  @notices_of(@demandable().filter(at => @bills[at].release is none))
    .filter_map(sent => sent.hold)
    .max()
}

fn Model.due_again(self) -> List<Int> {
  latest = @latest_hold() else -1
  @demandable().filter(at => @bills[at].release is some(release) and release > latest)
}

// Whether a hold that's due again comes before what would be next otherwise.
fn Model.goes_back(self) -> Bool {
  next = (@furthest(@demandable()) else -1) + 1
  not @due_again().is_empty() and not (next < waits.size and @settings.is_hold[next])
}

fn Model.stands_at(self) -> Int? {
  @furthest(if @goes_back() { @due_again() } else { @demandable() })
}

fn Model.days_left(self) -> Int {
  goes_back = @goes_back()
  waiting =
    @notices_of(@demandable()).filter(sent => not (goes_back and @settings.is_hold[sent.stage]))
  waiting.map(sent => waits[sent.stage] - sent.days_waited).max() else 0
}

fn Model.shown_stage(self) -> Int? {
  if @due_again().is_empty() { @stands_at() else @furthest(@open()) } else { @stands_at() }
}

fn Model.is_all_paused(self) -> Bool {
  @settings.scope is :customer and @owed().any(owed => owed.disputed > 0)
}

// Day 0 is a Friday.
fn Settings.is_closed(self, number: Int) -> Bool {
  @closed_dates.any(date => date == number)
    or @closed_weekdays.any(weekday => weekday == Weekday.all[(number + 4) % 7])
}

fn Settings.pay_by(self, stage: Int, sent: Int) -> Int? {
  if @is_hold[stage] or @omits_pay_by[stage] { return none }
  var number = sent + waits[stage] - 1
  while @is_closed(number) { number += 1 }
  number
}

fn Model.days_to_pay(self) -> Int {
  demandable = @demandable()
  dates = @notices
    .filter(sent => sent.has_any(demandable.filter(at => not sent.excused.has(at))))
    .filter_map(sent => sent.pay_by)
  dates.map(number => number + 1 - @today).max() else 0
}

// The stage whose notice is due today, or 4 when the ladder has run out.
fn Model.due_stage(self) -> Int? {
  if @days_to_pay() > 0 { none } else { @stage_in_turn() }
}

fn Model.stage_in_turn(self) -> Int? {
  if @demandable().is_empty() or @is_all_paused() or @today <= @paused_through { return none }
  if @days_left() > 0 { return none }
  @stands_at().map(stage => stage + 1) else 0
}

pub fn Model.open(self) -> List<Int> {
  owed = @owed()
  @by_due().filter(at => owed[at].payable + owed[at].disputed > 0)
}

fn Model.broken_promise(self) -> BrokenPromise? {
  promise = try @promise
  received = @cents.count(cent => promise.payments.has(cent.payment))
  if @today <= promise.by + @settings.promise_grace or received >= promise.cents { return none }
  if @open().all(at => @bills[at].due > promise.by) { return none }
  BrokenPromise {
    amount: Amount.units(promise.cents),
    by: day(promise.by),
    received: Total.units(received),
  }
}

fn Model.reported_out_of_turn(self) -> SentNotice? {
  notice = try @out_of_turn
  if @open().any(at => day(@bills[at].due) <= notice.date) { notice } else { none }
}

// Whether the cents that name an invoice or stay on it fall short of what no dispute pauses.
fn Model.is_short(self, at: Int) -> Bool {
  bill = @bills[at]
  on_it = @cents.count(cent => (cent.stays_on else @payments[cent.payment].invoice) == at)
  (bill.disputed == 0 or @settings.scope is :amount) and on_it < bill.cents - bill.disputed
}

pub fn Model.end_day(edit self) {
  owed = @owed()
  demandable = @demandable()
  is_paused = @today <= @paused_through or @is_all_paused()
  books = StoppedDay { bills: @bills, cents: @cents }
  for edit sent in @notices {
    is_disputed = not sent.has_any(demandable) and sent.listed.any(at => owed[at].disputed > 0)
    if not (is_paused or is_disputed) { sent.days_waited += 1 }
    if is_disputed and not is_paused { sent.stopped_days.push(books) }
  }

  @today += 1
}

fn Model.write(edit self, take event: Event) {
  @history.push(Entry { date: day(@today), customer: "Acme", event })
  @settle()
}

fn Model.send(edit self, stage: Int) {
  demandable = @demandable()
  if @stage_in_turn() == stage {
    hold: Int? = if @settings.is_hold[stage] { @history.size } else { @latest_hold() }
    for at in demandable {
      @bills[at].notice = @notices.size
      @bills[at].release = none
    }

    @notices.push(Sent {
      stage,
      day: @today,
      listed: demandable,
      pay_by: @settings.pay_by(stage, @today),
      hold,
    })

    @promise = none
    @out_of_turn = none
  } else {
    @out_of_turn = SentNotice { stage, date: day(@today) }
    for edit sent in @notices {
      sent.days_waited = 0
      sent.stopped_days.clear()
    }
  }

  if @settings.is_hold[stage] { @is_on_hold = true }
  for at in demandable {
    if @is_on_hold { @bills[at].is_held = true }
  }

  @write(:sent("stage {stage}"))
}

// Each of this payment's spare cents stays on the earliest listed invoice that no dispute pauses
// and that still needs one.
fn Model.pay_listed_first(edit self, payment: Int) {
  (owed, spare) = @after_named()
  for number in spare.filter(each => @cents[each].payment == payment) {
    @cents[number].stays_on = @by_due().first_where(at => {
      @bills[at].notice is not none
        and owed[at].disputed == 0
        and owed[at].payable > @cents.count(cent => cent.stays_on == at)
    })
  }
}

fn Model.pay(edit self, cents: Int, invoice: Int?, means: Means) {
  if means is :new_check or @checks == 0 { @checks += 1 }
  check: Int? = match means {
    :new_check | :last_check => @checks - 1
    :earlier_check(choice) => choice % @checks
    :credit_note => none
  }

  if edit @promise is some(promise) and @today <= promise.by + @settings.promise_grace {
    promise.payments.push(@payments.size)
  }

  @cents.grow_by(cents, Cent { payment: @payments.size })
  @payments.push(Paid { day: @today, invoice, check })
  if @settings.scope is :invoice { @pay_listed_first(@payments.size - 1) }
  @write(:payment(Amount.units(cents), invoice.map(at => "{at}"), check.map(each => "{each}")))
}

// The payments that a bounce of this check would take back.
fn Model.paid_by(self, check: Int) -> List<Int> {
  numbered = List.filled_by(@payments.size, at => at).filter(at => @payments[at].check == check)
  last_day = numbered.map(at => @payments[at].day).max()
  numbered.filter(at => @payments[at].day == last_day and not @payments[at].has_bounced)
}

// Frees as many of the cents that name an invoice as it needs, the oldest payment's first. Of one
// payment, it's those that stay nowhere, and then those on the latest due invoice.
fn Model.call_back(edit self, invoice: Int) {
  latest_first = @by_due().reversed()
  own = List
    .filled_by(@cents.size, number => number)
    .filter(number => @payments[@cents[number].payment].invoice == invoice)
    .sorted_by(number => {
      cent = @cents[number]
      (cent.payment, latest_first.find_where(at => cent.stays_on == at) else -1)
    })

  for number in own.first_items(@bills[invoice].cents) { @cents[number].stays_on = none }
}

fn Model.drop_bounced(edit self) {
  @cents.retain(cent => not @payments[cent.payment].has_bounced)
  for at in 0..@bills.size { @call_back(at) }
}

fn Model.bounce(edit self, choice: Int) {
  good = List.filled_by(@checks, at => at).filter(check => not @paid_by(check).is_empty())
  if good.is_empty() { return }
  check = good[choice % good.size]
  returned = @paid_by(check)
  for at in returned { @payments[at].has_bounced = true }
  @drop_bounced()
  for edit sent in @notices {
    // A stopped day is lived again, as if the checks had bounced by then.
    stopped = sent.stopped_days.size
    sent.stopped_days.retain(books => {
      var then = Model {
        settings: @settings,
        payments: @payments,
        bills: books.bills,
        cents: books.cents,
      }

      then.drop_bounced()
      not sent.listed.any(at => then.is_short(at))
    })

    sent.days_waited += stopped - sent.stopped_days.size
  }

  @write(:bounce("{check}"))
}

fn Settings.last_hold(self, stage: Int) -> Int? {
  @is_hold[..stage + 1].find_last_where(is_hold => is_hold)
}

// The bill gets a notice of its own, for the stage before its last hold.
fn Model.return_to_hold(edit self, at: Int) {
  last = @notices[@bills[at].notice else return]
  if @bills[at].release is not none {
    @bills[at].release = @history.size
    return
  }

  hold = @settings.last_hold(last.stage) else return
  @bills[at].release = @history.size
  @bills[at].notice = @notices.size
  @notices.push(Sent { ..last, stage: hold - 1, days_waited: waits.max() else 0, pay_by: none })
  for edit sent in @notices {
    if @settings.last_hold(sent.stage) is not none { sent.excused.push(at) }
  }
}

pub fn Model.release(edit self) {
  demandable = @demandable()
  for at in 0..@bills.size {
    if replace(edit @bills[at].is_held, false) and not demandable.has(at) { @return_to_hold(at) }
  }

  @is_on_hold = false
  @write(:released)
}

pub fn plain_settings(is_hold: [Bool; 4]) -> Settings {
  Settings { grace: 0, promise_grace: 0, promise_limit: none, scope: :amount, is_hold }
}

// Taking a step

pub type Term = Int where -4 <= it <= 3  // An invoice can be billed after it was due.

pub type ModelStep =
  | idle(days: UpToThree)
  | follow_the_list(days: Cents)
  | bill(cents: Cents, due_in: Term)
  | pay(cents: Cents, invoice: UpToThree?, means: Means)
  | bounce(check: Pick)
  | dispute(invoice: UpToThree, cents: Cents?)
  | resolve(invoice: UpToThree)
  | promise(cents: Cents, days_ahead: UpToThree)
  | send(stage: UpToThree)
  | release

pub fn Model.take_step(edit self, step: ModelStep) {
  match step {
    :idle(days) => for _ in 0..days { @end_day() }
    :follow_the_list(days) => for _ in 0..days {
      @end_day()
      @expect_agreement()
      if @due_stage() is some(stage) and stage < waits.size { @send(stage) }
    }
    :bill(cents, due_in) => {
      @bills.push(Bill { cents, due: @today + due_in })
      @write(:invoice("{@bills.size - 1}", Amount.units(cents), day(@today + due_in)))
    }
    :pay(cents, choice, means) => @pay(cents, choice.map(at => at % @bills.size), means)
    :bounce(choice) => @bounce(choice)
    :dispute(choice, cents) => {
      at = choice % @bills.size
      @bills[at].disputed += cents else @bills[at].cents
      @write(:dispute("{at}", cents.map(each => Amount.units(each))))
    }
    :resolve(choice) => {
      at = choice % @bills.size
      if @bills[at].disputed == 0 { return }
      @bills[at].disputed = 0
      @write(:resolved("{at}"))
    }
    :promise(cents, days_ahead) => {
      @promise = Promised { cents, by: @today + days_ahead }
      @paused_through = @today + days_ahead + @settings.promise_grace
      if @settings.promise_limit is some(limit) {
        @paused_through = min(@paused_through, @today + limit - 1)
      }

      @write(:promise(Amount.units(cents), day(@today + days_ahead)))
    }
    :send(stage) => @send(stage)
    :release => @release()
  }
}

// Comparing `review` with the model

pub fn Settings.policy(self) -> Policy {
  Policy {
    ladder: List.filled_by(waits.size, at => Stage {
      name: "stage {at}",
      action: if @is_hold[at] { :hold } else { :letter },
      wait_days: waits[at],
      text: if @is_hold[at] {
        none
      } else {
        [`{invoices}`, if @omits_pay_by[at] { "Please pay." } else { `Pay by {pay_by}.` }]
      },
    }),
    grace_days: @grace,
    dispute_pauses: @scope,
    promise_grace_days: @promise_grace,
    max_promise_days: @promise_limit,
    closed_days: closed_on(
      @closed_weekdays.filter_map(each => each.map(weekday => ClosedDay.weekly(weekday)))
        + @closed_dates.filter_map(each => each.map(number => ClosedDay.once(day(number))))
    ),
  }
}

pub fn Model.expect_agreement(self) {
  [standing] =
    followup.review(@settings.policy(), @history, day(@today)) else panic("there's one customer")
  @expect_standing(standing)
}

pub fn Model.expect_standing(self, standing: Standing) {
  owed = @owed()
  expect standing.statement.balances.map(
    each => (each.invoice, each.payable.units, each.disputed.units)
  ) == @open().map(at => ("{at}", owed[at].payable, owed[at].disputed))
  expect standing.statement.credit.units == @after_named().1.size - @placed().1.size
  expect standing.last_notice?.stage == @shown_stage()
  expect standing.is_on_hold == @is_on_hold
  expect standing.should_lift_hold == (@is_on_hold and @overdue().is_empty())
  expect standing.broken_promise == @broken_promise()
  expect standing.out_of_turn == @reported_out_of_turn()

  match standing.next {
    :send(notice) => {
      expect @due_stage() == notice.stage
      expect notice.demand.balances.map(each => each.invoice) == @demandable().map(at => "{at}")
      expect notice.demand.total.units == @demandable().sum(at => owed[at].payable)

      // A letter can give the date of the notice before it.
      previous = @notices_of(@demandable()).filter(sent => sent.stage == notice.stage - 1)
      if not @settings.is_hold[notice.stage]
          and previous.map(sent => sent.day).max() is some(latest) {
        expect standing.last_notice?.date == day(latest)
      }
    }
    :ladder_finished(demand) => {
      expect @due_stage() == waits.size
      expect demand.total.units == @demandable().sum(at => owed[at].payable)
    }
    :wait(days) => {
      expect @due_stage() is none and days == max(@days_left(), @days_to_pay()) and days > 0
      expect not @is_all_paused() and @today > @paused_through
    }
    :paused_by_promise(days) => {
      expect days > 0 and @today + days - 1 == @paused_through
      expect not @is_all_paused() and not @demandable().is_empty()
    }
    :paused_by_dispute => {
      expect not @overdue().is_empty()
      expect @is_all_paused() or @demandable().is_empty()
    }
    :nothing_to_demand => expect @overdue().is_empty()
  }
}

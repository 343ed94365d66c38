// Draws histories, and looks in what `review` says for harm that must never happen. Unlike the
// model, this doesn't work out the right answer, so it can't share a mistake in the rules.
import time { Date }
import ./closed_days { ClosedDay, Weekday }
import ./demand { Demand }
import ./events { Entry, Event }
import ./followup { Standing }
import ./helpers { closed_on, day, four_stages }
import ./letters
import ./money { Amount, Total }
import ./policy { DisputeScope, Policy }
import ./recording
import ./worklist

type Few = Int where 0 <= it <= 2
type Term = Int where -4 <= it <= 2  // An invoice can be billed after it was due.
type Stage = Int where 0 <= it <= 3
type Cents = Int where 1 <= it <= 9

// An invoice or a check is chosen by counting back from the latest.
type Step =
  | follow_the_list(days: Cents)
  | bill(cents: Cents, due_in: Term)
  | pay(cents: Cents, invoice: Few?)
  | pay_the_oldest
  | bounce(check: Few)
  | dispute(invoice: Few, cents: Cents?)
  | resolve(invoice: Few)
  | promise(days_ahead: Few)
  | send(stage: Stage)
  | release

// The last notice that listed an invoice.
data Listing {
  stage: Int,
  day: Int,
  entry: Int,              // Where it is in the history.
  is_held: Bool = false,   // Whether the invoice was chased during the hold that's in force.
  lifted_by: Int? = none,  // The entry that lifted such a hold after the invoice went away.
}

data Books {
  policy: Policy,
  today: Int = 0,
  invoices: Int = 0,
  checks: Int = 0,
  history: List<Entry> = [],
  listings: Map<Text, Listing> = Map(),
}

// Each step is a day or more, so the ladder's waits are cut to a few days.
fn Books.new(scope: DisputeScope, is_hold: [Bool; 4]) -> Books {
  var policy = Policy { ..four_stages(), dispute_pauses: scope }
  for at, wait in [3, 1, 2, 2] {
    policy.ladder[at].wait_days = wait
    policy.ladder[at].action = if is_hold[at] { :hold } else { :letter }
  }

  var books = Books { policy }
  books.take_step(:bill(5, 0))
  books
}

fn Books.standing(self) -> Standing { followup.review(@policy, @history, day(@today))[0] }

// An entry that's refused, such as a second bounce of one check, is left out.
fn Books.write(edit self, take event: Event) {
  @history.push(Entry { date: day(@today), customer: "Acme", event })
  _ = @standing() catch _ {
    _ = @history.pop()
    return
  }
}

// A notice is in turn if it would be due with no closed days.
fn Books.send(edit self, stage: Int) {
  open_policy = Policy { ..@policy, closed_days: closed_on([]) }
  if followup.review(open_policy, @history, day(@today))[0].next is :send(notice)
      and notice.stage == stage {
    for balance in notice.demand.balances {
      @listings[balance.invoice] = Listing { stage, day: @today, entry: @history.size }
    }
  }

  @write(:sent(@policy.ladder[stage].name))
  if not @standing().is_on_hold { return }
  demandable = @demandable()
  for invoice, edit listing in @listings {
    if demandable.has(invoice) { listing.is_held = true }
  }
}

// The invoices that can be demanded.
fn Books.demandable(self) -> List<Text> {
  Demand.new(@policy, @standing().statement.balances, day(@today)).balances
    .map(balance => balance.invoice)
}

fn Books.demandable_listings(self) -> List<Listing> {
  @demandable().filter_map(invoice => @listings.get(invoice))
}

fn Books.invoice(self, back: Few) -> Text { "{@invoices - back % @invoices}" }

fn Books.pay(edit self, amount: Amount, take invoice: Text?) {
  @checks += 1
  @write(:payment(amount, invoice, "{@checks}"))
}

fn Books.amount_of(self, check: Str) -> Total {
  @history.sum(entry => if entry.event is :payment(amount, _, number) and number == check {
    amount
  } else {
    0
  })
}

fn Books.take_step(edit self, step: Step) {
  match step {
    :follow_the_list(days) => for _ in 0..days {
      if @standing().next is :send(notice) { @send(notice.stage) }
      @today += 1
      @expect_right_turn()
    }
    :bill(cents, due_in) => {
      @invoices += 1
      @write(:invoice("{@invoices}", Amount.units(cents), day(@today + due_in)))
    }
    :pay(cents, back) => @pay(Amount.units(cents), back.map(each => @invoice(each)))
    :pay_the_oldest => if @standing().statement.balances.first() is some(balance) {
      @pay(balance.payable + balance.disputed, balance.invoice)
    }
    :bounce(back) => @write(:bounce("{@checks - back}"))
    :dispute(back, cents) => @write(:dispute(@invoice(back), cents.map(each => Amount.units(each))))
    :resolve(back) => @write(:resolved(@invoice(back)))
    :promise(days_ahead) => @write(:promise(1, day(@today + days_ahead)))
    :send(stage) => @send(stage)
    :release => {
      demandable = @demandable()
      for invoice, edit listing in @listings {
        if listing.is_held and not demandable.has(invoice) { listing.lifted_by = @history.size }
        listing.is_held = false
      }

      @write(:released)
    }
  }
}

// Only a hold that was lifted can be due a second time, and only the last one that the debt had.
fn Books.hold_to_repeat(self, listing: Listing) -> Int? {
  if listing.lifted_by is none { return none }
  @policy.ladder[..listing.stage + 1].find_last_where(stage => stage.action is :hold)
}

fn Books.is_hold(self, stage: Int) -> Bool { @policy.ladder[stage].action is :hold }

fn Books.expect_right_turn(self) {
  :send(notice) = @standing().next else return
  listings = notice.demand.balances.filter_map(balance => @listings.get(balance.invoice))

  // No debt goes back down the ladder, and none is chased before its notice's wait is over. A hold
  // that's repeated takes the other debts with it, and only waits for their letters.
  is_repeat = listings.any(listing => @hold_to_repeat(listing) == notice.stage)
  for listing in listings {
    if @hold_to_repeat(listing) is some(hold) and notice.stage >= hold { continue }
    expect notice.stage > listing.stage or is_repeat
    if is_repeat and (@is_hold(listing.stage) or @hold_to_repeat(listing) is not none) { continue }
    expect @today >= listing.day + @policy.ladder[listing.stage].wait_days
  }

  // A later stage is only for a debt that has had the one before it.
  expect notice.stage == 0 or listings.any(each => each.stage >= notice.stage - 1)
}

test "no debt loses a stage, skips one or has its wait cut short" (
  scope: DisputeScope,
  is_hold: [Bool; 4],
  head_start: Cents,
  steps: [Step; 20],
) {
  var books = Books.new(scope, is_hold)
  books.take_step(:follow_the_list(head_start))
  for step in steps {
    books.take_step(step)
    books.expect_right_turn()
  }
}

type HoldStep = follow_the_list | bill | pay_the_oldest | bounce(Few) | hold | release

test "a lifted hold comes back with its own debt, and with no other" (steps: [HoldStep; 30]) {
  var books = Books.new(:amount, [false, false, false, true])
  for step in steps {
    books.take_step(match step {
      :follow_the_list => :follow_the_list(9)
      :bill => :bill(1, 0)
      :pay_the_oldest => :pay_the_oldest
      :bounce(back) => :bounce(back)
      :hold => :send(3)
      :release => :release
    })

    demandable = books.demandable_listings()
    if demandable.is_empty() { continue }
    is_past_the_hold = books.standing().last_notice?.stage == 3

    // A hold stands unless one that was lifted after it has come back.
    held = demandable.filter(listing => listing.stage == 3)
    expect is_past_the_hold == held.any(listing => {
      listing.lifted_by is none and held.all(other => (other.lifted_by else -1) < listing.entry)
    })
  }
}

// Whether a debt is back whose hold was lifted, with no hold of any kind since.
fn Books.has_escaped_a_hold(self) -> Bool {
  @demandable_listings().any(listing => {
    release = listing.lifted_by else return false
    @hold_to_repeat(listing) is not none and not @history[release..].any(entry => {
      entry.event is :sent(name) and @policy.find_stage(name) is some(stage) and @is_hold(stage)
    })
  })
}

type LiftStep =
  | follow_the_list(Cents)
  | bill
  | pay_and_release(Few)
  | dispute_and_release(Few)
  | bounce(Few)
  | resolve(Few)
  | promise(Few)
  | send(Stage)

test "once a lifted hold's debt is back, nothing but a hold is due, and soon" (
  scope: DisputeScope,
  is_hold: [Bool; 4],
  head_start: Cents,
  steps: [LiftStep; 16],
) {
  var books = Books.new(scope, is_hold)
  for step in [Step.bill(5, 0), :bill(5, 0), :follow_the_list(head_start)] { books.take_step(step) }
  for step in steps {
    books.take_step(match step {
      :follow_the_list(days) => :follow_the_list(days)
      :bill => :bill(5, 0)
      :pay_and_release(invoice) => :pay(5, invoice)
      :dispute_and_release(invoice) => :dispute(invoice, none)
      :bounce(back) => :bounce(back)
      :resolve(invoice) => :resolve(invoice)
      :promise(days_ahead) => :promise(days_ahead)
      :send(stage) => :send(stage)
    })

    if step is :pay_and_release(_) | :dispute_and_release(_) { books.take_step(:release) }
    books.expect_right_turn()
    if not books.has_escaped_a_hold() { continue }

    // A promise and a wait take three days each, at most.
    var later = copy books
    for days in 0..=6 {
      later.today = books.today + days
      match later.standing().next {
        :send(notice) => expect books.is_hold(notice.stage)
        :wait(_) | :paused_by_promise(_) => expect days < 6
        :paused_by_dispute => expect scope is :customer
        :ladder_finished(_) | :nothing_to_demand => panic("the hold was lost")
      }
    }
  }
}

fn Standing.payable(self, invoice: Str) -> Total {
  @statement.balances.sum(balance => if balance.invoice == invoice { balance.payable } else { 0 })
}

test "an invoice that we chased only grows by a bounce or the end of its own dispute" (
  scope: DisputeScope,
  is_hold: [Bool; 4],
  steps: [Step; 20],
) {
  var books = Books.new(scope, is_hold)
  for step in steps {
    before = books.standing()
    listed = books.listings.keys()
    books.take_step(step)
    after = books.standing()
    if step is :bounce(back) {
      // No more comes back than the check was for.
      expect listed.sum(invoice => max(after.payable(invoice) - before.payable(invoice), 0))
        <= books.amount_of("{books.checks - back}")
    } else {
      for invoice in listed {
        is_resolved = step is :resolve(back) and books.invoice(back) == invoice
        expect is_resolved or after.payable(invoice) <= before.payable(invoice)
      }
    }
  }
}

type ReplacingStep = pay(Cents, Few?) | bounce(Few) | dispute(Few, Cents) | resolve(Few)

fn Books.paid_on(self, invoice: Str) -> Total {
  @history.sum(entry => {
    :payment(amount, named, some(check)) = entry.event else return 0
    has_bounced = @history.any(each => each.event == :bounce(check))
    if named == invoice and not has_bounced { amount } else { 0 }
  })
}

test "what good checks have paid on an invoice is never owed again" (steps: [ReplacingStep; 16]) {
  var books = Books { policy: four_stages() }
  for step in [Step.bill(5, -3), :bill(5, -2), :bill(5, -1), :send(0)] { books.take_step(step) }
  for step in steps {
    books.take_step(match step {
      :pay(cents, invoice) => :pay(cents, invoice)
      :bounce(back) => :bounce(back)
      :dispute(invoice, cents) => :dispute(invoice, cents)
      :resolve(invoice) => :resolve(invoice)
    })

    for balance in books.standing().statement.balances {
      expect balance.payable + balance.disputed + books.paid_on(balance.invoice) <= 0.05
    }
  }
}

// Any notice that's due is sent and paid, on a copy of the books.
fn Books.expect_total_to_pay_notice(take self, days_later: Int) {
  :send(notice) = @standing().next else return
  @send(notice.stage)
  @today += days_later
  @pay(notice.demand.total, none)
  after = @standing()
  for balance in notice.demand.balances { expect after.payable(balance.invoice) == 0 }
}

test "paying a notice's total leaves nothing on it to demand" (
  scope: DisputeScope,
  days_later: Few,
  disputed: Few,
  steps: [Step; 20],
) {
  var books = Books.new(scope, [false, false, false, true])
  for step in [Step.bill(9, -2), :bill(9, -1), :dispute(disputed, 1)] { books.take_step(step) }
  for step in steps {
    books.take_step(step)
    books.expect_total_to_pay_notice(days_later)
  }
}

type CheckStep =
  | idle
  | good_check(invoice: Few, cents: Cents)
  | bad_check(invoice: Few?, cents: Cents)
  | bounce(check: Few)
  | dispute(invoice: Few, cents: Few)
  | resolve(invoice: Few)
  | promise(days_ahead: Few)
  | wrong_notice

// Ends the disputes and outlasts any promise, and says how many days are then left to wait.
fn Books.wait_after_pauses(edit self) -> Int {
  for number in 1..=@invoices { @write(:resolved("{number}")) }
  @today += 3
  next = @standing().next
  if next is :wait(days) { return days }
  expect next is :send(_)
  0
}

test "nobody has longer to pay than if they had never written their bad checks" (
  scope: DisputeScope,
  steps: [CheckStep; 16],
) {
  var books = Books { policy: Policy { ..four_stages(), dispute_pauses: scope } }
  for step in [Step.bill(5, -1), :bill(3, -1), :send(0)] { books.take_step(step) }

  // The good checks name their invoices and never pay all of one, so bad ones can't displace them.
  var honest = copy books, bad = List<Text>()
  for step in steps {
    for_both: Step = match step {
      :idle => {
        books.today += 1
        honest.today += 1
        continue
      }
      :bad_check(invoice, cents) => {
        books.take_step(:pay(cents, invoice))
        bad.push("{books.checks}")
        continue
      }
      :bounce(back) => {
        if bad.get(bad.size - 1 - back) is some(check) { books.write(:bounce(check)) }
        continue
      }
      :good_check(invoice, cents) => {
        if books.standing().payable(books.invoice(invoice)).units <= cents { continue }
        :pay(cents, invoice)
      }
      :dispute(invoice, cents) => :dispute(invoice, cents + 1)
      :resolve(invoice) => :resolve(invoice)
      :promise(days_ahead) => :promise(days_ahead)
      :wrong_notice => :send(2)
    }

    books.take_step(for_both)
    honest.take_step(for_both)
  }

  for check in bad { books.write(:bounce(check)) }
  expect books.wait_after_pauses() <= honest.wait_after_pauses()
}

// Prints and records any letter that's due, and notes the pay-by date that it gave each invoice.
fn Books.record_letter(edit self, edit pay_by: Map<Text, Text>) {
  today = day(@today)
  before = @standing()
  list = worklist.text(@policy, [before], today)
  due = letters.due(@policy, [before], today)
  expect due.size == list.count("\nLETTERS\n")
  :send(notice) = before.next else return
  for balance in notice.demand.balances {
    if pay_by.get(balance.invoice) is some(last_day) { expect "{today}" > last_day }
  }

  [letter] = due else return
  [row] = recording.of_letters(@policy, due, [], today) else panic("a letter has one row")
  (last_day, some(invoices)) = letter.text.cut('\n') else panic("a letter has its invoices")
  expect list.contains("Acme: {row.stage}\n{invoices}") and invoices.contains("  Total ")
  for balance in notice.demand.balances { pay_by[balance.invoice] = last_day }

  expect row.date == today and row.customer == "Acme"
  @send(@policy.find_stage(row.stage) else panic("a row names a stage of the ladder"))
  after = @standing()
  expect after.last_notice?.stage == notice.stage and after.out_of_turn is none
  expect after.statement == before.statement and after.is_on_hold == before.is_on_hold
  expect after.next is :wait(_)
}

type Holiday = Int where 0 <= it <= 40

data Closings { weekdays: [Weekday?; 6], holidays: List<Holiday> }

const always_open = Closings { weekdays: [none; 6], holidays: [] }

fn Books.ask_to_pay_by(edit self, closings: Closings) {
  @policy.closed_days = closed_on(
    closings.weekdays.filter_map(each => each.map(weekday => ClosedDay.weekly(weekday)))
      + closings.holidays.map(number => ClosedDay.once(day(number)))
  )
  for edit stage in @policy.ladder {
    if stage.action is :letter { stage.text = [`{pay_by}`, `{invoices}`] }
  }
}

test "a recorded letter is the list's, counts in turn, and is left alone through its pay-by date" (
  scope: DisputeScope,
  is_hold: [Bool; 4],
  closings: Closings?,
  steps: [Step; 20],
) {
  var books = Books.new(scope, is_hold), pay_by = Map<Text, Text>()
  books.ask_to_pay_by(closings else always_open)
  for step in steps {
    if step is :release and books.standing().is_on_hold { pay_by.clear() }
    if step is :follow_the_list(days) {
      for _ in 0..days {
        books.take_step(:follow_the_list(1))
        books.record_letter(edit pay_by)
      }
    } else {
      books.take_step(step)
      books.record_letter(edit pay_by)
    }
  }
}

// The number of the day that today's first letter asks to be paid by.
fn printed_pay_by(closings: Closings, today: Int) -> Int {
  var books = Books.new(:amount, [false; 4])
  books.ask_to_pay_by(closings)
  books.today = today
  first_line = letters.due(books.policy, [books.standing()], day(today))[0].text.lines()[0]
  date = Date.parse(first_line) else panic("a letter begins with its pay-by date")
  date.day_number() - day(0).day_number()
}

test "a letter asks for an open day, no sooner than before, and passes over no open one" (
  closings: Closings,
  days_late: Holiday,
) {
  before = printed_pay_by(always_open, days_late + 1)
  after = printed_pay_by(closings, days_late + 1)
  expect before <= after
  for number in before..=after {
    weekday =
      [Weekday.friday, :saturday, :sunday, :monday, :tuesday, :wednesday, :thursday][number % 7]
    is_closed = closings.holidays.any(each => each == number) or closings.weekdays.has(weekday)
    expect is_closed == (number < after)
  }
}

test "closing days afterward sends nobody back, and at most has them wait longer" (
  scope: DisputeScope,
  is_hold: [Bool; 4],
  closings: Closings,
  steps: [Step; 20],
) {
  var books = Books.new(scope, is_hold)
  for step in steps {
    books.take_step(step)
    before = books.standing()
    var open = copy books, closed = copy books
    open.ask_to_pay_by(always_open)
    expect open.standing() == before
    closed.ask_to_pay_by(closings)
    after = closed.standing()
    expect Standing { ..after, next: before.next } == before
    if after.next == before.next { continue }
    :wait(days) = after.next else panic("closed days can only add a wait")
    expect before.next is :send(_) | :ladder_finished(_)
      or (before.next is :wait(fewer) and fewer < days)
  }
}

type DisputeStep =
  | idle(weeks: Few, days: Few)
  | bill
  | pay(Cents, Few?)
  | bounce(Few)
  | dispute(Few, Cents?)
  | resolve(Few)

// The `dispute` entries that are the first of their invoice since it was last resolved.
fn Books.first_disputes(self) -> List<(Text, Date)> {
  var open = List<(Text, Date)>()
  for entry in @history {
    if entry.event is :resolved(invoice) { open.retain(each => each.0 != invoice) }
    if entry.event is :dispute(invoice, _) and open.all(each => each.0 != invoice) {
      open.push((invoice, entry.date))
    }
  }

  open
}

test "a dispute that's over 30 days old is on the list, or else it pauses nothing" (
  scope: DisputeScope,
  steps: [DisputeStep; 20],
) {
  var books = Books.new(scope, [false; 4])
  for step in [Step.bill(5, -1), :bill(5, 2)] { books.take_step(step) }
  for step in steps {
    match step {
      :idle(weeks, days) => books.today += 14 * weeks + days + 1
      :bill => books.take_step(:bill(5, 0))
      :pay(cents, invoice) => books.take_step(:pay(cents, invoice))
      :bounce(back) => books.take_step(:bounce(back))
      :dispute(invoice, cents) => books.take_step(:dispute(invoice, cents))
      :resolve(invoice) => books.take_step(:resolve(invoice))
    }

    standing = books.standing()
    var remarks = List<Text>(), without = copy books
    for (invoice, since) in books.first_disputes() {
      if since >= day(books.today - 30) { continue }
      if standing.statement.balances.any(each => each.invoice == invoice and each.disputed > 0) {
        remarks.push("Acme: invoice {invoice} has been in dispute since {since}.")
      } else {
        without.write(:resolved(invoice))
      }
    }

    list = worklist.text(books.policy, [standing], day(books.today))
    expect list.cut_text("\nTO CHECK\n").1?.trim()
      == if remarks.is_empty() { none } else { remarks.join("\n") }

    // Ending the old disputes that aren't on the list makes no difference.
    expect without.standing() == standing
  }
}

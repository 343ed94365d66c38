// Follows one customer through their history, and decides what should happen next.
part account_rules

import time { Date }
import ./demand { Demand, find_demandable, is_past_grace }
import ./events { Event }
import ./facts { Listing }
import ./ledger { Balance, Ledger, Payment, asks_no_more, is_fair }
import ./money { Amount, Total }
import ./policy { Days, Policy }
import ./progress { PastNotice, Progress, is_after_release, only_counts_stops, stay_put, was_sent }
import ./rules
import ./stops { Paid }

// A stage is a position in the policy's ladder, from 0.
pub data Notice { stage: Size, demand: Demand }

pub type Next =
  | send(Notice)
  | wait(days_left: Days)
  | paused_by_promise(days_left: Size)
  | paused_by_dispute        // Disputes pause all that would be demanded.
  | ladder_finished(Demand)  // The last stage's wait is over, so a person has to decide.
  | nothing_to_demand        // No undisputed balance is past its grace.

pub data SentNotice { stage: Size, date: Date }

data Promise {
  amount: Amount,
  by: Date,
  earlier_payments: Size,  // How many payments came before it, and so don't count toward it.
}

pub data BrokenPromise { amount: Amount, by: Date, received: Total }

pub type Refusal = unknown_stage(Text) | promise_in_past

Refusal is Shown {
  fn text(self) -> Text {
    match self {
      :unknown_stage(name) => "the ladder has no stage {name}"
      :promise_in_past => "a promise can't be for a date that has passed"
    }
  }
}

pub type Account {
  pub readonly policy: Policy,
  pub readonly ledger: Ledger = Ledger.new(),
  pub readonly progress: Progress,
  pub readonly is_on_hold: Bool = false,
  pub readonly held: Set<Text> = Set(),  // The invoices that the hold is for.
  // The latest wrong notice since the last right one.
  pub readonly out_of_turn: SentNotice? = none,
  promise: Promise? = none,  // The latest promise since that notice.
}
  claim @progress.ladder == @policy.ladder
  // The ledger marks an invoice as listed when a notice in turn lists it, and at no other time.
  claim every invoice: Text { @ledger.is_listed(invoice) == @progress.rung_of.has(invoice) }

pub fn Account.new(policy: Policy, opened: Date) -> Account {
  Account { policy, progress: Progress.new(policy.ladder, opened) }
}

pub fn Account.today(self) -> Date { @progress.today }

// The balances that can be demanded today, being past their grace and not paused by a dispute.
pub spec fn Account.demandable(self) -> [Balance] {
  @ledger.statement().balances.filter(balance => rules.is_demandable(@policy, balance, @today()))
}

spec fn Account.is_demandable(self, invoice: Text) -> Bool {
  any balance in @demandable() { balance.invoice == invoice }
}

data Debts { open: List<Balance>, demandable: List<Balance> }

fn Account.debts(self) -> Debts {
  claim result.open == @ledger.statement().balances and result.demandable == @demandable()

  statement = @ledger.statement()
  demandable = find_demandable(@policy, statement.balances, @today())
  Debts { open: statement.balances, demandable }
}

fn Account.demandable_invoices(self) -> Set<Text> {
  claim every invoice: Text { result.has(invoice) == @is_demandable(invoice) }

  Set.of(@debts().demandable.map(balance => balance.invoice))
}

pub fn Account.advance(edit self, to: Date) {
  require to.day_number() >= @today().day_number()

  // Time alone moves nobody to another stage, and paused days don't count toward the wait.
  spec days = to.day_number() - (old self).today().day_number()

  claim @today() == to and identical(@policy, old @policy) and identical(@ledger, old @ledger)
  claim @is_on_hold == old @is_on_hold
  claim @progress.paused_days == max(old @progress.paused_days - days, 0)
  claim @progress.rung_of == old @progress.rung_of
  claim identical(@progress.notices, old @progress.notices)
  claim stay_put(old @progress.rungs, @progress.rungs)
  claim every at, before in old @progress.rungs {
    after = @progress.rungs[at]
    after.days_left >= before.days_left - max(days - old @progress.paused_days, 0)
      and after.days_left <= before.days_left
  }

  // Every other day does count, unless a dispute stops that wait.
  claim every at, before in old @progress.rungs {
    counted = if (old self).is_stopped(@progress.notices[before.notice]) {
      0
    } else {
      max(days - old @progress.paused_days, 0)
    }

    @progress.rungs[at].days_left == max(before.days_left - counted, 0)
  }

  if to == @today() { return }

  // The balances are only worked out when they could make a difference.
  if not @progress.is_waiting() { return @progress.advance(to, _ => false, _ => Paid {}) }
  debts = @debts()
  is_paused = @is_customer_paused(debts.open)
  disputed = debts.open.filter(balance => balance.disputed > 0)
  demandable = debts.demandable

  prove every rung in @progress.rungs {
    notice = @progress.notices[rung.notice]
    rung.days_left == 0
      or @is_stopped(notice)
        == (is_paused or (notice.lists_any(disputed) and not notice.lists_any(demandable)))
  }

  // A notice's wait stops while disputes leave nothing on it to demand.
  @progress.advance(
    to,
    notice => is_paused or (notice.lists_any(disputed) and not notice.lists_any(demandable)),
    notice => if is_paused { Paid {} } else { paid_on(notice, @policy, @ledger) },
  )
}

// What has paid a notice's invoices, except those that the policy pauses whole for a dispute.
fn paid_on(notice: PastNotice, policy: Policy, ledger: Ledger) -> Paid {
  listed = ledger.placement.find_overdue(notice.invoices, notice.date)
  unpaused = listed.filter(invoice => policy.dispute_pauses is :amount or invoice.disputed == 0)
  Paid.new(unpaused, ledger.placement, ledger.payments)
}

// Whether disputes pause the whole customer, or leave nothing on this notice to demand.
spec fn Account.is_stopped(self, notice: PastNotice) -> Bool {
  open = @ledger.statement().balances
  listed = open.filter(balance => notice.invoices.has(balance.invoice))
  (@policy.dispute_pauses is :customer and any balance in open { balance.disputed > 0 })
    or (any balance in listed { balance.disputed > 0 }
      and every balance in listed { not rules.is_demandable(@policy, balance, @today()) })
}

pub spec fn sends(policy: Policy, event: Event, stage: Int) -> Bool {
  event is :sent(name) and policy.find_stage(name) is some(found) and found == stage
}

// Records something that happened today. The rules that it keeps are in account_rules.stet.
pub fn Account.record(edit self, event: Event) {
  claim @today() == (old self).today() and identical(@policy, old @policy)

  // Money
  claim if succeeds { reaches_the_ledger(old self, self, event) }
  claim if succeeds { pays_the_named_invoice(old self, self, event) }
  claim raises_no_listed_invoice(old self, self, event)

  // Stages and waits
  claim invents_no_notice(old self, self, event)
  claim loses_no_stage(old self, self, event)
  claim if succeeds { climbs_if_in_turn(old self, self, event) }
  claim if succeeds { restarts_if_out_of_turn(old self, self, event) }
  claim if succeeds { keeps_last_notices(old self, self, event) }
  claim leaves_waits_alone(old self, self, event)

  // Holds
  claim if succeeds {
    @is_on_hold == facts.is_on_hold_after(@policy, old @is_on_hold, event)
  }

  claim tracks_what_is_held(old self, self, event, succeeds)
  claim sets_back_by_release(old self, self, event)

  // Promises
  claim if succeeds { pauses_for_a_promise(old self, self, event) }
  claim event is :promise(_, _) or @progress.paused_days == old @progress.paused_days

  match event {
    :invoice(number, amount, due) => @ledger.bill(number, amount, due)
    :payment(amount, invoice, check) =>
      @ledger.receive(Payment { date: @today(), amount, invoice, check }, @policy.dispute_pauses)
    :bounce(check) => {
      @ledger.bounce(check)
      @progress.count_bought_days(@ledger.payments, @ledger.placement.left_over)
    }
    :dispute(invoice, amount) => @ledger.dispute(invoice, amount)
    :resolved(invoice) => @ledger.resolve(invoice)
    :promise(amount, by) => @record_promise(amount, by)
    :sent(name) => @record_notice(@policy.find_stage(name) else fail Refusal.unknown_stage(name))
    :released => @record_release()
  }

  prove every invoice, _ in old @progress.rung_of {
    event is :bounce(_)
      or (event is :resolved(number) and number == invoice)
      or (@ledger.is_listed(invoice) and @ledger.unpaid(invoice) <= (old @ledger).unpaid(invoice))
  }
}

// The pause runs to its end even if the money comes early. Otherwise a customer who kept a promise
// to pay a part would be chased sooner than one who broke it.
fn Account.record_promise(edit self, amount: Amount, by: Date) {
  days_ahead = by.day_number() - @today().day_number()
  if days_ahead < 0 { fail Refusal.promise_in_past }
  days = days_ahead + 1 + @policy.promise_grace_days
  @progress.pause(if @policy.max_promise_days is some(limit) { min(days, limit) } else { days })
  @promise = Promise { amount, by, earlier_payments: @ledger.payments.size }
}

// The latest promise since the last notice, if its time is up and too little came, or it bounced.
pub fn Account.broken_promise(self) -> BrokenPromise? {
  promise = try @promise
  last_day = promise.by.day_number() + @policy.promise_grace_days
  if @today().day_number() <= last_day { return none }
  received = @ledger.payments[promise.earlier_payments..].sum(
    payment => if payment.date.day_number() <= last_day { payment.value() } else { 0 }
  )
  if received >= promise.amount { return none }
  BrokenPromise { amount: promise.amount, by: promise.by, received }
}

// Only the notice that's next by the waits moves the customer along. Any other may have reached
// them too, so they get a full waiting period before the next one.
fn Account.record_notice(edit self, stage: Size) {
  claim every invoice: Text {
    if (old @ledger).is_listed(invoice) {
      @ledger.is_listed(invoice) and @ledger.unpaid(invoice) <= (old @ledger).unpaid(invoice)
    }
  }

  claim every notice in @progress.notices {
    every each, date in notice.sent {
      was_sent(old @progress.notices, each, date) or (date == @today() and each == stage)
    }
  }

  claim every invoice: Text {
    @progress.next_stage(invoice) >= (old @progress).next_stage(invoice)
      or ((old @progress).is_any_due_again((old self).demandable())
        and @progress.follows_hold(invoice))
  }

  claim if facts.notice_in_turn(old self) is some(notice) and notice.stage == stage {
    every balance in notice.demand.balances {
      @progress.next_stage(balance.invoice) == stage + 1
        and @progress.days_left(balance.invoice) == @policy.ladder[stage].wait_days
    }
  } else {
    @out_of_turn == SentNotice { stage, date: @today() }
      and @progress.rung_of == old @progress.rung_of
      and @progress.has_full_waits()
  }

  if @policy.ladder[stage].action is :hold { @is_on_hold = true }
  if @next_by_waits() is :send(notice) and notice.stage == stage {
    @progress.climb(notice.demand.balances)
    @ledger.mark_listed(notice.demand.balances)
    @promise = none
    @out_of_turn = none
  } else {
    @out_of_turn = SentNotice { stage, date: @today() }
    @progress.restart_waits()
  }

  if @is_on_hold { @held.add_all(@demandable_invoices()) }
}

// Each of the hold's invoices that has gone away is set back, as release.stet describes. One that
// can still be demanded is being let off.
fn Account.record_release(edit self) {
  claim (old self).is_released_to(@progress)
  claim not @is_on_hold and if old @is_on_hold { @held.is_empty() } else { @held == old @held }

  if not @is_on_hold { return }
  @is_on_hold = false
  @progress.set_back(@held.difference(@demandable_invoices()))
  @held = Set()
}

pub fn Account.should_lift_hold(self) -> Bool { @is_on_hold and @next() is :nothing_to_demand }

// The customer's stage: where they stand by the invoices that can be demanded, or failing that, the
// furthest notice among those that are open. A first stage that's due again has none before it.
pub fn Account.last_notice(self) -> SentNotice? {
  debts = @debts()
  demandable = debts.demandable
  var sent = @progress.position(demandable).sent
  if sent.is_empty() and @progress.balances_due_again(demandable).is_empty() {
    sent = @progress.furthest(debts.open).sent
  }

  sent.last().map(date => SentNotice { stage: sent.size - 1, date })
}

// What should happen today. Closed days can put a pay-by date past the end of its letter's wait,
// and the customer is left alone until then.
pub fn Account.next(self) -> Next {
  spec demandable = @demandable()

  // While a lifted hold is due again, no letter or call is due, and the ladder doesn't end.
  claim if @progress.is_any_due_again(demandable) {
    result is not :ladder_finished(_)
      and if result is :send(notice) { @policy.ladder[notice.stage].action is :hold }
  }

  // Nothing more is done about an invoice until each of its letters' pay-by dates has passed.
  claim if result is :send(_) | :ladder_finished(_) { @is_past_pay_by(demandable, 0) }

  // That's the only thing that changes what's next, and it only makes a wait, or a longer one.
  claim if @is_past_pay_by(demandable, 0) { result == @next_by_waits() }
  claim result == @next_by_waits()
    or (result is :wait(days)
      and @is_past_pay_by(demandable, days)
      and not @is_past_pay_by(demandable, days - 1)
      and match @next_by_waits() {
        :send(_) | :ladder_finished(_) => days > 0
        :wait(days_left) => days > days_left
        else => false
      })

  by_waits = @next_by_waits()
  days = @days_to_pay(@debts().demandable)
  match by_waits {
    :send(_) | :ladder_finished(_) if days > 0 => :wait(days)
    :wait(days_left) => :wait(max(days_left, days))
    else => by_waits
  }
}

// Whether, that many days from now, the pay-by date of each letter that listed one of these is
// past.
spec fn Account.is_past_pay_by(self, balances: [Balance], days: Int) -> Bool {
  every number, notice in @progress.notices {
    if any balance in balances { @progress.binds(number, balance.invoice) } {
      rules.is_past_pay_by(@policy, notice.stage, notice.date, @today().day_number() + days)
    }
  }
}

// How many days, including today, any letter that listed one of these still gives for paying. It
// needn't be their last notice, since the one after it may have been sent before its pay-by date.
fn Account.days_to_pay(self, balances: [Balance]) -> Days {
  claim @is_past_pay_by(balances, result)
  claim result == 0 or not @is_past_pay_by(balances, result - 1)

  var days: Days = 0
  for number, notice in @progress.notices {
    if @policy.ladder[notice.stage].text is none { continue }  // This saves the search below.
    if not balances.any(balance => @progress.binds(number, balance.invoice)) { continue }
    pay_by = @policy.pay_by(notice.stage, notice.date) else continue
    days = max(days, pay_by.day_number() + 1 - @today().day_number())
  }

  days
}

// What's next if pay-by dates are left aside. This decides whether a notice was sent in turn, so
// closing a day never voids one that has gone out.
pub fn Account.next_by_waits(self) -> Next {
  spec open = @ledger.statement().balances
  spec demandable = @demandable()

  // No invoice on a notice goes back to a stage that it has had, or has its wait cut short, unless
  // a lifted hold is due again. That only cuts short the wait of another hold.
  claim if result is :send(notice) {
    every balance in notice.demand.balances {
      if @progress.hold_cuts_in(demandable) {
        @progress.days_left(balance.invoice) == 0 or @progress.follows_hold(balance.invoice)
      } else {
        @progress.next_stage(balance.invoice) <= notice.stage
          and @progress.days_left(balance.invoice) == 0
      }
    }
  }

  // A stage comes straight after the notice that the customer stands at, once the waits are over.
  claim if result is :send(notice) {
    notice.stage == @progress.position(demandable).sent.size < @policy.ladder.size
      and @progress.position(demandable).days_left == 0
  }

  claim if @progress.paused_days > 0 { result is not :send(_) }

  // A notice asks for nothing that's disputed or paid, and leaves off nothing that can be demanded.
  claim if result is :send(notice) { notice.demand.balances == demandable }
  claim if result is :send(notice) {
    every balance in notice.demand.balances {
      any invoice in @ledger.placement.invoices { is_fair(balance, invoice) }
    }
  }

  claim if result is :ladder_finished(demand) {
    demand.balances == demandable
      and @progress.position(demandable).sent.size == @policy.ladder.size
      and @progress.position(demandable).days_left == 0
  }

  claim if result is :wait(days) {
    days == @progress.position(demandable).days_left and days > 0
  }

  // A debt that a dispute pauses is still a debt.
  spec owes = any balance in open { rules.is_past_grace(@policy, balance, @today()) }
  spec is_paused = demandable.is_empty()
    or (@policy.dispute_pauses is :customer and any balance in open { balance.disputed > 0 })

  claim (result is :nothing_to_demand) == not owes
  claim (result is :paused_by_dispute) == (owes and is_paused)

  // A late payer whose wait is over is only left alone if something pauses them.
  claim if demandable.size > 0
      and @progress.position(demandable).days_left == 0
      and @progress.paused_days == 0 {
    result is :send(_) | :ladder_finished(_)
      or (@policy.dispute_pauses is :customer and open.any(balance => balance.disputed > 0))
  }

  Debts { open: balances, demandable: to_demand } = @debts()
  if not balances.any(each => is_past_grace(@policy, each, @today())) { return :nothing_to_demand }
  if to_demand.is_empty() or @is_customer_paused(balances) { return :paused_by_dispute }
  if @progress.paused_days > 0 { return :paused_by_promise(@progress.paused_days) }

  position = @progress.position(to_demand)
  if position.days_left > 0 { return :wait(position.days_left) }
  stage = position.sent.size
  demand = Demand.new(to_demand)
  if stage == @policy.ladder.size { return :ladder_finished(demand) }
  :send(Notice { stage, demand })
}

fn Account.is_customer_paused(self, balances: [Balance]) -> Bool {
  @policy.dispute_pauses is :customer and balances.any(balance => balance.disputed > 0)
}

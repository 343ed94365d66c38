// Follows one customer through their history, and decides what should happen next.
import time { Date }
import ./demand { Demand, is_chased }
import ./events { Event }
import ./ledger { Balance, Ledger, Payment, is_fair }
import ./money { Amount, Total }
import ./policy { Days, Policy }
import ./progress { Progress }

// A stage is a position in the policy's ladder, from 0.
pub data Notice { stage: Size, demand: Demand }

pub type Next =
  | send(Notice)
  | wait(days_left: Days)
  | paused_by_promise(days_left: Size)
  | paused_by_dispute
  | ladder_finished(Demand)  // The last stage's wait is over, so a person has to decide.
  | nothing_to_demand

pub data SentNotice { stage: Size, date: Date }

data Promise {
  amount: Amount,
  by: Date,
  earlier_payments: Size,  // How many payments came before it, and so don't count toward it.
}

pub data BrokenPromise { amount: Amount, by: Date, received: Total }

pub type Refusal = unknown_stage(Text) | promise_in_past

Refusal is Shown {
  fn text(self) -> Text {
    match self {
      :unknown_stage(name) => "the ladder has no stage {name}"
      :promise_in_past => "a promise can't be for a date that has passed"
    }
  }
}

pub type Account {
  pub readonly policy: Policy,
  pub readonly ledger: Ledger = Ledger.new(),
  pub readonly progress: Progress,
  pub readonly noticed: Set<Text> = Set(),  // The invoices on the last notice.
  pub readonly is_on_hold: Bool = false,
  // The latest wrong notice since the last right one.
  pub readonly out_of_turn: SentNotice? = none,
  promise: Promise? = none,  // The latest promise since that notice.
}
  claim @progress.ladder == @policy.ladder

pub fn Account.new(policy: Policy, opened: Date) -> Account {
  Account { policy, progress: Progress.new(policy.ladder, opened) }
}

pub fn Account.today(self) -> Date { @progress.today }

pub fn Account.advance(edit self, to: Date) {
  require to.day_number() >= @today().day_number()

  // Time alone moves nobody to another stage, and paused days don't count toward the wait.
  spec days = to.day_number() - (old self).today().day_number()

  claim @today() == to and @progress.sent == old @progress.sent and @policy == old @policy
  claim @progress.paused_days == max(old @progress.paused_days - days, 0)
  claim @progress.days_left >= old @progress.days_left - max(days - old @progress.paused_days, 0)
  claim @progress.days_left <= old @progress.days_left

  // The balances are only worked out when they could make a difference.
  is_counting = to != @today() and @progress.days_left > 0
  @progress.advance(to, is_counting and @is_stopped_by_dispute())
}

pub spec fn sends(policy: Policy, event: Event, stage: Int) -> Bool {
  event is :sent(name) and policy.find_stage(name) is some(found) and found == stage
}

spec fn pause_for(policy: Policy, made: Date, by: Date) -> Int {
  resumes = by.day_number() + policy.promise_grace_days + 1
  min(resumes - made.day_number(), policy.max_promise_days else resumes - made.day_number())
}

// Records something that happened today.
pub fn Account.record(edit self, event: Event) {
  claim @today() == (old self).today() and @policy == old @policy

  // A stage is only reached by sending its notice.
  claim every stage, date in @progress.sent {
    (old @progress.sent).get(stage) == date or (date == @today() and sends(@policy, event, stage))
  }

  // A promise pauses from today through its date and days of grace, up to the policy's limit. It
  // changes neither the stage nor the days left to wait.
  claim if succeeds and event is :promise(_, by) {
    @progress.sent == old @progress.sent
      and @progress.days_left == old @progress.days_left
      and @progress.paused_days == pause_for(@policy, @today(), by)
  }

  match event {
    :invoice(number, amount, due) => @ledger.bill(number, amount, due)
    :payment(amount, invoice, check) =>
      @ledger.receive(Payment { date: @today(), amount, invoice, check })
    :bounce(check) => @ledger.bounce(check)
    :dispute(invoice, amount) => @ledger.dispute(invoice, amount)
    :resolved(invoice) => @ledger.resolve(invoice)
    :promise(amount, by) => @record_promise(amount, by)
    :sent(name) => @record_notice(@policy.find_stage(name) else fail Refusal.unknown_stage(name))
    :released => @record_release()
  }
}

// The pause runs to its end even if the money comes early. Otherwise a customer who kept a promise
// to pay a part would be chased sooner than one who broke it.
fn Account.record_promise(edit self, amount: Amount, by: Date) {
  days_ahead = by.day_number() - @today().day_number()
  if days_ahead < 0 { fail Refusal.promise_in_past }
  days = days_ahead + 1 + @policy.promise_grace_days
  @progress.pause(if @policy.max_promise_days is some(limit) { min(days, limit) } else { days })
  @promise = Promise { amount, by, earlier_payments: @ledger.payments.size }
}

// The latest promise since the last notice, if its time is up and too little came, or it bounced.
pub fn Account.broken_promise(self) -> BrokenPromise? {
  promise = try @promise
  last_day = promise.by.day_number() + @policy.promise_grace_days
  if @today().day_number() <= last_day { return none }
  received = @ledger.payments[promise.earlier_payments..].sum(
    payment => if payment.date.day_number() <= last_day { payment.value() } else { 0 }
  )
  if received >= promise.amount { return none }
  BrokenPromise { amount: promise.amount, by: promise.by, received }
}

// Only the notice that was due moves the customer along. Any other may have reached them too, so
// they get a full waiting period before the next one.
fn Account.record_notice(edit self, stage: Size) {
  if @policy.ladder[stage].action is :hold { @is_on_hold = true }
  if @next() is :send(notice) and notice.stage == stage {
    @progress.reach(stage)
    @noticed = Set.of(notice.demand.balances.map(balance => balance.invoice))
    @promise = none
    @out_of_turn = none
  } else {
    @out_of_turn = SentNotice { stage, date: @today() }
    @progress.restart_wait()
  }
}

// If the hold was lifted because its debt went away, it's due again should that debt come back, as
// it does when a check bounces. One that was lifted as a favor stays lifted.
fn Account.record_release(edit self) {
  @is_on_hold = false
  demand = Demand.new(@policy, @ledger.statement().balances, @today())
  if @stages_reached(demand) > 0 { return }
  hold = @policy.ladder[..@progress.sent.size].find_last_where(stage => stage.action is :hold)
  if hold is some(stage) { @progress.return_to(stage) }
}

pub fn Account.should_lift_hold(self) -> Bool { @is_on_hold and @next() is :nothing_to_demand }

// The customer's stage. They have none once all that was on their last notice is paid.
pub fn Account.last_notice(self) -> SentNotice? {
  date = try @progress.sent.last()
  if not @ledger.statement().balances.any(balance => @was_noticed(balance)) { return none }
  SentNotice { stage: @progress.sent.size - 1, date }
}

// What should happen today.
pub fn Account.next(self) -> Next {
  // A later stage comes straight after the last notice, once its wait is over.
  claim if result is :send(notice) {
    notice.stage == 0
      or (notice.stage == @progress.sent.size < @policy.ladder.size and @progress.days_left == 0)
  }

  claim if @progress.paused_days > 0 { result is not :send(_) }

  // A notice asks for nothing that's disputed or paid, and leaves off nothing that can be chased.
  spec open = @ledger.statement().balances
  spec chased = open.filter(balance => is_chased(@policy, balance, @today()))

  claim if result is :send(notice) { notice.demand.balances == chased }
  claim if result is :send(notice) {
    every balance in notice.demand.balances {
      any invoice in @ledger.invoices { is_fair(balance, invoice) }
    }
  }

  // A late payer whose wait is over is only left alone if something pauses them.
  claim if chased.size > 0 and @progress.days_left == 0 and @progress.paused_days == 0 {
    result is :send(_) | :ladder_finished(_)
      or (@policy.dispute_pauses is :customer and open.any(balance => balance.disputed > 0))
  }

  balances = @ledger.statement().balances
  demand = Demand.new(@policy, balances, @today())
  if demand.is_empty() { return :nothing_to_demand }
  if @is_customer_paused(balances) { return :paused_by_dispute }
  if @progress.paused_days > 0 { return :paused_by_promise(@progress.paused_days) }

  stage = @stages_reached(demand)
  if stage > 0 and @progress.days_left > 0 { return :wait(@progress.days_left) }
  if stage == @policy.ladder.size { return :ladder_finished(demand) }
  :send(Notice { stage, demand })
}

// The ladder starts over once nothing on the last notice can be demanded.
fn Account.stages_reached(self, demand: Demand) -> Size {
  if demand.balances.any(balance => @was_noticed(balance)) { @progress.sent.size } else { 0 }
}

fn Account.was_noticed(self, balance: Balance) -> Bool { @noticed.has(balance.invoice) }

fn Account.is_customer_paused(self, balances: [Balance]) -> Bool {
  @policy.dispute_pauses is :customer and balances.any(balance => balance.disputed > 0)
}

// The wait stops while disputes leave nothing on the last notice to demand.
fn Account.is_stopped_by_dispute(self) -> Bool {
  balances = @ledger.statement().balances
  noticed = balances.filter(balance => @was_noticed(balance))
  @is_customer_paused(balances)
    or (noticed.any(balance => balance.disputed > 0)
      and not noticed.any(balance => is_chased(@policy, balance, @today())))
}

// Follows one customer through their history, and decides what should happen next.
import time { Date }
import ./demand { Demand, is_chased }
import ./events { Event }
import ./ledger { Balance, Ledger, Payment }
import ./policy { Days, Policy }
import ./progress { Progress }

// A stage is a position in the policy's ladder, from 0.
pub data Notice { stage: Size, demand: Demand }

pub type Next =
  | send(Notice)
  | wait(days_left: Days)
  | paused_by_dispute
  | ladder_finished  // The last stage's wait is over, so a person has to decide.
  | nothing_to_demand

pub type Refusal = unknown_stage(Text)

Refusal is Shown {
  fn text(self) -> Text {
    match self {
      :unknown_stage(name) => "the ladder has no stage {name}"
    }
  }
}

pub type Account {
  pub readonly policy: Policy,
  pub readonly ledger: Ledger = Ledger.new(),
  pub readonly progress: Progress,
  pub readonly noticed: Set<Text> = Set(),  // The invoices on the last notice.
}
  claim @progress.ladder == @policy.ladder

pub fn Account.new(policy: Policy, opened: Date) -> Account {
  Account { policy, progress: Progress.new(policy.ladder, opened) }
}

pub fn Account.today(self) -> Date { @progress.today }

pub fn Account.advance(edit self, to: Date) {
  require to.day_number() >= @today().day_number()

  // The balances are only worked out when they could make a difference.
  is_counting = to != @today() and @progress.days_left > 0
  @progress.advance(to, is_counting and @is_stopped_by_dispute())
}

// Records something that happened today.
pub fn Account.record(edit self, event: Event) {
  match event {
    :invoice(number, amount, due) => @ledger.bill(number, amount, due)
    :payment(amount, invoice, check) =>
      @ledger.receive(Payment { date: @today(), amount, invoice, check })
    :bounce(check) => @ledger.bounce(check)
    :dispute(invoice, amount) => @ledger.dispute(invoice, amount)
    :resolved(invoice) => @ledger.resolve(invoice)
    :sent(name) => @record_notice(@policy.find_stage(name) else fail Refusal.unknown_stage(name))
  }
}

// Only the notice that was due moves the customer along. Any other may have reached them too, so
// they get a full waiting period before the next one.
fn Account.record_notice(edit self, stage: Size) {
  if @next() is :send(notice) and notice.stage == stage {
    @progress.reach(stage)
    @noticed = Set.of(notice.demand.balances.map(balance => balance.invoice))
  } else {
    @progress.restart_wait()
  }
}

// What should happen today.
pub fn Account.next(self) -> Next {
  // A later stage comes straight after the last notice, once its wait is over.
  claim if result is :send(notice) {
    notice.stage == 0
      or (notice.stage == @progress.sent.size < @policy.ladder.size and @progress.days_left == 0)
  }

  balances = @ledger.statement().balances
  demand = Demand.new(@policy, balances, @today())
  if demand.is_empty() { return :nothing_to_demand }
  if @is_customer_paused(balances) { return :paused_by_dispute }

  stage = @stages_reached(demand)
  if stage > 0 and @progress.days_left > 0 { return :wait(@progress.days_left) }
  if stage == @policy.ladder.size { return :ladder_finished }
  :send(Notice { stage, demand })
}

// The ladder starts over once nothing on the last notice can be demanded.
fn Account.stages_reached(self, demand: Demand) -> Size {
  if demand.balances.any(balance => @was_noticed(balance)) { @progress.sent.size } else { 0 }
}

fn Account.was_noticed(self, balance: Balance) -> Bool { @noticed.has(balance.invoice) }

fn Account.is_customer_paused(self, balances: [Balance]) -> Bool {
  @policy.dispute_pauses is :customer and balances.any(balance => balance.disputed > 0)
}

// The wait stops while disputes leave nothing on the last notice to demand.
fn Account.is_stopped_by_dispute(self) -> Bool {
  balances = @ledger.statement().balances
  noticed = balances.filter(balance => @was_noticed(balance))
  @is_customer_paused(balances)
    or (noticed.any(balance => balance.disputed > 0)
      and not noticed.any(balance => is_chased(@policy, balance, @today())))
}

// The tests in this folder draw histories, and look in what `review` says for harm that must never
// happen. Unlike the model, they don't work out the right answer, so they can't share a mistake in
// the rules. This file keeps the books that they all write in. A test that needs a narrower mix of
// steps than `BookStep` has a type of its own, just above it.
import ../demand { find_demandable }
import ../events { Entry, Event }
import ../followup { Standing }
import ../helpers { closed_on, day, four_stages }
import ../money { Amount }
import ../policy { DisputeScope, Policy }

pub type UpToTwo = Int where 0 <= it <= 2
pub type DaysToDue = Int where -4 <= it <= 2  // An invoice can be billed after it was due.
pub type StageNumber = Int where 0 <= it <= 3
pub type Cents = Int where 1 <= it <= 9

// An invoice or a check is chosen by counting back from the latest.
pub type BookStep =
  | follow_the_list(days: Cents)
  | bill(cents: Cents, due_in: DaysToDue)
  | pay(cents: Cents, invoice: UpToTwo?)
  | pay_the_oldest
  | bounce(check: UpToTwo)
  | dispute(invoice: UpToTwo, cents: Cents?)
  | resolve(invoice: UpToTwo)
  | promise(days_ahead: UpToTwo)
  | send(stage: StageNumber)
  | release

// The last notice that listed an invoice.
pub data Listing {
  stage: Int,
  day: Int,
  entry: Int,              // Where it is in the history.
  is_held: Bool = false,   // Whether the invoice was chased during the hold that's in force.
  lifted_by: Int? = none,  // The entry that lifted such a hold after the invoice went away.
}

pub data Books {
  policy: Policy,
  today: Int = 0,
  invoices: Int = 0,
  checks: Int = 0,
  history: List<Entry> = [],
  listings: Map<Text, Listing> = Map(),
}

// Each step is a day or more, so the ladder's waits are cut to a few days.
pub fn Books.new(scope: DisputeScope, is_hold: [Bool; 4]) -> Books {
  var policy = Policy { ..four_stages(), dispute_pauses: scope }
  for at, wait in [3, 1, 2, 2] {
    policy.ladder[at].wait_days = wait
    policy.ladder[at].action = if is_hold[at] { :hold } else { :letter }
  }

  var books = Books { policy }
  books.take_step(:bill(5, 0))
  books
}

pub fn Books.standing(self) -> Standing { followup.review(@policy, @history, day(@today))[0] }

// An entry that's refused, such as a second bounce of one check, is left out.
pub fn Books.write(edit self, take event: Event) {
  @history.push(Entry { date: day(@today), customer: "Acme", event })
  _ = @standing() catch _ {
    _ = @history.pop()
    return
  }
}

// A notice is in turn if it would be due with no closed days.
pub fn Books.send(edit self, stage: Int) {
  open_policy = Policy { ..@policy, closed_days: closed_on([]) }
  if followup.review(open_policy, @history, day(@today))[0].next is :send(notice)
      and notice.stage == stage {
    for balance in notice.demand.balances {
      @listings[balance.invoice] = Listing { stage, day: @today, entry: @history.size }
    }
  }

  @write(:sent(@policy.ladder[stage].name))
  if not @standing().is_on_hold { return }
  demandable = @demandable()
  for invoice, edit listing in @listings {
    if demandable.has(invoice) { listing.is_held = true }
  }
}

// The invoices that can be demanded.
fn Books.demandable(self) -> List<Text> {
  find_demandable(@policy, @standing().statement.balances, day(@today))
    .map(balance => balance.invoice)
}

pub fn Books.demandable_listings(self) -> List<Listing> {
  @demandable().filter_map(invoice => @listings.get(invoice))
}

pub fn Books.invoice(self, back: UpToTwo) -> Text { "{@invoices - back % @invoices}" }

pub fn Books.pay(edit self, amount: Amount, take invoice: Text?) {
  @checks += 1
  @write(:payment(amount, invoice, "{@checks}"))
}

pub fn Books.take_step(edit self, step: BookStep) {
  match step {
    :follow_the_list(days) => for _ in 0..days {
      if @standing().next is :send(notice) { @send(notice.stage) }
      @today += 1
      @expect_right_turn()
    }
    :bill(cents, due_in) => {
      @invoices += 1
      @write(:invoice("{@invoices}", Amount.units(cents), day(@today + due_in)))
    }
    :pay(cents, back) => @pay(Amount.units(cents), back.map(each => @invoice(each)))
    :pay_the_oldest => if @standing().statement.balances.first() is some(balance) {
      @pay(balance.payable + balance.disputed, balance.invoice)
    }
    :bounce(back) => @write(:bounce("{@checks - back}"))
    :dispute(back, cents) => @write(:dispute(@invoice(back), cents.map(each => Amount.units(each))))
    :resolve(back) => @write(:resolved(@invoice(back)))
    :promise(days_ahead) => @write(:promise(1, day(@today + days_ahead)))
    :send(stage) => @send(stage)
    :release => {
      demandable = @demandable()
      for invoice, edit listing in @listings {
        if listing.is_held and not demandable.has(invoice) { listing.lifted_by = @history.size }
        listing.is_held = false
      }

      @write(:released)
    }
  }
}

// Only a hold that was lifted can be due a second time, and only the last one that the debt had.
pub fn Books.hold_to_repeat(self, listing: Listing) -> Int? {
  if listing.lifted_by is none { return none }
  @policy.ladder[..listing.stage + 1].find_last_where(stage => stage.action is :hold)
}

pub fn Books.is_hold(self, stage: Int) -> Bool { @policy.ladder[stage].action is :hold }

pub fn Books.expect_right_turn(self) {
  :send(notice) = @standing().next else return
  listings = notice.demand.balances.filter_map(balance => @listings.get(balance.invoice))

  // No debt goes back down the ladder, and none is chased before its notice's wait is over. A hold
  // that's repeated takes the other debts with it, and only waits for their letters.
  is_repeat = listings.any(listing => @hold_to_repeat(listing) == notice.stage)
  for listing in listings {
    if @hold_to_repeat(listing) is some(hold) and notice.stage >= hold { continue }
    expect notice.stage > listing.stage or is_repeat
    if is_repeat and (@is_hold(listing.stage) or @hold_to_repeat(listing) is not none) { continue }
    expect @today >= listing.day + @policy.ladder[listing.stage].wait_days
  }

  // A later stage is only for a debt that has had the one before it.
  expect notice.stage == 0 or listings.any(each => each.stage >= notice.stage - 1)
}

// What one customer's entries say, for the claims on `review`. The entries are in order of date,
// and nothing here is run. Only whether a notice was in turn takes an account to work out.
import time { Date }
import ./account { Account, Next, Notice, sends }
import ./events { Entry, Event }
import ./ledger { Payment, Statement }
import ./money { Money }
import ./placement { Terms }
import ./policy { Policy }

// What an invoice was issued for, and its disputes since it was last resolved.
pub spec fn terms(entries: [Entry], invoice: Text) -> Terms? {
  last = entries.last() else return none
  terms_after(terms(entries[..entries.size - 1], invoice), last.event, invoice)
}

pub spec fn terms_after(before: Terms?, event: Event, invoice: Text) -> Terms? {
  if event is :invoice(number, amount, due) and number == invoice { return Terms { due, amount } }
  known = try before
  match event {
    :dispute(number, amount) if number == invoice => Terms {
      ..known,
      disputed: known.disputed + (amount else known.amount),
    }
    :resolved(number) if number == invoice => Terms { ..known, disputed: 0 }
    else => known
  }
}

// Which entry is the invoice's first dispute since it was last resolved.
pub spec fn first_dispute(entries: [Entry], invoice: Text) -> Int? {
  claim if result is some(at) {
    0 <= at < entries.size and entries[at].event is :dispute(number, _) and number == invoice
  }

  claim if terms(entries, invoice) is some(known) and known.disputed > 0 { result is not none }

  last = try entries.last()
  earlier = first_dispute(entries[..entries.size - 1], invoice)
  match last.event {
    :dispute(number, _) if number == invoice => earlier else (entries.size - 1)
    :resolved(number) if number == invoice => none
    else => earlier
  }
}

pub spec fn billed(entries: [Entry]) -> Money { entries.sum(entry => billed_by(entry.event)) }

pub spec fn billed_by(event: Event) -> Money {
  if event is :invoice(_, amount, _) { amount } else { 0 }
}

// Every payment and credit note, and whether it has bounced.
pub spec fn payments(entries: [Entry]) -> [Payment] {
  last = entries.last() else return []
  payments_after(payments(entries[..entries.size - 1]), last.date, last.event)
}

pub spec fn payments_after(before: [Payment], date: Date, event: Event) -> [Payment] {
  match event {
    :payment(amount, invoice, check) => before + [Payment { date, amount, invoice, check }]
    :bounce(check) => after_bounce(before, check)
    else => before
  }
}

// A bounce is for all the payments with that check's number on the latest day that has one.
pub spec fn after_bounce(before: [Payment], check: Text) -> [Payment] {
  latest = before.last_where(payment => payment.check == check) else return before
  before.map(payment => if payment.check == check and payment.date == latest.date {
    Payment { ..payment, has_bounced: true }
  } else {
    payment
  })
}

// The payments and credit notes that name this invoice and haven't bounced, added up.
pub spec fn paid_on(received: [Payment], invoice: Text) -> Money {
  received.sum(payment => if payment.invoice == invoice and not payment.has_bounced {
    payment.amount
  } else {
    0
  })
}

// All that was billed, less all that was paid and hasn't bounced.
pub spec fn owed(entries: [Entry]) -> Money {
  billed(entries)
    - payments(entries).sum(payment => if payment.has_bounced { 0 } else { payment.amount })
}

// The number of the first day that the latest promise doesn't pause, if there's been one.
pub spec fn resumes(policy: Policy, entries: [Entry]) -> Int? {
  last = entries.last() else return none
  :promise(_, by) = last.event else return resumes(policy, entries[..entries.size - 1])
  last.date.day_number() + pause_for(policy, last.date, by)
}

// How many days are still paused, including today.
pub spec fn paused_days(policy: Policy, entries: [Entry], today: Date) -> Int {
  if resumes(policy, entries) is some(day) { max(day - today.day_number(), 0) } else { 0 }
}

pub spec fn pause_for(policy: Policy, made: Date, by: Date) -> Int {
  resumes = by.day_number() + policy.promise_grace_days + 1
  min(resumes - made.day_number(), policy.max_promise_days else resumes - made.day_number())
}

pub spec fn is_on_hold(policy: Policy, entries: [Entry]) -> Bool {
  last = entries.last() else return false
  is_on_hold_after(policy, is_on_hold(policy, entries[..entries.size - 1]), last.event)
}

pub spec fn is_on_hold_after(policy: Policy, before: Bool, event: Event) -> Bool {
  event is not :released
    and (before
      or any at, stage in policy.ladder { stage.action is :hold and sends(policy, event, at) })
}

// A notice that was sent in turn, and whether a hold has been lifted since.
pub data Listing { stage: Size, date: Date, was_lifted: Bool = false }

// The last notice that listed this invoice. A `sent` entry only counts if its notice was the one
// that was next by the waits, going by the entries before it.
pub spec fn listing(policy: Policy, entries: [Entry], invoice: Text) -> Listing? {
  last = try entries.last()
  earlier = entries[..entries.size - 1]
  account = try account_on(policy, earlier, last.date)
  listing_after(listing(policy, earlier, invoice), account, last.event, invoice)
}

pub spec fn listing_after(
  before: Listing?,
  account: Account,
  event: Event,
  invoice: Text,
) -> Listing? {
  if notice_in_turn(account) is some(notice)
      and sends(account.policy, event, notice.stage)
      and any balance in notice.demand.balances { balance.invoice == invoice } {
    return Listing { stage: notice.stage, date: account.today() }
  }

  known = try before
  if event is :released and account.is_on_hold {
    Listing { ..known, was_lifted: true }
  } else {
    known
  }
}

// The account that has recorded these entries. It's none if there are none, or one is refused.
pub spec fn account_after(policy: Policy, entries: [Entry]) -> Account? {
  last = try entries.last()
  earlier = entries[..entries.size - 1]
  before = if earlier.is_empty() {
    opened(policy, last.date)
  } else {
    account_after(policy, earlier)
  }

  recorded(try advanced(try before, last.date), last.event)
}

pub spec fn account_on(policy: Policy, entries: [Entry], date: Date) -> Account? {
  advanced(try account_after(policy, entries), date)
}

// A spec function can't edit an account, or suppose that a call returns, so it goes through these.
// To a proof, each is none if it doesn't return.
fn opened(policy: Policy, date: Date) -> Account? { Account.new(policy, date) }

fn advanced(take account: Account, date: Date) -> Account? {
  if date.day_number() < account.today().day_number() { return none }
  account.advance(date)
  account
}

fn recorded(take account: Account, event: Event) -> Account? {
  account.record(event) catch _ { return none }
  account
}

pub fn notice_in_turn(account: Account) -> Notice? {
  if account.next_by_waits() is :send(notice) { notice } else { none }
}

pub fn statement_and_next(account: Account) -> (Statement, Next)? {
  (account.ledger.statement(), account.next())
}

// What one customer's entries say, read straight from them. The claims on `review` are in these
// terms. The entries are in order of date, and nothing here is run.
import time { Date }
import ./events { Entry, Event }
import ./ledger { Payment }
import ./money { Money }
import ./placement { Terms }
import ./policy { Policy }

// What an invoice was issued for, and its disputes since it was last resolved.
pub spec fn terms(entries: [Entry], invoice: Text) -> Terms? {
  last = entries.last() else return none
  terms_after(terms(entries[..entries.size - 1], invoice), last.event, invoice)
}

pub spec fn terms_after(before: Terms?, event: Event, invoice: Text) -> Terms? {
  if event is :invoice(number, amount, due) and number == invoice { return Terms { due, amount } }
  known = try before
  match event {
    :dispute(number, amount) if number == invoice => Terms {
      ..known,
      disputed: known.disputed + (amount else known.amount),
    }
    :resolved(number) if number == invoice => Terms { ..known, disputed: 0 }
    else => known
  }
}

pub spec fn billed(entries: [Entry]) -> Money { entries.sum(entry => billed_by(entry.event)) }

pub spec fn billed_by(event: Event) -> Money {
  if event is :invoice(_, amount, _) { amount } else { 0 }
}

// Every payment and credit note, and whether it has bounced.
pub spec fn payments(entries: [Entry]) -> [Payment] {
  last = entries.last() else return []
  payments_after(payments(entries[..entries.size - 1]), last.date, last.event)
}

pub spec fn payments_after(before: [Payment], date: Date, event: Event) -> [Payment] {
  match event {
    :payment(amount, invoice, check) => before + [Payment { date, amount, invoice, check }]
    :bounce(check) => after_bounce(before, check)
    else => before
  }
}

// A bounce is for all the payments with that check's number on the latest day that has one.
pub spec fn after_bounce(before: [Payment], check: Text) -> [Payment] {
  latest = before.last_where(payment => payment.check == check) else return before
  before.map(payment => if payment.check == check and payment.date == latest.date {
    Payment { ..payment, has_bounced: true }
  } else {
    payment
  })
}

// All that was billed, less all that was paid and hasn't bounced.
pub spec fn owed(entries: [Entry]) -> Money {
  billed(entries)
    - payments(entries).sum(payment => if payment.has_bounced { 0 } else { payment.amount })
}

// The number of the first day that the latest promise doesn't pause, if there's been one.
pub spec fn resumes(policy: Policy, entries: [Entry]) -> Int? {
  last = entries.last() else return none
  :promise(_, by) = last.event else return resumes(policy, entries[..entries.size - 1])
  last.date.day_number() + pause_for(policy, last.date, by)
}

// How many days are still paused, including today.
pub spec fn paused_days(policy: Policy, entries: [Entry], today: Date) -> Int {
  if resumes(policy, entries) is some(day) { max(day - today.day_number(), 0) } else { 0 }
}

pub spec fn pause_for(policy: Policy, made: Date, by: Date) -> Int {
  resumes = by.day_number() + policy.promise_grace_days + 1
  min(resumes - made.day_number(), policy.max_promise_days else resumes - made.day_number())
}

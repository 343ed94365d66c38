// The library's front door: give `review` a policy and a history, and it says where each customer
// stands. It reads no file and no clock.
import time { Date }
import unicode
import ./account { Account, BrokenPromise, Next, SentNotice }
import ./events { Entry }
import ./ledger { Statement }
import ./policy { Policy }

pub data Standing {
  customer: Text,  // As it's spelled in their earliest entry.
  statement: Statement,
  last_notice: SentNotice?,
  next: Next,
  is_on_hold: Bool,
  should_lift_hold: Bool,
  broken_promise: BrokenPromise?,
  out_of_turn: SentNotice?,  // A notice that was sent when it wasn't due, and so didn't count.
  was_billed: Bool,  // If not, the name may be a slip, and another customer be missing a payment.
}

// An entry that contradicts the ones before it.
pub data BadEntry { line: Size, reason: Text }

// Returns one standing for each customer, in order of name. The history can be in any order, but
// one day's entries are taken in the order given. Entries after today are left out.
pub fn review(policy: Policy, history: [Entry], today: Date) -> List<Standing> {
  past = history.filter(entry => entry.date.day_number() <= today.day_number())
  var standings = List<Standing>()
  for _, entries in past.group_by(entry => unicode.name_key(entry.customer)) {
    standings.push(standing(policy, entries.sorted_by(entry => entry.date.day_number()), today))
  }

  standings.sorted_by(each => unicode.name_key(each.customer))
}

// Takes one customer's entries, in order of date.
fn standing(policy: Policy, entries: [Entry], today: Date) -> Standing {
  account = replay(policy, entries, today)
  statement = account.ledger.statement()
  Standing {
    customer: unicode.trim(entries[0].customer),
    last_notice: account.last_notice(),
    next: account.next(),
    is_on_hold: account.is_on_hold,
    should_lift_hold: account.should_lift_hold(),
    broken_promise: if account.broken_promise() is some(promise)
        and has_debt_from(statement, promise.by) {
      promise
    } else {
      none
    },
    out_of_turn: if account.out_of_turn is some(notice) and has_debt_from(statement, notice.date) {
      notice
    } else {
      none
    },
    was_billed: not account.ledger.invoices.is_empty(),
    statement,
  }
}

// What happened on a date is of no more interest once all that was due by then has been paid.
fn has_debt_from(statement: Statement, date: Date) -> Bool {
  statement.balances.any(balance => balance.due <= date)
}

fn replay(policy: Policy, entries: [Entry], today: Date) -> Account {
  var account = Account.new(policy, entries[0].date)
  for entry in entries {
    account.advance(entry.date)
    account.record(entry.event) catch e { fail BadEntry { line: entry.line, reason: "{e}" } }
  }

  account.advance(today)
  account
}

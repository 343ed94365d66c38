// The library's front door: give `review` a policy and a history, and it says where each customer
// stands. It reads no file and no clock.
part proofs/followup

import time { Date }
import unicode
import ./account { Account, BrokenPromise, Next, SentNotice, is_at, sends }
import ./demand { Demand }
import ./disputes { OldDispute }
import ./events { Entry }
import ./facts
import ./ledger { Statement }
import ./policy { Policy }
import ./progress { PastNotice }
import ./rules

pub data Standing {
  customer: Text,  // As it's spelled in their earliest entry.
  statement: Statement,
  last_notice: SentNotice?,
  next: Next,
  is_on_hold: Bool,
  should_lift_hold: Bool,
  broken_promise: BrokenPromise?,
  out_of_turn: SentNotice?,  // A notice that was sent when it wasn't due, and so didn't count.
  old_disputes: List<OldDispute>,  // The earliest is first.
  was_billed: Bool,  // If not, the name may be a slip, and another customer be missing a payment.
}

// An entry that contradicts the ones before it.
pub data BadEntry { line: Size, reason: Text }

// Returns one standing for each customer, in order of name. The history can be in any order, but
// one day's entries are taken in the order given. Entries after today are left out.
pub fn review(policy: Policy, history: [Entry], today: Date) -> List<Standing> {
  // Each standing keeps the rules of rules.stet, by what that customer's own entries say.
  claim if succeeds {
    every each in result { keeps_the_rules(policy, each, history, today) }
  }

  // Each customer is there, just once.
  claim if succeeds {
    every entry in history {
      entry.date.day_number() > today.day_number()
        or result.count(each => unicode.name_key(each.customer) == unicode.name_key(entry.customer))
          == 1
    }
  }

  past = history.filter(entry => entry.date.day_number() <= today.day_number())
  var standings = List<Standing>()
  customers = past.group_by(entry => unicode.name_key(entry.customer))
  for key, entries in customers {
    invariant every name: Text {
      standings.count(each => unicode.name_key(each.customer) == name)
        == if customers.has(name) and not _rest.has(name) { 1 } else { 0 }
    }

    invariant every each in standings { keeps_the_rules(policy, each, history, today) }

    in_order = entries.sorted_by(entry => entry.date.day_number())
    spec own = past.filter(entry => unicode.name_key(entry.customer) == key)
    prove identical(entries, own)
    prove every entry in own {
      history.has(entry) and unicode.name_key(entry.customer) == key
    }

    proof stable_sorts_agree(
      in_order,
      own.sorted_by(entry => entry.date.day_number()),
      own,
      (a, b) => a.date.day_number() < b.date.day_number(),
    )
    prove identical(in_order, entries_of(history, key, today))
    found = standing(policy, in_order, today)
    standings.push(found)
  }

  // Every customer has had their turn, and sorting loses none.
  prove every entry in past { customers.has(unicode.name_key(entry.customer)) }
  by_name = standings.sorted_by(each => unicode.name_key(each.customer))
  prove every name: Text {
    by_name.count(each => unicode.name_key(each.customer) == name)
      == if customers.has(name) { 1 } else { 0 }
  }

  by_name
}

spec fn keeps_the_rules(policy: Policy, each: Standing, history: [Entry], today: Date) -> Bool {
  rules.are_kept(policy, each, entries_of(history, unicode.name_key(each.customer), today), today)
}

// One customer's entries up to today, in order of date.
spec fn entries_of(history: [Entry], key: Text, today: Date) -> [Entry] {
  history
    .filter(entry => entry.date.day_number() <= today.day_number())
    .filter(entry => unicode.name_key(entry.customer) == key)
    .sorted_by(entry => entry.date.day_number())
}

// Takes one customer's entries, in order of date.
fn standing(policy: Policy, entries: [Entry], today: Date) -> Standing {
  claim if succeeds { result.customer == entries[0].customer }
  claim if succeeds { rules.are_kept(policy, result, entries, today) }

  account = replay(policy, entries, today)
  statement = account.ledger.statement()
  found = Standing {
    customer: entries[0].customer,
    last_notice: account.last_notice(),
    next: account.next(),
    is_on_hold: account.is_on_hold,
    should_lift_hold: account.should_lift_hold(),
    broken_promise: if account.broken_promise() is some(promise)
        and has_debt_from(statement, promise.by) {
      promise
    } else {
      none
    },
    out_of_turn: if account.out_of_turn is some(notice) and has_debt_from(statement, notice.date) {
      notice
    } else {
      none
    },
    old_disputes: disputes.find_old(entries, statement.balances, today),
    was_billed: not account.ledger.placement.invoices.is_empty(),
    statement,
  }

  // One rule at a time is a much shorter search.
  prove rules.shows_the_books(found.statement, entries)
  prove rules.adds_up(found, entries) by {
    if found.next is :send(notice) { total_is_owed(policy, found.statement, notice.demand, today) }
  }

  prove rules.spares_disputes(policy, found, entries)
  prove rules.points_out_old_disputes(found, entries, today)
  prove rules.spares_what_was_paid(found, entries)
  prove rules.heeds_promises(policy, found, entries, today)
  prove rules.forgets_no_debt(policy, found, today)
  prove rules.reports_the_account(policy, found, entries, today)
  prove rules.shows_the_hold(policy, found, entries, today)
  proof stage_is_right(account, found, entries)
  proof pay_by_dates_are_past(account, found, entries)
  proof previous_was_sent(account, found, entries)
  found
}

// What happened on a date is of no more interest once all that was due by then has been paid.
fn has_debt_from(statement: Statement, date: Date) -> Bool {
  statement.balances.any(balance => balance.due <= date)
}

fn replay(policy: Policy, entries: [Entry], today: Date) -> Account {
  claim if succeeds {
    identical(result.policy, policy)
      and result.today() == today
      and has_recorded(result, entries)
      and has_listings(result, entries)
      and identical(facts.account_on(policy, entries, today), result)
      and is_on_record(policy, result.progress.notices, entries)
  }

  var account = Account.new(policy, entries[0].date)
  for at, entry in entries {
    invariant has_recorded(account, entries[..at])
    invariant has_listings(account, entries[..at])
    invariant if at == 0 {
      identical(account, Account.new(policy, entries[0].date))
    } else {
      identical(facts.account_after(policy, entries[..at]), account)
    }

    // An account only reaches a stage by recording an entry that sends that stage's notice.
    invariant identical(account.policy, policy)
      and is_on_record(policy, account.progress.notices, entries)

    account.advance(entry.date)
    prove at == 0 or identical(facts.account_on(policy, entries[..at], entry.date), account)
    prove has_listings(account, entries[..at])
    spec before = account
    prove at > 0 or facts.notice_in_turn(account) is none
    prove every invoice: Text {
      facts.listing(policy, entries[..at + 1], invoice) == facts.listing_after(
        facts.listing(policy, entries[..at], invoice),
        before,
        entry.event,
        invoice,
      )
    }

    account.record(entry.event) catch e { fail BadEntry { line: entry.line, reason: "{e}" } }
    prove has_listings(account, entries[..at + 1])
  }

  account.advance(today)
  account
}

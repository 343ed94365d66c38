// The rules that `review` is proved to keep. Each sets a customer's standing beside their entries,
// which are in order of date. Nothing here is run.
import time { Date }
import ./events { Entry }
import ./facts
import ./followup { Standing }
import ./ledger { Balance, Statement, keeps_to }
import ./policy { Policy }

pub spec fn hold(policy: Policy, each: Standing, entries: [Entry], today: Date) -> Bool {
  shows_the_books(each.statement, entries)
    and adds_up(each, entries)
    and spares_disputes(policy, each, entries)
    and heeds_promises(policy, each, entries, today)
    and forgets_no_debt(policy, each, today)
}

// Each balance is for a different invoice of theirs, and together they come to what's owed.
pub spec fn shows_the_books(statement: Statement, entries: [Entry]) -> Bool {
  balances = statement.balances
  balances.sum(balance => balance.payable + balance.disputed) - statement.credit
      == facts.owed(entries)
    and every at, balance in balances {
      facts.terms(entries, balance.invoice) is some(terms)
        and keeps_to(balance, terms)
        and every earlier in balances[..at] { earlier.invoice != balance.invoice }
    }
}

// A notice's total is the sum of its balances, and is never more than is owed and undisputed.
pub spec fn adds_up(each: Standing, entries: [Entry]) -> Bool {
  :send(notice) = each.next else return true
  disputed = each.statement.balances.sum(balance => balance.disputed)
  notice.demand.total == notice.demand.balances.sum(balance => balance.payable)
    and 0 < notice.demand.total <= facts.owed(entries) - disputed
}

// No notice asks for what's in dispute, or for anything else that the policy pauses with it.
pub spec fn spares_disputes(policy: Policy, each: Standing, entries: [Entry]) -> Bool {
  :send(notice) = each.next else return true
  every balance in notice.demand.balances {
    facts.terms(entries, balance.invoice) is some(terms)
      and balance.payable <= terms.amount - terms.disputed
      and (policy.dispute_pauses is :amount or terms.disputed == 0)
  }
    and (policy.dispute_pauses is not :customer or every balance in each.statement.balances {
      facts.terms(entries, balance.invoice) is some(terms) and terms.disputed == 0
    })
}

// Nothing is due while the latest promise pauses the ladder, and the pause lasts no longer.
pub spec fn heeds_promises(policy: Policy, each: Standing, entries: [Entry], today: Date) -> Bool {
  days = facts.paused_days(policy, entries, today)
  match each.next {
    :send(_) | :wait(_) | :ladder_finished(_) => days == 0
    :paused_by_promise(days_left) => days_left == days and days > 0
    :paused_by_dispute | :nothing_to_demand => true
  }
}

// A demand has just the balances that are past their grace and that no dispute pauses.
pub spec fn forgets_no_debt(policy: Policy, each: Standing, today: Date) -> Bool {
  balances = each.statement.balances
  late = balances.filter(balance => is_late(policy, balance, today))
  match each.next {
    :send(notice) => notice.demand.balances == late
    :ladder_finished(demand) => demand.balances == late
    :nothing_to_demand => late.is_empty()
    :paused_by_dispute => policy.dispute_pauses is :customer
      and any balance in balances { balance.disputed > 0 }
    :wait(_) | :paused_by_promise(_) => not late.is_empty()
  }
}

pub spec fn is_late(policy: Policy, balance: Balance, today: Date) -> Bool {
  balance.payable > 0
    and balance.due.day_number() + policy.grace_days < today.day_number()
    and (policy.dispute_pauses is :amount or balance.disputed == 0)
}

// The rules that `review` is proved to keep. Each sets a customer's standing beside their entries,
// which are in order of date. Nothing here is run.
import time { Date }
import ./account { sends }
import ./disputes { OldDispute }
import ./events { Entry }
import ./facts { Listing }
import ./followup { Standing }
import ./ledger { Balance, Statement, keeps_to }
import ./policy { Policy }
import ./progress { is_last_hold }

pub spec fn are_kept(policy: Policy, each: Standing, entries: [Entry], today: Date) -> Bool {
  shows_the_books(each.statement, entries)
    and adds_up(each, entries)
    and spares_disputes(policy, each, entries)
    and points_out_old_disputes(each, entries, today)
    and spares_what_was_paid(each, entries)
    and heeds_promises(policy, each, entries, today)
    and forgets_no_debt(policy, each, today)
    and reports_the_account(policy, each, entries, today)
    and follows_a_sent_notice(policy, each, entries, today)
    and skips_no_stage(policy, each, entries, today)
    and ends_no_sooner(policy, each, entries, today)
    and repeats_no_stage(policy, each, entries, today)
    and heeds_pay_by_dates(policy, each, entries, today)
    and shows_the_hold(policy, each, entries, today)
}

// Each balance is for a different invoice of theirs, and together they come to what's owed.
pub spec fn shows_the_books(statement: Statement, entries: [Entry]) -> Bool {
  balances = statement.balances
  balances.sum(balance => balance.payable + balance.disputed) - statement.credit
      == facts.owed(entries)
    and every at, balance in balances {
      facts.terms(entries, balance.invoice) is some(terms)
        and keeps_to(balance, terms)
        and every earlier in balances[..at] { earlier.invoice != balance.invoice }
    }
}

// A notice's total is the sum of its balances, and is never more than is owed and undisputed.
pub spec fn adds_up(each: Standing, entries: [Entry]) -> Bool {
  :send(notice) = each.next else return true
  disputed = each.statement.balances.sum(balance => balance.disputed)
  notice.demand.total == notice.demand.balances.sum(balance => balance.payable)
    and 0 < notice.demand.total <= facts.owed(entries) - disputed
}

// No notice asks for what's in dispute, or for anything else that the policy pauses with it.
pub spec fn spares_disputes(policy: Policy, each: Standing, entries: [Entry]) -> Bool {
  :send(notice) = each.next else return true
  every balance in notice.demand.balances {
    facts.terms(entries, balance.invoice) is some(terms)
      and balance.payable <= terms.amount - terms.disputed
      and (policy.dispute_pauses is :amount or terms.disputed == 0)
  }
    and (policy.dispute_pauses is not :customer or every balance in each.statement.balances {
      facts.terms(entries, balance.invoice) is some(terms) and terms.disputed == 0
    })
}

// Only a balance with something in dispute pauses anything. Each has a dispute behind it, which is
// pointed out once it's over 30 days old. No other is.
pub spec fn points_out_old_disputes(each: Standing, entries: [Entry], today: Date) -> Bool {
  every balance in each.statement.balances {
    balance.disputed == 0 or facts.first_dispute(entries, balance.invoice) is not none
  }
    and every dispute: OldDispute {
      each.old_disputes.has(dispute)
        == is_old_dispute(dispute, each.statement.balances, entries, today)
    }
}

pub spec fn is_old_dispute(
  dispute: OldDispute,
  balances: [Balance],
  entries: [Entry],
  today: Date,
) -> Bool {
  facts.first_dispute(entries, dispute.invoice) is some(at)
    and entries[at].date == dispute.since
    and dispute.since.day_number() + 30 < today.day_number()
    and any balance in balances { balance.invoice == dispute.invoice and balance.disputed > 0 }
}

// No notice asks for the part of an invoice that good payments naming it have paid. That's counted
// from the entries, so it doesn't depend on where the money was placed.
pub spec fn spares_what_was_paid(each: Standing, entries: [Entry]) -> Bool {
  :send(notice) = each.next else return true
  every balance in notice.demand.balances {
    paid = facts.paid_on(facts.payments(entries), balance.invoice)
    facts.terms(entries, balance.invoice) is some(terms)
      and balance.payable <= terms.amount - terms.disputed - paid
  }
}

// Nothing is due while the latest promise pauses the ladder, and the pause lasts no longer.
pub spec fn heeds_promises(policy: Policy, each: Standing, entries: [Entry], today: Date) -> Bool {
  days = facts.paused_days(policy, entries, today)
  match each.next {
    :send(_) | :wait(_) | :ladder_finished(_) => days == 0
    :paused_by_promise(days_left) => days_left == days and days > 0
    :paused_by_dispute | :nothing_to_demand => true
  }
}

// A demand has just the balances that are past their grace and that no dispute pauses. If disputes
// pause them all, the standing says so.
pub spec fn forgets_no_debt(policy: Policy, each: Standing, today: Date) -> Bool {
  balances = each.statement.balances
  demandable = balances.filter(balance => is_demandable(policy, balance, today))
  owes = any balance in balances { is_past_grace(policy, balance, today) }
  is_paused = demandable.is_empty()
    or (policy.dispute_pauses is :customer and any balance in balances { balance.disputed > 0 })
  match each.next {
    :send(notice) => notice.demand.balances == demandable and not is_paused
    :ladder_finished(demand) => demand.balances == demandable and not is_paused
    :nothing_to_demand => not owes
    :paused_by_dispute => owes and is_paused
    :wait(_) | :paused_by_promise(_) => not is_paused
  }
}

pub spec fn is_past_grace(policy: Policy, balance: Balance, today: Date) -> Bool {
  balance.payable > 0 and balance.due.day_number() + policy.grace_days < today.day_number()
}

// Whether a notice asks for this balance: it's past its grace, and no dispute of its own pauses it.
pub spec fn is_demandable(policy: Policy, balance: Balance, today: Date) -> Bool {
  is_past_grace(policy, balance, today)
    and (policy.dispute_pauses is :amount or balance.disputed == 0)
}

// The standing is that of the account which has recorded the entries. So the claims on an account
// carry over, and a notice that's reported is one that `facts.listing` takes to be in turn.
pub spec fn reports_the_account(
  policy: Policy,
  each: Standing,
  entries: [Entry],
  today: Date,
) -> Bool {
  account = facts.account_on(policy, entries, today) else return false
  facts.statement_and_next(account) == (each.statement, each.next)
    and if each.next is :send(notice) { facts.notice_in_turn(account) == notice }
}

// Nobody gets a later notice unless an entry shows that they were sent the one before it, and its
// waiting period has passed. Unlike `skips_no_stage`, this also holds for a hold that's due again,
// and rests on the entries alone, so no mistake in telling what was in turn can get past it.
pub spec fn follows_a_sent_notice(
  policy: Policy,
  each: Standing,
  entries: [Entry],
  today: Date,
) -> Bool {
  :send(notice) = each.next else return true
  notice.stage == 0
    or any entry in entries { has_waited_since(policy, entry, notice.stage - 1, today) }
}

// Whether the entry is the sending of this stage's notice, at least its waiting period ago.
spec fn has_waited_since(policy: Policy, entry: Entry, stage: Int, today: Date) -> Bool {
  0 <= stage < policy.ladder.size
    and sends(policy, entry.event, stage)
    and entry.date.day_number() + policy.ladder[stage].wait_days <= today.day_number()
}

// A later notice is only for a debt whose last notice was the one before it, and has had its wait,
// or for a debt whose hold was lifted. What this adds is that the earlier notice was in turn, and
// listed one of the same invoices.
pub spec fn skips_no_stage(policy: Policy, each: Standing, entries: [Entry], today: Date) -> Bool {
  :send(notice) = each.next else return true
  notice.stage == 0 or any balance in notice.demand.balances {
    facts.listing(policy, entries, balance.invoice) is some(last)
      and ((last.stage == notice.stage - 1 and has_waited(policy, last, today))
        or (last.was_lifted and is_last_hold(policy.ladder, notice.stage, last.stage)))
  }
}

// The ladder only ends for a debt that has had its last notice, and that one's wait.
pub spec fn ends_no_sooner(policy: Policy, each: Standing, entries: [Entry], today: Date) -> Bool {
  :ladder_finished(demand) = each.next else return true
  any balance in demand.balances {
    facts.listing(policy, entries, balance.invoice) is some(last)
      and last.stage == policy.ladder.size - 1
      and has_waited(policy, last, today)
  }
}

// Every debt on a notice is past its own last notice, and has had that one's wait. If its hold was
// lifted, it can go back as far as that hold. A hold that's repeated for one debt can take the
// others back too, and cut short the wait of an earlier hold.
pub spec fn repeats_no_stage(
  policy: Policy,
  each: Standing,
  entries: [Entry],
  today: Date,
) -> Bool {
  :send(notice) = each.next else return true
  is_repeat = repeats_a_hold(policy, notice.stage, notice.demand.balances, entries)
  every balance in notice.demand.balances {
    if facts.listing(policy, entries, balance.invoice) is some(last) {
      ((last.stage < notice.stage or is_repeat) and has_waited(policy, last, today))
        or (is_repeat and policy.ladder.get(last.stage)?.action is some(:hold))
        or (last.was_lifted and any hold in 0..=last.stage {
          is_last_hold(policy.ladder, hold, last.stage) and (hold <= notice.stage or is_repeat)
        })
    }
  }
}

// Whether this stage is the last hold that one of these debts had, and a hold was lifted since.
pub spec fn repeats_a_hold(
  policy: Policy,
  stage: Int,
  balances: [Balance],
  entries: [Entry],
) -> Bool {
  any balance in balances {
    facts.listing(policy, entries, balance.invoice) is some(last)
      and last.was_lifted
      and is_last_hold(policy.ladder, stage, last.stage)
  }
}

pub spec fn has_waited(policy: Policy, last: Listing, today: Date) -> Bool {
  policy.ladder.get(last.stage) is some(stage)
    and last.date.day_number() + stage.wait_days <= today.day_number()
}

// No debt gets another notice, or ends the ladder, until after its last letter's pay-by date,
// unless a hold has been lifted since.
pub spec fn heeds_pay_by_dates(
  policy: Policy,
  each: Standing,
  entries: [Entry],
  today: Date,
) -> Bool {
  balances = match each.next {
    :send(notice) => notice.demand.balances
    :ladder_finished(demand) => demand.balances
    else => return true
  }

  every balance in balances {
    if facts.listing(policy, entries, balance.invoice) is some(last) and not last.was_lifted {
      is_past_pay_by(policy, last.stage, last.date, today.day_number())
    }
  }
}

// Whether the day with this number is after any pay-by date that such a letter gave.
pub spec fn is_past_pay_by(policy: Policy, stage: Int, sent: Date, day: Int) -> Bool {
  letter = policy.ladder.get(stage) else return true
  not letter.gives_pay_by() or every date: Date {
    if policy.closed_days.is_first_open(sent.day_number() + letter.wait_days - 1, date) {
      date.day_number() < day
    }
  }
}

// A hold lasts from its `sent` entry to a release, and is to be lifted just when no undisputed
// balance is past its grace.
pub spec fn shows_the_hold(policy: Policy, each: Standing, entries: [Entry], today: Date) -> Bool {
  owes = any balance in each.statement.balances { is_past_grace(policy, balance, today) }
  each.is_on_hold == facts.is_on_hold(policy, entries)
    and each.should_lift_hold == (each.is_on_hold and not owes)
}

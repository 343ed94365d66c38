// Why a standing keeps the rules: its account has recorded just what the entries say.
part of followup

spec fn has_recorded(account: Account, entries: [Entry]) -> Bool {
  account.ledger.placement.billed() == facts.billed(entries)
    and account.ledger.payments == facts.payments(entries)
    and account.progress.paused_days == facts.paused_days(account.policy, entries, account.today())
    and account.is_on_hold == facts.is_on_hold(account.policy, entries)
    and every invoice: Text {
      account.ledger.terms(invoice) == facts.terms(entries, invoice)
    }
}

spec fn has_listings(account: Account, entries: [Entry]) -> Bool {
  every invoice: Text {
    is_at(account.progress, invoice, facts.listing(account.policy, entries, invoice))
  }
}

// Whether each stage's notice is among the entries, on the date given for it.
spec fn is_on_record(policy: Policy, rungs: [Rung], entries: [Entry]) -> Bool {
  every rung in rungs {
    every stage, date in rung.sent {
      any entry in entries { entry.date == date and sends(policy, entry.event, stage) }
    }
  }
}

proof fn total_is_owed(policy: Policy, statement: Statement, demand: Demand, today: Date) {
  require demand.balances.size > 0
  require demand.balances
    == statement.balances.filter(balance => rules.is_late(policy, balance, today))
  require statement.credit == 0 or statement.balances.all(balance => balance.payable == 0)

  claim statement.credit == 0
  claim 0 < demand.total
  claim demand.total + statement.balances.sum(balance => balance.disputed)
    <= statement.balances.sum(balance => balance.payable + balance.disputed)
}

proof fn stage_is_right(account: Account, each: Standing, entries: [Entry]) {
  require has_listings(account, entries), each.next == account.next()

  claim rules.skips_no_stage(account.policy, each, entries, account.today())
  claim rules.ends_no_sooner(account.policy, each, entries, account.today())
  claim rules.repeats_no_stage(account.policy, each, entries, account.today())

  if each.next is :send(notice) {
    // The last hold that a lifted debt had is the stage that's next for it.
    prove every balance in notice.demand.balances {
      if facts.listing(account.policy, entries, balance.invoice) is some(last) {
        next_stage = account.progress.next_stage(balance.invoice)
        0 <= next_stage <= notice.stage
          and ((last.stage < next_stage and rules.has_waited(account.policy, last, account.today()))
            or (last.was_lifted
              and progress.is_last_hold(account.policy.ladder, next_stage, last.stage)))
      }
    }
  }
}

proof fn pay_by_dates_are_past(account: Account, each: Standing, entries: [Entry]) {
  require has_listings(account, entries), each.next == account.next()

  claim rules.heeds_pay_by_dates(account.policy, each, entries, account.today())
}

proof fn previous_was_sent(account: Account, entries: [Entry]) {
  require is_on_record(account.policy, account.progress.rungs, entries)

  claim if account.next() is :send(notice) and notice.stage > 0 {
    any entry in entries {
      has_waited_since(account.policy, entry, notice.stage - 1, account.today())
    }
  }

  if account.next() is :send(notice) and notice.stage > 0 {
    prove any rung in account.progress.rungs {
      rung.sent.size == notice.stage and rung.days_left == 0
    }
  }
}

// Why a standing keeps the rules: its account has recorded just what the entries say.
part of followup

spec fn has_recorded(account: Account, entries: [Entry]) -> Bool {
  account.ledger.placement.billed() == facts.billed(entries)
    and account.ledger.payments == facts.payments(entries)
    and account.progress.paused_days == facts.paused_days(account.policy, entries, account.today())
    and account.is_on_hold == facts.is_on_hold(account.policy, entries)
    and every invoice: Text {
      account.ledger.terms(invoice) == facts.terms(entries, invoice)
    }
}

spec fn has_listings(account: Account, entries: [Entry]) -> Bool {
  every invoice: Text {
    is_at(account.progress, invoice, facts.listing(account.policy, entries, invoice))
  }
}

// Whether each stage's notice is among the entries, on the date given for it.
spec fn is_on_record(policy: Policy, notices: [PastNotice], entries: [Entry]) -> Bool {
  every notice in notices {
    every stage, date in notice.sent {
      any entry in entries { entry.date == date and sends(policy, entry.event, stage) }
    }
  }
}

proof fn total_is_owed(policy: Policy, statement: Statement, demand: Demand, today: Date) {
  require demand.balances.size > 0
  require demand.balances
    == statement.balances.filter(balance => rules.is_demandable(policy, balance, today))
  require statement.credit == 0 or statement.balances.all(balance => balance.payable == 0)

  claim statement.credit == 0
  claim 0 < demand.total
  claim demand.total + statement.balances.sum(balance => balance.disputed)
    <= statement.balances.sum(balance => balance.payable + balance.disputed)
}

proof fn stage_is_right(account: Account, each: Standing, entries: [Entry]) {
  require has_listings(account, entries), each.next == account.next()

  claim rules.skips_no_stage(account.policy, each, entries, account.today())
  claim rules.ends_no_sooner(account.policy, each, entries, account.today())
  claim rules.repeats_no_stage(account.policy, each, entries, account.today())

  // What's next for a debt is the stage after its last notice, or the last hold that it had.
  prove every balance in account.demandable() {
    next_stage = account.progress.next_stage(balance.invoice)
    if facts.listing(account.policy, entries, balance.invoice) is some(last) {
      (next_stage == last.stage + 1
          and (account.progress.days_left(balance.invoice) > 0
            or rules.has_waited(account.policy, last, account.today())))
        or (last.was_lifted
          and progress.is_last_hold(account.policy.ladder, next_stage, last.stage))
    } else {
      next_stage == 0
    }
  }

  spec demandable = account.demandable()
  spec stage = account.progress.position(demandable).sent.size
  if account.progress.hold_cuts_in(demandable) {
    prove rules.repeats_a_hold(account.policy, stage, demandable, entries)
    if each.next is :send(notice) {
      prove notice.stage == stage and notice.demand.balances == demandable
      prove rules.repeats_a_hold(account.policy, notice.stage, notice.demand.balances, entries)
      prove every balance in notice.demand.balances {
        if facts.listing(account.policy, entries, balance.invoice) is some(last) {
          next_stage = account.progress.next_stage(balance.invoice)
          rules.has_waited(account.policy, last, account.today())
            or account.policy.ladder.get(last.stage)?.action is some(:hold)
            or (last.was_lifted
              and 0 <= next_stage <= last.stage
              and progress.is_last_hold(account.policy.ladder, next_stage, last.stage))
        }
      }
    }
  } else {
    prove stage == 0
      or any balance in demandable { account.progress.next_stage(balance.invoice) == stage }

    prove if each.next is :send(_) | :ladder_finished(_) {
      every balance in demandable { account.progress.days_left(balance.invoice) == 0 }
    }
  }
}

proof fn pay_by_dates_are_past(account: Account, each: Standing, entries: [Entry]) {
  require has_listings(account, entries), each.next == account.next()

  claim rules.heeds_pay_by_dates(account.policy, each, entries, account.today())

  prove every invoice, at in account.progress.rung_of {
    rung = account.progress.rungs[at]
    rung.is_set_back() or account.progress.binds(rung.notice, invoice)
  }
}

proof fn previous_was_sent(account: Account, each: Standing, entries: [Entry]) {
  require is_on_record(account.policy, account.progress.notices, entries)
  require each.next == account.next()

  claim rules.follows_a_sent_notice(account.policy, each, entries, account.today())

  if each.next is :send(notice) and notice.stage > 0 {
    spec sent = account.progress.position(account.demandable()).sent
    prove sent.size == notice.stage
    prove progress.was_sent(account.progress.notices, notice.stage - 1, sent[notice.stage - 1])
  }
}

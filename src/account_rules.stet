// The rules that `Account.record` is proved to keep. Each sets the account before an event beside
// the account after it. Nothing here is run.
part of account

// Money

// Each entry reaches the ledger, and no other changes what it has recorded.
spec fn reaches_the_ledger(before: Account, after: Account, event: Event) -> Bool {
  after.ledger.placement.billed() == before.ledger.placement.billed() + facts.billed_by(event)
    and after.ledger.payments == facts.payments_after(before.ledger.payments, after.today(), event)
    and every invoice: Text {
      after.ledger.terms(invoice) == facts.terms_after(before.ledger.terms(invoice), event, invoice)
    }
}

// A payment that names an invoice comes off what's left to pay on that one.
spec fn pays_the_named_invoice(before: Account, after: Account, event: Event) -> Bool {
  :payment(amount, some(invoice), _) = event else return true
  after.ledger.unpaid(invoice) <= max(before.ledger.unpaid(invoice) - amount, 0)
}

// An invoice that a notice has listed only grows by a bounce, or by the end of its own dispute.
spec fn raises_no_listed_invoice(before: Account, after: Account, event: Event) -> Bool {
  every invoice, _ in before.progress.rung_of {
    event is :bounce(_)
      or (event is :resolved(number) and number == invoice)
      or asks_no_more(before.ledger.statement(), after.ledger.statement(), invoice)
  }
}

// Stages and waits

// A stage is only reached by sending its notice.
spec fn invents_no_notice(before: Account, after: Account, event: Event) -> Bool {
  (event is :sent(_) or identical(after.progress.notices, before.progress.notices))
    and every notice in after.progress.notices {
      every stage, date in notice.sent {
        was_sent(before.progress.notices, stage, date)
          or (date == after.today() and sends(after.policy, event, stage))
      }
    }
}

// No invoice loses a stage, whether it's paid, disputed or left off a notice. Only a release takes
// one back, and then to a hold, or else that hold when it's placed again.
spec fn loses_no_stage(before: Account, after: Account, event: Event) -> Bool {
  every invoice: Text {
    next_stage = after.progress.next_stage(invoice)
    next_stage >= before.progress.next_stage(invoice)
      or (event is :released and after.policy.ladder.get(next_stage)?.action is some(:hold))
      or (event is :sent(_)
        and before.progress.is_any_due_again(before.demandable())
        and after.progress.follows_hold(invoice))
  }
}

// A notice that's sent in turn moves every invoice on it past that stage.
spec fn climbs_if_in_turn(before: Account, after: Account, event: Event) -> Bool {
  notice = facts.notice_in_turn(before) else return true
  not sends(after.policy, event, notice.stage) or every balance in notice.demand.balances {
    after.progress.next_stage(balance.invoice) == notice.stage + 1
      and after.progress.days_left(balance.invoice)
        == after.policy.ladder.get(notice.stage)?.wait_days
  }
}

// Any other is noted, moves nobody along, and restarts every wait.
spec fn restarts_if_out_of_turn(before: Account, after: Account, event: Event) -> Bool {
  :sent(name) = event else return true
  stage = after.policy.find_stage(name) else return true
  facts.notice_in_turn(before)?.stage == stage
    or (after.out_of_turn == SentNotice { stage, date: after.today() }
      and after.progress.rung_of == before.progress.rung_of
      and after.progress.has_full_waits())
}

// An invoice's last notice only changes when another is sent in turn, or a hold is lifted.
spec fn keeps_last_notices(before: Account, after: Account, event: Event) -> Bool {
  every invoice: Text {
    every listing: Listing? {
      not is_at(before.progress, invoice, listing)
        or is_at(after.progress, invoice, facts.listing_after(listing, before, event, invoice))
    }
  }
}

// Whether this is the invoice's last notice, as the progress has it.
pub spec fn is_at(progress: Progress, invoice: Text, listing: Listing?) -> Bool {
  rung = progress.rung(invoice) else return listing is none
  notice = progress.notices[rung.notice]
  listing is some(last)
    and notice.stage == last.stage
    and if rung.is_set_back() { last.was_lifted } else { notice.date == last.date }
}

// Only a notice or a release changes a stage or a wait, except that a bounce can take off a wait
// the days that disputes stopped it for.
spec fn leaves_waits_alone(before: Account, after: Account, event: Event) -> Bool {
  if event is :sent(_) | :released { return true }
  after.progress.rung_of == before.progress.rung_of
    and if event is :bounce(_) {
      only_counts_stops(before.progress.rungs, after.progress.rungs)
    } else {
      identical(after.progress.rungs, before.progress.rungs)
    }
}

// Holds

// A hold is for the invoices that could be demanded when it, or a notice during it, was sent.
spec fn tracks_what_is_held(
  before: Account,
  after: Account,
  event: Event,
  is_accepted: Bool,
) -> Bool {
  if is_accepted and event is :sent(_) and after.is_on_hold {
    every invoice: Text {
      after.held.has(invoice) == (before.held.has(invoice) or after.is_demandable(invoice))
    }
  } else if event is :released and before.is_on_hold {
    after.held.is_empty()
  } else {
    after.held == before.held
  }
}

// If it's lifted, each of those that has gone away is set back. Nothing else sets one back.
spec fn sets_back_by_release(before: Account, after: Account, event: Event) -> Bool {
  if event is :released {
    before.is_released_to(after.progress)
  } else {
    after.progress.set_back_after == before.progress.set_back_after
  }
}

// Whether a release has set back just the invoices that the hold was for and that can't be
// demanded.
spec fn Account.is_released_to(self, after: Progress) -> Bool {
  identical(after.notices, @progress.notices) and every invoice: Text {
    is_lifted = @is_on_hold and @held.has(invoice) and not @is_demandable(invoice)
    is_after_release(@progress, after, invoice, is_lifted)
  }
}

// Promises

// A promise pauses from today through its date and days of grace, up to the policy's limit. It
// changes neither the stage nor the days left to wait.
spec fn pauses_for_a_promise(before: Account, after: Account, event: Event) -> Bool {
  :promise(_, by) = event else return true
  after.progress.rungs == before.progress.rungs
    and after.progress.rung_of == before.progress.rung_of
    and after.progress.paused_days == facts.pause_for(after.policy, after.today(), by)
}

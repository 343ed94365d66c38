// Finds the disputes that have been open so long that somebody should look at them.
import time { Date }
import ./events { Entry }
import ./facts
import ./ledger { Balance }
import ./rules

const max_quiet_days = 30

// `since` is the date of the invoice's first dispute since it was last resolved.
pub data OldDispute { invoice: Text, since: Date }

// Takes one customer's entries in order of date, and keeps that order.
pub fn find_old(entries: [Entry], balances: [Balance], today: Date) -> List<OldDispute> {
  claim every each: OldDispute {
    result.has(each) == rules.is_old_dispute(each, balances, entries, today)
  }

  first = first_disputes(entries)
  unpaid = Set.of(balances.filter(balance => balance.disputed > 0).map(balance => balance.invoice))
  var found = List<OldDispute>()
  for at, entry in entries {
    invariant every each: OldDispute {
      found.has(each)
        == (rules.is_old_dispute(each, balances, entries, today)
          and facts.first_dispute(entries, each.invoice) is some(earlier)
          and earlier < at)
    }

    :dispute(invoice, _) = entry.event else continue
    is_old = today.day_number() - entry.date.day_number() > max_quiet_days
    if is_old and first.get(invoice) == at and unpaid.has(invoice) {
      found.push(OldDispute { invoice, since: entry.date })
    }
  }

  found
}

// Where each invoice's first dispute is, among those that haven't been resolved.
fn first_disputes(entries: [Entry]) -> Map<Text, Size> {
  claim every invoice: Text { result.get(invoice) == facts.first_dispute(entries, invoice) }

  var first = Map<Text, Size>()
  for at, entry in entries {
    match entry.event {
      :dispute(invoice, _) if not first.has(invoice) => first[invoice] = at
      :resolved(invoice) => _ = first.swap_remove(invoice)
      else => {}
    }
  }

  first
}

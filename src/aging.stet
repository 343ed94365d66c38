// Adds up a customer's balances by how long they've been overdue.
import time { Date }
import ./ledger { Balance }
import ./money { Total }

pub table Age | title: Str {
  current     | "Not late"
  up_to_30    | "1-30"
  up_to_60    | "31-60"
  up_to_90    | "61-90"
  over_90     | "Over 90"
}

pub table age(days_overdue: Int) -> Age {
  ..=0    => :current
  1..=30  => :up_to_30
  31..=60 => :up_to_60
  61..=90 => :up_to_90
  else    => :over_90
}

// Disputed amounts are left out, and have a total of their own.
pub fn total_at(wanted: Age, balances: [Balance], today: Date) -> Total {
  balances.sum(balance => if age(balance.days_overdue(today)) == wanted {
    balance.payable
  } else {
    0
  })
}

pub fn total_disputed(balances: [Balance]) -> Total { balances.sum(balance => balance.disputed) }

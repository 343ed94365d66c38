// Gathers a customer's overdue debts into the one list that a notice asks for.
import time { Date }
import ./ledger { Balance }
import ./money { Total }
import ./policy { Policy }
import ./rules

// Each balance is listed for its payable part.
pub type Demand { pub readonly balances: List<Balance>, pub readonly total: Total }
  claim @total == @balances.sum(balance => balance.payable)
  claim every balance in @balances { balance.payable > 0 }

pub fn Demand.new(take balances: List<Balance>) -> Demand {
  proved require every balance in balances { balance.payable > 0 }

  claim result.balances == balances

  Demand { total: balances.sum(balance => balance.payable), balances }
}

pub fn find_demandable(policy: Policy, balances: [Balance], today: Date) -> List<Balance> {
  claim result == balances.filter(balance => rules.is_demandable(policy, balance, today))

  // No overdue debt is left off, unless the policy pauses it for a dispute.
  claim every balance in balances {
    result.has(balance)
      or balance.payable == 0
      or today.day_number() <= balance.due.day_number() + policy.grace_days
      or (balance.disputed > 0 and policy.dispute_pauses is not :amount)
  }

  // Nobody is chased for an invoice before their time is up.
  claim every balance in result {
    balance.due.day_number() + policy.grace_days < today.day_number()
  }

  // If a dispute pauses its whole invoice, no part of that invoice is asked for.
  claim if policy.dispute_pauses is not :amount {
    every balance in result { balance.disputed == 0 }
  }

  balances.filter(balance => is_demandable(policy, balance, today))
}

fn is_demandable(policy: Policy, balance: Balance, today: Date) -> Bool {
  claim result == rules.is_demandable(policy, balance, today)

  is_paused = balance.disputed > 0 and policy.dispute_pauses is :invoice | :customer
  is_past_grace(policy, balance, today) and not is_paused
}

// Whether it has an undisputed part whose grace is over, even if a dispute pauses it.
pub fn is_past_grace(policy: Policy, balance: Balance, today: Date) -> Bool {
  balance.payable > 0 and balance.days_overdue(today) > policy.grace_days
}

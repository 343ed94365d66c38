import ./helpers { day, four_stages }

fn listed(policy: Policy, today: Int) -> Text {
  balances = [
    Balance { invoice: "A", due: day(0), payable: 0.10, disputed: 0 },
    Balance { invoice: "B", due: day(0), payable: 0.20, disputed: 30 },
    Balance { invoice: "C", due: day(0), payable: 0, disputed: 40 },
    Balance { invoice: "D", due: day(5), payable: 1000, disputed: 0 },
  ]

  demand = Demand.new(find_demandable(policy, balances, day(today)))
  "{demand.balances.map(balance => balance.invoice).join("")} {demand.total}"
}

test "an invoice is listed from the day after it's due, without its disputed part" {
  expect listed(four_stages(), 0) == " 0.00"
  expect listed(four_stages(), 1) == "AB 0.30"
  expect listed(four_stages(), 6) == "ABD 1000.30"
}

test "an invoice isn't listed during its days of grace" {
  policy = Policy { ..four_stages(), grace_days: 3 }
  expect listed(policy, 8) == "AB 0.30"
  expect listed(policy, 9) == "ABD 1000.30"
}

test "a policy can leave all of a disputed invoice off" {
  expect listed(Policy { ..four_stages(), dispute_pauses: :invoice }, 6) == "AD 1000.10"
}

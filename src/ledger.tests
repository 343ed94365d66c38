import ./helpers { day }

// B is billed first, but A is due first.
fn two_invoices() -> Ledger {
  var ledger = Ledger.new()
  ledger.bill("B", 50, day(20))
  ledger.bill("A", 100, day(10))
  ledger
}

fn Ledger.pay(
  edit self,
  amount: Amount,
  take invoice: Text? = none,
  take check: Text? = none,
  on: Int = 5,
  scope: DisputeScope = :amount,
) {
  @receive(Payment { date: day(on), amount, invoice, check }, scope)
}

fn Ledger.payable(self) -> Text {
  @statement().balances.map(balance => "{balance.invoice} {balance.payable}").join(", ")
}

test "a partial payment goes to the invoice that it names" {
  var ledger = two_invoices()
  ledger.pay(49.99, "B")
  expect ledger.payable() == "A 100.00, B 0.01"
}

test "a payment that names no invoice pays the earliest due first" {
  var ledger = two_invoices()
  ledger.pay(120)
  expect ledger.payable() == "B 30.00"
}

test "an overpayment goes to the other invoices, and then waits for the next one" {
  var ledger = two_invoices()
  ledger.pay(170, "B")
  expect ledger.statement() == Statement { balances: [], credit: 20 }
  ledger.bill("C", 25, day(30))
  expect ledger.payable() == "C 5.00"
}

test "invoices that are due on the same day are paid in the order they were billed" {
  var ledger = two_invoices()
  ledger.bill("0", 100, day(10))
  ledger.pay(100)
  expect ledger.payable() == "0 100.00, B 50.00"
}

test "a refused entry changes nothing" {
  var ledger = two_invoices()
  largest = Money.units(Int.max_value())
  expect ledger.bill("A", 1, day(1)) fails :duplicate_invoice("A")
  expect ledger.pay(1, "Z") fails :unknown_invoice("Z")
  expect ledger.bill("C", largest, day(1)) fails :too_much_money
  expect ledger.pay(largest) fails :too_much_money
  expect ledger == two_invoices()
}

test "a bounced check reopens every invoice that it paid" {
  var ledger = two_invoices()
  ledger.pay(60, "A", check: "7")
  ledger.pay(50, check: "7")
  ledger.pay(10, "B", check: "8")
  ledger.bounce("7")
  expect ledger.payable() == "A 100.00, B 40.00"
}

test "a check can be deposited again on the day that it bounced, and bounce again" {
  var ledger = two_invoices()
  ledger.pay(100, "A", check: "7")
  ledger.bounce("7")
  ledger.pay(100, "A", check: "7")
  expect ledger.payable() == "B 50.00"
  ledger.bounce("7")
  expect ledger.payable() == "A 100.00, B 50.00"
}

test "a bounce spares an older check with the same number" {
  var ledger = two_invoices()
  ledger.pay(100, "A", check: "7", on: 1)
  ledger.pay(50, "B", check: "7", on: 400)
  ledger.bounce("7")
  expect ledger.bounce("7") fails :already_bounced("7")
  expect ledger.bounce("8") fails :unknown_check("8")
  expect ledger.payable() == "B 50.00"
}

test "disputes add up, and are payable again once they're resolved" {
  var ledger = two_invoices()
  ledger.dispute("A", 30)
  ledger.dispute("A", 5)
  ledger.dispute("B", none)
  expect ledger.payable() == "A 65.00, B 0.00"
  expect ledger.statement().balances.map(balance => balance.disputed) == [35, 50]
  ledger.resolve("A")
  expect ledger.payable() == "A 100.00, B 0.00"
  expect ledger.resolve("A") fails :not_disputed("A")
  expect ledger.dispute("Z", none) fails :unknown_invoice("Z")
}

test "a payment that names no invoice skips what's disputed" {
  var ledger = two_invoices()
  ledger.dispute("A", 30)
  ledger.pay(120)
  expect ledger.statement().balances
    == [Balance { invoice: "A", due: day(10), payable: 0, disputed: 30 }]
}

test "a payment that names a disputed invoice pays the disputed part last" {
  var ledger = two_invoices()
  ledger.dispute("A", 30)
  ledger.pay(80, "A")
  expect ledger.statement().balances[0]
    == Balance { invoice: "A", due: day(10), payable: 0, disputed: 20 }
}

// A notice lists these invoices.
fn Ledger.chase(edit self, numbers: [Text]) {
  @mark_listed(@statement().balances.filter(balance => numbers.has(balance.invoice)))
}

test "money stays on a listed invoice, whether it came before the notice or after" {
  var ledger = two_invoices()
  ledger.pay(10)
  ledger.chase(["A"])
  ledger.pay(20)
  ledger.bill("C", 500, day(0))
  expect ledger.payable() == "C 500.00, A 70.00, B 50.00"
  ledger.pay(40)
  expect ledger.payable() == "C 460.00, A 70.00, B 50.00"
}

test "it's the later money that stays, when older money is on an invoice ahead" {
  var ledger = two_invoices()
  ledger.chase(["B"])
  ledger.pay(100, check: "7")
  ledger.pay(50, check: "8")
  bounced = each("7", "8")
  ledger.bounce(bounced)
  expect ledger.payable() == if bounced == "7" { "A 100.00" } else { "B 50.00" }
}

test "a dispute or a payment that names the invoice frees the latest money first" {
  var ledger = two_invoices()
  ledger.chase(["A", "B"])
  ledger.pay(60, check: "7")
  ledger.pay(40, check: "8")
  if each(true, false) { ledger.dispute("A", 30) } else { ledger.pay(30, "A") }
  expect ledger.payable().ends_with("B 20.00")
  ledger.bounce("8")
  expect ledger.payable() == "A 10.00, B 50.00"
}

// Both checks name A, and the second is left over.
fn paid_twice(listed: [Text]) -> Ledger {
  var ledger = two_invoices()
  ledger.chase(listed)
  ledger.pay(100, "A", check: "7")
  ledger.pay(100, "A", check: "8")
  ledger
}

test "left-over money goes back to the invoice that it names, even if a listed one keeps it" {
  var ledger = paid_twice([each("A", "B")])
  ledger.bounce("7")
  expect ledger.payable() == "B 50.00"
}

test "the oldest payment goes back first, even if a later one is only credit" {
  var ledger = two_invoices()
  ledger.chase(["B"])
  for check in ["6", "7", "8", "9"] { ledger.pay(50, "A", check) }  // B keeps check 8.
  ledger.bill("C", 70, day(0))
  ledger.bounce("7")
  expect ledger.payable() == "C 20.00, B 50.00"
}

test "left-over money goes back to the disputed part too" {
  var ledger = paid_twice(["B"])
  ledger.dispute("A", 60)
  ledger.bounce("7")
  expect ledger.payable() == "B 50.00"
}

test "an invoice that lost left-over money can keep other money, and free it" {
  var ledger = paid_twice(["A", "B"])
  ledger.bounce("7")
  ledger.pay(50, check: "9")
  ledger.dispute("B", none)
  expect ledger.statement().credit == 50
  ledger.bounce("9")
  expect ledger.payable() == "B 0.00" and ledger.statement().credit == 0
}

test "money that went back to the invoice that it names stays there after some other bounce" {
  var ledger = paid_twice(["B"])
  ledger.bounce("7")
  ledger.bill("C", 70, day(0))
  ledger.pay(1, check: "9")
  ledger.bounce("9")
  ledger.dispute("B", none)
  expect ledger.payable() == "C 70.00, B 0.00"
}

test "an invoice that a bounce reopened can be listed, and then keeps its money" {
  var ledger = two_invoices()
  ledger.pay(100, check: "7")
  ledger.bounce("7")
  ledger.chase(["A"])
  ledger.pay(100)
  ledger.bill("C", 70, day(0))
  expect ledger.payable() == "C 70.00, B 50.00"
}

test "money can go back to one invoice after another" {
  var ledger = two_invoices()
  ledger.bill("C", 50, day(30))
  ledger.chase(["A", "B", "C"])
  ledger.pay(100, "A", check: "1")
  ledger.pay(50, "B", check: "2")
  ledger.pay(50, "B")  // C keeps this.
  ledger.bounce("2")
  ledger.pay(50, "A")  // B keeps this.
  ledger.bounce("1")
  ledger.bill("D", 70, day(0))
  ledger.dispute("C", none)
  expect ledger.payable() == "D 70.00, A 50.00, C 0.00"
}

// A, for 100, is due first and has 10 in dispute. A notice has listed B and C, for 50 each.
fn one_paused_and_two_listed() -> Ledger {
  var ledger = two_invoices()
  ledger.bill("C", 50, day(30))
  ledger.dispute("A", 10)
  ledger.chase(["B", "C"])
  ledger
}

test "new money pays listed invoices first, but only if disputes pause the invoice" {
  var ledger = one_paused_and_two_listed()
  scope = each(DisputeScope.all)
  ledger.pay(60, "B", scope: scope)
  expect ledger.payable() == if scope is :invoice { "A 90.00, C 40.00" } else { "A 80.00, C 50.00" }
  ledger.pay(60, scope: scope)
  expect ledger.payable() == if scope is :invoice { "A 70.00" } else { "A 20.00, C 50.00" }
}

test "money that's freed later doesn't pay listed invoices first" {
  var ledger = one_paused_and_two_listed()
  ledger.pay(50, scope: :invoice)
  if each(true, false) { ledger.dispute("B", 30) } else { ledger.pay(30, "B", scope: :invoice) }
  expect ledger.payable().starts_with("A 60.00") and ledger.payable().ends_with("C 50.00")
}

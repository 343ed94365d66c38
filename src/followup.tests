import ./events { Event }
import ./helpers { day, four_stages }

fn review_on(today: Int, rows: [(Int, Text, Event)]) -> List<Standing> {
  var history = List<Entry>()
  for at, (number, customer, event) in rows {
    history.push(Entry { date: day(number), customer, event, line: at + 1 })
  }

  review(four_stages(), history, day(today))
}

test "entries are gathered by customer and by date, and later ones are left out" {
  [acme, zeno] = review_on(11, [
    (0, "Zeno", :invoice("1", 70, day(30))),
    (1, "ACME ", :sent("Reminder")),
    (12, "Acme", :payment(100, none, none)),
    (-30, "Acme", :invoice("1", 100, day(0))),
  ]) else panic("there are two customers")
  expect acme.customer == "Acme" and acme.last_notice == SentNotice { stage: 0, date: day(1) }
  expect acme.next is :send(notice) and notice.stage == 1 and notice.demand.total == 100
  expect zeno.customer == "Zeno" and zeno.next is :nothing_to_demand
}

test "an empty history has no customers" { expect review_on(0, []).is_empty() }

test "an entry can't use another customer's invoice" {
  expect review_on(9, [
    (0, "Acme", :invoice("1", 100, day(0))),
    (1, "Zeno", :payment(5, "1", none)),
  ]) fails BadEntry { line: 2, reason: "this customer has no invoice 1 by that date" }
}

test "a wrong notice and a broken promise are pointed out until their debt is paid" {
  rows: List<(Int, Text, Event)> = [
    (0, "Acme", :invoice("1", 100, day(0))),
    (1, "Acme", :sent("Final")),
    (2, "Acme", :promise(100, day(5))),
    (9, "Acme", :payment(100, "1", none)),
    (9, "Acme", :invoice("2", 100, day(10))),
  ]

  before = review_on(8, rows)[0]
  expect before.out_of_turn == SentNotice { stage: 2, date: day(1) } and before.last_notice is none
  expect before.broken_promise == BrokenPromise { amount: 100, by: day(5), received: 0 }
  after = review_on(20, rows)[0]
  expect after.out_of_turn is none and after.broken_promise is none
}

test "a customer who was never billed is pointed out" {
  expect not review_on(0, [(0, "Acmee", :payment(5, none, none))])[0].was_billed
}

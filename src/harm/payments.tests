// Harm from asking for money that was paid, or from a bad check that wins time.
import ../followup { Standing }
import ../helpers { four_stages }
import ../money { Total }
import ../policy { DisputeScope, Policy }
import ./books { BookStep, Books, Cents, UpToTwo }

fn Standing.payable(self, invoice: Str) -> Total {
  @statement.balances.sum(balance => if balance.invoice == invoice { balance.payable } else { 0 })
}

fn Books.amount_of(self, check: Str) -> Total {
  @history.sum(entry => if entry.event is :payment(amount, _, number) and number == check {
    amount
  } else {
    0
  })
}

test "an invoice that we chased only grows by a bounce or the end of its own dispute" (
  scope: DisputeScope,
  is_hold: [Bool; 4],
  steps: [BookStep; 20],
) {
  var books = Books.new(scope, is_hold)
  for step in steps {
    before = books.standing()
    listed = books.listings.keys()
    books.take_step(step)
    after = books.standing()
    if step is :bounce(back) {
      // No more comes back than the check was for.
      expect listed.sum(invoice => max(after.payable(invoice) - before.payable(invoice), 0))
        <= books.amount_of("{books.checks - back}")
    } else {
      for invoice in listed {
        is_resolved = step is :resolve(back) and books.invoice(back) == invoice
        expect is_resolved or after.payable(invoice) <= before.payable(invoice)
      }
    }
  }
}

fn Books.paid_on(self, invoice: Str) -> Total {
  @history.sum(entry => {
    :payment(amount, named, some(check)) = entry.event else return 0
    has_bounced = @history.any(each => each.event == :bounce(check))
    if named == invoice and not has_bounced { amount } else { 0 }
  })
}

type GoodCheckStep =
  | pay(Cents, UpToTwo?)
  | bounce(UpToTwo)
  | dispute(UpToTwo, Cents)
  | resolve(UpToTwo)

test "what good checks have paid on an invoice is never owed again" (steps: [GoodCheckStep; 16]) {
  var books = Books { policy: four_stages() }
  for step in [BookStep.bill(5, -3), :bill(5, -2), :bill(5, -1), :send(0)] { books.take_step(step) }
  for step in steps {
    books.take_step(match step {
      :pay(cents, invoice) => :pay(cents, invoice)
      :bounce(back) => :bounce(back)
      :dispute(invoice, cents) => :dispute(invoice, cents)
      :resolve(invoice) => :resolve(invoice)
    })

    for balance in books.standing().statement.balances {
      expect balance.payable + balance.disputed + books.paid_on(balance.invoice) <= 0.05
    }
  }
}

// Any notice that's due is sent and paid, on a copy of the books.
fn Books.expect_total_to_pay_notice(take self, days_later: Int) {
  :send(notice) = @standing().next else return
  @send(notice.stage)
  @today += days_later
  @pay(notice.demand.total, none)
  after = @standing()
  for balance in notice.demand.balances { expect after.payable(balance.invoice) == 0 }
}

test "paying a notice's total leaves nothing on it to demand" (
  scope: DisputeScope,
  days_later: UpToTwo,
  disputed: UpToTwo,
  steps: [BookStep; 20],
) {
  var books = Books.new(scope, [false, false, false, true])
  for step in [BookStep.bill(9, -2), :bill(9, -1), :dispute(disputed, 1)] { books.take_step(step) }
  for step in steps {
    books.take_step(step)
    books.expect_total_to_pay_notice(days_later)
  }
}

// Ends the disputes and outlasts any promise, and says how many days are then left to wait.
fn Books.wait_after_pauses(edit self) -> Int {
  for number in 1..=@invoices { @write(:resolved("{number}")) }
  @today += 3
  next = @standing().next
  if next is :wait(days) { return days }
  expect next is :send(_)
  0
}

type BadCheckStep =
  | idle
  | good_check(invoice: UpToTwo, cents: Cents)
  | bad_check(invoice: UpToTwo?, cents: Cents)
  | bounce(check: UpToTwo)
  | dispute(invoice: UpToTwo, cents: UpToTwo)
  | resolve(invoice: UpToTwo)
  | promise(days_ahead: UpToTwo)
  | wrong_notice

test "nobody has longer to pay than if they had never written their bad checks" (
  scope: DisputeScope,
  steps: [BadCheckStep; 16],
) {
  var books = Books { policy: Policy { ..four_stages(), dispute_pauses: scope } }
  for step in [BookStep.bill(5, -1), :bill(3, -1), :send(0)] { books.take_step(step) }

  // The good checks name their invoices and never pay all of one, so bad ones can't displace them.
  var honest = copy books, bad = List<Text>()
  for step in steps {
    for_both: BookStep = match step {
      :idle => {
        books.today += 1
        honest.today += 1
        continue
      }
      :bad_check(invoice, cents) => {
        books.take_step(:pay(cents, invoice))
        bad.push("{books.checks}")
        continue
      }
      :bounce(back) => {
        if bad.get(bad.size - 1 - back) is some(check) { books.write(:bounce(check)) }
        continue
      }
      :good_check(invoice, cents) => {
        if books.standing().payable(books.invoice(invoice)).units <= cents { continue }
        :pay(cents, invoice)
      }
      :dispute(invoice, cents) => :dispute(invoice, cents + 1)
      :resolve(invoice) => :resolve(invoice)
      :promise(days_ahead) => :promise(days_ahead)
      :wrong_notice => :send(2)
    }

    books.take_step(for_both)
    honest.take_step(for_both)
  }

  for check in bad { books.write(:bounce(check)) }
  expect books.wait_after_pauses() <= honest.wait_after_pauses()
}

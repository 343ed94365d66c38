// What one customer was billed and has paid, and the balances that follow from that.
import time { Date }
import ./money { Amount, Money, Total }

pub data Invoice {
  number: Text,
  due: Date,
  amount: Amount,
  paid: Total = 0,  // Only the payments that name this invoice, which may be more than its amount.
  disputed: Total = 0,  // Its open disputes, which may be more than what's left to pay.
}

pub data Payment {
  date: Date,
  amount: Amount,
  invoice: Text? = none,
  check: Text? = none,
  has_bounced: Bool = false,
}

pub fn Payment.value(self) -> Total {
  if @has_bounced { 0 } else { @amount }
}

// What's left to pay on one invoice, as the part that isn't in dispute and the part that is.
pub data Balance { invoice: Text, due: Date, payable: Total, disputed: Total }

// An invoice is 1 day overdue on the day after it's due, and this is negative before it's due.
pub fn Balance.days_overdue(self, today: Date) -> Int { today.day_number() - @due.day_number() }

// The open invoices, with the earliest due first, and the money that no invoice needed.
pub data Statement { balances: List<Balance>, credit: Total }

pub type Refusal =
  | duplicate_invoice(Text)
  | unknown_invoice(Text)
  | unknown_check(Text)
  | already_bounced(Text)
  | not_disputed(Text)
  | too_much_money

Refusal is Shown {
  fn text(self) -> Text {
    match self {
      :duplicate_invoice(number) => "this customer already has an invoice {number}"
      :unknown_invoice(number) => "this customer has no invoice {number} by that date"
      :unknown_check(check) => "this customer hasn't paid with check {check} by that date"
      :already_bounced(check) => "check {check} has already bounced"
      :not_disputed(number) => "invoice {number} has no open dispute"
      :too_much_money => "this customer's amounts are too large to add up"
    }
  }
}

pub type Ledger {
  pub readonly invoices: List<Invoice> = [],  // The earliest due is first.
  pub readonly payments: List<Payment> = [],
  numbers: Set<Text> = Set(),
  unassigned: Total = 0,  // The payments that name no invoice.
  turnover: Total = 0,    // Every amount so far. While this fits, so does any sum of them.
}
  // Each payment is counted once, unless it bounced.
  claim @invoices.sum(invoice => invoice.paid) + @unassigned
    == @payments.sum(payment => payment.value())

pub fn Ledger.new() -> Ledger { Ledger {} }

pub fn Ledger.bill(edit self, number: Str, amount: Amount, due: Date) {
  if @numbers.has(number) { fail Refusal.duplicate_invoice(number) }
  @turnover = @turnover_with(amount)
  _ = @numbers.add(number)
  place = @invoices.partition_point(invoice => invoice.due <= due)
  @invoices.insert(place, Invoice { number, due, amount })
}

pub fn Ledger.receive(edit self, take payment: Payment) {
  turnover = @turnover_with(payment.amount)
  if payment.invoice is some(number) {
    @invoices[position_of(@invoices, number)].paid += payment.value()
  } else {
    @unassigned += payment.value()
  }

  @turnover = turnover
  @payments.push(payment)
}

// Takes back all that a check paid, which may be several payments on one day. Earlier days are left
// alone, since a customer who changes banks may use a check's number again.
pub fn Ledger.bounce(edit self, check: Str) {
  // No other check's payment is taken back.
  claim @payments.size == old @payments.size
  claim every at, payment in old @payments { payment.check == check or @payments[at] == payment }

  latest =
    @payments.last_where(payment => payment.check == check) else fail Refusal.unknown_check(check)
  if latest.has_bounced { fail Refusal.already_bounced(check) }
  received = latest.date
  for at in 0..@payments.size {
    if @payments[at].check == check and @payments[at].date == received { @take_back(at) }
  }
}

fn Ledger.take_back(edit self, at: Size) {
  value = @payments[at].value()
  if @payments[at].invoice is some(number) {
    position = position_of(@invoices, number) catch _ { panic("a payment's invoice is kept") }
    @invoices[position].paid -= value
  } else {
    @unassigned -= value
  }

  @payments[at].has_bounced = true
}

// Adds to what's already in dispute on the invoice. With no amount, all of it is disputed.
pub fn Ledger.dispute(edit self, number: Str, amount: Amount?) {
  claim if succeeds {
    any at, invoice in @invoices {
      invoice.number == number
        and invoice.disputed == (old @invoices)[at].disputed + (amount else invoice.amount)
    }
  }

  position = position_of(@invoices, number)
  disputed = amount else @invoices[position].amount
  @turnover = @turnover_with(disputed)
  @invoices[position].disputed += disputed
}

// Closes all of the invoice's disputes.
pub fn Ledger.resolve(edit self, number: Str) {
  edit invoice = @invoices[position_of(@invoices, number)]
  if invoice.disputed == 0 { fail Refusal.not_disputed(number) }
  invoice.disputed = 0
}

fn Ledger.turnover_with(self, amount: Amount) -> Total {
  Money.checked_add(@turnover, amount) else fail Refusal.too_much_money
}

// Searches from the end, since most entries are about a recent invoice.
fn position_of(invoices: [Invoice], number: Str) -> Size {
  invoices.find_last_where(invoice => invoice.number == number)
    else fail Refusal.unknown_invoice(number)
}

fn Invoice.unpaid(self) -> Total { max(@amount - @paid, 0) }

fn Invoice.overpaid(self) -> Total { max(@paid - @amount, 0) }

// A payment goes to the undisputed part of its invoice first.
fn Invoice.unpaid_in_dispute(self) -> Total { min(@disputed, @unpaid()) }

// Whether the balance is for this invoice, and leaves out all that was paid on it or is disputed.
pub spec fn is_fair(balance: Balance, invoice: Invoice) -> Bool {
  balance.invoice == invoice.number
    and balance.due == invoice.due
    and (balance.payable == 0
      or balance.payable + invoice.disputed + invoice.paid <= invoice.amount)
}

// Money that names no invoice, or is more than its invoice needed, pays the earliest due first. It
// never pays a disputed amount, since the customer's other debts would then be demanded in its
// place.
pub fn Ledger.statement(self) -> Statement {
  // The balances come to what was billed, less what was paid.
  claim result.balances.sum(balance => balance.payable + balance.disputed) - result.credit
    == @invoices.sum(invoice => invoice.amount) - @payments.sum(payment => payment.value())

  // Nobody has something to pay while we hold spare money of theirs.
  claim result.credit == 0 or result.balances.all(balance => balance.payable == 0)

  claim every balance in result.balances {
    any invoice in @invoices { is_fair(balance, invoice) }
  }

  var spare: Total = @unassigned + @invoices.sum(invoice => invoice.overpaid())
  var balances = List<Balance>()
  for at, invoice in @invoices {
    invariant balances.sum(balance => balance.payable + balance.disputed) - spare
      == @invoices[..at].sum(each => each.amount - each.paid)
        - @unassigned
        - @invoices[at..].sum(each => each.overpaid())

    disputed = invoice.unpaid_in_dispute()
    undisputed = invoice.unpaid() - disputed
    applied = min(spare, undisputed)
    spare -= applied
    payable = undisputed - applied
    if payable > 0 or disputed > 0 {
      balances.push(Balance { invoice: invoice.number, due: invoice.due, payable, disputed })
    }
  }

  Statement { balances, credit: spare }
}

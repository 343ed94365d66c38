// What one customer was billed and has paid, and the balances that follow from that.
import time { Date }
import ./money { Amount, Money, Total }
import ./placement { Invoice, Placement, nothing_bounced, one_more_bounced, payable_before }
import ./purse { Share }

pub data Payment {
  date: Date,
  amount: Amount,
  invoice: Text? = none,
  check: Text? = none,
  has_bounced: Bool = false,
}

pub fn Payment.value(self) -> Total {
  if @has_bounced { 0 } else { @amount }
}

pub fn Payment.names_any(self, invoices: Set<Text>) -> Bool {
  @invoice is some(number) and invoices.has(number)
}

// What's left to pay on one invoice, as the part that isn't in dispute and the part that is.
pub data Balance { invoice: Text, due: Date, payable: Total, disputed: Total }

// An invoice is 1 day overdue on the day after it's due, and this is negative before it's due.
pub fn Balance.days_overdue(self, today: Date) -> Int { today.day_number() - @due.day_number() }

// The open invoices, with the earliest due first, and the money that no invoice needed.
pub data Statement { balances: List<Balance>, credit: Total }

pub type Refusal =
  | duplicate_invoice(Text)
  | unknown_invoice(Text)
  | unknown_check(Text)
  | already_bounced(Text)
  | not_disputed(Text)
  | too_much_money

Refusal is Shown {
  fn text(self) -> Text {
    match self {
      :duplicate_invoice(number) => "this customer already has an invoice {number}"
      :unknown_invoice(number) => "this customer has no invoice {number} by that date"
      :unknown_check(check) => "this customer hasn't paid with check {check} by that date"
      :already_bounced(check) => "check {check} has already bounced"
      :not_disputed(number) => "invoice {number} has no open dispute"
      :too_much_money => "this customer's amounts are too large to add up"
    }
  }
}

pub type Ledger {
  pub readonly placement: Placement = Placement.new(),
  pub readonly payments: List<Payment> = [],
  numbers: Set<Text> = Set(),
  turnover: Total = 0,  // Every amount so far. While this fits, so does any sum of them.
}
  // Each payment is counted once, unless it bounced.
  claim @placement.total() == @payments.sum(payment => payment.value())
  // And each one's own money is all there, so a bounce leaves none behind and takes no other's.
  claim every at: Size { @placement.from(at) == value_at(@payments, at) }
  claim @placement.is_settled()

spec fn value_at(payments: [Payment], at: Int) -> Money {
  if 0 <= at < payments.size { payments[at].value() } else { 0 }
}

pub fn Ledger.new() -> Ledger { Ledger {} }

pub fn Ledger.bill(edit self, number: Str, amount: Amount, due: Date) {
  if @numbers.has(number) { fail Refusal.duplicate_invoice(number) }
  @turnover = @turnover_with(amount)
  _ = @numbers.add(number)
  @placement.bill(number, amount, due)
  @placement.settle()
}

pub fn Ledger.receive(edit self, take payment: Payment) {
  turnover = @turnover_with(payment.amount)
  invoice = payment.invoice.map(number => @position_of(number))
  @turnover = turnover
  @payments.push(payment)
  if payment.has_bounced { return }
  @placement.receive(
    Share { payment: @payments.size - 1, amount: payment.amount },
    invoice,
    @payments,
  )
  @placement.settle()
}

// Takes back all that a check paid, which may be several payments on one day. Earlier days are left
// alone, since a customer who changes banks may use a check's number again.
pub fn Ledger.bounce(edit self, check: Str) {
  // No other check's payment is taken back.
  claim @payments.size == old @payments.size
  claim every at, payment in old @payments { payment.check == check or @payments[at] == payment }

  latest =
    @payments.last_where(payment => payment.check == check) else fail Refusal.unknown_check(check)
  if latest.has_bounced { fail Refusal.already_bounced(check) }
  received = latest.date
  var amount: Total = 0
  proof nothing_bounced(@placement, @payments)
  for at in 0..@payments.size {
    invariant amount == @placement.bounced(@payments)

    if @payments[at].check == check and @payments[at].date == received {
      spec before = @payments
      amount += @payments[at].value()
      @payments[at].has_bounced = true
      proof one_more_bounced(@placement, before, @payments, at)
    }
  }

  @placement.take_back(amount, @payments)
  @placement.settle()
}

// Adds to what's already in dispute on the invoice. With no amount, all of it is disputed.
pub fn Ledger.dispute(edit self, number: Str, amount: Amount?) {
  claim if succeeds {
    any at, invoice in @placement.invoices {
      invoice.number == number
        and invoice.disputed
          == (old @placement.invoices)[at].disputed + (amount else invoice.amount)
    }
  }

  position = @position_of(number)
  disputed = amount else @placement.invoices[position].amount
  @turnover = @turnover_with(disputed)
  @placement.dispute(position, disputed, @payments)
  @placement.settle()
}

// Closes all of the invoice's disputes.
pub fn Ledger.resolve(edit self, number: Str) {
  // It never raises what's asked for on another invoice that a notice has listed.
  spec before = (old self).statement().balances

  claim every balance in @statement().balances {
    balance.invoice == number
      or balance.payable == 0
      or any invoice in old @placement.invoices {
        invoice.number == balance.invoice and not invoice.is_listed
      }
      or any earlier in before {
        earlier.invoice == balance.invoice and earlier.payable >= balance.payable
      }
  }

  position = @position_of(number)
  if @placement.invoices[position].disputed == 0 { fail Refusal.not_disputed(number) }
  @placement.resolve(position)
  @placement.settle()
}

// Records that a notice in turn has listed these balances, so that the money on them stays there.
pub fn Ledger.mark_listed(edit self, balances: [Balance]) {
  @placement.mark_listed(Set.of(balances.map(balance => balance.invoice)))
  @placement.settle()
}

fn Ledger.turnover_with(self, amount: Amount) -> Total {
  Money.checked_add(@turnover, amount) else fail Refusal.too_much_money
}

fn Ledger.position_of(self, number: Str) -> Size {
  @placement.find(number) else fail Refusal.unknown_invoice(number)
}

// Whether the balance is for this invoice, and leaves out all that was paid on it or is disputed.
pub spec fn is_fair(balance: Balance, invoice: Invoice) -> Bool {
  balance.invoice == invoice.number
    and balance.due == invoice.due
    and (balance.payable == 0
      or balance.payable + invoice.disputed + invoice.named.total + invoice.kept.total
        <= invoice.amount)
}

// Spare money pays the earliest due first. It never pays a disputed amount, since the customer's
// other debts would then be demanded in its place.
pub fn Ledger.statement(self) -> Statement {
  // The balances come to what was billed, less what was paid.
  claim result.balances.sum(balance => balance.payable + balance.disputed) - result.credit
    == @placement.invoices.sum(invoice => invoice.amount)
      - @payments.sum(payment => payment.value())

  // Nobody has something to pay while we hold spare money of theirs.
  claim result.credit == 0 or result.balances.all(balance => balance.payable == 0)

  claim every balance in result.balances {
    any invoice in @placement.invoices { is_fair(balance, invoice) }
  }

  // A listed invoice's balance doesn't depend on spare money, which other invoices could draw away.
  claim every invoice in @placement.invoices {
    not invoice.is_listed or invoice.payable() == 0 or any balance in result.balances {
      balance.invoice == invoice.number and balance.payable == invoice.payable()
    }
  }

  invoices = @placement.invoices
  var spare = @placement.spare.total
  var balances = List<Balance>()
  for at, invoice in invoices {
    invariant balances.sum(balance => balance.payable + balance.disputed) - spare
      == invoices[..at].sum(each => each.amount - each.named.total - each.kept.total)
        - @placement.spare.total

    invariant spare == max(@placement.spare.total - payable_before(invoices, at), 0)

    disputed = invoice.unpaid_in_dispute()
    applied = min(spare, invoice.payable())
    spare -= applied
    payable = invoice.payable() - applied
    if payable > 0 or disputed > 0 {
      balances.push(Balance { invoice: invoice.number, due: invoice.due, payable, disputed })
    }
  }

  Statement { balances, credit: spare }
}

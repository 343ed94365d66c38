// What one customer was billed and has paid, and the balances that follow from that.
import time { Date }
import ./facts
import ./money { Amount, Money, Total }
import ./placement { Invoice, Placement, Terms, payable_before }
import ./policy { DisputeScope }
import ./purse { Share }

pub data Payment {
  date: Date,
  amount: Amount,
  invoice: Text? = none,
  check: Text? = none,
  has_bounced: Bool = false,
}

pub fn Payment.value(self) -> Total {
  if @has_bounced { 0 } else { @amount }
}

pub fn Payment.names_any(self, invoices: Set<Text>) -> Bool {
  @invoice is some(number) and invoices.has(number)
}

// What's left to pay on one invoice, as the part that isn't in dispute and the part that is.
pub data Balance { invoice: Text, due: Date, payable: Total, disputed: Total }

// An invoice is 1 day overdue on the day after it's due, and this is negative before it's due.
pub fn Balance.days_overdue(self, today: Date) -> Int { today.day_number() - @due.day_number() }

// The open invoices, with the earliest due first, and the money that no invoice needed.
pub data Statement { balances: List<Balance>, credit: Total }

pub type Refusal =
  | duplicate_invoice(Text)
  | unknown_invoice(Text)
  | unknown_check(Text)
  | already_bounced(Text)
  | not_disputed(Text)
  | too_much_money

Refusal is Shown {
  fn text(self) -> Text {
    match self {
      :duplicate_invoice(number) => "this customer already has an invoice {number}"
      :unknown_invoice(number) => "this customer has no invoice {number} by that date"
      :unknown_check(check) => "this customer hasn't paid with check {check} by that date"
      :already_bounced(check) => "check {check} has already bounced"
      :not_disputed(number) => "invoice {number} has no open dispute"
      :too_much_money => "this customer's amounts are too large to add up"
    }
  }
}

pub type Ledger {
  pub readonly placement: Placement = Placement.new(),
  pub readonly payments: List<Payment> = [],
  numbers: Set<Text> = Set(),
  turnover: Total = 0,  // Every amount so far. While this fits, so does any sum of them.
}
  // Each payment is counted once, unless it bounced.
  claim @placement.total() == @payments.sum(payment => payment.value())
  // And each one's own money is all there, so a bounce leaves none behind and takes no other's.
  claim every at: Size { @placement.from(at) == value_at(@payments, at) }
  claim @placement.is_settled()
  // An invoice has all that it needs of the good money that names it.
  claim @placement.tracks(@payments)
  claim every invoice in @placement.invoices { @placement.needs_none(invoice, @payments) }
  claim every payment in @payments { payment.invoice is none or payment.names_any(@numbers) }
  claim every number: Text { @numbers.has(number) == (@terms(number) is not none) }
  claim every pub method except [bill, dispute, resolve] {
    every number: Text { @terms(number) == (old self).terms(number) }
  }
  claim every pub method except [bill] { @placement.billed() == (old self).placement.billed() }
  claim every pub method except [receive, bounce] { @payments == old @payments }
  claim every pub method except [mark_listed] {
    every number: Text { @is_listed(number) == (old self).is_listed(number) }
  }
  claim every pub method except [bounce, resolve] {
    every number: Text { not grows(old self, self, number) }
  }

spec fn value_at(payments: [Payment], at: Int) -> Money {
  if 0 <= at < payments.size { payments[at].value() } else { 0 }
}

pub fn Ledger.new() -> Ledger { Ledger {} }

// This is none if there's no such invoice.
pub spec fn Ledger.terms(self, number: Text) -> Terms? {
  placement.terms_in(@placement.invoices, number)
}

pub spec fn Ledger.is_listed(self, number: Text) -> Bool {
  any invoice in @placement.invoices { invoice.number == number and invoice.is_listed }
}

// What's left to pay on an invoice, before spare money.
pub spec fn Ledger.unpaid(self, number: Text) -> Money {
  if @placement.invoices.last_where(invoice => invoice.number == number) is some(invoice) {
    invoice.payable()
  } else {
    0
  }
}

// Whether a listed invoice has more to pay than it had.
pub spec fn grows(before: Ledger, after: Ledger, number: Text) -> Bool {
  before.is_listed(number) and after.unpaid(number) > before.unpaid(number)
}

// Whether the later statement asks for no more on this invoice.
pub spec fn asks_no_more(before: Statement, after: Statement, number: Text) -> Bool {
  every balance in after.balances {
    balance.invoice != number or balance.payable == 0 or any earlier in before.balances {
      earlier.invoice == number and earlier.payable >= balance.payable
    }
  }
}

pub fn Ledger.bill(edit self, number: Str, amount: Amount, due: Date) {
  claim if succeeds { (old self).terms(number) is none }
  claim if succeeds {
    @placement.billed() == (old self).placement.billed() + amount
  }

  claim every each: Text {
    @terms(each)
      == if succeeds and each == number { Terms { due, amount } } else { (old self).terms(each) }
  }

  if @numbers.has(number) { fail Refusal.duplicate_invoice(number) }
  @turnover = @turnover_with(amount)
  _ = @numbers.add(number)
  @placement.bill(number, amount, due)
  @placement.settle()
}

pub fn Ledger.receive(edit self, take payment: Payment, scope: DisputeScope) {
  claim if succeeds { @payments == old @payments + [payment] }
  claim if succeeds and payment.invoice is some(number) {
    @unpaid(number) <= max((old self).unpaid(number) - payment.value(), 0)
  }

  turnover = @turnover_with(payment.amount)
  invoice = payment.invoice.map(number => @position_of(number))
  proof placement.left_over_is_here(@placement, @payments.size)
  @turnover = turnover
  @payments.push(payment)
  if payment.has_bounced { return }
  @placement.receive(Share { payment: @payments.size - 1, amount: payment.amount }, invoice, scope)
  @placement.settle()
}

// Takes back all that a check paid, which may be several payments on one day. Earlier days are left
// alone, since a customer who changes banks may use a check's number again.
pub fn Ledger.bounce(edit self, check: Str) {
  claim if succeeds { @payments == facts.after_bounce(old @payments, check) }

  // No other check's payment is taken back.
  claim @payments.size == old @payments.size
  claim every at, payment in old @payments { payment.check == check or @payments[at] == payment }

  latest =
    @payments.last_where(payment => payment.check == check) else fail Refusal.unknown_check(check)
  if latest.has_bounced { fail Refusal.already_bounced(check) }
  received = latest.date
  var amount: Total = 0
  proof placement.nothing_bounced(@placement, @payments)
  for at in 0..@payments.size {
    invariant amount == @placement.bounced(@payments)
    invariant every each, payment in old @payments {
      @payments[each]
        == if each < at and payment.check == check and payment.date == received {
          Payment { ..payment, has_bounced: true }
        } else {
          payment
        }
    }

    if @payments[at].check == check and @payments[at].date == received {
      spec before = @payments
      amount += @payments[at].value()
      @payments[at].has_bounced = true
      proof placement.one_more_bounced(@placement, before, @payments, at)
    }
  }

  reopened = @placement.take_back(amount, @payments)
  @placement.refill(reopened, @payments)
  @placement.settle()
}

// Adds to what's already in dispute on the invoice. With no amount, all of it is disputed.
pub fn Ledger.dispute(edit self, number: Str, amount: Amount?) {
  claim every each: Text {
    @terms(each)
      == if succeeds and each == number and (old self).terms(each) is some(terms) {
        Terms { ..terms, disputed: terms.disputed + (amount else terms.amount) }
      } else {
        (old self).terms(each)
      }
  }

  claim if succeeds { @terms(number) is not none }

  position = @position_of(number)
  disputed = amount else @placement.invoices[position].amount
  @turnover = @turnover_with(disputed)
  @placement.dispute(position, disputed)
  @placement.settle()
}

// Closes all of the invoice's disputes.
pub fn Ledger.resolve(edit self, number: Str) {
  claim every each: Text {
    @terms(each)
      == if succeeds and each == number and (old self).terms(each) is some(terms) {
        Terms { ..terms, disputed: 0 }
      } else {
        (old self).terms(each)
      }
  }

  claim every each: Text { each == number or not grows(old self, self, each) }

  position = @position_of(number)
  if @placement.invoices[position].disputed == 0 { fail Refusal.not_disputed(number) }
  @placement.resolve(position)
  @placement.settle()
}

// Records that a notice in turn has listed these balances, so that the money on them stays there.
pub fn Ledger.mark_listed(edit self, balances: [Balance]) {
  proved require every balance in balances {
    balance.payable > 0 and @statement().balances.has(balance)
  }

  claim every each: Text {
    @is_listed(each)
      == ((old self).is_listed(each) or balances.any(balance => balance.invoice == each))
  }

  @placement.mark_listed(Set.of(balances.map(balance => balance.invoice)))
  @placement.settle()
}

fn Ledger.turnover_with(self, amount: Amount) -> Total {
  Money.checked_add(@turnover, amount) else fail Refusal.too_much_money
}

fn Ledger.position_of(self, number: Str) -> Size {
  @placement.find(number) else fail Refusal.unknown_invoice(number)
}

// Whether the balance is for this invoice, and leaves out all that was paid on it or is disputed.
pub spec fn is_fair(balance: Balance, invoice: Invoice) -> Bool {
  balance.invoice == invoice.number
    and balance.due == invoice.due
    and (balance.payable == 0
      or balance.payable + invoice.disputed + invoice.named.total + invoice.kept.total
        <= invoice.amount)
}

// Whether the balance asks for nothing that's disputed, and shows the dispute until it's paid.
pub spec fn keeps_to(balance: Balance, terms: Terms) -> Bool {
  balance.due == terms.due
    and balance.payable + balance.disputed <= terms.amount
    and (balance.disputed == terms.disputed
      or (balance.payable == 0 and 0 < balance.disputed < terms.disputed))
}

// Spare money pays the earliest due first. It never pays a disputed amount, since the customer's
// other debts would then be demanded in its place.
pub fn Ledger.statement(self) -> Statement {
  // The balances come to what was billed, less what was paid.
  claim result.balances.sum(balance => balance.payable + balance.disputed) - result.credit
    == @placement.invoices.sum(invoice => invoice.amount)
      - @payments.sum(payment => payment.value())

  // Nobody has something to pay while we hold spare money of theirs.
  claim result.credit == 0 or result.balances.all(balance => balance.payable == 0)

  claim every balance in result.balances {
    any invoice in @placement.invoices { is_fair(balance, invoice) }
  }

  claim every balance in result.balances {
    @terms(balance.invoice) is some(terms) and keeps_to(balance, terms)
  }

  // Every good payment that names an invoice has come off its balance.
  claim every balance in result.balances {
    @terms(balance.invoice) is some(terms)
      and balance.payable + balance.disputed
        <= terms.amount - facts.paid_on(@payments, balance.invoice)
  }

  // Spare money pays all of a covered invoice.
  claim every balance in result.balances {
    every at in 0..@placement.covered {
      balance.payable == 0 or balance.invoice != @placement.invoices[at].number
    }
  }

  // No invoice is on it twice.
  claim every at, balance in result.balances {
    every earlier in 0..at { result.balances[earlier].invoice != balance.invoice }
  }

  // A listed invoice's balance doesn't depend on spare money, which other invoices could draw away.
  claim every balance in result.balances { balance.payable <= @unpaid(balance.invoice) }
  claim every number: Text {
    not @is_listed(number) or @unpaid(number) == 0 or any balance in result.balances {
      balance.invoice == number and balance.payable == @unpaid(number)
    }
  }

  proof placement.named_money_is_in_place(@placement, @payments)
  invoices = @placement.invoices
  var spare = @placement.spare.total
  var balances = List<Balance>()
  for at, invoice in invoices {
    invariant balances.sum(balance => balance.payable + balance.disputed) - spare
      == invoices[..at].sum(each => each.amount - each.named.total - each.kept.total)
        - @placement.spare.total

    invariant spare == max(@placement.spare.total - payable_before(invoices, at), 0)
    invariant every each in invoices[..at] {
      not each.is_listed or each.payable() == 0 or any balance in balances {
        balance.invoice == each.number and balance.payable == each.payable()
      }
    }

    disputed = invoice.unpaid_in_dispute()
    applied = min(spare, invoice.payable())
    spare -= applied
    payable = invoice.payable() - applied
    if payable > 0 or disputed > 0 {
      balances.push(Balance { invoice: invoice.number, due: invoice.due, payable, disputed })
    }
  }

  Statement { balances, credit: spare }
}

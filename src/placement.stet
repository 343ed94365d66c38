// Which of a customer's invoices each part of their money is on.
part proofs/placement

import time { Date }
import ./facts
import ./ledger { Payment }
import ./money { Amount, Money, Total }
import ./policy { DisputeScope }
import ./purse { Purse, Share }

pub data Invoice {
  number: Text,
  due: Date,
  amount: Amount,
  disputed: Total = 0,         // Its open disputes, which may be more than what's left to pay.
  is_listed: Bool = false,     // Whether a notice that was sent in turn has listed it.
  named: Purse = Purse.new(),  // The money on it from payments that name it.
  kept: Purse = Purse.new(),   // Other money, which stays on it because it has been listed.
}

// What payments that name it could still pay.
fn Invoice.short(self) -> Total { @amount - @named.total }

// A payment goes to the undisputed part of its invoice first.
pub fn Invoice.unpaid_in_dispute(self) -> Total { min(@disputed, @short()) }

fn Invoice.unpaid_undisputed(self) -> Total { @short() - @unpaid_in_dispute() }

// What spare money could still pay on it.
pub fn Invoice.payable(self) -> Total { @unpaid_undisputed() - @kept.total }

// What we've asked for on it and are still waiting for, if a dispute pauses its whole invoice.
fn Invoice.awaited(self) -> Total {
  if @is_listed and @unpaid_in_dispute() == 0 { @payable() } else { 0 }
}

pub spec fn Invoice.from(self, payment: Int) -> Money { @named.from(payment) + @kept.from(payment) }

// Frees the kept money that the undisputed part no longer needs, the latest first.
fn Invoice.free_unneeded(edit self) -> Purse { @kept.take_beyond(@unpaid_undisputed()) }

// Each change has to be followed by `settle`.
pub type Placement {
  pub readonly invoices: List<Invoice> = [],  // The earliest due is first.

  // The money that names no invoice or is left over, and that no invoice keeps. It counts toward
  // the earliest due, the oldest money first.
  pub readonly spare: Purse = Purse.new(),

  // How much of each payment the invoice that it names didn't need. This is only a record of that
  // money, which is spare or kept by other invoices.
  pub readonly left_over: Purse = Purse.new(),

  // How many invoices `settle` has found to be covered, and how much spare money they take. With
  // these, an entry about a recent invoice needn't go through all the old ones.
  pub readonly covered: Size = 0,
  pub readonly covered_total: Total = 0,

  // Nothing is awaited on the invoices before this one. It saves going through the old ones when a
  // paused invoice keeps them from being covered.
  awaited_from: Size = 0,
}
  claim are_distinct(@invoices)
  claim every invoice in @invoices { invoice.named.total <= invoice.amount }
  claim every invoice in @invoices { invoice.kept.total <= invoice.unpaid_undisputed() }
  claim @covered <= @invoices.size and @covered_total == payable_before(@invoices, @covered)
  claim every at in 0..@covered { not @invoices[at].is_listed or @invoices[at].payable() == 0 }
  claim @awaited_from <= @invoices.size
  claim every at in 0..@awaited_from { @invoices[at].awaited() == 0 }
  claim every payment: Size { @left_over.from(payment) <= @loose(payment) }

pub spec fn payable_before(invoices: [Invoice], at: Int) -> Money {
  require 0 <= at <= invoices.size

  invoices[..at].sum(invoice => invoice.payable())
}

// Whether the spare money pays the covered invoices, and runs out before it reaches a listed one
// with something to pay.
pub spec fn Placement.is_settled(self) -> Bool {
  @covered_total <= @spare.total and every at, invoice in @invoices {
    not invoice.is_listed or invoice.payable() == 0 or @spare.total <= payable_before(@invoices, at)
  }
}

pub fn Placement.new() -> Placement { Placement {} }

pub spec fn Placement.billed(self) -> Money { @invoices.sum(invoice => invoice.amount) }

pub spec fn Placement.total(self) -> Money {
  @invoices.sum(invoice => invoice.named.total + invoice.kept.total) + @spare.total
}

// How much of one payment's money is here, on any invoice or spare.
pub spec fn Placement.from(self, payment: Int) -> Money {
  @invoices.sum(invoice => invoice.from(payment)) + @spare.from(payment)
}

// How much of one payment's money is spare or kept.
spec fn Placement.loose(self, payment: Int) -> Money {
  @invoices.sum(invoice => invoice.kept.from(payment)) + @spare.from(payment)
}

// Whether each good payment that names an invoice is on that one, or is recorded as left over.
pub spec fn Placement.tracks(self, payments: [Payment]) -> Bool {
  every invoice in @invoices {
    every at, payment in payments {
      payment.invoice != invoice.number
        or invoice.named.from(at) + @left_over.from(at) >= payment.value()
    }
  }
}

// Whether named money pays this invoice in full, or else none that names it is left over.
pub spec fn Placement.needs_none(self, invoice: Invoice, payments: [Payment]) -> Bool {
  invoice.short() == 0 or every at, payment in payments {
    payment.invoice != invoice.number or @left_over.from(at) == 0
  }
}

pub spec fn has_bounced(payments: [Payment], payment: Int) -> Bool {
  0 <= payment < payments.size and payments[payment].has_bounced
}

spec fn bounced_in(purse: Purse, payments: [Payment]) -> Money {
  purse.shares.sum(share => if has_bounced(payments, share.payment) { share.amount } else { 0 })
}

spec fn Invoice.bounced(self, payments: [Payment]) -> Money {
  bounced_in(@named, payments) + bounced_in(@kept, payments)
}

// How much of the money here is from payments that have bounced.
pub spec fn Placement.bounced(self, payments: [Payment]) -> Money {
  @invoices.sum(invoice => invoice.bounced(payments)) + bounced_in(@spare, payments)
}

// What an invoice is for, and how much of it is in dispute.
pub spec data Terms { due: Date, amount: Money, disputed: Money = 0 }

pub spec fn Invoice.terms(self) -> Terms {
  Terms { due: @due, amount: @amount, disputed: @disputed }
}

// Whether these are the same invoices, on the same terms.
pub spec fn only_moves_money(before: [Invoice], after: [Invoice]) -> Bool {
  after.size == before.size and every at, invoice in before {
    after[at].number == invoice.number
      and after[at].terms() == invoice.terms()
      and after[at].is_listed == invoice.is_listed
  }
}

// Whether these are the same invoices, on the same terms, and none has more to pay.
pub spec fn only_pays(before: [Invoice], after: [Invoice]) -> Bool {
  only_moves_money(before, after)
    and every at, invoice in before { after[at].payable() <= invoice.payable() }
}

// Whether each invoice has the same named money on it.
pub spec fn keeps_named(before: [Invoice], after: [Invoice]) -> Bool {
  after.size == before.size
    and every at, invoice in before { identical(after[at].named, invoice.named) }
}

// Whether the only change to named money is that the invoice at this position has this much more.
pub spec fn adds_named(
  before: [Invoice],
  after: [Invoice],
  at: Int,
  payment: Int,
  amount: Money,
) -> Bool {
  after.size == before.size and every each, invoice in before {
    added = if each == at { amount } else { 0 }
    after[each].named.total == invoice.named.total + added and every other: Size {
      after[each].named.from(other)
        == invoice.named.from(other) + if other == payment { added } else { 0 }
    }
  }
}

pub spec fn terms_in(invoices: [Invoice], number: Text) -> Terms? {
  if invoices.find_last_where(invoice => invoice.number == number) is some(at) {
    invoices[at].terms()
  } else {
    none
  }
}

pub spec fn are_distinct(invoices: [Invoice]) -> Bool {
  every at, invoice in invoices {
    every earlier in 0..at { invoices[earlier].number != invoice.number }
  }
}

// Searches from the end, since most entries are about a recent invoice.
pub fn Placement.find(self, number: Str) -> Size? {
  @invoices.find_last_where(invoice => invoice.number == number)
}

// Finds invoices that were overdue on a date. It searches back from there, so that an old notice's
// invoices are found as quickly as a new one's.
pub fn Placement.find_overdue(self, numbers: Set<Text>, date: Date) -> List<Invoice> {
  var found = List<Invoice>()
  for invoice in reverse @invoices[..@invoices.partition_point(each => each.due < date)] {
    if found.size == numbers.size { break }
    if numbers.has(invoice.number) { found.push(invoice) }
  }

  found
}

pub fn Placement.bill(edit self, number: Str, amount: Amount, due: Date) {
  proved require terms_in(@invoices, number) is none

  claim every each: Text {
    terms_in(@invoices, each)
      == if each == number { Terms { due, amount } } else { terms_in(old @invoices, each) }
  }

  claim @billed() == (old self).billed() + amount
  claim every invoice in old @invoices { @invoices.has(invoice) }
  claim every invoice in @invoices { invoice.number == number or (old @invoices).has(invoice) }
  claim @total() == (old self).total()
  claim every payment: Size { @from(payment) == (old self).from(payment) }

  at = @invoices.partition_point(invoice => invoice.due <= due)
  @uncover_from(at)
  @invoices.insert(at, Invoice { number, due, amount })
}

// Adds money for the invoice at this position, or for none.
pub fn Placement.receive(edit self, share: Share, invoice: Size?, scope: DisputeScope) {
  claim @total() == (old self).total() + share.amount and only_pays(old @invoices, @invoices)
  claim every payment: Size {
    @from(payment) == (old self).from(payment) + share.from(payment)
  }

  claim if invoice is some(at) {
    @invoices[at].payable() <= max((old @invoices)[at].payable() - share.amount, 0)
  }

  // The invoice gets what it needs of this money, and the rest is left over.
  spec paid = if invoice is some(at) { min(share.amount, (old @invoices)[at].short()) } else { 0 }

  claim adds_named(old @invoices, @invoices, invoice else 0, share.payment, paid)
  claim every payment: Size {
    @left_over.from(payment)
      == (old @left_over).from(payment)
        + if invoice is not none and payment == share.payment { share.amount - paid } else { 0 }
  }

  rest = if invoice is some(at) { @pay(at, share) } else { Purse.of(share) }
  unplaced = if scope is :invoice { @pay_awaited(rest) } else { rest }
  @spare.add_all(unplaced)
  if invoice is not none { @left_over.add_all(rest) }
}

// Has the listed invoices that no dispute pauses keep what they need, the earliest due first.
// Returns the rest.
fn Placement.pay_awaited(edit self, received: Purse) -> Purse {
  claim @total() + result.total == (old self).total() + received.total
  claim only_pays(old @invoices, @invoices) and keeps_named(old @invoices, @invoices)
  claim every payment: Size {
    @from(payment) + result.from(payment) == (old self).from(payment) + received.from(payment)
  }

  claim every payment: Size {
    @loose(payment) + result.from(payment) == (old self).loose(payment) + received.from(payment)
  }

  var money = received
  while money.total > 0 and @awaited_from < @invoices.size {
    invariant @total() + money.total == (old self).total() + received.total
    invariant only_pays(old @invoices, @invoices) and keeps_named(old @invoices, @invoices)
    invariant every payment: Size {
      @from(payment) + money.from(payment) == (old self).from(payment) + received.from(payment)
    }

    invariant every payment: Size {
      @loose(payment) + money.from(payment) == (old self).loose(payment) + received.from(payment)
    }

    edit invoice = @invoices[@awaited_from]
    if invoice.awaited() == 0 {
      @awaited_from += 1
    } else {
      rest = money.take_beyond(invoice.awaited())
      invoice.kept.add_all(replace(edit money, rest))
    }
  }

  money
}

// Takes back the money of the payments that have bounced, and returns the invoices that lost named
// money. Knowing how much there is to take saves going through all the old invoices.
pub fn Placement.take_back(edit self, amount: Total, payments: [Payment]) -> Set<Text> {
  proved require amount == @bounced(payments)

  claim every payment: Size {
    @left_over.from(payment)
      == if has_bounced(payments, payment) { 0 } else { (old @left_over).from(payment) }
  }

  claim every at, before in old @invoices {
    (result.has(before.number) or @invoices[at].short() == before.short()) and every payment: Size {
      has_bounced(payments, payment)
        or @invoices[at].named.from(payment) == before.named.from(payment)
    }
  }

  claim @total() == (old self).total() - amount and only_moves_money(old @invoices, @invoices)
  claim every payment: Size {
    @from(payment) == if has_bounced(payments, payment) { 0 } else { (old self).from(payment) }
  }

  _ = take_bounced(edit @left_over, payments)
  var left: Total = amount - take_bounced(edit @spare, payments)
  var reopened = Set<Text>()
  for at in reverse 0..@invoices.size {
    invariant @total() - left == (old self).total() - amount
    invariant left == @bounced(payments) and bounced_in(@spare, payments) == 0
    invariant every later in at..@invoices.size { @invoices[later].bounced(payments) == 0 }
    invariant every payment: Size {
      has_bounced(payments, payment) or @from(payment) == (old self).from(payment)
    }

    invariant every each, before in old @invoices {
      (reopened.has(before.number) or @invoices[each].short() == before.short())
        and every payment: Size {
          has_bounced(payments, payment)
            or @invoices[each].named.from(payment) == before.named.from(payment)
        }
    }

    if left == 0 { break }
    @uncover_from(at)
    edit invoice = @invoices[at]
    named = take_bounced(edit invoice.named, payments)
    left -= named + take_bounced(edit invoice.kept, payments)
    if named > 0 { _ = reopened.add(invoice.number) }
  }

  prove left == 0
  proof nothing_bounced(self, payments)
  reopened
}

// Gives these invoices what they need of the money that's left over from them, the oldest first.
pub fn Placement.refill(edit self, reopened: Set<Text>, payments: [Payment]) {
  proved require @tracks(payments)
  proved require every invoice in @invoices {
    reopened.has(invoice.number) or @needs_none(invoice, payments)
  }

  claim @tracks(payments) and every invoice in @invoices { @needs_none(invoice, payments) }
  claim @total() == (old self).total() and only_moves_money(old @invoices, @invoices)
  claim every payment: Size { @from(payment) == (old self).from(payment) }

  returning = @left_over.shares.filter(each => payments[each.payment].names_any(reopened))
  for done, share in returning {
    invariant @total() == (old self).total() and only_moves_money(old @invoices, @invoices)
    invariant every payment: Size { @from(payment) == (old self).from(payment) }
    invariant @tracks(payments)
    invariant every payment: Size {
      returning[done..].sum(each => each.from(payment)) <= @left_over.from(payment)
    }

    invariant every invoice in @invoices {
      every number, payment in payments {
        payment.invoice != invoice.number
          or invoice.short() == 0
          or @left_over.from(number) == returning[done..].sum(each => each.from(number))
      }
    }

    at = @invoices.find_last_where(invoice => invoice.number == payments[share.payment].invoice)
      else panic("a payment's invoice is kept")
    @give_back(at, share)
  }
}

// Moves left-over money back to the invoice at this position, as far as it's needed.
fn Placement.give_back(edit self, at: Size, left_over: Share) {
  proved require left_over.amount <= @left_over.from(left_over.payment)

  spec moved = min(left_over.amount, (old @invoices)[at].short())

  claim @total() == (old self).total() and only_moves_money(old @invoices, @invoices)
  claim adds_named(old @invoices, @invoices, at, left_over.payment, moved)
  claim every payment: Size {
    @from(payment) == (old self).from(payment)
      and @left_over.from(payment)
        == (old @left_over).from(payment) - if payment == left_over.payment { moved } else { 0 }
  }

  needed = @invoices[at].short()
  if needed == 0 { return }
  share = Share { ..left_over, amount: min(left_over.amount, needed) }
  @withdraw(share)
  _ = @pay(at, share)
}

// Takes out left-over money: first what's spare, and then what the latest due invoices keep.
fn Placement.withdraw(edit self, share: Share) {
  proved require share.amount <= @left_over.from(share.payment)

  claim @total() == (old self).total() - share.amount
  claim only_moves_money(old @invoices, @invoices) and keeps_named(old @invoices, @invoices)
  claim every payment: Size {
    @from(payment) == (old self).from(payment) - share.from(payment)
      and @left_over.from(payment) == (old @left_over).from(payment) - share.from(payment)
  }

  _ = @left_over.take_up_to(share.amount, share.payment)
  var left: Total = share.amount - @spare.take_up_to(share.amount, share.payment)
  for at in reverse 0..@invoices.size {
    invariant left <= @invoices[..at].sum(invoice => invoice.kept.from(share.payment))
    invariant @total() - left == (old self).total() - share.amount
    invariant every payment: Size {
      taken = if payment == share.payment { share.amount - left } else { 0 }
      @from(payment) == (old self).from(payment) - taken
        and @loose(payment) == (old self).loose(payment) - taken
    }

    if left == 0 { break }
    @uncover_from(at)
    left -= @invoices[at].kept.take_up_to(left, share.payment)
  }
}

// Returns how much it took.
fn take_bounced(edit purse: Purse, payments: [Payment]) -> Total {
  claim result == bounced_in(old purse, payments) and bounced_in(purse, payments) == 0
  claim purse.total == old purse.total - result
  claim every payment: Size {
    purse.from(payment)
      == if has_bounced(payments, payment) { 0 } else { (old purse).from(payment) }
  }

  purse.take_from(payment => payments[payment].has_bounced).total
}

pub fn Placement.dispute(edit self, at: Size, amount: Amount) {
  claim keeps_named(old @invoices, @invoices)
  claim @total() == (old self).total()
  claim every payment: Size { @from(payment) == (old self).from(payment) }
  claim @invoices.size == old @invoices.size
  claim every each, before in old @invoices {
    added = if each == at { amount } else { 0 }
    @invoices[each].number == before.number
      and @invoices[each].terms() == Terms { ..before.terms(), disputed: before.disputed + added }
      and @invoices[each].is_listed == before.is_listed
      and @invoices[each].payable() <= before.payable()
  }

  @uncover_from(at)
  edit invoice = @invoices[at]
  invoice.disputed += amount
  @spare.add_all(invoice.free_unneeded())
}

pub fn Placement.resolve(edit self, at: Size) {
  @uncover_from(at)
  @invoices[at].disputed = 0
}

// A notice only lists invoices with something to pay, so none of these is covered.
pub fn Placement.mark_listed(edit self, numbers: Set<Text>) {
  proved require every at in 0..@covered { not numbers.has(@invoices[at].number) }

  claim @invoices.size == old @invoices.size
  claim every at, before in old @invoices {
    @invoices[at] == Invoice { ..before, is_listed: before.is_listed or numbers.has(before.number) }
  }

  claim @total() == (old self).total()
  claim every payment: Size { @from(payment) == (old self).from(payment) }

  for at in @covered..@invoices.size {
    if numbers.has(@invoices[at].number) {
      @awaited_from = min(@awaited_from, at)
      @invoices[at].is_listed = true
    }
  }
}

// Has each listed invoice keep the spare money that reaches it.
pub fn Placement.settle(edit self) {
  claim @is_settled() and keeps_named(old @invoices, @invoices)
  claim @total() == (old self).total() and only_pays(old @invoices, @invoices)
  claim every payment: Size { @from(payment) == (old self).from(payment) }

  while @covered_total > @spare.total { @uncover_from(@covered - 1) }
  while @covered < @invoices.size {
    invariant @covered_total <= @spare.total
    invariant every payment: Size { @loose(payment) == (old self).loose(payment) }
    invariant every payment: Size { @from(payment) == (old self).from(payment) }
    invariant @total() == (old self).total() and only_pays(old @invoices, @invoices)

    edit invoice = @invoices[@covered]
    if invoice.is_listed and invoice.payable() > 0 {
      var reaching = @spare.take_beyond(@covered_total)
      @spare.add_all(reaching.take_beyond(invoice.payable()))
      invoice.kept.add_all(reaching)
    }

    if invoice.payable() > @spare.total - @covered_total { return }
    @covered_total += invoice.payable()
    @covered += 1
  }
}

// This has to come before any change to the invoice at this position.
fn Placement.uncover_from(edit self, at: Size) {
  claim @covered <= at and @awaited_from <= at

  @awaited_from = min(@awaited_from, at)
  while @covered > at {
    @covered -= 1
    @covered_total -= @invoices[@covered].payable()
  }
}

// Adds money that names the invoice at this position, and returns what's left over.
fn Placement.pay(edit self, at: Size, share: Share) -> Purse {
  claim @total() + result.total == (old self).total() + share.amount
  claim only_pays(old @invoices, @invoices)
  claim @invoices[at].payable() == max((old @invoices)[at].payable() - share.amount, 0)
  claim every payment: Size {
    @from(payment) + result.from(payment) == (old self).from(payment) + share.from(payment)
  }

  spec paid = min(share.amount, (old @invoices)[at].short())

  claim adds_named(old @invoices, @invoices, at, share.payment, paid)
  claim result.total == share.amount - paid
  claim every payment: Size {
    @loose(payment) == (old self).loose(payment)
      and result.from(payment) == if payment == share.payment { result.total } else { 0 }
  }

  @uncover_from(at)
  edit invoice = @invoices[at]
  var money = Purse.of(share)
  rest = money.take_beyond(invoice.short())
  prove every payment: Size {
    money.from(payment) == if payment == share.payment { paid } else { 0 }
  }

  invoice.named.add_all(money)
  @spare.add_all(invoice.free_unneeded())
  rest
}

// Lemmas that tie bounced, named and left-over money to the money from each payment.
part of placement

pub proof fn nothing_bounced(placement: Placement, payments: [Payment]) {
  claim (placement.bounced(payments) == 0) == every payment: Size {
    not has_bounced(payments, payment) or placement.from(payment) == 0
  }

  prove every payment: Size {
    if has_bounced(payments, payment) {
      0 <= placement.from(payment) <= placement.bounced(payments)
    }
  } by {
    prove every invoice in placement.invoices {
      0 <= invoice.from(payment) <= invoice.bounced(payments)
    }
  }

  if every payment: Size {
    not has_bounced(payments, payment) or placement.from(payment) == 0
  } {
    prove every invoice in placement.invoices { invoice.bounced(payments) == 0 } by {
      prove every share in invoice.named.shares { not has_bounced(payments, share.payment) } by {
        is_part_of(placement, invoice, share.payment)
      }

      prove every share in invoice.kept.shares { not has_bounced(payments, share.payment) } by {
        is_part_of(placement, invoice, share.payment)
      }
    }

    prove every share in placement.spare.shares { not has_bounced(payments, share.payment) } by {
      prove every invoice in placement.invoices { 0 <= invoice.from(share.payment) }
    }
  }
}

proof fn is_part_of(placement: Placement, invoice: Invoice, payment: Int) {
  require placement.invoices.has(invoice)

  claim invoice.named.from(payment) <= placement.from(payment)
  claim invoice.kept.from(payment) <= placement.from(payment)
  prove every each in placement.invoices { 0 <= each.from(payment) }
}

pub proof fn one_more_bounced(placement: Placement, before: [Payment], after: [Payment], at: Int) {
  require every payment: Size {
    has_bounced(after, payment) == (payment == at or has_bounced(before, payment))
  }

  claim placement.bounced(after)
    == placement.bounced(before) + if has_bounced(before, at) { 0 } else { placement.from(at) }

  prove every invoice in placement.invoices {
    invoice.bounced(after)
      == invoice.bounced(before) + if has_bounced(before, at) { 0 } else { invoice.from(at) }
  }
}

pub proof fn left_over_is_here(placement: Placement, payment: Size) {
  claim 0 <= placement.left_over.from(payment) <= placement.from(payment)

  prove every invoice in placement.invoices { invoice.kept.from(payment) <= invoice.from(payment) }
}

pub proof fn named_money_is_in_place(placement: Placement, payments: [Payment]) {
  require placement.tracks(payments)
  require every invoice in placement.invoices { placement.needs_none(invoice, payments) }

  claim every invoice in placement.invoices {
    invoice.named.total >= min(facts.paid_on(payments, invoice.number), invoice.amount)
  } by {
    if invoice.short() > 0 { holds_all_that_names(invoice, payments) }
  }
}

proof fn holds_all_that_names(invoice: Invoice, payments: [Payment]) {
  require every at, payment in payments {
    payment.invoice != invoice.number or invoice.named.from(at) >= payment.value()
  }

  claim facts.paid_on(payments, invoice.number)
    <= invoice.named.shares.sum(share => if share.payment < payments.size {
      share.amount
    } else {
      0
    })

  if payments.size > 0 { holds_all_that_names(invoice, payments[..payments.size - 1]) }
}

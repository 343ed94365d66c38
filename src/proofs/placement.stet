// Lemmas that tie the money from bounced payments to the money from each payment.
part of placement

pub proof fn nothing_bounced(placement: Placement, payments: [Payment]) {
  claim (placement.bounced(payments) == 0) == every payment: Size {
    not has_bounced(payments, payment) or placement.from(payment) == 0
  }

  prove every payment: Size {
    if has_bounced(payments, payment) {
      0 <= placement.from(payment) <= placement.bounced(payments)
    }
  } by {
    prove every invoice in placement.invoices {
      0 <= invoice.from(payment) <= invoice.bounced(payments)
    }
  }

  if every payment: Size {
    not has_bounced(payments, payment) or placement.from(payment) == 0
  } {
    prove every invoice in placement.invoices { invoice.bounced(payments) == 0 } by {
      prove every share in invoice.named.shares { not has_bounced(payments, share.payment) } by {
        is_part_of(placement, invoice, share.payment)
      }

      prove every share in invoice.kept.shares { not has_bounced(payments, share.payment) } by {
        is_part_of(placement, invoice, share.payment)
      }
    }

    prove every share in placement.spare.shares { not has_bounced(payments, share.payment) } by {
      prove every invoice in placement.invoices { 0 <= invoice.from(share.payment) }
    }
  }
}

proof fn is_part_of(placement: Placement, invoice: Invoice, payment: Int) {
  require placement.invoices.has(invoice)

  claim invoice.named.from(payment) <= placement.from(payment)
  claim invoice.kept.from(payment) <= placement.from(payment)
  prove every each in placement.invoices { 0 <= each.from(payment) }
}

pub proof fn one_more_bounced(placement: Placement, before: [Payment], after: [Payment], at: Int) {
  require every payment: Size {
    has_bounced(after, payment) == (payment == at or has_bounced(before, payment))
  }

  claim placement.bounced(after)
    == placement.bounced(before) + if has_bounced(before, at) { 0 } else { placement.from(at) }

  prove every invoice in placement.invoices {
    invoice.bounced(after)
      == invoice.bounced(before) + if has_bounced(before, at) { 0 } else { invoice.from(at) }
  }
}

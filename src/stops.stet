// The days on which a notice's wait stood still, as all of it that wasn't disputed looked paid.
// They're kept so that they can be counted after all, if that money turns out to be a bad check.
import ./ledger { Payment }
import ./money { Total }
import ./placement { Invoice, Placement }
import ./purse { Purse, Share }

pub data Stop { days: Size, paid: Paid }

// The money that made a notice look paid.
pub data Paid {
  invoices: List<Invoice> = [],    // Those of its invoices that no dispute paused, as they were.
  replacements: List<Share> = [],  // The left-over money that named them.

  // For each payment whose left-over money they kept, how much has to stay left over for them to
  // lose none. That includes what earlier invoices kept, since those are the last to lose it.
  relied_on: Map<Size, Total> = Map(),
}

pub fn Paid.new(take invoices: List<Invoice>, placement: Placement, payments: [Payment]) -> Paid {
  if placement.left_over.total == 0 { return Paid { invoices } }
  numbers = Set.of(invoices.map(invoice => invoice.number))
  replacements =
    placement.left_over.shares.filter(share => payments[share.payment].names_any(numbers))
  keeps_left_over = invoices.any(
    invoice => invoice.kept.shares.any(share => payments[share.payment].invoice is not none)
  )
  if not keeps_left_over { return Paid { invoices, replacements } }

  var kept = Purse.new(), relied_on = Map<Size, Total>()
  for invoice in placement.invoices {
    for share in invoice.kept.shares {
      if payments[share.payment].invoice is none { continue }
      kept.add(share)
      if numbers.has(invoice.number) { relied_on[share.payment] = kept.amount_from(share.payment) }
    }
  }

  Paid { invoices, replacements, relied_on }
}

// Whether something could have been demanded, but for checks that have bounced since. `left_over`
// is what's still left over after those bounces.
fn Paid.falls_short(self, payments: [Payment], left_over: Purse) -> Bool {
  @relied_on.any((payment, amount) => left_over.amount_from(payment) < amount)
    or @invoices.any(invoice => {
      good = good_total(invoice.named.shares + invoice.kept.shares, payments)
      short = invoice.amount - invoice.disputed - good
      if short <= 0 { return false }
      own = @replacements.filter(share => payments[share.payment].invoice == invoice.number)
      good_total(own, payments) < short
    })
}

fn good_total(shares: [Share], payments: [Payment]) -> Total {
  shares.sum(share => if payments[share.payment].has_bounced { 0 } else { share.amount })
}

pub type Stops { list: List<Stop> = [] }

pub fn Stops.new() -> Stops { Stops {} }

pub spec fn Stops.days(self) -> Int {
  claim result >= 0

  @list.sum(stop => stop.days)
}

pub fn Stops.add(edit self, take stop: Stop) {
  claim @days() == (old self).days() + stop.days

  // A dispute can stay open for years, with nothing changing.
  if @list.last() is some(last) and last.paid == stop.paid {
    @list[@list.size - 1].days += stop.days
  } else {
    @list.push(stop)
  }
}

// Takes out the days that bad checks bought, and returns how many there were.
pub fn Stops.take_bought(edit self, payments: [Payment], left_over: Purse) -> Size {
  claim result == (old self).days() - @days()

  var bought: Size = 0, left = List<Stop>()
  for stop in @list {
    if stop.paid.falls_short(payments, left_over) { bought += stop.days } else { left.push(stop) }
  }

  @list = left
  bought
}

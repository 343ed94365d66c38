// The days on which a notice's wait stood still, as all of it that wasn't disputed looked paid.
// They're kept so that they can be counted after all, if that money turns out to be a bad check.
import ./ledger { Payment }
import ./placement { Invoice }

pub data Stop {
  days: Size,
  paid: List<Invoice>,  // The notice's invoices that no dispute paused, as they were then.
}

// Whether something could have been demanded on those days, but for checks that have bounced.
fn Stop.was_bought(self, payments: [Payment]) -> Bool {
  @paid.any(invoice => {
    shares = invoice.named.shares + invoice.kept.shares
    good = shares.sum(share => if payments[share.payment].has_bounced { 0 } else { share.amount })
    good < invoice.amount - invoice.disputed
  })
}

pub type Stops { list: List<Stop> = [] }

pub fn Stops.new() -> Stops { Stops {} }

pub spec fn Stops.days(self) -> Int {
  claim result >= 0

  @list.sum(stop => stop.days)
}

pub fn Stops.add(edit self, take stop: Stop) {
  claim @days() == (old self).days() + stop.days

  // A dispute can stay open for years, with nothing changing.
  if @list.last() is some(last) and last.paid == stop.paid {
    @list[@list.size - 1].days += stop.days
  } else {
    @list.push(stop)
  }
}

// Takes out the days that bad checks bought, and returns how many there were.
pub fn Stops.take_bought(edit self, payments: [Payment]) -> Size {
  claim result == (old self).days() - @days()

  var bought: Size = 0, left = List<Stop>()
  for stop in @list {
    if stop.was_bought(payments) { bought += stop.days } else { left.push(stop) }
  }

  @list = left
  bought
}

// Money that remembers which payment each part of it came from.
import ./money { Amount, Money, Total }

// A payment is a position in its ledger's list, so an older one has a lower number.
pub data Share { payment: Size, amount: Amount }

pub type Purse {
  pub readonly shares: List<Share> = [],  // The oldest money is first.
  pub readonly total: Total = 0,
}
  claim @total == @shares.sum(share => share.amount)

pub fn Purse.new() -> Purse { Purse {} }

pub fn Purse.of(share: Share) -> Purse { Purse { shares: [share], total: share.amount } }

// How much of this money came from one payment.
pub spec fn Share.from(self, payment: Int) -> Money {
  if @payment == payment { @amount } else { 0 }
}

pub spec fn Purse.from(self, payment: Int) -> Money { @shares.sum(share => share.from(payment)) }

pub fn Purse.amount_from(self, payment: Size) -> Total {
  at = @shares.partition_point(each => each.payment < payment)
  if @shares.get(at) is some(share) and share.payment == payment { share.amount } else { 0 }
}

pub fn Purse.add(edit self, share: Share) {
  claim @total == old @total + share.amount
  claim every payment: Size {
    @from(payment) == (old self).from(payment) + share.from(payment)
  }

  @total += share.amount
  at = @shares.partition_point(each => each.payment < share.payment)
  if at < @shares.size and @shares[at].payment == share.payment {
    @shares[at].amount += share.amount
  } else {
    @shares.insert(at, share)
  }
}

pub fn Purse.add_all(edit self, take other: Purse) {
  claim @total == old @total + other.total
  claim every payment: Size {
    @from(payment) == (old self).from(payment) + other.from(payment)
  }

  if @total == 0 {
    self = other
    return
  }

  for at, share in other.shares {
    invariant @total == old @total + other.shares[..at].sum(each => each.amount)
    invariant every payment: Size {
      @from(payment)
        == (old self).from(payment) + other.shares[..at].sum(each => each.from(payment))
    }

    @add(share)
  }
}

// Leaves the oldest money, up to the limit, and takes out the rest.
pub fn Purse.take_beyond(edit self, limit: Total) -> Purse {
  claim @total == min(old @total, limit) and result.total == old @total - @total
  claim every payment: Size {
    @from(payment) + result.from(payment) == (old self).from(payment)
  }

  if limit == 0 { return replace(edit self, Purse {}) }
  var taken = Purse {}
  while @total > limit {
    invariant every payment: Size {
      @from(payment) + taken.from(payment) == (old self).from(payment)
    }

    latest = @shares.pop() else panic("a purse with money has a share")
    amount = min(latest.amount, @total - limit)
    if amount < latest.amount {
      @shares.push(Share { ..latest, amount: latest.amount - amount })
    }

    @total -= amount
    taken.shares.push(Share { ..latest, amount })
    taken.total += amount
  }

  taken.shares.reverse()
  taken
}

// Takes out all the money from the chosen payments.
pub fn Purse.take_from(edit self, is_chosen: pure fn(Size) -> Bool) -> Purse {
  claim result.total == old @total - @total
  claim result.total
    == (old @shares).sum(share => if is_chosen(share.payment) { share.amount } else { 0 })
  claim every payment: Size {
    @from(payment) + result.from(payment) == (old self).from(payment)
  }

  claim every share in @shares { not is_chosen(share.payment) }
  claim every share in result.shares { is_chosen(share.payment) }

  shares = @shares.filter(share => is_chosen(share.payment))
  if shares.is_empty() { return Purse {} }
  total = shares.sum(share => share.amount)
  @shares.retain(share => not is_chosen(share.payment))
  @total -= total
  Purse { shares, total }
}

// Takes out one payment's money, up to the limit, and returns how much that was.
pub fn Purse.take_up_to(edit self, limit: Total, payment: Size) -> Total {
  claim result == min((old self).from(payment), limit) and @total == old @total - result
  claim every each: Size {
    @from(each) == (old self).from(each) - if each == payment { result } else { 0 }
  }

  if @total == 0 { return 0 }
  var taken = @take_from(each => each == payment)
  @add_all(taken.take_beyond(limit))
  taken.total
}

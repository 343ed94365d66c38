// Money that remembers which payment each part of it came from.
import ./money { Amount, Total }

// A payment is a position in its ledger's list, so an older one has a lower number.
pub data Share { payment: Size, amount: Amount }

pub type Purse {
  pub readonly shares: List<Share> = [],  // The oldest money is first.
  pub readonly total: Total = 0,
}
  claim @total == @shares.sum(share => share.amount)

pub fn Purse.new() -> Purse { Purse {} }

pub fn Purse.add(edit self, share: Share) {
  claim @total == old @total + share.amount

  @total += share.amount
  at = @shares.partition_point(each => each.payment < share.payment)
  if at < @shares.size and @shares[at].payment == share.payment {
    @shares[at].amount += share.amount
  } else {
    @shares.insert(at, share)
  }
}

pub fn Purse.add_all(edit self, take other: Purse) {
  claim @total == old @total + other.total

  if @total == 0 {
    self = other
    return
  }

  for at, share in other.shares {
    invariant @total == old @total + other.shares[..at].sum(each => each.amount)

    @add(share)
  }
}

// Leaves the oldest money, up to the limit, and takes out the rest.
pub fn Purse.take_beyond(edit self, limit: Total) -> Purse {
  claim @total == min(old @total, limit) and result.total == old @total - @total

  if limit == 0 { return replace(edit self, Purse {}) }
  var taken = Purse {}
  while @total > limit {
    latest = @shares.pop() else panic("a purse with money has a share")
    amount = min(latest.amount, @total - limit)
    if amount < latest.amount {
      @shares.push(Share { ..latest, amount: latest.amount - amount })
    }

    @total -= amount
    taken.shares.push(Share { ..latest, amount })
    taken.total += amount
  }

  taken.shares.reverse()
  taken
}

// Takes out all the money from the chosen payments.
pub fn Purse.take_from(edit self, is_chosen: pure fn(Size) -> Bool) -> Purse {
  claim result.total == old @total - @total

  shares = @shares.filter(share => is_chosen(share.payment))
  if shares.is_empty() { return Purse {} }
  total = shares.sum(share => share.amount)
  @shares.retain(share => not is_chosen(share.payment))
  @total -= total
  Purse { shares, total }
}

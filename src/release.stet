// What lifting a credit hold does. There are three steps, and each has its own words.
//
// 1. The release *sets back* each invoice that the hold was for and that has gone away. Its next
//    stage is then its last hold, with nothing to wait for. No notice changes. Its rung has
//    `set_back_to`, and `set_back_after` tells the notices before the release from those after it.
// 2. If that invoice can be demanded again, as after a bounce, its hold is *due again*, unless one
//    that can be demanded stands at or past a hold that was placed since the release.
// 3. A hold that's due again *cuts in* if the next stage wouldn't be a hold otherwise. It then only
//    waits for letters and calls.
part of progress

// 1. Setting back

pub fn Rung.is_set_back(self) -> Bool { @set_back_to is not none }

// Whether `hold` is the last hold that a debt at this stage has had.
pub spec fn is_last_hold(ladder: Stages, hold: Int, stage: Int) -> Bool {
  0 <= hold <= stage < ladder.size
    and ladder[hold].action is :hold
    and every later in hold + 1..stage + 1 { ladder[later].action is not :hold }
}

fn last_hold(ladder: Stages, stage: Size) -> Size? {
  claim (result is none) == every each in ladder[..stage + 1] { each.action is not :hold }
  claim if result is some(hold) { is_last_hold(ladder, hold, stage) }

  ladder[..stage + 1].find_last_where(each => each.action is :hold)
}

// Whether the invoice is where it was, or else has been set back, as it has to be if it `is_lifted`
// and had reached a hold.
pub spec fn is_after_release(
  before: Progress,
  after: Progress,
  invoice: Text,
  is_lifted: Bool,
) -> Bool {
  was = before.rung(invoice) else return after.rung(invoice) is none
  now = after.rung(invoice) else return false
  reached = before.ladder[..before.notices[was.notice].stage + 1]
  if is_lifted and any stage in reached { stage.action is :hold } {
    now.notice == was.notice
      and now.is_set_back()
      and now.days_left == (if was.is_set_back() { was.days_left } else { 0 })
      and after.set_back_after.get(invoice) == before.notices.size - 1
  } else {
    identical(now, was) and after.set_back_after.get(invoice) == before.set_back_after.get(invoice)
  }
}

// Sets back each of these invoices that had reached a hold.
pub fn Progress.set_back(edit self, invoices: Set<Text>) {
  claim identical(@notices, old @notices)
  claim every invoice: Text {
    is_after_release(old self, self, invoice, invoices.has(invoice))
  }

  occupied = Set.of(invoices.filter_map(invoice => @rung_of.get(invoice)))
  for at in 0..@rungs.size {
    invariant every invoice: Text {
      before = (old @rung_of).get(invoice)
      is_lifted = invoices.has(invoice) and before is some(was) and was < at
      is_after_release(old self, self, invoice, is_lifted)
        and (@rung_of.get(invoice) == before
          or (is_lifted and @rung_of.get(invoice) is some(now) and now >= old @rungs.size))
    }

    if occupied.has(at) { @set_back_from(at, invoices) }
  }
}

// Does that for those that stand on this rung. If it has others, they keep it, and these get one of
// their own.
fn Progress.set_back_from(edit self, at: Size, invoices: Set<Text>) {
  claim @rungs.size >= old @rungs.size
  claim every invoice: Text {
    is_lifted = invoices.has(invoice) and (old @rung_of).get(invoice) == at
    is_after_release(old self, self, invoice, is_lifted)
      and (@rung_of.get(invoice) == (old @rung_of).get(invoice)
        or (is_lifted and @rung_of.get(invoice) == old @rungs.size))
  }

  var rung = copy @rungs[at]
  notice = @notices[rung.notice]
  hold = last_hold(@ladder, notice.stage) else return

  // If they were set back already, their wait is from a notice sent out of turn, and it goes on.
  if not rung.is_set_back() {
    rung.set_back_to = hold
    rung.days_left = 0
  }

  lifted = notice.invoices.filter(invoice => invoices.has(invoice) and @rung_of.get(invoice) == at)
  prove every invoice: Text {
    lifted.has(invoice) == (invoices.has(invoice) and @rung_of.get(invoice) == at)
  }

  to = if lifted.has_all(notice.invoices) { at } else { @rungs.size }
  if to == at { @rungs[at] = rung } else { @rungs.push(rung) }
  for invoice in lifted {
    invariant every each: Text {
      if lifted.has(each) and not _rest.has(each) {
        @rung_of.get(each) == to and @set_back_after.get(each) == @notices.size - 1
      } else {
        @rung_of.get(each) == (old @rung_of).get(each)
          and @set_back_after.get(each) == (old @set_back_after).get(each)
      }
    }

    @rung_of[invoice] = to
    @set_back_after[invoice] = @notices.size - 1
  }
}

// Whether this notice listed the invoice, and its pay-by date still holds for it. Setting an
// invoice back drops those of the letters after a hold, which are to be repeated.
pub fn Progress.binds(self, number: NoticeNumber, invoice: Text) -> Bool {
  notice = @notices[number]
  notice.invoices.has(invoice)
    and (not @was_set_back_since(number, invoice) or last_hold(@ladder, notice.stage) is none)
}

fn Progress.was_set_back_since(self, notice: NoticeNumber, invoice: Text) -> Bool {
  @set_back_after.get(invoice) is some(newest) and notice <= newest
}

// 2. Being due again

// The latest hold that the invoice stands at or past. One that's set back stands at none.
spec fn Progress.hold_of(self, invoice: Text) -> NoticeNumber? {
  rung = try @rung(invoice)
  if rung.is_set_back() { none } else { @notices[rung.notice].latest_hold }
}

// Whether this invoice's hold is due again, when these are the balances that can be demanded.
pub spec fn Progress.is_due_again(self, invoice: Text, balances: [Balance]) -> Bool {
  @rung(invoice) is some(rung)
    and rung.is_set_back()
    and @set_back_after.get(invoice) is some(newest)
    and every balance in balances {
      if @hold_of(balance.invoice) is some(hold) { hold <= newest }
    }
}

pub spec fn Progress.is_any_due_again(self, balances: [Balance]) -> Bool {
  any balance in balances { @is_due_again(balance.invoice, balances) }
}

pub fn Progress.balances_due_again(self, balances: [Balance]) -> List<Balance> {
  claim result == balances.filter(balance => @is_due_again(balance.invoice, balances))

  latest = @latest_hold(balances)
  balances.filter(balance => {
    at = @rung_of.get(balance.invoice) else return false
    if not @rungs[at].is_set_back() { return false }
    hold = latest else return true
    @was_set_back_since(hold, balance.invoice)
  })
}

// The latest hold that one of these stands at or past.
fn Progress.latest_hold(self, balances: [Balance]) -> NoticeNumber? {
  claim every balance in balances {
    if @hold_of(balance.invoice) is some(hold) { result is some(found) and hold <= found }
  }

  claim if result is some(found) {
    found < @notices.size and any balance in balances { @hold_of(balance.invoice) == found }
  }

  var latest: NoticeNumber? = none
  for balance in balances {
    at = @rung_of.get(balance.invoice) else continue
    if @rungs[at].is_set_back() { continue }
    hold = @notices[@rungs[at].notice].latest_hold else continue
    latest = max(hold, latest else hold)
  }

  latest
}

// 3. Cutting in

pub spec fn Progress.hold_cuts_in(self, balances: [Balance]) -> Bool {
  @is_any_due_again(balances)
    and @ladder.get(@furthest(balances).sent.size)?.action is not some(:hold)
}

// Whether it's just before a hold that's due again, with the longest wait of a letter or a call.
spec fn is_before_cutting_in(progress: Progress, position: Position, balances: [Balance]) -> Bool {
  any balance in balances {
    progress.is_due_again(balance.invoice, balances)
      and progress.rung(balance.invoice) is some(rung)
      and rung.sent(progress.notices) == position.sent
  }
    and every balance in balances {
      progress.follows_hold(balance.invoice)
        or progress.days_left(balance.invoice) <= position.days_left
    }
    and (position.days_left == 0 or any balance in balances {
      not progress.follows_hold(balance.invoice)
        and progress.days_left(balance.invoice) == position.days_left
    })
}

// Whether the invoice's wait is that of a hold. `is_waiting_on_hold` is the code that's run.
pub spec fn Progress.follows_hold(self, invoice: Text) -> Bool {
  @ladder.get(@next_stage(invoice) - 1)?.action is some(:hold)
}

fn Progress.is_waiting_on_hold(self, invoice: Text) -> Bool {
  at = @rung_of.get(invoice) else return false
  @ladder.get(@rungs[at].next_stage(@notices) - 1)?.action is some(:hold)
}

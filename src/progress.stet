// How far up the ladder each of a customer's invoices is, and how long it has until the next stage.
import time { Date }
import ./ledger { Balance, Payment }
import ./policy { Days, Stages }
import ./purse { Purse }
import ./stops { Paid, Stop, Stops }

// Where a notice that was sent in turn left the invoices that it listed. If a release sends just
// some of them back to a hold, those stand at a copy.
pub data Rung {
  stage: Size,
  date: Date,
  invoices: Set<Text>,
  // When each stage's notice was sent, up to and including this one, or up to a hold that's due
  // again.
  sent: List<Date>,
  // How many rungs there were once the latest hold that it is or follows was placed, or else 0.
  held_at: Size,
  days_left: Days,             // What remains of its waiting period.
  stops: Stops = Stops.new(),  // The days that disputes have kept from counting toward it.
}

// What would remain of the wait if all of its stopped days counted.
pub spec fn Rung.fewest_days_left(self) -> Int { max(@days_left - @stops.days(), 0) }

pub fn Rung.is_hold_due_again(self) -> Bool { @sent.size <= @stage }

pub fn Rung.lists_any(self, balances: [Balance]) -> Bool {
  balances.any(balance => @invoices.has(balance.invoice))
}

pub type Progress {
  pub readonly ladder: Stages,
  pub readonly today: Date,
  pub readonly rungs: List<Rung> = [],  // The oldest is first.
  // Each invoice's last notice, even once it's paid.
  pub readonly rung_of: Map<Text, Size> = Map(),
  // How many rungs there were when a release last sent each invoice back to a hold.
  pub readonly lifts: Map<Text, Size> = Map(),
  pub readonly paused_days: Size = 0,  // How many days a promise still pauses, including today.
}
  claim every invoice, at in @rung_of { at < @rungs.size and @rungs[at].invoices.has(invoice) }
  claim every _, count in @lifts { count <= @rungs.size }
  claim every invoice, at in @rung_of {
    @rungs[at].is_hold_due_again() == (at < (@lifts.get(invoice) else 0))
  }
  claim every rung in @rungs { rung.held_at <= @rungs.size }
  claim every rung in @rungs { is_in_order(@ladder, rung, @today) }
  claim every rung in @rungs {
    rung.stage < @ladder.size
      and (rung.sent.size == rung.stage + 1 or is_last_hold(@ladder, rung.sent.size, rung.stage))
  }

// Whether `hold` is the last hold that a debt at this stage has had.
pub spec fn is_last_hold(ladder: Stages, hold: Int, stage: Int) -> Bool {
  0 <= hold <= stage < ladder.size
    and ladder[hold].action is :hold
    and every later in hold + 1..stage + 1 { ladder[later].action is not :hold }
}

pub spec fn is_in_order(ladder: Stages, rung: Rung, today: Date) -> Bool {
  rung.sent.size <= ladder.size
    and every date in rung.sent { date.day_number() <= today.day_number() }
    // No stage was reached before the previous one's waiting period had passed.
    and every stage in 1..rung.sent.size {
      wait_ends(ladder, rung.sent, stage - 1) <= rung.sent[stage].day_number()
    }
    // The countdown never ends before the calendar does.
    and (rung.sent.is_empty()
      or wait_ends(ladder, rung.sent, rung.sent.size - 1)
        <= today.day_number() + if rung.is_hold_due_again() { 0 } else { rung.fewest_days_left() })
}

// The day on which a stage's waiting period is over, if nothing pauses it.
pub spec fn wait_ends(ladder: Stages, sent: [Date], stage: Int) -> Int {
  require 0 <= stage < sent.size <= ladder.size

  sent[stage].day_number() + ladder[stage].wait_days
}

pub fn Progress.new(ladder: Stages, today: Date) -> Progress { Progress { ladder, today } }

// The stage after the last notice that listed this invoice.
pub spec fn Progress.next_stage(self, invoice: Text) -> Int {
  if @rung_of.get(invoice) is some(at) { @rungs[at].sent.size } else { 0 }
}

// The last notice that listed this invoice.
pub spec fn Progress.rung(self, invoice: Text) -> Rung? {
  if @rung_of.get(invoice) is some(at) { @rungs[at] } else { none }
}

pub spec fn Progress.days_left(self, invoice: Text) -> Int {
  if @rung_of.get(invoice) is some(at) { @rungs[at].days_left } else { 0 }
}

// Where some invoices stand together. If none of them has had a notice, `sent` is empty.
pub data Position { sent: List<Date> = [], days_left: Days = 0 }

// Whether a release sent this invoice back to a hold, and none of these stands at or past a hold
// that was placed since.
pub spec fn Progress.is_due_again(self, invoice: Text, balances: [Balance]) -> Bool {
  @rung(invoice) is some(rung)
    and rung.is_hold_due_again()
    and every balance in balances { @held_at(balance.invoice) <= (@lifts.get(invoice) else 0) }
}

// When the hold that the invoice stands at or past was placed, or 0 if there's none.
pub spec fn Progress.held_at(self, invoice: Text) -> Int {
  if @rung(invoice) is some(rung) and not rung.is_hold_due_again() { rung.held_at } else { 0 }
}

// Whether the invoice's wait is that of a hold.
pub spec fn Progress.follows_hold(self, invoice: Text) -> Bool {
  @ladder.get(@next_stage(invoice) - 1)?.action is some(:hold)
}

// Whether a hold that's due again comes before the stage that would be next otherwise.
pub spec fn Progress.goes_back(self, balances: [Balance]) -> Bool {
  any balance in balances { @is_due_again(balance.invoice, balances) }
    and @ladder.get(@furthest(balances).sent.size)?.action is not some(:hold)
}

// Where a customer stands who is chased for these balances.
pub fn Progress.position(self, balances: [Balance]) -> Position {
  // While a lifted hold is due again, the next stage is a hold, and no earlier one.
  claim every balance in balances {
    if @is_due_again(balance.invoice, balances) {
      @ladder.get(result.sent.size)?.action is some(:hold)
        and @next_stage(balance.invoice) <= result.sent.size
    }
  }

  claim if @goes_back(balances) {
    is_position_back(self, result, balances)
  } else {
    result == @furthest(balances)
  }

  furthest = @furthest(balances)
  due_again = @due_again(balances)
  is_hold_next = @ladder.get(furthest.sent.size)?.action is some(:hold)
  if due_again.is_empty() or is_hold_next { return furthest }

  waiting = balances.filter(balance => not @is_waiting_on_hold(balance.invoice))
  Position { sent: @furthest(due_again).sent, days_left: @furthest(waiting).days_left }
}

// Whether it's just before a hold that's due again, with the longest wait of a letter or a call.
spec fn is_position_back(progress: Progress, position: Position, balances: [Balance]) -> Bool {
  any balance in balances {
    progress.is_due_again(balance.invoice, balances)
      and progress.rung(balance.invoice)?.sent == position.sent
  }
    and every balance in balances {
      progress.follows_hold(balance.invoice)
        or progress.days_left(balance.invoice) <= position.days_left
    }
    and (position.days_left == 0 or any balance in balances {
      not progress.follows_hold(balance.invoice)
        and progress.days_left(balance.invoice) == position.days_left
    })
}

fn Progress.is_waiting_on_hold(self, invoice: Text) -> Bool {
  at = @rung_of.get(invoice) else return false
  @ladder.get(@rungs[at].sent.size - 1)?.action is some(:hold)
}

// Those of these balances whose lifted hold is due again.
pub fn Progress.due_again(self, balances: [Balance]) -> List<Balance> {
  claim result == balances.filter(balance => @is_due_again(balance.invoice, balances))

  latest = @latest_hold(balances)
  balances.filter(balance => {
    at = @rung_of.get(balance.invoice) else return false
    @rungs[at].is_hold_due_again() and latest <= @lifted_at(balance.invoice)
  })
}

// The `held_at` of the latest hold that one of these stands at or past.
fn Progress.latest_hold(self, balances: [Balance]) -> Size {
  claim result <= @rungs.size
  claim every balance in balances { @held_at(balance.invoice) <= result }
  claim result == 0 or any balance in balances { @held_at(balance.invoice) == result }

  var latest: Size = 0
  for balance in balances {
    at = @rung_of.get(balance.invoice) else continue
    if not @rungs[at].is_hold_due_again() { latest = max(latest, @rungs[at].held_at) }
  }

  latest
}

spec fn is_position_of(progress: Progress, position: Position, balances: [Balance]) -> Bool {
  every balance in balances {
    progress.next_stage(balance.invoice) <= position.sent.size
      and progress.days_left(balance.invoice) <= position.days_left
  }
    and (position.sent.is_empty() or any balance in balances {
      progress.rung_of.get(balance.invoice) is some(at) and progress.rungs[at].sent == position.sent
    })
    and (position.days_left == 0
      or any balance in balances { progress.days_left(balance.invoice) == position.days_left })
}

// The furthest of these invoices' notices, the latest if there are several, with the longest of
// their waits.
pub fn Progress.furthest(self, balances: [Balance]) -> Position {
  claim is_position_of(self, result, balances)

  // No other of their notices for that stage is later.
  claim every balance in balances {
    if @rung(balance.invoice) is some(rung) and 0 < rung.sent.size == result.sent.size {
      rung.sent[rung.sent.size - 1].day_number() <= result.sent[rung.sent.size - 1].day_number()
    }
  }

  var position = Position {}
  for balance in balances {
    at = @rung_of.get(balance.invoice) else continue
    rung = @rungs[at]
    if is_further(rung.sent, position.sent) { position.sent = rung.sent }
    position.days_left = max(position.days_left, rung.days_left)
  }

  position
}

fn is_further(sent: [Date], other: [Date]) -> Bool {
  if sent.size != other.size or sent.is_empty() { return sent.size > other.size }
  sent[sent.size - 1].day_number() > other[sent.size - 1].day_number()
}

// Whether this notice listed the invoice, and its pay-by date still holds for it. Lifting a hold
// drops those of the letters after it, which are to be repeated.
pub fn Progress.binds(self, at: Size, invoice: Text) -> Bool {
  rung = @rungs[at]
  rung.invoices.has(invoice)
    and (at >= @lifted_at(invoice) or last_hold(@ladder, rung.stage) is none)
}

fn Progress.lifted_at(self, invoice: Text) -> Size { @lifts.get(invoice) else 0 }

fn last_hold(ladder: Stages, stage: Size) -> Size? {
  claim (result is none) == every each in ladder[..stage + 1] { each.action is not :hold }
  claim if result is some(hold) { is_last_hold(ladder, hold, stage) }

  ladder[..stage + 1].find_last_where(each => each.action is :hold)
}

pub fn Progress.is_waiting(self) -> Bool { @rungs.any(rung => rung.days_left > 0) }

// Moves on to a later day. The days in between don't count toward a wait that `is_stopped`, and
// are noted with what had `paid` its notice.
pub fn Progress.advance(
  edit self,
  to: Date,
  is_stopped: pure fn(Rung) -> Bool,
  paid: pure fn(Rung) -> Paid,
) {
  require to.day_number() >= @today.day_number()

  spec unpaused = max(to.day_number() - old @today.day_number() - old @paused_days, 0)

  claim @rungs.size == old @rungs.size
  claim every at, before in old @rungs {
    @rungs[at].days_left
      == if is_stopped(before) { before.days_left } else { max(before.days_left - unpaused, 0) }
  }

  // A day that a promise paused isn't noted as stopped, so no bounce can count it later.
  claim every at, before in old @rungs {
    @rungs[at].stops.days()
      == before.stops.days()
        + if before.days_left > 0 and is_stopped(before) { unpaused } else { 0 }
  }

  days = to.day_number() - @today.day_number()
  paused = min(days, @paused_days)
  for edit rung in @rungs {
    if rung.days_left == 0 { continue }
    if is_stopped(rung) {
      rung.stops.add(Stop { days: days - paused, paid: paid(rung) })
    } else {
      rung.days_left = max(rung.days_left - (days - paused), 0)
    }
  }

  @paused_days -= paused
  @today = to
}

// Whether each notice is as it was, except that some of its stopped days may have been counted.
pub spec fn only_counts_stops(before: [Rung], after: [Rung]) -> Bool {
  after.size == before.size and every at, rung in after {
    rung.stage == before[at].stage
      and rung.sent == before[at].sent
      and rung.days_left <= before[at].days_left
      and rung.fewest_days_left() == before[at].fewest_days_left()
  }
}

// Counts the days on which a wait was only stopped because of checks that have now bounced.
pub fn Progress.count_bought_days(edit self, payments: [Payment], left_over: Purse) {
  claim only_counts_stops(old @rungs, @rungs)

  for edit rung in @rungs {
    bought = rung.stops.take_bought(payments, left_over)
    rung.days_left = max(rung.days_left - bought, 0)
  }
}

// Replaces any pause that's running.
pub fn Progress.pause(edit self, days: Size) { @paused_days = days }

// Records that the next stage's notice was sent today, for these balances.
pub fn Progress.climb(edit self, balances: [Balance]) {
  proved require @position(balances).sent.size < @ladder.size
  proved require @position(balances).days_left == 0

  claim @rungs.size == old @rungs.size + 1 and identical(@rungs[..@rungs.size - 1], old @rungs)
  claim @rungs[@rungs.size - 1].sent == (old self).position(balances).sent + [@today]
  claim @rungs[@rungs.size - 1].stage == (old self).position(balances).sent.size
  claim @rungs[@rungs.size - 1].days_left == @ladder[@rungs[@rungs.size - 1].stage].wait_days

  // A hold is later than every release so far. Any other notice follows only the holds that its
  // invoices stood at or past.
  claim if @ladder[@rungs[@rungs.size - 1].stage].action is :hold {
    @rungs[@rungs.size - 1].held_at == @rungs.size
  } else {
    @rungs[@rungs.size - 1].held_at == (old self).latest_hold(balances)
  }

  claim every invoice: Text {
    @rung_of.get(invoice)
      == if balances.any(balance => balance.invoice == invoice) {
        @rungs.size - 1
      } else {
        (old @rung_of).get(invoice)
      }
  }

  claim every invoice: Text {
    @next_stage(invoice)
      == if balances.any(balance => balance.invoice == invoice) {
        (old self).position(balances).sent.size + 1
      } else {
        (old self).next_stage(invoice)
      }
  }

  var sent = @position(balances).sent
  stage = sent.size
  sent.push(@today)
  invoices = Set.of(balances.map(balance => balance.invoice))
  held_at = if @ladder[stage].action is :hold { @rungs.size + 1 } else { @latest_hold(balances) }
  days_left = @ladder[stage].wait_days
  @rungs.push(Rung { stage, date: @today, invoices, sent, held_at, days_left })
  for done, balance in balances {
    invariant every invoice: Text {
      @rung_of.get(invoice)
        == if balances[..done].any(each => each.invoice == invoice) {
          @rungs.size - 1
        } else {
          (old @rung_of).get(invoice)
        }
    }

    @rung_of[balance.invoice] = @rungs.size - 1
  }
}

pub fn Progress.restart_waits(edit self) {
  claim every rung in @rungs {
    rung.sent.is_empty() or rung.days_left == @ladder[rung.sent.size - 1].wait_days
  }

  claim @rungs.size == old @rungs.size
  claim every at, rung in @rungs {
    rung.sent == (old @rungs)[at].sent and rung.stage == (old @rungs)[at].stage
  }

  for edit rung in @rungs {
    if not rung.sent.is_empty() { rung.days_left = @ladder[rung.sent.size - 1].wait_days }
    rung.stops = Stops.new()
  }
}

// Whether the invoice is where it was, or else has gone back to just before its last hold, as it
// has to if it `is_lifted` and had reached one.
pub spec fn is_after_release(
  before: Progress,
  after: Progress,
  invoice: Text,
  is_lifted: Bool,
) -> Bool {
  was = before.rung(invoice) else return after.rung(invoice) is none
  now = after.rung(invoice) else return false
  if is_lifted and any stage in before.ladder[..was.stage + 1] { stage.action is :hold } {
    now.stage == was.stage
      and now.is_hold_due_again()
      and every stage, date in now.sent { was.sent.get(stage) == date }
      and now.days_left == (if was.is_hold_due_again() { was.days_left } else { 0 })
      and after.lifts.get(invoice) is some(count)
      and count >= before.rungs.size
  } else {
    identical(now, was) and after.lifts.get(invoice) == before.lifts.get(invoice)
  }
}

pub spec fn was_sent(rungs: [Rung], stage: Int, date: Date) -> Bool {
  any rung in rungs { rung.sent.get(stage) == date }
}

// Whether each notice that these rungs have was already in the earlier ones.
pub spec fn are_all_in(rungs: [Rung], earlier: [Rung]) -> Bool {
  every rung in rungs {
    every stage, date in rung.sent { was_sent(earlier, stage, date) }
  }
}

// For each of these invoices that had reached a hold, makes that the next stage again.
pub fn Progress.return_to_hold(edit self, invoices: Set<Text>) {
  claim every invoice: Text {
    is_after_release(old self, self, invoice, invoices.has(invoice))
  }

  claim are_all_in(@rungs, old @rungs)

  last_notices = Set.of(invoices.filter_map(invoice => @rung_of.get(invoice)))
  for at in 0..@rungs.size {
    invariant @rungs.size >= old @rungs.size and are_all_in(@rungs, old @rungs)
    invariant every invoice: Text {
      before = (old @rung_of).get(invoice)
      is_lifted = invoices.has(invoice) and before is some(was) and was < at
      is_after_release(old self, self, invoice, is_lifted)
        and (@rung_of.get(invoice) == before
          or (is_lifted and @rung_of.get(invoice) is some(now) and now >= old @rungs.size))
    }

    if last_notices.has(at) { @return_notice_to_hold(at, invoices) }
  }
}

// Does that for those whose last notice is this one, with nothing to wait for. They only go back
// once, or a ladder with two holds would lose a stage at each release.
fn Progress.return_notice_to_hold(edit self, at: Size, invoices: Set<Text>) {
  claim @rungs.size >= old @rungs.size and are_all_in(@rungs, old @rungs)
  claim every invoice: Text {
    is_lifted = invoices.has(invoice) and (old @rung_of).get(invoice) == at
    is_after_release(old self, self, invoice, is_lifted)
      and (@rung_of.get(invoice) == (old @rung_of).get(invoice)
        or (is_lifted and @rung_of.get(invoice) == old @rungs.size))
  }

  hold = last_hold(@ladder, @rungs[at].stage) else return
  var rung = copy @rungs[at]
  if not rung.is_hold_due_again() {
    rung.sent.truncate(hold)
    rung.days_left = 0
  }

  lifted = rung.invoices.filter(invoice => invoices.has(invoice) and @rung_of.get(invoice) == at)
  prove every invoice: Text {
    lifted.has(invoice) == (invoices.has(invoice) and @rung_of.get(invoice) == at)
  }

  to = if lifted.has_all(rung.invoices) { at } else { @rungs.size }
  prove to != at or every invoice, last in @rung_of { last != at or lifted.has(invoice) }
  if to == at { @rungs[at] = rung } else { @rungs.push(rung) }
  for invoice in lifted {
    invariant every each: Text {
      if lifted.has(each) and not _rest.has(each) {
        @rung_of.get(each) == to and @lifts.get(each) == @rungs.size
      } else {
        @rung_of.get(each) == (old @rung_of).get(each)
          and @lifts.get(each) == (old @lifts).get(each)
      }
    }

    @rung_of[invoice] = to
    @lifts[invoice] = @rungs.size
  }
}

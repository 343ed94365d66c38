// How far up the ladder each of a customer's invoices is, and how long it has until the next stage.
// What a release does to that is in release.stet.
part release

import time { Date }
import ./ledger { Balance, Payment }
import ./policy { Days, Stages }
import ./purse { Purse }
import ./stops { Paid, Stop, Stops }

// A notice's position in `Progress.notices`, so a later notice has a higher number.
pub type NoticeNumber = Size

// A notice that was sent in turn. It never changes afterward.
pub data PastNotice {
  stage: Size,
  date: Date,
  invoices: Set<Text>,
  sent: List<Date>,            // When each stage's notice was sent, up to and including this one.
  latest_hold: NoticeNumber?,  // The latest hold that it is or follows.
}

pub fn PastNotice.lists_any(self, balances: [Balance]) -> Bool {
  balances.any(balance => @invoices.has(balance.invoice))
}

// Where some invoices stand that have the same last notice. `Progress.rung_of` says which they are.
pub data Rung {
  notice: NoticeNumber,
  set_back_to: Size? = none,   // The stage of the hold that a release has made next again.
  days_left: Days,             // What remains of the wait for the next stage.
  stops: Stops = Stops.new(),  // The days that disputes have kept from counting toward it.
}

// What would remain of the wait if all of its stopped days counted.
pub spec fn Rung.fewest_days_left(self) -> Int { max(@days_left - @stops.days(), 0) }

pub fn Rung.next_stage(self, notices: [PastNotice]) -> Size {
  @set_back_to else notices[@notice].sent.size
}

// When each stage before the next one was sent.
pub fn Rung.sent(self, notices: [PastNotice]) -> [Date] {
  notices[@notice].sent[..@next_stage(notices)]
}

pub type Progress {
  pub readonly ladder: Stages,
  pub readonly today: Date,
  pub readonly notices: List<PastNotice> = [],  // The oldest is first.
  pub readonly rungs: List<Rung> = [],
  // Where each invoice that has had a notice stands, even once it's paid.
  pub readonly rung_of: Map<Text, Size> = Map(),
  // Which notice was the newest when a release last set each invoice back.
  pub readonly set_back_after: Map<Text, NoticeNumber> = Map(),
  pub readonly paused_days: Size = 0,  // How many days a promise still pauses, including today.
}
  claim every notice in @notices { is_in_order(@ladder, notice, @today) }
  claim every notice in @notices {
    if notice.latest_hold is some(hold) { hold < @notices.size }
  }
  claim every rung in @rungs {
    rung.notice < @notices.size and fits(@ladder, rung, @notices[rung.notice], @today)
  }
  claim every invoice, at in @rung_of {
    at < @rungs.size and @notices[@rungs[at].notice].invoices.has(invoice)
  }
  claim every _, newest in @set_back_after { newest < @notices.size }
  // An invoice is set back from its release until its next notice.
  claim every invoice, at in @rung_of {
    @rungs[at].is_set_back()
      == (@set_back_after.get(invoice) is some(newest) and @rungs[at].notice <= newest)
  }

spec fn is_in_order(ladder: Stages, notice: PastNotice, today: Date) -> Bool {
  notice.sent.size == notice.stage + 1 <= ladder.size
    and notice.sent[notice.stage] == notice.date
    and every date in notice.sent { date.day_number() <= today.day_number() }
    // No stage was reached before the previous one's waiting period had passed.
    and every stage in 1..notice.sent.size {
      wait_ends(ladder, notice.sent, stage - 1) <= notice.sent[stage].day_number()
    }
}

// A rung is only ever set back to its notice's last hold. Until then, its countdown never ends
// before the calendar does.
spec fn fits(ladder: Stages, rung: Rung, notice: PastNotice, today: Date) -> Bool {
  if rung.set_back_to is some(hold) { return is_last_hold(ladder, hold, notice.stage) }
  notice.stage < notice.sent.size <= ladder.size
    and wait_ends(ladder, notice.sent, notice.stage) <= today.day_number() + rung.fewest_days_left()
}

// The day on which a stage's waiting period is over, if nothing pauses it.
pub spec fn wait_ends(ladder: Stages, sent: [Date], stage: Int) -> Int {
  require 0 <= stage < sent.size <= ladder.size

  sent[stage].day_number() + ladder[stage].wait_days
}

pub fn Progress.new(ladder: Stages, today: Date) -> Progress { Progress { ladder, today } }

pub spec fn Progress.rung(self, invoice: Text) -> Rung? {
  if @rung_of.get(invoice) is some(at) { @rungs[at] } else { none }
}

pub spec fn Progress.next_stage(self, invoice: Text) -> Int {
  if @rung_of.get(invoice) is some(at) { @rungs[at].next_stage(@notices) } else { 0 }
}

pub spec fn Progress.days_left(self, invoice: Text) -> Int {
  if @rung_of.get(invoice) is some(at) { @rungs[at].days_left } else { 0 }
}

// Where some invoices stand together. If none of them has had a notice, `sent` is empty.
pub data Position { sent: List<Date> = [], days_left: Days = 0 }

// Where a customer stands from whom these balances can be demanded.
pub fn Progress.position(self, balances: [Balance]) -> Position {
  // While a lifted hold is due again, the next stage is a hold, and no earlier one.
  claim every balance in balances {
    if @is_due_again(balance.invoice, balances) {
      @ladder.get(result.sent.size)?.action is some(:hold)
        and @next_stage(balance.invoice) <= result.sent.size
    }
  }

  claim if @hold_cuts_in(balances) {
    is_before_cutting_in(self, result, balances)
  } else {
    result == @furthest(balances)
  }

  // Its notices were really sent, and with no days left, the calendar's wait is over too.
  claim every stage, date in result.sent { was_sent(@notices, stage, date) }
  claim result.sent.size <= @ladder.size
  claim if result.days_left == 0 and result.sent.size > 0 {
    wait_ends(@ladder, result.sent, result.sent.size - 1) <= @today.day_number()
  }

  furthest = @furthest(balances)
  due_again = @balances_due_again(balances)
  is_hold_next = @ladder.get(furthest.sent.size)?.action is some(:hold)
  if due_again.is_empty() or is_hold_next { return furthest }

  waiting = balances.filter(balance => not @is_waiting_on_hold(balance.invoice))
  Position { sent: @furthest(due_again).sent, days_left: @furthest(waiting).days_left }
}

spec fn is_position_of(progress: Progress, position: Position, balances: [Balance]) -> Bool {
  every balance in balances {
    progress.next_stage(balance.invoice) <= position.sent.size
      and progress.days_left(balance.invoice) <= position.days_left
  }
    and (position.sent.is_empty() or any balance in balances {
      progress.rung(balance.invoice) is some(rung) and rung.sent(progress.notices) == position.sent
    })
    and (position.days_left == 0
      or any balance in balances { progress.days_left(balance.invoice) == position.days_left })
}

// The furthest of these invoices' notices, the latest if there are several, with the longest of
// their waits.
pub fn Progress.furthest(self, balances: [Balance]) -> Position {
  claim is_position_of(self, result, balances)

  // No other of their notices for that stage is later.
  claim every balance in balances {
    if @rung(balance.invoice) is some(rung) and 0 < rung.next_stage(@notices) == result.sent.size {
      last = result.sent.size - 1
      rung.sent(@notices)[last].day_number() <= result.sent[last].day_number()
    }
  }

  var position = Position {}
  for balance in balances {
    at = @rung_of.get(balance.invoice) else continue
    sent = @rungs[at].sent(@notices)
    if is_further(sent, position.sent) { position.sent = sent }
    position.days_left = max(position.days_left, @rungs[at].days_left)
  }

  position
}

fn is_further(sent: [Date], other: [Date]) -> Bool {
  if sent.size != other.size or sent.is_empty() { return sent.size > other.size }
  sent[sent.size - 1].day_number() > other[sent.size - 1].day_number()
}

pub fn Progress.is_waiting(self) -> Bool { @rungs.any(rung => rung.days_left > 0) }

// Moves on to a later day. The days in between don't count toward the wait of a notice that
// `is_stopped`, and are noted with what had `paid` it.
pub fn Progress.advance(
  edit self,
  to: Date,
  is_stopped: pure fn(PastNotice) -> Bool,
  paid: pure fn(PastNotice) -> Paid,
) {
  require to.day_number() >= @today.day_number()

  spec unpaused = max(to.day_number() - old @today.day_number() - old @paused_days, 0)

  claim @today == to
  claim @paused_days == max(old @paused_days - (to.day_number() - old @today.day_number()), 0)
  claim stay_put(old @rungs, @rungs)
  claim every at, before in old @rungs {
    @rungs[at].days_left
      == if is_stopped(@notices[before.notice]) {
        before.days_left
      } else {
        max(before.days_left - unpaused, 0)
      }
  }

  // A day that a promise paused isn't noted as stopped, so no bounce can count it later.
  claim every at, before in old @rungs {
    @rungs[at].stops.days()
      == before.stops.days()
        + if before.days_left > 0 and is_stopped(@notices[before.notice]) { unpaused } else { 0 }
  }

  days = to.day_number() - @today.day_number()
  paused = min(days, @paused_days)
  for edit rung in @rungs {
    if rung.days_left == 0 { continue }
    notice = @notices[rung.notice]
    if is_stopped(notice) {
      rung.stops.add(Stop { days: days - paused, paid: paid(notice) })
    } else {
      rung.days_left = max(rung.days_left - (days - paused), 0)
    }
  }

  @paused_days -= paused
  @today = to
}

// Whether each rung is where it was on the ladder, whatever has become of its wait.
pub spec fn stay_put(before: [Rung], after: [Rung]) -> Bool {
  after.size == before.size and every at, rung in after {
    rung.notice == before[at].notice and rung.set_back_to == before[at].set_back_to
  }
}

// Whether each rung is as it was, except that some of its stopped days may have been counted.
pub spec fn only_counts_stops(before: [Rung], after: [Rung]) -> Bool {
  stay_put(before, after) and every at, rung in after {
    rung.days_left <= before[at].days_left
      and rung.fewest_days_left() == before[at].fewest_days_left()
  }
}

// Counts the days on which a wait was only stopped because of checks that have now bounced.
pub fn Progress.count_bought_days(edit self, payments: [Payment], left_over: Purse) {
  claim only_counts_stops(old @rungs, @rungs)

  for edit rung in @rungs {
    bought = rung.stops.take_bought(payments, left_over)
    rung.days_left = max(rung.days_left - bought, 0)
  }
}

// Replaces any pause that's running.
pub fn Progress.pause(edit self, days: Size) { @paused_days = days }

pub spec fn was_sent(notices: [PastNotice], stage: Int, date: Date) -> Bool {
  any notice in notices { notice.sent.get(stage) == date }
}

// Records that the next stage's notice was sent today, for these balances.
pub fn Progress.climb(edit self, balances: [Balance]) {
  proved require @position(balances).sent.size < @ladder.size
  proved require @position(balances).days_left == 0

  spec number = old @notices.size

  claim @notices.size == number + 1 and identical(@notices[..number], old @notices)
  claim @notices[number].sent == (old self).position(balances).sent + [@today]
  claim @notices[number].stage == (old self).position(balances).sent.size

  claim every stage, date in @notices[number].sent {
    was_sent(old @notices, stage, date) or (stage == @notices[number].stage and date == @today)
  }

  // Any notice but a hold follows only the holds that its invoices stood at or past.
  claim if @ladder[@notices[number].stage].action is :hold {
    @notices[number].latest_hold == number
  } else {
    @notices[number].latest_hold == (old self).latest_hold(balances)
  }

  claim @rungs.size == old @rungs.size + 1 and identical(@rungs[..@rungs.size - 1], old @rungs)
  claim @rungs[@rungs.size - 1].notice == number and not @rungs[@rungs.size - 1].is_set_back()
  claim @rungs[@rungs.size - 1].days_left == @ladder[@notices[number].stage].wait_days

  claim every invoice: Text {
    @rung_of.get(invoice)
      == if balances.any(balance => balance.invoice == invoice) {
        @rungs.size - 1
      } else {
        (old @rung_of).get(invoice)
      }
  }

  claim every invoice: Text {
    @next_stage(invoice)
      == if balances.any(balance => balance.invoice == invoice) {
        (old self).position(balances).sent.size + 1
      } else {
        (old self).next_stage(invoice)
      }
  }

  var sent = @position(balances).sent
  stage = sent.size
  sent.push(@today)
  invoices = Set.of(balances.map(balance => balance.invoice))
  notice: NoticeNumber = @notices.size
  latest_hold = if @ladder[stage].action is :hold { some(notice) } else { @latest_hold(balances) }
  past = PastNotice { stage, date: @today, invoices, sent, latest_hold }
  prove is_in_order(@ladder, past, @today)
  @notices.push(past)
  @rungs.push(Rung { notice, days_left: @ladder[stage].wait_days })
  for done, balance in balances {
    invariant every invoice: Text {
      @rung_of.get(invoice)
        == if balances[..done].any(each => each.invoice == invoice) {
          @rungs.size - 1
        } else {
          (old @rung_of).get(invoice)
        }
    }

    @rung_of[balance.invoice] = @rungs.size - 1
  }
}

// Whether every rung has the whole wait of the stage before its next one.
pub spec fn Progress.has_full_waits(self) -> Bool {
  every rung in @rungs {
    next_stage = rung.next_stage(@notices)
    next_stage == 0 or rung.days_left == @ladder[next_stage - 1].wait_days
  }
}

pub fn Progress.restart_waits(edit self) {
  claim @has_full_waits()
  claim stay_put(old @rungs, @rungs)

  for edit rung in @rungs {
    next_stage = rung.next_stage(@notices)
    if next_stage > 0 { rung.days_left = @ladder[next_stage - 1].wait_days }
    rung.stops = Stops.new()
  }
}

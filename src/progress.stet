// How far up the ladder one customer is, and how long they have until the next stage.
import time { Date }
import ./policy { Days, Stages }

pub type Progress {
  pub readonly ladder: Stages,
  pub readonly today: Date,
  pub readonly sent: List<Date> = [],  // When each stage's notice was sent, as far as they've got.
  pub readonly days_left: Days = 0,    // What remains of the last notice's waiting period.
  pub readonly paused_days: Size = 0,  // How many days a promise still pauses, including today.
}
  claim @sent.size <= @ladder.size
  claim every date in @sent { date.day_number() <= @today.day_number() }

  // No stage was reached before the previous one's waiting period had passed.
  claim every stage in 1..@sent.size {
    wait_ends(@ladder, @sent, stage - 1) <= @sent[stage].day_number()
  }

  // The countdown never ends before the calendar does.
  claim @sent.is_empty()
    or wait_ends(@ladder, @sent, @sent.size - 1) <= @today.day_number() + @days_left

// The day on which a stage's waiting period is over, if nothing pauses it.
pub spec fn wait_ends(ladder: Stages, sent: [Date], stage: Int) -> Int {
  require 0 <= stage < sent.size <= ladder.size

  sent[stage].day_number() + ladder[stage].wait_days
}

pub fn Progress.new(ladder: Stages, today: Date) -> Progress { Progress { ladder, today } }

// Moves on to a later day. If `is_stopped`, the days in between don't count toward the wait.
pub fn Progress.advance(edit self, to: Date, is_stopped: Bool) {
  require to.day_number() >= @today.day_number()

  days = to.day_number() - @today.day_number()
  paused = min(days, @paused_days)
  if not is_stopped { @days_left = max(@days_left - (days - paused), 0) }
  @paused_days -= paused
  @today = to
}

// Replaces any pause that's running.
pub fn Progress.pause(edit self, days: Size) { @paused_days = days }

// Records that a stage's notice was sent today. The first stage starts the ladder over.
pub fn Progress.reach(edit self, stage: Size) {
  proved require stage == 0 or (stage == @sent.size and stage < @ladder.size and @days_left == 0)

  @sent.truncate(stage)
  @sent.push(@today)
  @days_left = @ladder[stage].wait_days
}

pub fn Progress.restart_wait(edit self) {
  if not @sent.is_empty() { @days_left = @ladder[@sent.size - 1].wait_days }
}

// Makes a stage that was already reached the next one again, with nothing left to wait for.
pub fn Progress.return_to(edit self, stage: Size) {
  proved require stage < @sent.size

  @sent.truncate(stage)
  @days_left = 0
}

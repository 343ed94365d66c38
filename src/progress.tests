import ./helpers { day, four_stages }

// The first notice was sent on day 0, and has a wait of 10 days.
fn reminded() -> Progress {
  var progress = Progress.new(four_stages().ladder, day(0))
  progress.reach(0)
  progress
}

test "each notice starts its own wait" {
  var progress = reminded()
  progress.advance(day(9), false)
  expect progress.days_left == 1
  progress.advance(day(50), false)
  expect progress.days_left == 0
  progress.reach(1)
  expect progress.days_left == 7 and progress.sent == [day(0), day(50)]
  progress.reach(0)
  expect progress.days_left == 10 and progress.sent == [day(50)]
}

test "stopped days don't count, and a wait can be started again" {
  var progress = reminded()
  progress.advance(day(4), false)
  progress.advance(day(40), true)
  expect progress.days_left == 6
  progress.restart_wait()
  expect progress.days_left == 10 and progress.sent == [day(0)]
}

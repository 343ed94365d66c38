import ./helpers { day, four_stages }

fn owing(invoices: [Text]) -> List<Balance> {
  invoices.map(invoice => Balance { invoice, due: day(-1), payable: 1, disputed: 0 })
}

// The first notice for A was sent on day 0, and has a wait of 10 days.
fn reminded() -> Progress {
  var progress = Progress.new(four_stages().ladder, day(0))
  progress.climb(owing(["A"]))
  progress
}

test "each notice starts its own wait" {
  var progress = reminded()
  progress.advance(day(9), _ => false, _ => Paid {})
  expect progress.position(owing(["A"])).days_left == 1
  progress.advance(day(50), _ => false, _ => Paid {})
  expect progress.position(owing(["A"])).days_left == 0
  progress.climb(owing(["A"]))
  progress.climb(owing(["B"]))
  expect progress.position(owing(["A"])) == Position { sent: [day(0), day(50)], days_left: 7 }
  expect progress.position(owing(["B"])) == Position { sent: [day(50)], days_left: 10 }
  expect progress.position(owing(["C"])) == Position { sent: [], days_left: 0 }
  expect progress.position(owing(["A", "B", "C"]))
    == Position { sent: [day(0), day(50)], days_left: 10 }
}

test "stopped days don't count, and a wait can be started again" {
  var progress = reminded()
  progress.advance(day(4), _ => false, _ => Paid {})
  progress.advance(day(40), _ => true, _ => Paid {})
  expect progress.position(owing(["A"])).days_left == 6
  progress.restart_waits()
  expect progress.position(owing(["A"])) == Position { sent: [day(0)], days_left: 10 }
}

test "of two notices for one stage, the position has the later" {
  var progress = reminded()
  progress.advance(day(4), _ => false, _ => Paid {})
  progress.climb(owing(["B"]))
  expect progress.position(owing(["A", "B"])).sent == [day(4)]
  expect progress.position(owing(["B", "A"])).sent == [day(4)]
}

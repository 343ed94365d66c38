import ./helpers { closed_on, day, four_stages }
import ./policy { Stage }

// Invoice A, for 100, was due on day 0. The waits are 10, 7, 5 and 30 days.
fn late(policy: Policy = four_stages()) -> Account {
  var account = Account.new(policy, day(-30))
  account.record(:invoice("A", 100, day(0)))
  account
}

// The reminder was sent on day 1, so the call is due on day 11.
fn reminded(policy: Policy = four_stages()) -> Account {
  var account = late(policy)
  account.on(1, :sent("Reminder"))
  account
}

// A was paid by check 7 on day 24, and B has had a reminder on day 26.
fn reminded_of_another(take account: Account) -> Account {
  account.on(24, :payment(100, "A", "7"))
  account.on(24, :invoice("B", 50, day(25)))
  account.on(26, :sent("Reminder"))
  account
}

// Sends the call, the final notice and the hold, each as the wait before it ends.
fn Account.climb_to_hold(edit self, reminded_on: Int = 1, days_early: Int = 0) {
  @on(reminded_on + 10, :sent("Call"))
  @on(reminded_on + 17, :sent("Final"))
  @on(reminded_on + 22 - days_early, :sent("Hold"))
}

// The hold was placed on day 23.
fn on_hold(policy: Policy = four_stages()) -> Account {
  var account = reminded(policy)
  account.climb_to_hold()
  account
}

fn Account.on(edit self, number: Int, event: Event) {
  @advance(day(number))
  @record(event)
}

fn Account.next_on(edit self, number: Int) -> Text {
  @advance(day(number))
  match @next() {
    :send(notice) => "{@policy.ladder[notice.stage].name} {notice.demand.total}"
    :wait(days_left) => "wait {days_left}"
    :paused_by_promise(days_left) => "promised {days_left}"
    :paused_by_dispute => "disputed"
    :ladder_finished(_) => "finished"
    :nothing_to_demand => "nothing"
  }
}

// Stages and waits

test "a customer who never pays goes up the ladder a stage at a time" {
  var account = late()
  expect account.next_on(0) == "nothing"
  for (due, name) in [(1, "Reminder"), (11, "Call"), (18, "Final"), (23, "Hold")] {
    if due > 1 { expect account.next_on(due - 1) == "wait 1" }
    expect account.next_on(due) == "{name} 100.00"
    account.record(:sent(name))
  }

  expect account.next_on(52) == "wait 1"
  expect account.next_on(53) == "finished"
}

test "however old the debt is, the first notice comes first" {
  var account = late()
  expect account.next_on(900) == "Reminder 100.00"
}

test "a partial payment keeps the stage, and a newly late invoice joins the notice" {
  var account = reminded()
  account.on(2, :invoice("B", 50, day(5)))
  account.on(3, :payment(30, "A", none))
  expect account.next_on(11) == "Call 120.00"
}

test "the ladder starts over when the last notice has been paid" {
  var account = reminded()
  account.on(2, :invoice("B", 50, day(5)))
  account.on(3, :payment(100, "A", none))
  expect account.next_on(5) == "nothing"
  expect account.next_on(6) == "Reminder 50.00"
}

test "a notice that skips a stage, comes early or is repeated only restarts the wait" {
  var account = reminded()
  account.on(10, :sent(each("Final", "Call", "Reminder")))
  expect account.next_on(19) == "wait 1"
  expect account.next_on(20) == "Call 100.00"
}

test "a notice out of turn restarts the wait of a debt that looks paid" {
  var account = reminded_of_another(reminded())
  account.on(27, :sent("Final"))
  account.on(28, :payment(50, "B", none))
  account.on(28, :bounce("7"))
  expect account.next_on(28) == "wait 9"
}

test "a stage that isn't on the ladder is refused" {
  var account = late()
  expect account.on(1, :sent("Lawyer")) fails Refusal.unknown_stage("Lawyer")
}

test "the stage is that of what can be demanded, or else that of what's open" {
  var account = reminded()
  account.on(11, :sent("Call"))
  account.on(12, :dispute("A", none))
  account.on(12, :invoice("B", 50, day(12)))
  expect account.next_on(13) == "Reminder 50.00"
  expect account.last_notice() == SentNotice { stage: 1, date: day(11) }
  account.record(:sent("Reminder"))
  expect account.last_notice() == SentNotice { stage: 0, date: day(13) }
  account.record(:payment(50, "B", none))
  expect account.last_notice() == SentNotice { stage: 1, date: day(11) }
}

// Bad checks

test "a check that bounces wins neither time nor a fresh start" {
  var account = reminded()
  account.on(3, :payment(100, "A", "7"))
  expect account.next_on(8) == "nothing"
  account.on(9, :bounce("7"))
  expect account.next_on(11) == "Call 100.00"
}

test "a debt that comes back needn't wait for an invoice that has been paid" {
  var account = reminded_of_another(reminded())
  account.on(27, :payment(50, "B", none))
  account.on(28, :bounce("7"))
  expect account.next_on(28) == "Call 100.00"
}

test "a bad check for the undisputed part wins no time" {
  var account = late()
  account.on(0, :dispute("A", 1))
  account.on(1, :sent("Reminder"))
  account.on(2, :payment(99, each(some("A"), none), "7"))
  account.on(11, :bounce("7"))
  expect account.next_on(11) == "Call 99.00"
}

test "a bad check doesn't use up a wait that a dispute would have stopped anyway" {
  (scope, disputed) = each((policy.DisputeScope.amount, 100), (:invoice, 1), (:customer, 1))
  var account = reminded(Policy { ..four_stages(), dispute_pauses: scope })
  account.on(5, :dispute("A", Amount.units(disputed * 100)))
  account.on(5, :payment(99, "A", "7"))
  account.on(20, :resolved("A"))
  account.on(20, :bounce("7"))
  expect account.next_on(20) == "wait 6"
}

test "a bad check wins no time for the invoice that its replacement seemed to pay" {
  var account = reminded_of_another(reminded())
  account.on(27, :dispute("B", 1))
  account.on(27, :payment(100, "A", "8"))
  account.on(36, :bounce("7"))
  expect account.next_on(36) == "Call 49.00"
}

test "a bad check uses up no stopped days from after it was replaced" {
  var account = late()
  account.record(:invoice("B", 50, day(0)))
  account.on(1, :sent("Reminder"))
  account.on(2, :payment(100, "A", "7"))
  account.on(2, :dispute("B", none))
  account.on(5, :payment(100, "A", "8"))
  account.on(20, :bounce("7"))
  account.on(20, :resolved("B"))
  expect account.next_on(20) == "wait 6"
}

// Disputes

test "the undisputed part of an invoice is still chased" {
  var account = reminded()
  account.on(5, :dispute("A", 40))
  expect account.next_on(11) == "Call 60.00"
}

test "a dispute over all of the last notice stops the wait until it's resolved" {
  var account = reminded()
  account.on(5, :dispute("A", none))
  expect account.next_on(30) == "nothing"
  account.on(40, :resolved("A"))
  expect account.next_on(40) == "wait 6"
  expect account.next_on(46) == "Call 100.00"
}

test "a policy can pause the whole customer for any dispute" {
  var account = reminded(Policy { ..four_stages(), dispute_pauses: :customer })
  account.on(2, :invoice("B", 50, day(90)))
  account.on(5, :dispute("B", 1))
  expect account.next_on(30) == "disputed"
  account.on(40, :resolved("B"))
  expect account.next_on(40) == "wait 6"
}

// Promises

test "a broken promise resumes the wait where it paused" {
  var account = reminded()
  expect account.next_on(5) == "wait 6"
  account.record(:promise(100, day(20)))
  expect account.next_on(20) == "promised 1"
  expect account.broken_promise() is none
  expect account.next_on(21) == "wait 6"
  expect account.broken_promise() == BrokenPromise { amount: 100, by: day(20), received: 0 }
  expect account.next_on(27) == "Call 100.00"
  account.record(:sent("Call"))
  expect account.broken_promise() is none
}

test "a promise holds back a notice that's already due, even the first" {
  var account = late()
  account.on(1, :promise(100, day(1)))
  expect account.next_on(1) == "promised 1"
  expect account.next_on(2) == "Reminder 100.00"
}

test "a promise to pay a part is kept by that part, unless its check bounces" {
  var account = reminded()
  account.on(5, :payment(10, none, none))
  account.on(5, :promise(40, day(20)))
  account.on(6, :payment(40, none, "7"))
  expect account.next_on(20) == "promised 1"
  expect account.next_on(21) == "wait 6"
  expect account.broken_promise() is none
  account.on(21, :payment(5, none, none))
  account.on(22, :bounce("7"))
  expect account.broken_promise() == BrokenPromise { amount: 40, by: day(20), received: 0 }
}

test "the policy says how long a promise pauses" {
  (limit, resumes) = each((1000, 24), (9, 14), (0, 5))
  var account = reminded(Policy { ..four_stages(), promise_grace_days: 3, max_promise_days: limit })
  account.on(5, :promise(100, day(20)))
  expect account.next_on(resumes) == "wait 6"
  expect account.next_on(resumes + 1) == "wait 5"
}

test "days that a promise and a dispute both pause are only left out once" {
  var account = reminded()
  account.on(5, :promise(100, day(20)))
  account.on(10, :dispute("A", none))
  account.on(30, :resolved("A"))
  expect account.next_on(30) == "wait 6"
}

test "a promise for a day that has passed is refused" {
  var account = reminded()
  expect account.on(5, :promise(100, day(4))) fails Refusal.promise_in_past
}

// Lifting a hold, and letting a debt off

test "a hold is to be lifted once nothing can be demanded" {
  var account = on_hold()
  account.on(24, :payment(60, none, none))
  expect account.is_on_hold and not account.should_lift_hold()
  account.on(25, each(Event.payment(40, none, none), Event.dispute("A", 40)))
  expect account.should_lift_hold()
  account.record(:released)
  expect not account.is_on_hold and not account.should_lift_hold()
}

test "a hold that was placed out of turn still has to be lifted" {
  var account = late()
  account.on(1, :sent("Hold"))
  expect account.next_on(1) == "Reminder 100.00"
  account.on(2, :payment(100, none, none))
  expect account.should_lift_hold()
}

test "a hold that was lifted as a favor isn't placed again" {
  var account = on_hold()
  account.on(24, :released)
  expect account.next_on(24) == "wait 29"
}

test "a release with no hold to lift doesn't undo a favor" {
  var account = on_hold()
  account.on(24, :released)
  account.on(25, :payment(100, "A", "7"))
  account.on(25, :released)
  account.on(26, :bounce("7"))
  expect account.next_on(26) == "wait 27"
}

test "a hold that was lifted as a favor stays lifted when a later one is lifted" {
  var account = on_hold()
  account.on(23, :released)
  account = reminded_of_another(account)
  account.climb_to_hold(reminded_on: 26)
  account.on(49, :payment(50, "B", none))
  account.on(49, :released)
  account.on(50, :bounce("7"))
  expect account.next_on(50) == "wait 3"
}

test "a favor stands when another debt's hold was placed a day early" {
  var account = on_hold()
  account.on(23, :released)
  account = reminded_of_another(account)
  account.climb_to_hold(reminded_on: 26, days_early: 1)
  if each(true, false) { account.on(52, :sent("Hold")) }  // This one is in turn.
  account.on(53, :payment(50, "B", none))
  account.on(53, :released)
  account.on(54, :bounce("7"))
  expect account.next_on(54) == "wait 23"
}

test "a favor ends if the hold is put back while the debt stands" {
  var account = on_hold()
  account.on(23, :released)
  account = reminded_of_another(account)
  if each(true, false) { account.climb_to_hold(reminded_on: 26) }
  account.on(49, :payment(50, "B", none))
  account.on(49, :released)
  account.on(50, :bounce("7"))
  account.on(50, :sent("Hold"))
  account.on(51, :payment(100, "A", "8"))
  account.on(51, :released)
  account.on(52, :bounce("8"))
  expect account.next_on(52) == "Hold 100.00"
}

test "a bounce that's dated before the release leaves its invoice let off" {
  var account = on_hold()
  account.on(24, :payment(100, "A", "7"))
  account.on(25, :bounce("7"))
  account.on(26, :released)
  expect account.next_on(26) == "wait 27"
}

// Holds that are due again

test "a hold is due again if the check that lifted it bounces" {
  var account = on_hold()
  account.on(24, :payment(100, "A", "7"))
  account.on(24, :released)
  account.on(26, :bounce("7"))
  expect account.next_on(26) == "Hold 100.00"
}

test "a hold is due again even if it was lifted after a notice for another invoice" {
  var account = reminded_of_another(on_hold())
  account.on(27, :released)
  account.on(28, :bounce("7"))
  expect account.next_on(28) == "wait 8"
  expect account.next_on(36) == "Hold 150.00"
}

test "with two holds, a debt that had the second never goes back to the first" {
  var policy = four_stages()
  policy.ladder[2].action = :hold
  var account = on_hold(policy)
  account.on(24, :payment(100, "A", "7"))
  account.on(24, :released)
  if each(true, false) { account.on(25, :sent("Hold")) }
  account.on(26, :released)
  account.on(40, :bounce("7"))
  expect account.next_on(40) == "Hold 100.00"
}

// B has joined A on the ladder, up to the hold of day 23. A's check 7 then got it lifted.
fn released_with_b_let_off(policy: Policy = four_stages()) -> Account {
  var account = reminded(policy)
  account.record(:invoice("B", 50, day(0)))
  account.climb_to_hold()
  account.on(24, :payment(100, "A", "7"))
  account.on(24, :released)
  account
}

test "a promise or a wrong notice puts off a hold that's due again" {
  var account = released_with_b_let_off()
  (event, last_day) = each((Event.promise(50, day(29)), "promised 1"), (:sent("Call"), "wait 1"))
  account.on(25, event)
  account.on(26, :bounce("7"))
  expect account.next_on(29) == last_day
  expect account.next_on(30) == "Hold 150.00"
}

test "a wrong notice doesn't put off a hold that follows another and cuts in" {
  var policy = four_stages()
  policy.ladder[2].action = :hold
  policy.ladder.push(Stage { name: "Lawyer", action: :letter, wait_days: 14 })
  var account = released_with_b_let_off(policy)
  account.on(26, :bounce("7"))
  account.on(26, :sent("Call"))
  expect account.next_on(26) == "Hold 150.00"

  // With B paid, that hold is next anyway, so the wait that was restarted counts.
  account.record(:payment(50, "B", none))
  expect account.next_on(26) == "wait 5"
}

test "a second hold that's next anyway keeps the wait of the first" {
  var policy = four_stages()
  policy.ladder.push(Stage { name: "Stop", action: :hold, wait_days: 1 })
  var account = released_with_b_let_off(policy)
  account.on(26, :bounce("7"))
  expect account.next_on(26) == "wait 27"
  expect account.next_on(53) == "Stop 150.00"
}

test "a hold that's placed again is followed by the later stages, for every invoice" {
  var policy = four_stages()
  policy.ladder.push(Stage { name: "Lawyer", action: :letter, wait_days: 14 })
  var account = released_with_b_let_off(policy)
  account.on(53, :sent("Lawyer"))
  account.on(70, :bounce("7"))
  expect account.next_on(70) == "Hold 150.00"
  account.record(:sent("Hold"))
  account.on(71, :payment(100, "A", none))
  expect account.next_on(100) == "Lawyer 50.00"
}

test "a letter's pay-by date puts off a lifted hold only for an invoice that was let off" {
  var policy = four_stages()
  policy.ladder.push(Stage {
    name: "Lawyer",
    action: :letter,
    wait_days: 14,
    text: [`{pay_by}`, `{invoices}`],
  })

  var account = reminded(policy)
  account.record(:invoice("B", 50, day(0)))
  account.climb_to_hold()
  account.on(53, :sent("Lawyer"))
  account.on(54, :payment(100, "A", "7"))
  account.on(54, :released)
  account.on(55, :bounce("7"))
  expect account.next_on(55) == "wait 12"
  account.record(:payment(50, "B", none))
  expect account.next_on(55) == "Hold 100.00"
}

// Pay-by dates

// The reminder of day 1 would be paid by day 10, but we're closed from then until day `reopens`.
fn closed_until(reopens: Int) -> Policy {
  var policy = four_stages()
  policy.closed_days = closed_on(List.filled_by(reopens - 10, at => :once(day(10 + at))))
  for at in [0, 2] {
    policy.ladder[at].text = [`{invoices}`, `Please pay by {pay_by}.`]
  }

  policy
}

test "nothing is due until a pay-by date that was moved has passed" {
  var account = reminded(closed_until(12))
  for today in 1..=12 { expect account.next_on(today) == "wait {13 - today}" }
  expect account.next_on(13) == "Call 100.00"
}

test "the ladder doesn't end before its last letter's pay-by date" {
  var policy = closed_until(12)
  policy.ladder = [policy.ladder[0]]
  var account = reminded(policy)
  expect account.next_on(12) == "wait 1"
  expect account.next_on(13) == "finished"
}

test "closed days put off nothing after a notice that gives no pay-by date" {
  var policy = closed_until(12)
  policy.ladder[0].text = if each(true, false) { [`{invoices}`] } else { none }
  var account = reminded(policy)
  expect account.next_on(11) == "Call 100.00"
}

test "a promise doesn't move a pay-by date" {
  var account = reminded(closed_until(12))
  account.on(2, :promise(100, day(4)))
  expect account.next_on(13) == "wait 1"
  expect account.next_on(14) == "Call 100.00"
}

test "a paid letter's pay-by date doesn't put off another invoice's" {
  var account = reminded(closed_until(30))
  account.on(2, :invoice("B", 50, day(11)))
  account.on(3, :payment(100, "A", none))
  expect account.next_on(12) == "Reminder 50.00"
}

test "a call between the wait's end and the pay-by date counts, and the date still stands" {
  var account = reminded(closed_until(30))
  account.on(11, :sent("Call"))
  expect account.out_of_turn is none
  expect account.next_on(30) == "wait 1"
  expect account.next_on(31) == "Final 100.00"
}

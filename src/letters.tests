import ./events { Entry, Event }
import ./followup
import ./helpers { closed_on, day, four_stages }

fn worded(line: Str) -> Policy {
  var policy = four_stages()
  for at in [0, 2] { policy.ladder[at].text = ["{line}", `{invoices}`] }
  policy
}

// Invoice A, for 1,200, was due on day 0.
fn letters_on(
  today: Int,
  policy: Policy,
  later: [(Int, Event)],
  customer: Str = "Acme",
) -> List<Letter> {
  events = [(-30, Event.invoice("A", 1200, day(0)))] + later
  history = events.map(((number, event)) => Entry { date: day(number), customer, event })
  due(policy, followup.review(policy, history, day(today)), day(today))
}

// What the one letter that's due makes of this line. It's none if the line is left out.
fn line_on(today: Int, line: Str, later: [(Int, Event)] = []) -> Text? {
  [letter] = letters_on(today, worded(line), later) else panic("one letter is due")
  first = letter.text.lines()[0]
  if first.starts_with("  Invoice") { none } else { "{first}" }
}

test "a letter that's sent on the 1st with a wait of 10 is to be paid by the 10th" {
  expect line_on(31, `{customer} {date} {total} {pay_by}`) == "Acme 2027-02-01 1,200.00 2027-02-10"
  expect line_on(31, each(`{last_date}`, `{disputed}`, `{promised}`, `{promised_by}`)) is none
}

test "a letter gives what's disputed and a broken promise" {
  later = [(1, Event.dispute("A", 1000)), (2, :promise(200, day(5))), (3, :payment(50, none, none))]
  expect line_on(6, `{total} {disputed} {promised} {promised_by}`, later)
    == "150.00 1,000.00 200.00 2027-01-06"
}

test "the last date isn't that of a notice out of turn" {
  later = [(1, Event.sent("Reminder")), (11, :sent("Call")), (12, :sent("Call"))]
  expect line_on(30, `{last_date}`, later) == "{day(11)}"
}

const called_then_disputed: List<(Int, Event)> = [
  (1, Event.sent("Reminder")),
  (11, :sent("Call")),
  (12, :dispute("A", none)),
]

test "the last date isn't that of an invoice that can't be demanded" {
  later = called_then_disputed + [(12, Event.invoice("B", 5, day(12)))]
  expect line_on(13, `{last_date}`, later) is none
}

test "the last date is the latest of the furthest notices" {
  var later = called_then_disputed + [
    (12, Event.invoice("B", 5, day(each(-1, 12)))),
    (13, :sent("Reminder")),
    (24, :resolved("A")),
  ]
  expect line_on(40, `{last_date}`, later) == "{day(11)}"
  later.push((23, :sent("Call")))
  expect line_on(40, `{last_date}`, later) == "{day(23)}"
}

test "a name can't start a line or a page" {
  [letter] = letters_on(1, worded(`{customer}`), [], "A\n\u{c}\nB") else panic("one letter is due")
  expect letter.text.lines()[0] == "A\u{fffd}\u{fffd}\u{fffd}B"
}

test "a wait that outlasts the calendar has no pay-by date" {
  var policy = worded(`{pay_by}`)
  policy.ladder[0].wait_days = 3_652_424
  expect text(letters_on(1, policy, [])).starts_with("  Invoice")
}

test "a pay-by date that's closed moves to the first open day, and no other date moves" {
  var policy = worded(`{date} {pay_by}`)
  policy.closed_days = closed_on([:weekly(:saturday), :weekly(:sunday), :once(day(73))])
  for (today, dates) in [
    (61, "2027-03-03 2027-03-12"),
    (62, "2027-03-04 2027-03-16"),
    (63, "2027-03-05 2027-03-16"),
    (64, "2027-03-06 2027-03-16"),
    (65, "2027-03-07 2027-03-16"),
    (66, "2027-03-08 2027-03-17"),
    (69, "2027-03-11 2027-03-22"),
  ] {
    expect text(letters_on(today, policy, [])).lines()[0] == dates
  }
}

test "there's no pay-by date if the first open day is after the year 9999" {
  last = Date { year: 9999, month: 12, day: 31 }
  var policy = worded(`{pay_by}`)
  policy.ladder[0].wait_days = last.day_number() - day(1).day_number()
  policy.closed_days = closed_on([:weekly(:thursday)])
  expect text(letters_on(1, policy, [])).starts_with("9999-12-31\n")
  policy.closed_days.days.add(:once(last))
  expect text(letters_on(1, policy, [])).starts_with("  Invoice")
}

test "only a letter that's due needs wording" {
  expect letters_on(1, four_stages(), []) fails BadText { stage: "Reminder", .. }
  expect letters_on(each(0, 5, 11), four_stages(), [(1, :sent("Reminder"))]).is_empty()
}

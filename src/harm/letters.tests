// Harm from a letter that isn't the list's, or whose pay-by date is wrong or isn't kept.
import time { Date }
import ../closed_days { ClosedDay, Weekday }
import ../followup { Standing }
import ../helpers { closed_on, day }
import ../letters
import ../policy { DisputeScope }
import ../recording
import ../worklist
import ./books { BookStep, Books }

type Holiday = Int where 0 <= it <= 40
data Closings { weekdays: [Weekday?; 6], holidays: List<Holiday> }
const always_open = Closings { weekdays: [none; 6], holidays: [] }

fn Books.ask_to_pay_by(edit self, closings: Closings) {
  @policy.closed_days = closed_on(
    closings.weekdays.filter_map(each => each.map(weekday => ClosedDay.weekly(weekday)))
      + closings.holidays.map(number => ClosedDay.once(day(number)))
  )
  for edit stage in @policy.ladder {
    if stage.action is :letter { stage.text = [`{pay_by}`, `{invoices}`] }
  }
}

// Prints and records any letter that's due, and notes the pay-by date that it gave each invoice.
fn Books.record_letter(edit self, edit pay_by: Map<Text, Text>) {
  today = day(@today)
  before = @standing()
  list = worklist.text(@policy, [before], today)
  due = letters.due(@policy, [before], today)
  expect due.size == list.count("\nLETTERS\n")
  :send(notice) = before.next else return
  for balance in notice.demand.balances {
    if pay_by.get(balance.invoice) is some(last_day) { expect "{today}" > last_day }
  }

  [letter] = due else return
  [row] = recording.of_letters(@policy, due, [], today) else panic("a letter has one row")
  (last_day, some(invoices)) = letter.text.cut('\n') else panic("a letter has its invoices")
  expect list.contains("Acme: {row.stage}\n{invoices}") and invoices.contains("  Total ")
  for balance in notice.demand.balances { pay_by[balance.invoice] = last_day }

  expect row.date == today and row.customer == "Acme"
  @send(@policy.find_stage(row.stage) else panic("a row names a stage of the ladder"))
  after = @standing()
  expect after.last_notice?.stage == notice.stage and after.out_of_turn is none
  expect after.statement == before.statement and after.is_on_hold == before.is_on_hold
  expect after.next is :wait(_)
}

test "a recorded letter is the list's, counts in turn, and is left alone through its pay-by date" (
  scope: DisputeScope,
  is_hold: [Bool; 4],
  closings: Closings?,
  steps: [BookStep; 20],
) {
  var books = Books.new(scope, is_hold), pay_by = Map<Text, Text>()
  books.ask_to_pay_by(closings else always_open)
  for step in steps {
    if step is :release and books.standing().is_on_hold { pay_by.clear() }
    if step is :follow_the_list(days) {
      for _ in 0..days {
        books.take_step(:follow_the_list(1))
        books.record_letter(edit pay_by)
      }
    } else {
      books.take_step(step)
      books.record_letter(edit pay_by)
    }
  }
}

// The number of the day that today's first letter asks to be paid by.
fn printed_pay_by(closings: Closings, today: Int) -> Int {
  var books = Books.new(:amount, [false; 4])
  books.ask_to_pay_by(closings)
  books.today = today
  first_line = letters.due(books.policy, [books.standing()], day(today))[0].text.lines()[0]
  date = Date.parse(first_line) else panic("a letter begins with its pay-by date")
  date.day_number() - day(0).day_number()
}

test "a letter asks for an open day, no sooner than before, and passes over no open one" (
  closings: Closings,
  days_late: Holiday,
) {
  before = printed_pay_by(always_open, days_late + 1)
  after = printed_pay_by(closings, days_late + 1)
  expect before <= after
  for number in before..=after {
    weekday =
      [Weekday.friday, :saturday, :sunday, :monday, :tuesday, :wednesday, :thursday][number % 7]
    is_closed = closings.holidays.any(each => each == number) or closings.weekdays.has(weekday)
    expect is_closed == (number < after)
  }
}

test "closing days afterward sends nobody back, and at most has them wait longer" (
  scope: DisputeScope,
  is_hold: [Bool; 4],
  closings: Closings,
  steps: [BookStep; 20],
) {
  var books = Books.new(scope, is_hold)
  for step in steps {
    books.take_step(step)
    before = books.standing()
    var open = copy books, closed = copy books
    open.ask_to_pay_by(always_open)
    expect open.standing() == before
    closed.ask_to_pay_by(closings)
    after = closed.standing()
    expect Standing { ..after, next: before.next } == before
    if after.next == before.next { continue }
    :wait(days) = after.next else panic("closed days can only add a wait")
    expect before.next is :send(_) | :ladder_finished(_)
      or (before.next is :wait(fewer) and fewer < days)
  }
}

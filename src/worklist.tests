// Draws invoices, and reads the printed list and aging table back as a person would.
import ./events { Entry, Event }
import ./followup
import ./helpers { day, four_stages }
import ./money { Amount }
import ./overview

type Cents = Int where 1 <= it <= 999_999_999_999
type Lateness = Int where -2 <= it <= 95

// An invoice's number comes from the history, so it can look like any part of a notice.
table Prefix | text: Str {
  plain      | "A"
  total      | "Total "
  amount     | "1,000.00  "
  line_break | "\n  Total  "
  wide       | "請求書"
}

data Debt { prefix: Prefix, cents: Cents, days_late: Lateness, paid: Cents?, disputed: Cents? }

// A payment is never more than its invoice, so no money is left over for another.
fn Debt.paid_cents(self) -> Int { min(@paid else 0, @cents) }

fn Debt.disputed_cents(self) -> Int { min(@disputed else 0, @cents - @paid_cents()) }

fn Debt.payable_cents(self) -> Int { @cents - @paid_cents() - @disputed_cents() }

fn standings_for(debts: [Debt]) -> List<Standing> {
  var history = List<Entry>()
  for at, debt in debts {
    number = "{debt.prefix.text}{at}"
    due = day(-debt.days_late)
    history.push(entry(:invoice(number, Amount.units(debt.cents), due)))
    if debt.paid is not none {
      history.push(entry(:payment(Amount.units(debt.paid_cents()), number, none)))
    }

    if debt.disputed is some(cents) { history.push(entry(:dispute(number, Amount.units(cents)))) }
  }

  followup.review(four_stages(), history, day(0))
}

fn entry(take event: Event) -> Entry { Entry { date: day(-100), customer: "Acme", event } }

// Reads an amount such as 1,200.50, without the library's help.
fn cents_in(word: Str) -> Int {
  (whole, fraction) = word.cut('.')
  expect fraction?.size == 2 and whole.split(',').list()[1..].all(group => group.size == 3)
  word.replace(",", "").replace(".", "").to_int() else panic("this is an amount")
}

fn last_amount(row: Str) -> Int { cents_in(row.words().last() else "") }

test "a printed total is the sum of the printed lines, which are the debts" (debts: [Debt; 5]) {
  late = debts.filter(debt => debt.days_late > 0 and debt.payable_cents() > 0)
  list = text(four_stages(), standings_for(debts), day(0))

  // The disputes are all old, and each takes one line, whatever its invoice's number.
  (notices, remarks) = list.cut_text("\nTO CHECK\n")
  expect (remarks else "").lines().size == debts.count(debt => debt.disputed_cents() > 0)

  rows = notices.lines()
  if late.is_empty() {
    expect rows[1..] == if remarks is none { ["", "Nothing to do."] } else { List<Str>() }
    return
  }

  expect rows[2..4] == ["LETTERS", "Acme: Reminder"]
  printed = rows[5..5 + late.size].map(last_amount)
  total_row = rows[5 + late.size]
  expect total_row.words().count() == 2 and total_row.starts_with("  Total ")
  expect last_amount(total_row) == printed.sum()
  expect printed == late.sorted_by(debt => -debt.days_late).map(debt => debt.payable_cents())

  disputed = debts.sum(debt => debt.disputed_cents())
  notes = rows[6 + late.size..].map(row => cents_in(row.words().get(2) else ""))
  expect notes == if disputed > 0 { [disputed] } else { List<Int>() }
}

test "the aging table has each debt in just its own column" (debts: [Debt; 5]) {
  row = overview.text(four_stages(), standings_for(debts), day(0)).lines()[3]
  printed = row.words().list()[1..8].map(cents_in)
  for column, (first, last) in [(-2, 0), (1, 30), (31, 60), (61, 90), (91, 95)] {
    aged = debts.filter(debt => first <= debt.days_late <= last)
    expect printed[column] == aged.sum(debt => debt.payable_cents())
  }

  expect printed[5..] == [debts.sum(debt => debt.disputed_cents()), 0]
}

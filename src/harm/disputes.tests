// Harm from a dispute that everyone has forgotten.
import time { Date }
import ../helpers { day }
import ../policy { DisputeScope }
import ../worklist
import ./books { BookStep, Books, Cents, UpToTwo }

// The `dispute` entries that are the first of their invoice since it was last resolved.
fn Books.first_disputes(self) -> List<(Text, Date)> {
  var open = List<(Text, Date)>()
  for entry in @history {
    if entry.event is :resolved(invoice) { open.retain(each => each.0 != invoice) }
    if entry.event is :dispute(invoice, _) and open.all(each => each.0 != invoice) {
      open.push((invoice, entry.date))
    }
  }

  open
}

type OldDisputeStep =
  | idle(weeks: UpToTwo, days: UpToTwo)
  | bill
  | pay(Cents, UpToTwo?)
  | bounce(UpToTwo)
  | dispute(UpToTwo, Cents?)
  | resolve(UpToTwo)

test "a dispute that's over 30 days old is on the list, or else it pauses nothing" (
  scope: DisputeScope,
  steps: [OldDisputeStep; 20],
) {
  var books = Books.new(scope, [false; 4])
  for step in [BookStep.bill(5, -1), :bill(5, 2)] { books.take_step(step) }
  for step in steps {
    match step {
      :idle(weeks, days) => books.today += 14 * weeks + days + 1
      :bill => books.take_step(:bill(5, 0))
      :pay(cents, invoice) => books.take_step(:pay(cents, invoice))
      :bounce(back) => books.take_step(:bounce(back))
      :dispute(invoice, cents) => books.take_step(:dispute(invoice, cents))
      :resolve(invoice) => books.take_step(:resolve(invoice))
    }

    standing = books.standing()
    var remarks = List<Text>(), without = copy books
    for (invoice, since) in books.first_disputes() {
      if since >= day(books.today - 30) { continue }
      if standing.statement.balances.any(each => each.invoice == invoice and each.disputed > 0) {
        remarks.push("Acme: invoice {invoice} has been in dispute since {since}.")
      } else {
        without.write(:resolved(invoice))
      }
    }

    list = worklist.text(books.policy, [standing], day(books.today))
    expect list.cut_text("\nTO CHECK\n").1?.trim()
      == if remarks.is_empty() { none } else { remarks.join("\n") }

    // Ending the old disputes that aren't on the list makes no difference.
    expect without.standing() == standing
  }
}

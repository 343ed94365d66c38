// Writes a notice's table of invoices, which is the same in the list and in a letter.
import time { Date }
import unicode
import ./demand { Demand }
import ./money

// A heading, a row for each balance, and the total. An amount is the last cell of its row.
fn demand_rows(demand: Demand, today: Date) -> List<List<Text>> {
  claim result.size == demand.balances.size + 2
  claim every row in result { row.size == 4 }
  claim every at, balance in demand.balances {
    result[at + 1][0] == balance.invoice and result[at + 1][3] == money.format(balance.payable)
  }

  // The total is for just those rows.
  claim result[result.size - 1][3] == money.format(demand.balances.sum(balance => balance.payable))

  var rows: List<List<Text>> = [["Invoice", "Due", "Days late", "Balance"]]
  for balance in demand.balances {
    days_late = balance.days_overdue(today)
    rows.push([balance.invoice, "{balance.due}", "{days_late}", money.format(balance.payable)])
  }

  rows.push(["Total", "", "", money.format(demand.total)])
  rows
}

pub fn text(demand: Demand, today: Date) -> Text {
  aligned = unicode.format_table(demand_rows(demand, today), [:left, :left, :right, :right])
  aligned.lines().map(row => "  {row}\n").join("")
}

// Writes a table of every customer's stage and aged balances.
import time { Date }
import unicode
import ./aging { Age }
import ./followup { Standing }
import ./money
import ./policy { Policy }

pub fn text(policy: Policy, standings: [Standing], today: Date) -> Text {
  var header: List<Text> = ["Customer"]
  for age in Age.all { header.push(age.title) }
  header += ["Disputed", "Credit", "Stage", "Next"]

  var alignments: List<unicode.Align> = [:left]
  alignments.grow_by(Age.all.size + 2, :right)

  rows = [header] + standings.map(standing => row(policy, standing, today))
  "Aging on {today}\n\n{unicode.format_table(rows, alignments)}"
}

fn row(policy: Policy, standing: Standing, today: Date) -> List<Text> {
  balances = standing.statement.balances
  var cells: List<Text> = [standing.customer]
  for age in Age.all {
    cells.push(money.format(aging.total_at(age, balances, today)))
  }

  cells.push(money.format(aging.total_disputed(balances)))
  cells.push(money.format(standing.statement.credit))
  cells.push(stage(policy, standing))
  cells.push(next_step(policy, standing))
  cells
}

fn stage(policy: Policy, standing: Standing) -> Text {
  name: Text = if standing.last_notice is some(sent) { policy.ladder[sent.stage].name } else { "-" }
  if standing.is_on_hold { "{name} (on hold)" } else { name }
}

fn next_step(policy: Policy, standing: Standing) -> Text {
  match standing.next {
    :send(notice) => "{policy.ladder[notice.stage].name} today"
    :wait(days) => "wait {days.with_noun("more day")}"
    :paused_by_promise(days) => "paused {days.with_noun("more day")} by a promise"
    :paused_by_dispute => "paused by a dispute"
    :ladder_finished(_) => "end of the ladder"
    :nothing_to_demand => if standing.should_lift_hold { "lift the hold" } else { "-" }
  }
}

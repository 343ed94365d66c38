// Writes today's list of letters, calls and credit holds.
import printf
import time { Date }
import ./account { Notice }
import ./aging
import ./demand_table
import ./followup { Standing }
import ./money
import ./policy { Action, Policy }

table heading(action: Action) -> Str {
  :letter => "LETTERS"
  :call   => "CALLS"
  :hold   => "CREDIT HOLDS"
}

pub fn text(policy: Policy, standings: [Standing], today: Date) -> Text {
  var sections = ""
  for action in Action.all {
    var notices = List<Text>()
    for standing in standings {
      if standing.next is :send(notice) and policy.ladder[notice.stage].action == action {
        notices.push(notice_text(policy, standing, notice, today))
      }
    }

    sections += section(heading(action), notices.join("\n"))
  }

  sections += section("HOLDS TO LIFT", standings.filter_map(hold_to_lift).join(""))
  sections += section("END OF THE LADDER", standings.filter_map(end_of_ladder).join(""))
  sections += section("TO CHECK", standings.flat_map(each => doubts(policy, each)).join(""))
  if sections.is_empty() { sections = "\nNothing to do.\n" }
  "Follow-up for {today}\n{sections}"
}

fn section(title: Str, body: Str) -> Text {
  if body.is_empty() { "" } else { "\n{title}\n{body}" }
}

// Names come from the history, so one could hold a line break or a terminal's escape.
fn line(words: Str) -> Text { printf.replace_control_chars(words) + "\n" }

fn notice_text(policy: Policy, standing: Standing, notice: Notice, today: Date) -> Text {
  var block = line("{standing.customer}: {policy.ladder[notice.stage].name}")
  block += demand_table.text(notice.demand, today)
  disputed = aging.total_disputed(standing.statement.balances)
  if disputed > 0 {
    block += "  Not included: {money.format(disputed)} in dispute.\n"
  }

  if standing.broken_promise is some(promise) {
    block += "  Promised {money.format(promise.amount)} by {promise.by}"
    block += ", and had paid {money.format(promise.received)} of it in time.\n"
  }

  block
}

fn hold_to_lift(standing: Standing) -> Text? {
  if standing.should_lift_hold { line(standing.customer) } else { none }
}

fn end_of_ladder(standing: Standing) -> Text? {
  :ladder_finished(demand) = standing.next else return none
  line("{standing.customer}: {money.format(demand.total)} is still overdue.")
}

fn doubts(policy: Policy, standing: Standing) -> List<Text> {
  var found = List<Text>()
  if not standing.was_billed {
    found.push(line("{standing.customer}: has no invoices. Is the name spelled right?"))
  }

  if standing.out_of_turn is some(notice) {
    name = policy.ladder[notice.stage].name
    found.push(line("{standing.customer}: {name} wasn't due on {notice.date}, and didn't count."))
  }

  for dispute in standing.old_disputes {
    remark = "invoice {dispute.invoice} has been in dispute since {dispute.since}."
    found.push(line("{standing.customer}: {remark}"))
  }

  found
}

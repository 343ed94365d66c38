// Runs the real main on a simulated machine. The tests are in command/, a file for each subject,
// and these are the helpers that they share.
import json
import server/scenarios { CommandResult, run_command, write_file }
import ./policy { Policy, Stage }

const example_policy: [u8] = embed "../example/policy.json"
pub const example_history: [u8] = embed "../example/history.csv"
pub const example_letters: [u8] = embed "../example/letters.txt"
pub const header = "date,customer,event,invoice,amount,due,check,stage\n"

pub fn with_example(scene: fn()) {
  files = [("policy", example_policy), ("history", example_history)]
  scenarios.run(main, autostart: false, files: files, scene)
}

pub fn run_on(rows: Str, options: Str = "--today 2027-03-01") -> CommandResult {
  write_file("history", header + rows)
  run_command("policy history {options}")
}

pub fn run_today(options: Str) -> CommandResult {
  run_command("policy history --today 2027-03-01 {options}")
}

// The customers' rows of the aging table, with one space between their cells.
pub fn aging_rows(rows: Str, today: Str) -> List<Text> {
  printed = run_on(rows, "--today {today} --aging").stdout.lines()
  printed[3..].map(line => line.words().list().join(" "))
}

pub fn refusal(message: Str) -> CommandResult {
  CommandResult { exit_code: 1, stderr: "overdue: {message}\n" }
}

pub const weekends = `"Saturday", "Sunday"`

// Replaces the policy with one that has three days of grace. `closed_days` is the entries as
// they're typed, so that a test can get them wrong. `promise_days` is a promise's grace and its
// limit. A setting that's none is left out.
pub fn write_policy(
  ladder: [Stage],
  dispute_pauses: Str? = none,
  closed_days: Str? = none,
  promise_days: (Int, Int)? = none,
) {
  stages = json.parse(json.encode(Policy { ladder })).at("ladder").json()
  var settings: List<Text> = [`"grace_days": 3`, `"ladder": ` + stages]
  if dispute_pauses is some(scope) { settings.push("\"dispute_pauses\": \"{scope}\"") }
  if closed_days is some(days) { settings.push(`"closed_days": [` + days + "]") }
  if promise_days is some((grace, limit)) {
    settings.push("\"promise_grace_days\": {grace}, \"max_promise_days\": {limit}")
  }

  write_file("policy", "\{{settings.join(", ")}}")
}

pub fn example_ladder() -> List<Stage> { policy.parse(example_policy.utf8_lossy()).ladder }

// The example's stages, with only the wording that's given here.
pub fn worded_ladder(
  first_name: Str = "Friendly reminder",
  reminder: List<Text>? = none,
  final_notice: List<Text>? = none,
) -> List<Stage> {
  [
    Stage { name: first_name, action: :letter, wait_days: 10, text: reminder },
    Stage { name: "Phone call", action: :call, wait_days: 7 },
    Stage { name: "Final notice", action: :letter, wait_days: 7, text: final_notice },
    Stage { name: "Credit hold", action: :hold, wait_days: 30 },
  ]
}

pub fn short_letters() -> List<Stage> {
  reminder: List<Text> = [
    `{date}`,
    "",
    `Dear {customer},`,
    `We last wrote on {last_date}.`,
    "These invoices are overdue:",
    `{invoices}`,
    `We aren't asking for the {disputed} in dispute.`,
    `Please pay ${total} by {pay_by}.`,
  ]

  final_notice: List<Text> = [
    `FINAL NOTICE to {customer}`,
    `We called you on {last_date}.`,
    `You promised {promised} by {promised_by}.`,
    `{invoices}`,
    `We aren't asking for the {disputed} in dispute.`,
    `Unless we have ${total} by {pay_by}, we will hold your orders.`,
  ]

  worded_ladder("Reminder", reminder, final_notice)
}

pub const oak_at_final_notice = """
  2026-12-01,Oak,invoice,1,5000.00,2026-12-31,,
  2026-12-26,Oak,invoice,2,80.00,2027-01-25,,
  2027-01-04,Oak,sent,,,,,Friendly reminder
  2027-01-14,Oak,sent,,,,,Phone call
  2027-01-21,Oak,sent,,,,,Final notice

  """

pub const oak_hold_for_both = """
  Follow-up for 2027-02-08

  CREDIT HOLDS
  Oak: Credit hold
    Invoice  Due         Days late   Balance
    1        2026-12-31         39  5,000.00
    2        2027-01-25         14     80.00
    Total                           5,080.00

  """

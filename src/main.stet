// overdue POLICY HISTORY [--today DATE] [--aging]
// overdue POLICY HISTORY [--today DATE] --letters [--customer NAME] [--record]
// overdue POLICY HISTORY [--today DATE] --done STAGE --customer NAME
//
// Reads the two files, passes them to the library, and prints its answer. When it's asked to
// record, it also adds `sent` rows to the history.
import cli
import io
import printf
import system
import time { Date }
import unicode
import zone
import ./events { Entry }
import ./followup { Standing }
import ./history { SentRow }
import ./history_file { Turn }
import ./letters { Letter }
import ./overview
import ./policy { Policy }
import ./recording
import ./worklist

// Lists today's letters, calls and credit holds for overdue invoices.
data Options {
  policy: cli.File,   // the ladder of reminders, as JSON
  history: cli.File,  // the invoices, payments and so on, as CSV
  today: Date?,       // work as of this day, in place of the local date
  aging: Bool,        // show every customer's stage and aged balances, in place of the list
  letters: Bool,      // print today's letters, in place of the list
  record: Bool,       // with --letters, add a sent row to the history for each
  done: Text?,        // record this stage's call, hold or hand-written letter for --customer
  customer: Text?,    // with --letters or --done, only this customer
}
  where [aging, letters, done is not none].count(is_given => is_given) <= 1,
    "--aging, --letters and --done exclude one another",
    letters or not record, "--record needs --letters",
    done is none or customer is not none, "--done needs --customer",
    customer is none or letters or done is not none, "--customer needs --letters or --done"

Options is cli.Cli {
  policy as "POLICY",
  history as "HISTORY",
  today as "--today DATE",
  done as "--done STAGE",
  customer as "--customer NAME"
}

data Failure { exit_code: u8, message: Text }

fn mistake_in(file: cli.File, message: Str) -> Failure {
  Failure { exit_code: 1, message: "{file.text()}: {message}" }
}

fn read(file: cli.File) -> Text {
  io.read_text(file.path()) catch e { fail Failure { exit_code: 2, message: "{e}" } }
}

fn local_date() -> Date {
  local = zone.local(system.time_zone()) catch e { fail Failure { exit_code: 2, message: "{e}" } }
  local.to_local(Clock.now()).date
}

// What the two files say about today.
data Day {
  rules: Policy,
  today: Date,
  standings: List<Standing>,  // With --customer, there's just that one.
  later: List<Entry>,         // The rows dated after today.
}

fn review(options: Options, policy_text: Str, history_text: Str) -> Day {
  today = options.today else local_date()
  rules = policy.parse(policy_text) catch e { fail mistake_in(options.policy, "{e}") }
  entries = history.parse(history_text) catch e { fail mistake_in(options.history, e.message) }
  var standings = followup.review(rules, entries, today) catch e {
    fail mistake_in(options.history, "{e.reason}, on line {e.line}")
  }

  if options.customer is some(name) {
    standings.retain(each => unicode.name_key(each.customer) == unicode.name_key(name))
    if standings.is_empty() {
      fail mistake_in(options.history, "there's no customer {name} as of {today}")
    }
  }

  Day { rules, today, standings, later: entries.filter(entry => entry.date > today) }
}

// A payment with a mistyped year would otherwise go missing with no sign.
fn Day.left_out(self) -> Text? {
  first = try @later.first()
  "Left out: {@later.size.with_noun("row")} dated after {@today}, starting on line {first.line}."
}

fn print(output: Str) {
  io.with_stdout(add => add(output)) catch e {
    fail Failure { exit_code: 3, message: "the output is incomplete: {e}" }
  }
}

fn print_list(options: Options, day: Day) {
  var output = if options.aging {
    overview.text(day.rules, day.standings, day.today)
  } else {
    worklist.text(day.rules, day.standings, day.today)
  }

  if day.left_out() is some(remark) { output += "\n{remark}\n" }
  print(output)
}

fn due_letters(options: Options, day: Day) -> List<Letter> {
  letters.due(day.rules, day.standings, day.today) catch e {
    fail mistake_in(options.policy, "{e}")
  }
}

fn print_letters(day: Day, due: [Letter]) {
  if day.left_out() is some(remark) { io.print_error(remark) }
  print(letters.text(due))
}

fn take_turn(options: Options) -> Turn {
  history_file.take_turn(options.history.path()) catch e {
    fail Failure { exit_code: 2, message: "nothing was recorded: {e}" }
  }
}

fn save(options: Options, turn: Turn, rows: [SentRow]) {
  text = history.with_rows(turn.text, rows) catch e { fail mistake_in(options.history, "{e}") }
  turn.save(options.history.path(), text) catch e { fail Failure { exit_code: 2, message: "{e}" } }
}

fn record_letters(options: Options) {
  policy_text = read(options.policy)
  turn = take_turn(options)
  day = review(options, policy_text, turn.text)
  due = due_letters(options, day)
  rows = recording.of_letters(day.rules, due, day.later, day.today) catch e {
    fail mistake_in(options.history, "{e}")
  }

  print_letters(day, due)
  save(options, turn, rows)
}

fn record_stage(options: Options, stage: Str) {
  policy_text = read(options.policy)
  turn = take_turn(options)
  day = review(options, policy_text, turn.text)
  row = recording.of_stage(day.rules, day.standings[0], stage, day.later, day.today) catch e {
    fail mistake_in(options.history, "{e}")
  }

  save(options, turn, [row])
  if day.left_out() is some(remark) { io.print_error(remark) }
  done = printf.replace_control_chars("Recorded: {row.customer}: {row.stage} on {row.date}")
  print("{done}\n") catch e {
    fail Failure { ..e, message: "it was recorded, but {e.message}" }
  }
}

fn run(options: Options) {
  if options.done is some(stage) { return record_stage(options, stage) }
  if options.record { return record_letters(options) }
  day = review(options, read(options.policy), read(options.history))
  if options.letters {
    print_letters(day, due_letters(options, day))
  } else {
    print_list(options, day)
  }
}

fn main() -> u8 {
  options = cli.read<Options>("overdue") catch e { return cli.report(e) }
  run(options) catch failure {
    return io.report(failure.exit_code, "overdue: {system.unquoted_line(failure.message)}")
  }

  0
}

// overdue POLICY HISTORY [--today DATE] [--aging]
//
// Reads the two files, passes them to the library, and prints its answer. It changes no file.
import cli
import io
import system
import time { Date }
import zone
import ./followup
import ./history
import ./overview
import ./policy
import ./worklist

// Lists today's letters, calls and credit holds for overdue invoices.
data Options {
  policy: cli.File,   // the ladder of reminders, as JSON
  history: cli.File,  // the invoices, payments and so on, as CSV
  today: Date?,       // work as of this day, in place of the local date
  aging: Bool,        // show every customer's stage and aged balances, in place of the list
}

Options is cli.Cli {
  policy as "POLICY", history as "HISTORY", today as "--today DATE"
}

data Failure { exit_code: u8, message: Text }

fn mistake_in(file: cli.File, message: Str) -> Failure {
  Failure { exit_code: 1, message: "{file.text()}: {message}" }
}

fn read(file: cli.File) -> Text {
  io.read_text(file.path()) catch e { fail Failure { exit_code: 2, message: "{e}" } }
}

fn local_date() -> Date {
  local = zone.local(system.time_zone()) catch e { fail Failure { exit_code: 2, message: "{e}" } }
  local.to_local(Clock.now()).date
}

fn run(options: Options) {
  policy_text = read(options.policy)
  history_text = read(options.history)
  today = options.today else local_date()

  rules = policy.parse(policy_text) catch e { fail mistake_in(options.policy, "{e}") }
  entries = history.parse(history_text) catch e { fail mistake_in(options.history, e.message) }
  standings = followup.review(rules, entries, today) catch e {
    fail mistake_in(options.history, "{e.reason}, on line {e.line}")
  }

  var output = if options.aging {
    overview.text(rules, standings, today)
  } else {
    worklist.text(rules, standings, today)
  }

  // A payment with a mistyped year would otherwise go missing with no sign.
  later = entries.filter(entry => entry.date > today)
  if later.first() is some(first) {
    output += "\nLeft out: {later.size.with_noun("row")} dated after {today}"
    output += ", starting on line {first.line}.\n"
  }

  io.with_stdout(add => add(output)) catch e {
    fail Failure { exit_code: 3, message: "the output is incomplete: {e}" }
  }
}

fn main() -> u8 {
  options = cli.read<Options>("overdue") catch e { return cli.report(e) }
  run(options) catch failure {
    return io.report(failure.exit_code, "overdue: {system.unquoted_line(failure.message)}")
  }

  0
}

// Adding `sent` rows to the history, by --record and --done.
import server/scenarios { CommandResult, read_file, run_command, start_command, write_file }
import ../main {
  example_history, example_letters, header, refusal, run_on, run_today, short_letters, with_example,
  worded_ladder, write_policy,
}

const record_all = "policy history --today 2027-03-01 --letters --record"
const alder_row = "2027-03-01,Alder Cafe,sent,,,,,Final notice,\n"
const elm_row = "2027-03-01,Elm Grocer,sent,,,,,Friendly reminder,\n"

fn expect_added(rows: Str) {
  expect read_file("history") == example_history.utf8_lossy() + rows
}

test "--record adds a row for each letter printed, and only once" with scenarios {
  with_example(() => {
    expect run_command(record_all) == CommandResult { stdout: example_letters.utf8_lossy() }
    expect_added(alder_row + elm_row)
    expect run_command(record_all) == CommandResult {}
    expect_added(alder_row + elm_row)
  })
}

test "a later sent or released row stops the recording of its customer" with scenarios {
  with_example(() => {
    for later in ["Fir Bakery,sent,,,,,Friendly reminder", "FIR BAKERY,released,,,,,"] {
      rows = """
        2027-01-20,Elm Grocer,invoice,31,99.99,2027-02-19,,
        2027-01-25,Fir Bakery,invoice,32,75.00,2027-02-24,,
        2027-03-02,{later}
        2027-03-02,Elm Grocer,payment,,1,,,
        """
      expect run_on(rows, "--today 2027-03-01 --letters --record") == refusal(
        "history: {later.cut(',').0} has a sent or released row dated after today, on line 4"
      )
      expect read_file("history") == header + rows
      expect run_today("--letters").stdout.contains("Fir Bakery")
      expect run_command("{record_all} --customer 'Elm Grocer'").exit_code == 0
      expect read_file("history")
        == "{header}{rows}\n2027-03-01,Elm Grocer,sent,,,,,Friendly reminder\n"
    }
  })
}

test "a missing text or an unknown customer records nothing" with scenarios {
  with_example(() => {
    write_policy(worded_ladder(reminder: [`{invoices}`]))
    for command in ["{record_all}", "{record_all} --customer Elm"] {
      expect run_command(command) is CommandResult { exit_code: 1, stdout: "", .. }
      expect_added("")
    }
  })
}

test "letters that were lost aren't recorded" with scenarios {
  with_example(() => {
    process = start_command(record_all)
    process.close_output()
    expect process.wait_for_exit(1m) == 141
    expect_added("")
  })
}

test "a history that can't be written exits with 2" with scenarios {
  with_example(() => {
    expect run_command("policy x --letters --record") == CommandResult {
      exit_code: 2,
      stderr: "overdue: nothing was recorded: \"x\": no such file or folder\n",
    }

    expect read_file("x") is none

    scenarios.main_host().edit_disk(disk => disk.free_bytes = 0)
    answer = run_command(record_all)
    expect answer.exit_code == 2 and answer.stderr.contains("nothing was recorded")
    expect_added("")
  })
}

test "a run adds all of its rows or none" with scenarios {
  with_example(() => scenarios.check_all_or_nothing(record_all))
}

test "two runs at once print and record each letter once" with scenarios {
  with_example(() => {
    scenarios.check_concurrent("{record_all} {each("", "--customer 'Elm Grocer'")}", record_all)
  })
}

test "whichever write fails, the run says truly whether it recorded" with scenarios {
  with_example(() => {
    passing = each(0..12)
    scenarios.main_host().edit_disk(disk => disk.failing_changes = [passing])
    answer = run_command(record_all)
    if passing == 11 { expect answer.exit_code == 0 }  // So no write was left out.
    expect answer.exit_code == if answer.stderr.is_empty() { 0 } else { 2 }
    expect_added(
      if answer.stderr.contains("nothing was recorded") { "" } else { alder_row + elm_row }
    )
  })
}

fn done(stage: Str, customer: Str) -> Text {
  "policy history --today 2027-03-01 --done '{stage}' --customer '{customer}'"
}

test "a day's letters and call move everyone along, in a spreadsheet's own layout" with scenarios {
  with_example(() => {
    before = """
      Customer,Note,Date,Stage,Event,Invoice,Amount,Due,Check
      "Oak, ""Ash"" & Co","net 30, by mail",2027-01-20,,invoice,21,500.00,2027-02-19,
      "Oak, ""Ash"" & Co",,2027-02-20,,dispute,21,80.00,,
      Birch Market,,2026-12-20,,invoice,22,845.25,2027-01-19,
      Birch Market,,2027-02-10,Reminder,sent,,,,
      Fir Bakery,,2027-01-25,,invoice,23,75.00,2027-02-24,
      """
    write_policy(short_letters())
    write_file("history", before.replace("\n", "\r\n"))
    fir_letter = """
      2027-03-01

      Dear Fir Bakery,
      These invoices are overdue:
        Invoice  Due         Days late  Balance
        23       2027-02-24          5    75.00
        Total                             75.00
      Please pay $75.00 by 2027-03-10.

      """
    expect run_command("{record_all} --customer 'fir bakery'")
      == CommandResult { stdout: fir_letter }

    oak_letter = """
      2027-03-01

      Dear Oak, "Ash" & Co,
      These invoices are overdue:
        Invoice  Due         Days late  Balance
        21       2027-02-19         10   420.00
        Total                            420.00
      We aren't asking for the 80.00 in dispute.
      Please pay $420.00 by 2027-03-10.

      """
    expect run_command(record_all) == CommandResult { stdout: oak_letter }
    expect run_command(done("phone call", "BIRCH MARKET"))
      == CommandResult { stdout: "Recorded: Birch Market: Phone call on 2027-03-01\n" }
    expect run_command(done("Final notice", "Birch Market"))
      == refusal("history: Final notice isn't due for Birch Market on 2027-03-01")

    after = """
      {before}
      Fir Bakery,,2027-03-01,Reminder,sent,,,,
      "Oak, ""Ash"" & Co",,2027-03-01,Reminder,sent,,,,
      Birch Market,,2027-03-01,Phone call,sent,,,,

      """
    expect read_file("history") == after.replace("\n", "\r\n")
    expect run_command("policy history --today 2027-03-11").stdout == """
      Follow-up for 2027-03-11

      LETTERS
      Birch Market: Final notice
        Invoice  Due         Days late  Balance
        22       2027-01-19         51   845.25
        Total                            845.25

      CALLS
      Fir Bakery: Phone call
        Invoice  Due         Days late  Balance
        23       2027-02-24         15    75.00
        Total                             75.00

      Oak, "Ash" & Co: Phone call
        Invoice  Due         Days late  Balance
        21       2027-02-19         20   420.00
        Total                            420.00
        Not included: 80.00 in dispute.

      """
  })
}

test "--done records a hold, or a letter with no text, and only once" with scenarios {
  with_example(() => {
    write_policy(worded_ladder(reminder: [`{invoices}`]))
    for command in [done("Final notice", "Alder Cafe"), done(" credit HOLD", "cedar deli ")] {
      expect run_command(command).exit_code == 0
      expect run_command(command).stderr.contains("isn't due")
    }

    expect_added(alder_row + "2027-03-01,Cedar Deli,sent,,,,,Credit hold,\n")
    expect run_today("--aging").stdout.contains("Credit hold (on hold)")
  })
}

test "--done records nothing when it refuses" with scenarios {
  with_example(() => {
    later = "2027-03-02,Cedar Deli,released,,,,,,\n"
    write_file("history", example_history.utf8_lossy() + later)
    for (stage, customer, message) in [
      ("Final notice", "Birch Market", "Final notice isn't due for Birch Market on 2027-03-01"),
      ("Lawyer", "Birch Market", "Lawyer isn't due for Birch Market on 2027-03-01"),
      ("Phone call", "Dogwood Inn", "Phone call isn't due for Dogwood Inn on 2027-03-01"),
      ("Phone call", "Birch", "there's no customer Birch as of 2027-03-01"),
      (
        "Credit hold",
        "Cedar Deli",
        "Cedar Deli has a sent or released row dated after today, on line 23",
      ),
    ] {
      expect run_command(done(stage, customer)) == refusal("history: {message}")
    }

    expect_added(later)
  })
}

test "a call that was made stays recorded if the output is lost" with scenarios {
  with_example(() => {
    process = start_command(done("Phone call", "Birch Market"))
    process.close_output()
    expect process.wait_for_exit(1m) == 141
    expect_added("2027-03-01,Birch Market,sent,,,,,Phone call,\n")
  })
}

test "--done adds its row or none" with scenarios {
  with_example(() => scenarios.check_all_or_nothing(done("Phone call", "Birch Market")))
}

test "--done beside another run loses no row, and records no call twice" with scenarios {
  with_example(() => {
    call = done("Phone call", "Birch Market")
    scenarios.check_concurrent(call, each(call, "{record_all}"))
  })
}

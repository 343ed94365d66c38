// These tests run the real main on a simulated machine.
import server/scenarios { CommandResult, run_command, start_command, write_file }

const example_policy: [u8] = embed "../example/policy.json"
const example_history: [u8] = embed "../example/history.csv"
const example_list: [u8] = embed "../example/list.txt"
const example_aging: [u8] = embed "../example/aging.txt"
const header = "date,customer,event,invoice,amount,due,check,stage\n"

fn with_example(scene: fn()) {
  files = [("policy", example_policy), ("history", example_history)]
  scenarios.run(main, autostart: false, files: files, scene)
}

fn run_on(rows: Str) -> CommandResult {
  write_file("history", header + rows)
  run_command("policy history --today 2027-03-01")
}

test "the example's list and aging table" with scenarios {
  with_example(() => {
    expect run_command("policy history --today 2027-03-01")
      == CommandResult { stdout: example_list.utf8_lossy() }
    expect run_command("policy history --today 2027-03-01 --aging")
      == CommandResult { stdout: example_aging.utf8_lossy() }
  })
}

test "holds to lift, finished ladders, unknown names and later rows are pointed out"
    with scenarios {
  with_example(() => {
    expect run_on("""
      2026-01-01,Ash,invoice,1,10,2026-01-01,,
      2026-02-01,Ash,sent,,,,,Friendly reminder
      2026-03-01,Ash,sent,,,,,Phone call
      2026-04-01,Ash,sent,,,,,Final notice
      2026-05-01,Ash,sent,,,,,Credit hold
      2026-06-01,"Ash\u{1b}",payment,,10,,,
      2026-01-01,Box,invoice,1,10,2026-01-01,,
      2026-02-01,Box,sent,,,,,Credit hold
      2026-03-01,Box,credit,1,10,,,
      2072-01-01,Ash,payment,,10,,,
      """).stdout
      == """
        Follow-up for 2027-03-01

        HOLDS TO LIFT
        Box

        END OF THE LADDER
        Ash: 10.00 is still overdue.

        TO CHECK
        Ash\u{fffd}: has no invoices. Is the name spelled right?

        Left out: 1 row dated after 2027-03-01, starting on line 11.

        """
  })
}

test "the aging table shows credit, waits and holds" with scenarios {
  with_example(() => {
    write_file(
      "history",
      header + """
        2026-01-01,Ash,invoice,1,10,2026-01-01,,
        2027-02-20,Ash,sent,,,,,Friendly reminder
        2027-02-20,Box,invoice,1,10,2027-02-20,,
        2027-02-25,Box,sent,,,,,Credit hold
        2027-02-26,Box,payment,1,12,,,
        """,
    )
    rows = run_command("policy history --today 2027-03-01 --aging").stdout
      .lines()
      .map(line => line.words().list().join(" "))
    expect rows[3..] == [
      "Ash 0.00 0.00 0.00 0.00 10.00 0.00 0.00 Friendly reminder wait 1 more day",
      "Box 0.00 0.00 0.00 0.00 0.00 0.00 2.00 - (on hold) lift the hold",
    ]
  })
}

test "a history with no rows leaves nothing to do" with scenarios {
  with_example(() => {
    expect run_on("") == CommandResult { stdout: "Follow-up for 2027-03-01\n\nNothing to do.\n" }
  })
}

test "a mistake in a file prints no list" with scenarios {
  with_example(() => {
    expect run_on("2027-01-01,Ash,payment,,,,,") == CommandResult {
      exit_code: 1,
      stderr: "overdue: history: amount: is needed for this event, on line 2\n",
    }

    expect run_on("2027-01-01,Ash,sent,,,,,Lawyer") == CommandResult {
      exit_code: 1,
      stderr: "overdue: history: the ladder has no stage Lawyer, on line 2\n",
    }

    write_file("policy", `{"ladder": []}`)
    expect run_on("") == CommandResult {
      exit_code: 1,
      stderr: "overdue: policy: \"ladder\": needs at least one stage\n",
    }
  })
}

test "a missing file or a wrong option exits with 2" with scenarios {
  with_example(() => {
    expect run_command("policy x")
      == CommandResult { exit_code: 2, stderr: "overdue: \"x\": no such file or folder\n" }
    expect run_command("policy history --today soon").exit_code == 2
    expect run_command("--help").stdout.contains("usage")
  })
}

test "a reader that goes away ends the tool with 141" with scenarios {
  with_example(() => {
    process = start_command("policy history")
    process.close_output()
    expect process.wait_for_exit(1m) == 141
  })
}

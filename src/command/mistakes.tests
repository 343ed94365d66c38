// Mistakes in the files and the options, and output that nobody reads.
import server/scenarios { CommandResult, run_command, start_command, write_file }
import ../main { header, refusal, run_on, run_today, with_example }

test "a mistake in a file prints no list" with scenarios {
  with_example(() => {
    expect run_on("2027-01-01,Ash,payment,,,,,") == CommandResult {
      exit_code: 1,
      stderr: "overdue: history: amount: is needed for this event, on line 2\n",
    }

    expect run_on("2027-01-01,Ash,sent,,,,,Lawyer") == CommandResult {
      exit_code: 1,
      stderr: "overdue: history: the ladder has no stage Lawyer, on line 2\n",
    }

    write_file("policy", `{"ladder": []}`)
    expect run_on("") == CommandResult {
      exit_code: 1,
      stderr: "overdue: policy: \"ladder\": needs at least one stage\n",
    }
  })
}

test "a bounce of a check that never came prints no list" with scenarios {
  with_example(() => {
    rows = """
      2026-12-01,Rye,invoice,1,100.00,2027-01-01,,
      2027-01-10,Rye,payment,1,100.00,,41,
      2027-01-14,Rye,bounce,,,,14,
      """
    answer = run_on(rows, "--today 2027-02-01")
    expect answer.exit_code == 1 and answer.stdout == "" and answer.stderr.contains("line 4")
  })
}

fn lime_with_note(heading: Str, note: Str) -> CommandResult {
  write_file(
    "history",
    """
      {header.trim()},{heading}
      2027-02-01,Lime,payment,,100.00,,,,{note}
      2027-01-01,Lime,invoice,A,100.00,2027-01-31,,,

      """,
  )
  run_command("policy history --today 2027-03-01")
}

test "a stray quote in the header stops the run, but a heading may have two lines" with scenarios {
  with_example(() => {
    expect lime_with_note("\"note,\nif any\"", "pipe")
      == CommandResult { stdout: "Follow-up for 2027-03-01\n\nNothing to do.\n" }
    expect lime_with_note(`"note`, `pipe 12"`)
      == refusal("history: a quote runs on into a later row, on line 1")
  })
}

test "a missing file or a wrong option exits with 2" with scenarios {
  with_example(() => {
    expect run_command("policy x")
      == CommandResult { exit_code: 2, stderr: "overdue: \"x\": no such file or folder\n" }
    expect run_command("policy history --today soon").exit_code == 2
    expect run_command("--help").stdout.contains("usage")
  })
}

test "options that don't go together exit with 2" with scenarios {
  with_example(() => {
    for (options, message) in [
      ("--aging --letters", "exclude one another"),
      ("--aging --done Call --customer Elm", "exclude one another"),
      ("--letters --done Call --customer Elm", "exclude one another"),
      ("--done Call", "--done needs --customer"),
      ("--record --done Call --customer Elm", "--record needs --letters"),
      ("--record", "--record needs --letters"),
      ("--aging --record", "--record needs --letters"),
      ("--customer 'Elm Grocer'", "--customer needs"),
      ("--aging --customer 'Elm Grocer'", "--customer needs"),
    ] {
      answer = run_today(options)
      expect answer.exit_code == 2 and answer.stdout == "" and answer.stderr.contains(message)
    }
  })
}

test "a reader that goes away ends the tool with 141" with scenarios {
  with_example(() => {
    process = start_command("policy history")
    process.close_output()
    expect process.wait_for_exit(1m) == 141
  })
}

// These tests run the real main on a simulated machine.
import json
import server/scenarios { CommandResult, read_file, run_command, start_command, write_file }
import ./policy { Policy, Stage }

const example_policy: [u8] = embed "../example/policy.json"
const example_history: [u8] = embed "../example/history.csv"
const example_list: [u8] = embed "../example/list.txt"
const example_aging: [u8] = embed "../example/aging.txt"
const example_letters: [u8] = embed "../example/letters.txt"
const header = "date,customer,event,invoice,amount,due,check,stage\n"

fn with_example(scene: fn()) {
  files = [("policy", example_policy), ("history", example_history)]
  scenarios.run(main, autostart: false, files: files, scene)
}

fn run_on(rows: Str, options: Str = "--today 2027-03-01") -> CommandResult {
  write_file("history", header + rows)
  run_command("policy history {options}")
}

// The customers' rows of the aging table, with one space between their cells.
fn aging_rows(rows: Str, today: Str) -> List<Text> {
  printed = run_on(rows, "--today {today} --aging").stdout.lines()
  printed[3..].map(line => line.words().list().join(" "))
}

const weekends = `"Saturday", "Sunday"`

// Replaces the policy with one that has three days of grace. `closed_days` is the entries as
// they're typed, so that a test can get them wrong. A setting that's none is left out.
fn write_policy(ladder: [Stage], dispute_pauses: Str? = none, closed_days: Str? = none) {
  stages = json.parse(json.encode(Policy { ladder })).at("ladder").json()
  var settings: List<Text> = [`"grace_days": 3`, `"ladder": ` + stages]
  if dispute_pauses is some(scope) { settings.push("\"dispute_pauses\": \"{scope}\"") }
  if closed_days is some(days) { settings.push(`"closed_days": [` + days + "]") }
  write_file("policy", "\{{settings.join(", ")}}")
}

fn example_ladder() -> List<Stage> { policy.parse(example_policy.utf8_lossy()).ladder }

// The example's stages, with only the wording that's given here.
fn worded_ladder(
  first_name: Str = "Friendly reminder",
  reminder: List<Text>? = none,
  final_notice: List<Text>? = none,
) -> List<Stage> {
  [
    Stage { name: first_name, action: :letter, wait_days: 10, text: reminder },
    Stage { name: "Phone call", action: :call, wait_days: 7 },
    Stage { name: "Final notice", action: :letter, wait_days: 7, text: final_notice },
    Stage { name: "Credit hold", action: :hold, wait_days: 30 },
  ]
}

test "the example's list and aging table" with scenarios {
  with_example(() => {
    expect run_command("policy history --today 2027-03-01")
      == CommandResult { stdout: example_list.utf8_lossy() }
    expect run_command("policy history --today 2027-03-01 --aging")
      == CommandResult { stdout: example_aging.utf8_lossy() }
  })
}

test "holds to lift, finished ladders, unknown names and later rows are pointed out"
    with scenarios {
  with_example(() => {
    expect run_on("""
      2026-01-01,Ash,invoice,1,10,2026-01-01,,
      2026-02-01,Ash,sent,,,,,Friendly reminder
      2026-03-01,Ash,sent,,,,,Phone call
      2026-04-01,Ash,sent,,,,,Final notice
      2026-05-01,Ash,sent,,,,,Credit hold
      2026-06-01,"Ash\u{1b}",payment,,10,,,
      2026-01-01,Box,invoice,1,10,2026-01-01,,
      2026-02-01,Box,sent,,,,,Credit hold
      2026-03-01,Box,credit,1,10,,,
      2072-01-01,Ash,payment,,10,,,
      """).stdout
      == """
        Follow-up for 2027-03-01

        HOLDS TO LIFT
        Box

        END OF THE LADDER
        Ash: 10.00 is still overdue.

        TO CHECK
        Ash\u{fffd}: has no invoices. Is the name spelled right?

        Left out: 1 row dated after 2027-03-01, starting on line 11.

        """
  })
}

test "the aging table shows credit, waits and holds" with scenarios {
  with_example(() => {
    rows = """
      2026-01-01,Ash,invoice,1,10,2026-01-01,,
      2027-02-20,Ash,sent,,,,,Friendly reminder
      2027-02-20,Box,invoice,1,10,2027-02-20,,
      2027-02-25,Box,sent,,,,,Credit hold
      2027-02-26,Box,payment,1,12,,,
      """
    expect aging_rows(rows, "2027-03-01") == [
      "Ash 0.00 0.00 0.00 0.00 10.00 0.00 0.00 Friendly reminder wait 1 more day",
      "Box 0.00 0.00 0.00 0.00 0.00 0.00 2.00 - (on hold) lift the hold",
    ]
  })
}

const oak_at_final_notice = """
  2026-12-01,Oak,invoice,1,5000.00,2026-12-31,,
  2026-12-26,Oak,invoice,2,80.00,2027-01-25,,
  2027-01-04,Oak,sent,,,,,Friendly reminder
  2027-01-14,Oak,sent,,,,,Phone call
  2027-01-21,Oak,sent,,,,,Final notice

  """

const oak_hold_for_both = """
  Follow-up for 2027-02-08

  CREDIT HOLDS
  Oak: Credit hold
    Invoice  Due         Days late   Balance
    1        2026-12-31         39  5,000.00
    2        2027-01-25         14     80.00
    Total                           5,080.00

  """

test "a bounced debt is back at its stage, after a reminder for another invoice" with scenarios {
  with_example(() => {
    write_policy(example_ladder(), closed_days: "")
    rows = oak_at_final_notice + """
      2027-01-27,Oak,payment,1,5000.00,,77,
      2027-01-29,Oak,sent,,,,,Friendly reminder
      2027-02-03,Oak,bounce,,,,77,
      """
    expect aging_rows(rows, "2027-02-03")
      == ["Oak 0.00 80.00 5,000.00 0.00 0.00 0.00 0.00 Final notice wait 5 more days"]
    expect run_on(rows, "--today 2027-02-08") == CommandResult { stdout: oak_hold_for_both }
  })
}

test "a resolved debt is back at its stage, with the rest of its own wait" with scenarios {
  with_example(() => {
    rows = oak_at_final_notice + """
      2027-01-24,Oak,dispute,1,,,,
      2027-01-29,Oak,sent,,,,,Friendly reminder
      2027-02-06,Oak,resolved,1,,,,
      """
    expect aging_rows(rows, "2027-02-08")
      == ["Oak 0.00 80.00 5,000.00 0.00 0.00 0.00 0.00 Final notice wait 2 more days"]
  })
}

test "a lifted hold is due again, after a reminder for another invoice" with scenarios {
  with_example(() => {
    write_policy(example_ladder(), closed_days: "")
    rows = oak_at_final_notice + """
      2027-01-28,Oak,sent,,,,,Credit hold
      2027-01-28,Oak,payment,1,5000.00,,77,
      2027-01-28,Oak,released,,,,,
      2027-01-29,Oak,sent,,,,,Friendly reminder
      2027-02-03,Oak,bounce,,,,77,
      """
    expect run_on(rows, "--today 2027-02-08") == CommandResult { stdout: oak_hold_for_both }
  })
}

test "a resolved dispute doesn't draw money away from an invoice that we chased" with scenarios {
  with_example(() => {
    expect run_on("""
      2026-12-01,Pine,invoice,1,500.00,2026-12-31,,
      2026-12-11,Pine,invoice,2,900.00,2027-01-10,,
      2026-12-22,Pine,dispute,1,,,,
      2027-01-14,Pine,sent,,,,,Friendly reminder
      2027-01-24,Pine,sent,,,,,Phone call
      2027-01-31,Pine,sent,,,,,Final notice
      2027-02-02,Pine,payment,,900.00,,41,
      2027-03-01,Pine,resolved,1,,,,
      """).stdout
      == """
        Follow-up for 2027-03-01

        LETTERS
        Pine: Friendly reminder
          Invoice  Due         Days late  Balance
          1        2026-12-31         60   500.00
          Total                            500.00

        """
  })
}

test "a bounce doesn't draw another check away from an invoice that we chased" with scenarios {
  with_example(() => {
    rows = oak_at_final_notice + """
      2027-01-27,Oak,payment,,5000.00,,77,
      2027-01-29,Oak,sent,,,,,Friendly reminder
      2027-02-01,Oak,payment,,80.00,,78,
      2027-02-03,Oak,bounce,,,,77,
      """
    expect run_on(rows, "--today 2027-02-03").stdout == """
      Follow-up for 2027-02-03

      CREDIT HOLDS
      Oak: Credit hold
        Invoice  Due         Days late   Balance
        1        2026-12-31         34  5,000.00
        Total                           5,000.00

      """
  })
}

test "a dispute frees the money that had stayed on its invoice" with scenarios {
  with_example(() => {
    rows = """
      2026-12-01,Ash,invoice,1,500.00,2026-12-31,,
      2026-12-02,Ash,invoice,2,500.00,2027-01-01,,
      2027-01-05,Ash,sent,,,,,Friendly reminder
      2027-01-08,Ash,payment,,500.00,,12,
      2027-01-09,Ash,dispute,1,,,,
      """
    expect aging_rows(rows, "2027-01-20")
      == ["Ash 0.00 0.00 0.00 0.00 0.00 500.00 0.00 Friendly reminder -"]
  })
}

test "money on an invoice that no notice has listed is placed afresh" with scenarios {
  with_example(() => {
    rows = """
      2026-12-01,Elm,invoice,1,500.00,2026-12-31,,
      2026-12-22,Elm,dispute,1,,,,
      2027-01-15,Elm,invoice,2,700.00,2027-02-14,,
      2027-01-20,Elm,payment,,500.00,,30,
      2027-01-21,Elm,resolved,1,,,,
      """
    expect aging_rows(rows, "2027-01-22") == ["Elm 700.00 0.00 0.00 0.00 0.00 0.00 0.00 - -"]
  })
}

fn elm_replaces_a_check(amount: Str) -> Text {
  """
    2026-12-01,Elm,invoice,1,500.00,2026-12-31,,
    2026-12-20,Elm,invoice,2,900.00,2027-01-23,,
    2027-01-04,Elm,sent,,,,,Friendly reminder
    2027-01-14,Elm,sent,,,,,Phone call
    2027-01-21,Elm,sent,,,,,Final notice
    2027-01-25,Elm,payment,1,500.00,,101,
    2027-01-27,Elm,sent,,,,,Friendly reminder
    2027-01-29,Elm,payment,1,{amount},,102,
    2027-02-01,Elm,bounce,,,,101,
    """
}

test "a replacement check pays its invoice, though it came before the bounce" with scenarios {
  with_example(() => {
    expect run_on(elm_replaces_a_check("500.00"), "--today 2027-02-06").stdout == """
      Follow-up for 2027-02-06

      CALLS
      Elm: Phone call
        Invoice  Due         Days late  Balance
        2        2027-01-23         14   900.00
        Total                            900.00

      """
  })
}

test "a replacement check for a part leaves just the rest to chase" with scenarios {
  with_example(() => {
    expect run_on(elm_replaces_a_check("300.00"), "--today 2027-02-06").stdout == """
      Follow-up for 2027-02-06

      CREDIT HOLDS
      Elm: Credit hold
        Invoice  Due         Days late   Balance
        1        2026-12-31         37    200.00
        2        2027-01-23         14    900.00
        Total                           1,100.00

      """
  })
}

test "credit goes back first, and then the money on the latest due invoice" with scenarios {
  with_example(() => {
    rows = """
      2026-12-01,Yew,invoice,1,500.00,2026-12-29,,
      2026-12-01,Yew,invoice,2,200.00,2026-12-30,,
      2026-12-01,Yew,invoice,3,250.00,2026-12-31,,
      2027-01-04,Yew,sent,,,,,Friendly reminder
      2027-01-06,Yew,payment,1,300.00,,101,
      2027-01-08,Yew,payment,1,800.00,,102,
      2027-01-11,Yew,bounce,,,,101,
      """
    expect run_on(rows, "--today 2027-01-14").stdout == """
      Follow-up for 2027-01-14

      CALLS
      Yew: Phone call
        Invoice  Due         Days late  Balance
        3        2026-12-31         14   150.00
        Total                            150.00

      """
  })
}

const fir_reminded_of_one_invoice = """
  2026-12-01,Fir,invoice,1,1000.00,2026-12-30,,
  2026-12-01,Fir,invoice,2,400.00,2026-12-31,,
  2026-12-10,Fir,dispute,1,100.00,,,
  2027-01-04,Fir,sent,,,,,Friendly reminder

  """

test "paying a notice's total pays what it listed, and not a paused invoice" with scenarios {
  with_example(() => {
    write_policy(example_ladder(), dispute_pauses: "invoice", closed_days: weekends)
    rows = fir_reminded_of_one_invoice + "2027-01-08,Fir,payment,,400.00,,55,\n"
    expect run_on(rows, "--today 2027-01-14").stdout == """
      Follow-up for 2027-01-14

      TO CHECK
      Fir: invoice 1 has been in dispute since 2026-12-10.

      """
    expect run_on(rows + "2027-01-15,Fir,resolved,1,,,,", "--today 2027-01-15").stdout == """
      Follow-up for 2027-01-15

      LETTERS
      Fir: Friendly reminder
        Invoice  Due         Days late   Balance
        1        2026-12-30         16  1,000.00
        Total                           1,000.00

      """
  })
}

test "money that came before the notice stays with the paused invoice" with scenarios {
  with_example(() => {
    write_policy(example_ladder(), dispute_pauses: "invoice", closed_days: weekends)
    rows = fir_reminded_of_one_invoice + "2026-12-28,Fir,payment,,900.00,,54,"
    expect run_on(rows, "--today 2027-01-14").stdout == """
      Follow-up for 2027-01-14

      CALLS
      Fir: Phone call
        Invoice  Due         Days late  Balance
        2        2026-12-31         14   400.00
        Total                            400.00
        Not included: 100.00 in dispute.

      TO CHECK
      Fir: invoice 1 has been in dispute since 2026-12-10.

      """
  })
}

test "a hold stays while a paused invoice has an undisputed part" with scenarios {
  with_example(() => {
    write_policy(example_ladder(), dispute_pauses: "invoice", closed_days: weekends)
    rows = ["Gum", "Haw", "Ivy"].map(name => held_for(name, ["1,1000.00"])).join("") + """
      2027-02-01,Gum,dispute,1,0.01,,,
      2027-02-01,Haw,dispute,1,,,,
      2027-01-20,Ivy,invoice,2,500.00,2027-02-19,,
      2027-02-01,Ivy,dispute,1,100.00,,,
      2027-02-02,Ivy,payment,,900.00,,8,
      """
    expect run_on(rows, "--today 2027-02-02").stdout
      == "Follow-up for 2027-02-02\n\nHOLDS TO LIFT\nHaw\nIvy\n"
  })
}

test "the aging table says when disputes pause all that's overdue" with scenarios {
  with_example(() => {
    write_policy(example_ladder(), dispute_pauses: "customer", closed_days: weekends)
    rows = ["Gum", "Haw", "Koa"].map(name => held_for(name, ["1,1000.00"])).join("") + """
      2027-02-01,Gum,dispute,1,0.01,,,
      2027-02-01,Haw,dispute,1,,,,
      2026-12-01,Jay,invoice,1,1000.00,2026-12-31,,
      2026-12-10,Jay,dispute,1,100.00,,,
      2027-01-29,Koa,dispute,1,100.00,,,
      2027-01-30,Koa,released,,,,,
      2027-02-01,Koa,resolved,1,,,,
      """
    expect aging_rows(rows, "2027-02-02") == [
      "Gum 0.00 0.00 999.99 0.00 0.00 0.01 0.00 Credit hold (on hold) paused by a dispute",
      "Haw 0.00 0.00 0.00 0.00 0.00 1,000.00 0.00 Credit hold (on hold) lift the hold",
      "Jay 0.00 0.00 900.00 0.00 0.00 100.00 0.00 - paused by a dispute",
      "Koa 0.00 0.00 1,000.00 0.00 0.00 0.00 0.00 Final notice Credit hold today",
    ]
  })
}

test "a history with no rows leaves nothing to do" with scenarios {
  with_example(() => {
    expect run_on("") == CommandResult { stdout: "Follow-up for 2027-03-01\n\nNothing to do.\n" }
  })
}

test "a mistake in a file prints no list" with scenarios {
  with_example(() => {
    expect run_on("2027-01-01,Ash,payment,,,,,") == CommandResult {
      exit_code: 1,
      stderr: "overdue: history: amount: is needed for this event, on line 2\n",
    }

    expect run_on("2027-01-01,Ash,sent,,,,,Lawyer") == CommandResult {
      exit_code: 1,
      stderr: "overdue: history: the ladder has no stage Lawyer, on line 2\n",
    }

    write_file("policy", `{"ladder": []}`)
    expect run_on("") == CommandResult {
      exit_code: 1,
      stderr: "overdue: policy: \"ladder\": needs at least one stage\n",
    }
  })
}

test "a missing file or a wrong option exits with 2" with scenarios {
  with_example(() => {
    expect run_command("policy x")
      == CommandResult { exit_code: 2, stderr: "overdue: \"x\": no such file or folder\n" }
    expect run_command("policy history --today soon").exit_code == 2
    expect run_command("--help").stdout.contains("usage")
  })
}

test "a reader that goes away ends the tool with 141" with scenarios {
  with_example(() => {
    process = start_command("policy history")
    process.close_output()
    expect process.wait_for_exit(1m) == 141
  })
}

fn run_today(options: Str) -> CommandResult {
  run_command("policy history --today 2027-03-01 {options}")
}

fn refusal(message: Str) -> CommandResult {
  CommandResult { exit_code: 1, stderr: "overdue: {message}\n" }
}

test "the example's letters, which change no file" with scenarios {
  with_example(() => {
    expect run_today("--letters") == CommandResult { stdout: example_letters.utf8_lossy() }
    expect read_file("history") == example_history.utf8_lossy()
  })
}

fn short_letters() -> List<Stage> {
  reminder: List<Text> = [
    `{date}`,
    "",
    `Dear {customer},`,
    `We last wrote on {last_date}.`,
    "These invoices are overdue:",
    `{invoices}`,
    `We aren't asking for the {disputed} in dispute.`,
    `Please pay ${total} by {pay_by}.`,
  ]

  final_notice: List<Text> = [
    `FINAL NOTICE to {customer}`,
    `We called you on {last_date}.`,
    `You promised {promised} by {promised_by}.`,
    `{invoices}`,
    `We aren't asking for the {disputed} in dispute.`,
    `Unless we have ${total} by {pay_by}, we will hold your orders.`,
  ]

  worded_ladder("Reminder", reminder, final_notice)
}

test "letters come in the list's order, and later rows are pointed out apart" with scenarios {
  with_example(() => {
    write_policy(short_letters())
    rows = """
      2026-12-01,Alder Cafe,invoice,1001,2200.00,2026-12-31,,
      2027-01-05,Alder Cafe,sent,,,,,Reminder
      2027-01-08,Alder Cafe,payment,1001,400.00,,,
      2027-01-12,Alder Cafe,invoice,1007,310.40,2027-02-11,,
      2027-01-15,Alder Cafe,sent,,,,,Phone call
      2027-01-15,Alder Cafe,dispute,1001,150.00,,,
      2027-01-18,Alder Cafe,promise,,1650.00,2027-02-15,,
      2027-02-18,Alder Cafe,sent,,,,,Phone call
      2026-12-20,Birch Market,invoice,1003,845.25,2027-01-19,,
      2027-02-10,Birch Market,sent,,,,,Reminder
      2027-01-20,Elm \{total} Grocer,invoice,1009,99.99,2027-02-19,,
      2027-01-10,Dogwood Inn,invoice,1006,560.00,2027-02-09,,
      2027-02-24,Dogwood Inn,promise,,560.00,2027-03-05,,
      2027-03-04,Dogwood Inn,payment,,560.00,,,

      """
    stdout = """
      FINAL NOTICE to Alder Cafe
      We called you on 2027-01-15.
      You promised 1,650.00 by 2027-02-15.
        Invoice  Due         Days late   Balance
        1001     2026-12-31         60  1,650.00
        1007     2027-02-11         18    310.40
        Total                           1,960.40
      We aren't asking for the 150.00 in dispute.
      Unless we have $1,960.40 by 2027-03-07, we will hold your orders.
      \u{c}
      2027-03-01

      Dear Elm \{total} Grocer,
      These invoices are overdue:
        Invoice  Due         Days late  Balance
        1009     2027-02-19         10    99.99
        Total                             99.99
      Please pay $99.99 by 2027-03-10.

      """
    stderr = "Left out: 1 row dated after 2027-03-01, starting on line 15.\n"
    expect run_on(rows, "--today 2027-03-01 --letters") == CommandResult { stdout, stderr }
  })
}

test "--customer limits the letters to a customer that the history has" with scenarios {
  with_example(() => {
    expect run_today("--letters --customer ' elm GROCER'").stdout
      == example_letters.utf8_lossy().cut_text("\u{c}\n").1
    for name in ["Birch Market", "Cedar Deli", "Dogwood Inn", "Fir Bakery"] {
      expect run_today("--letters --customer '{name}'") == CommandResult {}
    }

    expect run_today("--letters --customer Elm")
      == refusal("history: there's no customer Elm as of 2027-03-01")
  })
}

test "no letter is printed if one of them has no text" with scenarios {
  with_example(() => {
    write_policy(worded_ladder(reminder: [`{invoices}`]))
    expect run_today("--letters")
      == refusal("policy: the text of Final notice is missing, so its letter can't be printed")
    expect run_today("--letters --customer 'Elm Grocer'").stdout.contains("99.99")
  })
}

test "a mistake in a letter stops every run" with scenarios {
  with_example(() => {
    var ladder = short_letters()
    ladder[2].text = ladder[2].text.map(
      lines => lines.map(line => line.replace(`we have ${total}`, `we have {totl}`))
    )
    write_policy(ladder)
    for options in ["", "--aging", "--letters"] {
      expect run_on("", options)
        == refusal(`policy: the text of Final notice has an unknown field, {totl}`)
    }
  })
}

test "options that don't go together exit with 2" with scenarios {
  with_example(() => {
    for (options, message) in [
      ("--aging --letters", "exclude one another"),
      ("--aging --done Call --customer Elm", "exclude one another"),
      ("--letters --done Call --customer Elm", "exclude one another"),
      ("--done Call", "--done needs --customer"),
      ("--record --done Call --customer Elm", "--record needs --letters"),
      ("--record", "--record needs --letters"),
      ("--aging --record", "--record needs --letters"),
      ("--customer 'Elm Grocer'", "--customer needs"),
      ("--aging --customer 'Elm Grocer'", "--customer needs"),
    ] {
      answer = run_today(options)
      expect answer.exit_code == 2 and answer.stdout == "" and answer.stderr.contains(message)
    }
  })
}

const record_all = "policy history --today 2027-03-01 --letters --record"
const alder_row = "2027-03-01,Alder Cafe,sent,,,,,Final notice,\n"
const elm_row = "2027-03-01,Elm Grocer,sent,,,,,Friendly reminder,\n"

fn expect_added(rows: Str) {
  expect read_file("history") == example_history.utf8_lossy() + rows
}

test "--record adds a row for each letter printed, and only once" with scenarios {
  with_example(() => {
    expect run_command(record_all) == CommandResult { stdout: example_letters.utf8_lossy() }
    expect_added(alder_row + elm_row)
    expect run_command(record_all) == CommandResult {}
    expect_added(alder_row + elm_row)
  })
}

test "a later sent or released row stops the recording of its customer" with scenarios {
  with_example(() => {
    for later in ["Fir Bakery,sent,,,,,Friendly reminder", "FIR BAKERY,released,,,,,"] {
      rows = """
        2027-01-20,Elm Grocer,invoice,31,99.99,2027-02-19,,
        2027-01-25,Fir Bakery,invoice,32,75.00,2027-02-24,,
        2027-03-02,{later}
        2027-03-02,Elm Grocer,payment,,1,,,
        """
      expect run_on(rows, "--today 2027-03-01 --letters --record") == refusal(
        "history: {later.cut(',').0} has a sent or released row dated after today, on line 4"
      )
      expect read_file("history") == header + rows
      expect run_today("--letters").stdout.contains("Fir Bakery")
      expect run_command("{record_all} --customer 'Elm Grocer'").exit_code == 0
      expect read_file("history")
        == "{header}{rows}\n2027-03-01,Elm Grocer,sent,,,,,Friendly reminder\n"
    }
  })
}

test "a missing text or an unknown customer records nothing" with scenarios {
  with_example(() => {
    write_policy(worded_ladder(reminder: [`{invoices}`]))
    for command in ["{record_all}", "{record_all} --customer Elm"] {
      expect run_command(command) is CommandResult { exit_code: 1, stdout: "", .. }
      expect_added("")
    }
  })
}

test "letters that were lost aren't recorded" with scenarios {
  with_example(() => {
    process = start_command(record_all)
    process.close_output()
    expect process.wait_for_exit(1m) == 141
    expect_added("")
  })
}

test "a history that can't be written exits with 2" with scenarios {
  with_example(() => {
    expect run_command("policy x --letters --record") == CommandResult {
      exit_code: 2,
      stderr: "overdue: nothing was recorded: \"x\": no such file or folder\n",
    }

    expect read_file("x") is none

    scenarios.main_host().edit_disk(disk => disk.free_bytes = 0)
    answer = run_command(record_all)
    expect answer.exit_code == 2 and answer.stderr.contains("nothing was recorded")
    expect_added("")
  })
}

test "a run adds all of its rows or none" with scenarios {
  with_example(() => scenarios.check_all_or_nothing(record_all))
}

test "two runs at once print and record each letter once" with scenarios {
  with_example(() => {
    scenarios.check_concurrent("{record_all} {each("", "--customer 'Elm Grocer'")}", record_all)
  })
}

test "whichever write fails, the run says truly whether it recorded" with scenarios {
  with_example(() => {
    passing = each(0..12)
    scenarios.main_host().edit_disk(disk => disk.failing_changes = [passing])
    answer = run_command(record_all)
    if passing == 11 { expect answer.exit_code == 0 }  // So no write was left out.
    expect answer.exit_code == if answer.stderr.is_empty() { 0 } else { 2 }
    expect_added(
      if answer.stderr.contains("nothing was recorded") { "" } else { alder_row + elm_row }
    )
  })
}

fn done(stage: Str, customer: Str) -> Text {
  "policy history --today 2027-03-01 --done '{stage}' --customer '{customer}'"
}

test "a day's letters and call move everyone along, in a spreadsheet's own layout" with scenarios {
  with_example(() => {
    before = """
      Customer,Note,Date,Stage,Event,Invoice,Amount,Due,Check
      "Oak, ""Ash"" & Co","net 30, by mail",2027-01-20,,invoice,21,500.00,2027-02-19,
      "Oak, ""Ash"" & Co",,2027-02-20,,dispute,21,80.00,,
      Birch Market,,2026-12-20,,invoice,22,845.25,2027-01-19,
      Birch Market,,2027-02-10,Reminder,sent,,,,
      Fir Bakery,,2027-01-25,,invoice,23,75.00,2027-02-24,
      """
    write_policy(short_letters())
    write_file("history", before.replace("\n", "\r\n"))
    fir_letter = """
      2027-03-01

      Dear Fir Bakery,
      These invoices are overdue:
        Invoice  Due         Days late  Balance
        23       2027-02-24          5    75.00
        Total                             75.00
      Please pay $75.00 by 2027-03-10.

      """
    expect run_command("{record_all} --customer 'fir bakery'")
      == CommandResult { stdout: fir_letter }

    oak_letter = """
      2027-03-01

      Dear Oak, "Ash" & Co,
      These invoices are overdue:
        Invoice  Due         Days late  Balance
        21       2027-02-19         10   420.00
        Total                            420.00
      We aren't asking for the 80.00 in dispute.
      Please pay $420.00 by 2027-03-10.

      """
    expect run_command(record_all) == CommandResult { stdout: oak_letter }
    expect run_command(done("phone call", "BIRCH MARKET"))
      == CommandResult { stdout: "Recorded: Birch Market: Phone call on 2027-03-01\n" }
    expect run_command(done("Final notice", "Birch Market"))
      == refusal("history: Final notice isn't due for Birch Market on 2027-03-01")

    after = """
      {before}
      Fir Bakery,,2027-03-01,Reminder,sent,,,,
      "Oak, ""Ash"" & Co",,2027-03-01,Reminder,sent,,,,
      Birch Market,,2027-03-01,Phone call,sent,,,,

      """
    expect read_file("history") == after.replace("\n", "\r\n")
    expect run_command("policy history --today 2027-03-11").stdout == """
      Follow-up for 2027-03-11

      LETTERS
      Birch Market: Final notice
        Invoice  Due         Days late  Balance
        22       2027-01-19         51   845.25
        Total                            845.25

      CALLS
      Fir Bakery: Phone call
        Invoice  Due         Days late  Balance
        23       2027-02-24         15    75.00
        Total                             75.00

      Oak, "Ash" & Co: Phone call
        Invoice  Due         Days late  Balance
        21       2027-02-19         20   420.00
        Total                            420.00
        Not included: 80.00 in dispute.

      """
  })
}

test "--done records a hold, or a letter with no text, and only once" with scenarios {
  with_example(() => {
    write_policy(worded_ladder(reminder: [`{invoices}`]))
    for command in [done("Final notice", "Alder Cafe"), done(" credit HOLD", "cedar deli ")] {
      expect run_command(command).exit_code == 0
      expect run_command(command).stderr.contains("isn't due")
    }

    expect_added(alder_row + "2027-03-01,Cedar Deli,sent,,,,,Credit hold,\n")
    expect run_today("--aging").stdout.contains("Credit hold (on hold)")
  })
}

test "--done records nothing when it refuses" with scenarios {
  with_example(() => {
    later = "2027-03-02,Cedar Deli,released,,,,,,\n"
    write_file("history", example_history.utf8_lossy() + later)
    for (stage, customer, message) in [
      ("Final notice", "Birch Market", "Final notice isn't due for Birch Market on 2027-03-01"),
      ("Lawyer", "Birch Market", "Lawyer isn't due for Birch Market on 2027-03-01"),
      ("Phone call", "Dogwood Inn", "Phone call isn't due for Dogwood Inn on 2027-03-01"),
      ("Phone call", "Birch", "there's no customer Birch as of 2027-03-01"),
      (
        "Credit hold",
        "Cedar Deli",
        "Cedar Deli has a sent or released row dated after today, on line 23",
      ),
    ] {
      expect run_command(done(stage, customer)) == refusal("history: {message}")
    }

    expect_added(later)
  })
}

test "a call that was made stays recorded if the output is lost" with scenarios {
  with_example(() => {
    process = start_command(done("Phone call", "Birch Market"))
    process.close_output()
    expect process.wait_for_exit(1m) == 141
    expect_added("2027-03-01,Birch Market,sent,,,,,Phone call,\n")
  })
}

test "--done adds its row or none" with scenarios {
  with_example(() => scenarios.check_all_or_nothing(done("Phone call", "Birch Market")))
}

test "--done beside another run loses no row, and records no call twice" with scenarios {
  with_example(() => {
    call = done("Phone call", "Birch Market")
    scenarios.check_concurrent(call, each(call, "{record_all}"))
  })
}

fn dated_letters() -> List<Stage> {
  reminder: List<Text> = [
    `{date}`,
    `Dear {customer},`,
    `{invoices}`,
    `Please pay ${total} by {pay_by}.`,
  ]
  final_notice: List<Text> = [
    `FINAL NOTICE to {customer}, {date}`,
    `We called you on {last_date}.`,
    `You promised {promised} by {promised_by}.`,
    `{invoices}`,
    `Unless we have ${total} by {pay_by}, we will hold your orders.`,
  ]

  worded_ladder("Reminder", reminder, final_notice)
}

const fir_invoice = "2027-01-25,Fir Bakery,invoice,1012,75.00,2027-02-24,,\n"

test "a letter that would be paid by a Saturday says Monday" with scenarios {
  with_example(() => {
    write_policy(dated_letters(), closed_days: weekends)
    rows = """
      2026-12-20,Alder Cafe,invoice,1001,1200.00,2027-01-23,,
      2027-02-01,Alder Cafe,sent,,,,,Reminder
      2027-02-13,Alder Cafe,sent,,,,,Phone call
      2027-02-15,Alder Cafe,promise,,1200.00,2027-02-21,,
      2027-01-28,Elm Grocer,invoice,1009,99.99,2027-02-27,,
      """
    stdout = """
      FINAL NOTICE to Alder Cafe, 2027-03-04
      We called you on 2027-02-13.
      You promised 1,200.00 by 2027-02-21.
        Invoice  Due         Days late   Balance
        1001     2027-01-23         40  1,200.00
        Total                           1,200.00
      Unless we have $1,200.00 by 2027-03-10, we will hold your orders.
      \u{c}
      2027-03-04
      Dear Elm Grocer,
        Invoice  Due         Days late  Balance
        1009     2027-02-27          5    99.99
        Total                             99.99
      Please pay $99.99 by 2027-03-15.

      """
    expect run_on(rows, "--today 2027-03-04 --letters") == CommandResult { stdout }
  })
}

test "a holiday moves a pay-by date, and a weekend doesn't lengthen a call's wait" with scenarios {
  with_example(() => {
    write_policy(dated_letters(), closed_days: weekends + `, "2027-03-15"`)
    rows = """
      2027-01-05,Birch Market,invoice,1003,845.25,2027-02-04,,
      2027-02-15,Birch Market,sent,,,,,Reminder
      2027-03-01,Birch Market,sent,,,,,Phone call
      """
    stdout = """
      FINAL NOTICE to Birch Market, 2027-03-08
      We called you on 2027-03-01.
        Invoice  Due         Days late  Balance
        1003     2027-02-04         32   845.25
        Total                            845.25
      Unless we have $845.25 by 2027-03-16, we will hold your orders.

      """
    expect run_on(rows, "--today 2027-03-08 --letters") == CommandResult { stdout }
  })
}

test "a pay-by date passes all the closed days that come in a row" with scenarios {
  with_example(() => {
    days = `"2028-01-03", "SUNDAY", "2027-12-31", "saturday", "Sunday", "2028-01-01", "2027-01-04"`
    write_policy(dated_letters(), closed_days: days)
    rows = "2027-11-15,Cedar Deli,invoice,2040,2300.00,2027-12-15,,"
    stdout = """
      2027-12-22
      Dear Cedar Deli,
        Invoice  Due         Days late   Balance
        2040     2027-12-15          7  2,300.00
        Total                           2,300.00
      Please pay $2,300.00 by 2028-01-04.

      """
    expect run_on(rows, "--today 2027-12-22 --letters") == CommandResult { stdout }
  })
}

test "a letter can be printed and recorded on a closed day" with scenarios {
  with_example(() => {
    write_policy(dated_letters(), closed_days: weekends + `, "Monday"`)
    stdout = """
      2027-03-06
      Dear Fir Bakery,
        Invoice  Due         Days late  Balance
        1012     2027-02-24         10    75.00
        Total                             75.00
      Please pay $75.00 by 2027-03-16.

      """
    expect run_on(fir_invoice, "--today 2027-03-06 --letters --record") == CommandResult { stdout }
    expect run_command("policy history --today 2027-03-06 --letters --record") == CommandResult {}
  })
}

test "an empty list closes no day" with scenarios {
  with_example(() => {
    write_policy(dated_letters(), closed_days: "")
    stdout = """
      2027-03-04
      Dear Fir Bakery,
        Invoice  Due         Days late  Balance
        1012     2027-02-24          8    75.00
        Total                             75.00
      Please pay $75.00 by 2027-03-13.

      """
    expect run_on(fir_invoice, "--today 2027-03-04 --letters") == CommandResult { stdout }
  })
}

test "a mistake in the closed days stops every run" with scenarios {
  with_example(() => {
    for options in [
      "",
      "--aging",
      "--letters --record",
      "--done Reminder --customer 'Fir Bakery'",
    ] {
      write_policy(dated_letters(), closed_days: weekends + `, "2027-02-30"`)
      expect run_on(fir_invoice, "--today 2027-03-04 {options}")
        == refusal(`policy: "closed_days": "2027-02-30" is neither a weekday nor a real date`)
      all_week = `"Monday", "Tuesday", "Wednesday", "Thursday", "Friday", "saturday", "Sunday"`
      write_policy(dated_letters(), closed_days: all_week)
      expect run_on(fir_invoice, "--today 2027-03-04 {options}")
        == refusal(`policy: "closed_days": can't close all seven weekdays`)
    }
  })
}

test "a customer who was given until Monday isn't called before Tuesday" with scenarios {
  with_example(() => {
    write_policy(dated_letters(), closed_days: weekends)
    expect run_on(fir_invoice, "--today 2027-03-04 --letters --record").stdout
      .contains("by 2027-03-15.")
    call = "--done 'Phone call' --customer 'Fir Bakery'"
    for (today, wait) in [("2027-03-14", "2 more days"), ("2027-03-15", "1 more day")] {
      expect run_command("policy history --today {today}").stdout.ends_with("Nothing to do.\n")
      expect run_command("policy history --today {today} --aging").stdout.ends_with("wait {wait}\n")
      expect run_command("policy history --today {today} {call}")
        == refusal("history: Phone call isn't due for Fir Bakery on {today}")
    }

    expect run_command("policy history --today 2027-03-16 {call}")
      == CommandResult { stdout: "Recorded: Fir Bakery: Phone call on 2027-03-16\n" }
  })
}

fn lime_with_note(heading: Str, note: Str) -> CommandResult {
  write_file(
    "history",
    """
      {header.trim()},{heading}
      2027-02-01,Lime,payment,,100.00,,,,{note}
      2027-01-01,Lime,invoice,A,100.00,2027-01-31,,,

      """,
  )
  run_command("policy history --today 2027-03-01")
}

test "a stray quote in the header stops the run, but a heading may have two lines" with scenarios {
  with_example(() => {
    expect lime_with_note("\"note,\nif any\"", "pipe")
      == CommandResult { stdout: "Follow-up for 2027-03-01\n\nNothing to do.\n" }
    expect lime_with_note(`"note`, `pipe 12"`)
      == refusal("history: a quote runs on into a later row, on line 1")
  })
}

test "a forgotten dispute that pauses the customer is pointed out" with scenarios {
  with_example(() => {
    write_policy(example_ladder(), dispute_pauses: "customer", closed_days: weekends)
    rows = """
      2026-12-01,Acme,invoice,A,100.00,2027-01-01,,
      2027-01-02,Acme,dispute,A,5.00,,,
      2027-01-03,Acme,payment,,100.00,,,
      2027-04-01,Acme,invoice,B,5000.00,2027-05-01,,
      """
    expect run_on(rows, "--today 2028-05-05").stdout == """
      Follow-up for 2028-05-05

      TO CHECK
      Acme: invoice A has been in dispute since 2027-01-02.

      """
  })
}

test "disputes over 30 days old follow the other remarks, unless resolved or paid" with scenarios {
  with_example(() => {
    rows = """
      2026-12-01,Bay,invoice,1,100.00,2026-12-31,,
      2026-12-01,Bay,invoice,2,200.00,2027-03-01,,
      2026-12-01,Bay,invoice,3,300.00,2026-12-31,,
      2026-12-20,Bay,dispute,2,20.00,,,
      2027-01-02,Bay,dispute,1,10.00,,,
      2027-01-03,Bay,dispute,3,,,,
      2027-01-20,Bay,dispute,1,15.00,,,
      2027-01-21,Bay,sent,,,,,Phone call
      2026-12-01,Cob,invoice,1,100.00,2026-12-31,,
      2026-12-05,Cob,dispute,1,,,,
      2026-12-20,Cob,resolved,1,,,,
      2027-01-10,Cob,dispute,1,,,,
      2026-12-01,Dill,invoice,1,100.00,2026-12-31,,
      2026-12-05,Dill,dispute,1,40.00,,,
      2026-12-20,Dill,payment,1,100.00,,,
      """
    expect run_on(rows, "--today 2027-02-02").stdout == """
      Follow-up for 2027-02-02

      LETTERS
      Bay: Friendly reminder
        Invoice  Due         Days late  Balance
        1        2026-12-31         33    75.00
        Total                             75.00
        Not included: 345.00 in dispute.

      TO CHECK
      Bay: Phone call wasn't due on 2027-01-21, and didn't count.
      Bay: invoice 2 has been in dispute since 2026-12-20.
      Bay: invoice 1 has been in dispute since 2027-01-02.

      """
  })
}

const lawyers_letter = Stage { name: "Lawyer's letter", action: :letter, wait_days: 14 }

// Each of these invoices was due on 2027-01-01, and the hold was placed on the 29th.
fn held_for(name: Str, invoices: [Str]) -> Text {
  invoices.map(invoice => "2026-12-01,{name},invoice,{invoice},2027-01-01,,\n").join("") + """
    2027-01-05,{name},sent,,,,,Friendly reminder
    2027-01-15,{name},sent,,,,,Phone call
    2027-01-22,{name},sent,,,,,Final notice
    2027-01-29,{name},sent,,,,,Credit hold

    """
}

test "a bad check's hold is due again, after a later letter for another invoice" with scenarios {
  with_example(() => {
    write_policy(worded_ladder() + [lawyers_letter])
    rows = held_for("Fir", ["A,100.00", "B,5000.00"]) + """
      2027-02-26,Fir,payment,B,5000.00,,77,
      2027-03-01,Fir,sent,,,,,Lawyer's letter
      2027-03-02,Fir,released,,,,,
      2027-03-03,Fir,payment,A,100.00,,,
      2027-03-05,Fir,bounce,,,,77,
      """
    expect run_on(rows, "--today 2027-03-05").stdout == """
      Follow-up for 2027-03-05

      CREDIT HOLDS
      Fir: Credit hold
        Invoice  Due         Days late   Balance
        B        2027-01-01         63  5,000.00
        Total                           5,000.00

      """
  })
}

test "a bad check's hold is due again, though another invoice on it was let off" with scenarios {
  with_example(() => {
    rows = held_for("Ash", ["A,100.00", "B,5000.00"]) + """
      2027-01-30,Ash,payment,B,5000.00,,77,
      2027-01-30,Ash,released,,,,,
      2027-02-03,Ash,bounce,,,,77,
      """
    expect run_on(rows, "--today 2027-02-03").stdout == """
      Follow-up for 2027-02-03

      CREDIT HOLDS
      Ash: Credit hold
        Invoice  Due         Days late   Balance
        A        2027-01-01         33    100.00
        B        2027-01-01         33  5,000.00
        Total                           5,100.00

      """
    expect run_on(rows, "--today 2027-02-03 --done 'Credit hold' --customer Ash")
      == CommandResult { stdout: "Recorded: Ash: Credit hold on 2027-02-03\n" }
  })
}

test "a bad check's hold is due again, though a resolved debt had an earlier one" with scenarios {
  with_example(() => {
    rows = held_for("Elm", ["A,100.00"]) + """
      2027-02-01,Elm,released,,,,,
      2027-02-02,Elm,dispute,A,,,,
      2027-03-01,Elm,invoice,B,5000.00,2027-03-01,,
      2027-03-09,Elm,sent,,,,,Friendly reminder
      2027-03-19,Elm,sent,,,,,Phone call
      2027-03-26,Elm,sent,,,,,Final notice
      2027-04-02,Elm,sent,,,,,Credit hold
      2027-04-05,Elm,payment,B,5000.00,,77,
      2027-04-05,Elm,released,,,,,
      2027-04-08,Elm,resolved,A,,,,
      2027-04-09,Elm,bounce,,,,77,
      """
    expect run_on(rows, "--today 2027-04-09").stdout == """
      Follow-up for 2027-04-09

      CREDIT HOLDS
      Elm: Credit hold
        Invoice  Due         Days late   Balance
        A        2027-01-01         98    100.00
        B        2027-03-01         39  5,000.00
        Total                           5,100.00

      """
  })
}

test "the aging table shows which lifted holds are due again, and when" with scenarios {
  with_example(() => {
    write_policy(worded_ladder() + [lawyers_letter])
    rows = held_for("Gum", ["A,100.00", "B,5000.00"])
      + held_for("Hop", ["B,5000.00"])
      + held_for("Ivy", ["B,5000.00"])
      + held_for("Jay", ["A,100.00", "B,5000.00"])
      + held_for("Kale", ["A,100.00", "B,5000.00"])
      + """
        2027-02-26,Gum,payment,B,5000.00,,77,
        2027-02-26,Gum,released,,,,,
        2027-03-01,Gum,sent,,,,,Lawyer's letter
        2027-03-05,Gum,bounce,,,,77,
        2027-02-26,Hop,payment,B,4900.00,,77,
        2027-02-26,Hop,released,,,,,
        2027-03-05,Hop,bounce,,,,77,
        2027-01-05,Ivy,invoice,C,70.00,2027-02-01,,
        2027-01-30,Ivy,payment,B,5000.00,,77,
        2027-01-30,Ivy,released,,,,,
        2027-02-05,Ivy,sent,,,,,Friendly reminder
        2027-02-15,Ivy,sent,,,,,Phone call
        2027-02-22,Ivy,sent,,,,,Final notice
        2027-03-03,Ivy,sent,,,,,Credit hold
        2027-03-04,Ivy,released,,,,,
        2027-03-05,Ivy,bounce,,,,77,
        2027-02-26,Jay,payment,B,5000.00,,77,
        2027-02-26,Jay,released,,,,,
        2027-03-05,Jay,bounce,,,,77,
        2027-03-05,Jay,sent,,,,,Credit hold
        2027-02-26,Kale,dispute,B,,,,
        2027-02-26,Kale,released,,,,,
        2027-03-05,Kale,resolved,B,,,,
        """
    expect aging_rows(rows, "2027-03-08") == [
      "Gum 0.00 0.00 0.00 5,100.00 0.00 0.00 0.00 Final notice wait 7 more days",
      "Hop 0.00 0.00 0.00 5,000.00 0.00 0.00 0.00 Credit hold Lawyer's letter today",
      "Ivy 0.00 0.00 70.00 5,000.00 0.00 0.00 0.00 Credit hold wait 25 more days",
      "Jay 0.00 0.00 0.00 5,100.00 0.00 0.00 0.00 Credit hold (on hold) wait 27 more days",
      "Kale 0.00 0.00 0.00 5,100.00 0.00 0.00 0.00 Final notice Credit hold today",
    ]
  })
}

// Pay-by dates that closed days move.
import server/scenarios { CommandResult, run_command }
import ../main { aging_rows, refusal, run_on, weekends, with_example, worded_ladder, write_policy }
import ../policy { Stage }

fn dated_letters() -> List<Stage> {
  reminder: List<Text> = [
    `{date}`,
    `Dear {customer},`,
    `{invoices}`,
    `Please pay ${total} by {pay_by}.`,
  ]
  final_notice: List<Text> = [
    `FINAL NOTICE to {customer}, {date}`,
    `We called you on {last_date}.`,
    `You promised {promised} by {promised_by}.`,
    `{invoices}`,
    `Unless we have ${total} by {pay_by}, we will hold your orders.`,
  ]

  worded_ladder("Reminder", reminder, final_notice)
}

const fir_invoice = "2027-01-25,Fir Bakery,invoice,1012,75.00,2027-02-24,,\n"

test "a letter that would be paid by a Saturday says Monday" with scenarios {
  with_example(() => {
    write_policy(dated_letters(), closed_days: weekends)
    rows = """
      2026-12-20,Alder Cafe,invoice,1001,1200.00,2027-01-23,,
      2027-02-01,Alder Cafe,sent,,,,,Reminder
      2027-02-13,Alder Cafe,sent,,,,,Phone call
      2027-02-15,Alder Cafe,promise,,1200.00,2027-02-21,,
      2027-01-28,Elm Grocer,invoice,1009,99.99,2027-02-27,,
      """
    stdout = """
      FINAL NOTICE to Alder Cafe, 2027-03-04
      We called you on 2027-02-13.
      You promised 1,200.00 by 2027-02-21.
        Invoice  Due         Days late   Balance
        1001     2027-01-23         40  1,200.00
        Total                           1,200.00
      Unless we have $1,200.00 by 2027-03-10, we will hold your orders.
      \u{c}
      2027-03-04
      Dear Elm Grocer,
        Invoice  Due         Days late  Balance
        1009     2027-02-27          5    99.99
        Total                             99.99
      Please pay $99.99 by 2027-03-15.

      """
    expect run_on(rows, "--today 2027-03-04 --letters") == CommandResult { stdout }
  })
}

test "a holiday moves a pay-by date, and a weekend doesn't lengthen a call's wait" with scenarios {
  with_example(() => {
    write_policy(dated_letters(), closed_days: weekends + `, "2027-03-15"`)
    rows = """
      2027-01-05,Birch Market,invoice,1003,845.25,2027-02-04,,
      2027-02-15,Birch Market,sent,,,,,Reminder
      2027-03-01,Birch Market,sent,,,,,Phone call
      """
    stdout = """
      FINAL NOTICE to Birch Market, 2027-03-08
      We called you on 2027-03-01.
        Invoice  Due         Days late  Balance
        1003     2027-02-04         32   845.25
        Total                            845.25
      Unless we have $845.25 by 2027-03-16, we will hold your orders.

      """
    expect run_on(rows, "--today 2027-03-08 --letters") == CommandResult { stdout }
  })
}

test "a pay-by date passes all the closed days that come in a row" with scenarios {
  with_example(() => {
    days = `"2028-01-03", "SUNDAY", "2027-12-31", "saturday", "Sunday", "2028-01-01", "2027-01-04"`
    write_policy(dated_letters(), closed_days: days)
    rows = "2027-11-15,Cedar Deli,invoice,2040,2300.00,2027-12-15,,"
    stdout = """
      2027-12-22
      Dear Cedar Deli,
        Invoice  Due         Days late   Balance
        2040     2027-12-15          7  2,300.00
        Total                           2,300.00
      Please pay $2,300.00 by 2028-01-04.

      """
    expect run_on(rows, "--today 2027-12-22 --letters") == CommandResult { stdout }
  })
}

test "a letter can be printed and recorded on a closed day" with scenarios {
  with_example(() => {
    write_policy(dated_letters(), closed_days: weekends + `, "Monday"`)
    stdout = """
      2027-03-06
      Dear Fir Bakery,
        Invoice  Due         Days late  Balance
        1012     2027-02-24         10    75.00
        Total                             75.00
      Please pay $75.00 by 2027-03-16.

      """
    expect run_on(fir_invoice, "--today 2027-03-06 --letters --record") == CommandResult { stdout }
    expect run_command("policy history --today 2027-03-06 --letters --record") == CommandResult {}
  })
}

test "an empty list closes no day" with scenarios {
  with_example(() => {
    write_policy(dated_letters(), closed_days: "")
    stdout = """
      2027-03-04
      Dear Fir Bakery,
        Invoice  Due         Days late  Balance
        1012     2027-02-24          8    75.00
        Total                             75.00
      Please pay $75.00 by 2027-03-13.

      """
    expect run_on(fir_invoice, "--today 2027-03-04 --letters") == CommandResult { stdout }
  })
}

test "a mistake in the closed days stops every run" with scenarios {
  with_example(() => {
    for options in [
      "",
      "--aging",
      "--letters --record",
      "--done Reminder --customer 'Fir Bakery'",
    ] {
      write_policy(dated_letters(), closed_days: weekends + `, "2027-02-30"`)
      expect run_on(fir_invoice, "--today 2027-03-04 {options}")
        == refusal(`policy: "closed_days": "2027-02-30" is neither a weekday nor a real date`)
      all_week = `"Monday", "Tuesday", "Wednesday", "Thursday", "Friday", "saturday", "Sunday"`
      write_policy(dated_letters(), closed_days: all_week)
      expect run_on(fir_invoice, "--today 2027-03-04 {options}")
        == refusal(`policy: "closed_days": can't close all seven weekdays`)
    }
  })
}

test "a customer who was given until Monday isn't called before Tuesday" with scenarios {
  with_example(() => {
    write_policy(dated_letters(), closed_days: weekends)
    expect run_on(fir_invoice, "--today 2027-03-04 --letters --record").stdout
      .contains("by 2027-03-15.")
    call = "--done 'Phone call' --customer 'Fir Bakery'"
    for (today, wait) in [("2027-03-14", "2 more days"), ("2027-03-15", "1 more day")] {
      expect run_command("policy history --today {today}").stdout.ends_with("Nothing to do.\n")
      expect run_command("policy history --today {today} --aging").stdout.ends_with("wait {wait}\n")
      expect run_command("policy history --today {today} {call}")
        == refusal("history: Phone call isn't due for Fir Bakery on {today}")
    }

    expect run_command("policy history --today 2027-03-16 {call}")
      == CommandResult { stdout: "Recorded: Fir Bakery: Phone call on 2027-03-16\n" }
  })
}

test "a call that's typed before a moved pay-by date still counts" with scenarios {
  with_example(() => {
    ladder = worded_ladder(reminder: [`{invoices}`, `Please pay by {pay_by}.`])
    write_policy(ladder, closed_days: weekends)
    rows = """
      2026-12-01,Jay,invoice,1,75.00,2027-02-24,,
      2027-03-04,Jay,sent,,,,,Friendly reminder
      2026-12-01,Koa,invoice,1,75.00,2027-02-24,,
      2027-03-03,Koa,sent,,,,,Friendly reminder
      2026-12-01,Lime,invoice,1,75.00,2027-02-24,,
      2027-03-04,Lime,sent,,,,,Friendly reminder
      2027-03-14,Lime,sent,,,,,Phone call
      """
    expect aging_rows(rows, "2027-03-15") == [
      "Jay 0.00 75.00 0.00 0.00 0.00 0.00 0.00 Friendly reminder wait 1 more day",
      "Koa 0.00 75.00 0.00 0.00 0.00 0.00 0.00 Friendly reminder Phone call today",
      "Lime 0.00 75.00 0.00 0.00 0.00 0.00 0.00 Phone call wait 6 more days",
    ]
  })
}

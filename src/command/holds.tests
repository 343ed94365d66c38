// When a credit hold is to be lifted, and when it's due again.
import server/scenarios { CommandResult }
import ../main {
  aging_rows, example_ladder, oak_at_final_notice, oak_hold_for_both, run_on, weekends,
  with_example, worded_ladder, write_policy,
}
import ../policy { Stage }

const lawyers_letter = Stage { name: "Lawyer's letter", action: :letter, wait_days: 14 }

// Each of these invoices was due on 2027-01-01, and the hold was placed on the 29th.
fn held_for(name: Str, invoices: [Str]) -> Text {
  invoices.map(invoice => "2026-12-01,{name},invoice,{invoice},2027-01-01,,\n").join("") + """
    2027-01-05,{name},sent,,,,,Friendly reminder
    2027-01-15,{name},sent,,,,,Phone call
    2027-01-22,{name},sent,,,,,Final notice
    2027-01-29,{name},sent,,,,,Credit hold

    """
}

test "a hold stays while a paused invoice has an undisputed part" with scenarios {
  with_example(() => {
    write_policy(example_ladder(), dispute_pauses: "invoice", closed_days: weekends)
    rows = ["Gum", "Haw", "Ivy"].map(name => held_for(name, ["1,1000.00"])).join("") + """
      2027-02-01,Gum,dispute,1,0.01,,,
      2027-02-01,Haw,dispute,1,,,,
      2027-01-20,Ivy,invoice,2,500.00,2027-02-19,,
      2027-02-01,Ivy,dispute,1,100.00,,,
      2027-02-02,Ivy,payment,,900.00,,8,
      """
    expect run_on(rows, "--today 2027-02-02").stdout
      == "Follow-up for 2027-02-02\n\nHOLDS TO LIFT\nHaw\nIvy\n"
  })
}

test "the aging table says when disputes pause all that's overdue" with scenarios {
  with_example(() => {
    write_policy(example_ladder(), dispute_pauses: "customer", closed_days: weekends)
    rows = ["Gum", "Haw", "Koa"].map(name => held_for(name, ["1,1000.00"])).join("") + """
      2027-02-01,Gum,dispute,1,0.01,,,
      2027-02-01,Haw,dispute,1,,,,
      2026-12-01,Jay,invoice,1,1000.00,2026-12-31,,
      2026-12-10,Jay,dispute,1,100.00,,,
      2027-01-29,Koa,dispute,1,100.00,,,
      2027-01-30,Koa,released,,,,,
      2027-02-01,Koa,resolved,1,,,,
      """
    expect aging_rows(rows, "2027-02-02") == [
      "Gum 0.00 0.00 999.99 0.00 0.00 0.01 0.00 Credit hold (on hold) paused by a dispute",
      "Haw 0.00 0.00 0.00 0.00 0.00 1,000.00 0.00 Credit hold (on hold) lift the hold",
      "Jay 0.00 0.00 900.00 0.00 0.00 100.00 0.00 - paused by a dispute",
      "Koa 0.00 0.00 1,000.00 0.00 0.00 0.00 0.00 Final notice Credit hold today",
    ]
  })
}

test "a lifted hold is due again, after a reminder for another invoice" with scenarios {
  with_example(() => {
    write_policy(example_ladder(), closed_days: "")
    rows = oak_at_final_notice + """
      2027-01-28,Oak,sent,,,,,Credit hold
      2027-01-28,Oak,payment,1,5000.00,,77,
      2027-01-28,Oak,released,,,,,
      2027-01-29,Oak,sent,,,,,Friendly reminder
      2027-02-03,Oak,bounce,,,,77,
      """
    expect run_on(rows, "--today 2027-02-08") == CommandResult { stdout: oak_hold_for_both }
  })
}

test "a bad check's hold is due again, after a later letter for another invoice" with scenarios {
  with_example(() => {
    write_policy(worded_ladder() + [lawyers_letter])
    rows = held_for("Fir", ["A,100.00", "B,5000.00"]) + """
      2027-02-26,Fir,payment,B,5000.00,,77,
      2027-03-01,Fir,sent,,,,,Lawyer's letter
      2027-03-02,Fir,released,,,,,
      2027-03-03,Fir,payment,A,100.00,,,
      2027-03-05,Fir,bounce,,,,77,
      """
    expect run_on(rows, "--today 2027-03-05").stdout == """
      Follow-up for 2027-03-05

      CREDIT HOLDS
      Fir: Credit hold
        Invoice  Due         Days late   Balance
        B        2027-01-01         63  5,000.00
        Total                           5,000.00

      """
  })
}

test "a bad check's hold is due again, though another invoice on it was let off" with scenarios {
  with_example(() => {
    rows = held_for("Ash", ["A,100.00", "B,5000.00"]) + """
      2027-01-30,Ash,payment,B,5000.00,,77,
      2027-01-30,Ash,released,,,,,
      2027-02-03,Ash,bounce,,,,77,
      """
    expect run_on(rows, "--today 2027-02-03").stdout == """
      Follow-up for 2027-02-03

      CREDIT HOLDS
      Ash: Credit hold
        Invoice  Due         Days late   Balance
        A        2027-01-01         33    100.00
        B        2027-01-01         33  5,000.00
        Total                           5,100.00

      """
    expect run_on(rows, "--today 2027-02-03 --done 'Credit hold' --customer Ash")
      == CommandResult { stdout: "Recorded: Ash: Credit hold on 2027-02-03\n" }
  })
}

test "a bad check's hold is due again, though a resolved debt had an earlier one" with scenarios {
  with_example(() => {
    rows = held_for("Elm", ["A,100.00"]) + """
      2027-02-01,Elm,released,,,,,
      2027-02-02,Elm,dispute,A,,,,
      2027-03-01,Elm,invoice,B,5000.00,2027-03-01,,
      2027-03-09,Elm,sent,,,,,Friendly reminder
      2027-03-19,Elm,sent,,,,,Phone call
      2027-03-26,Elm,sent,,,,,Final notice
      2027-04-02,Elm,sent,,,,,Credit hold
      2027-04-05,Elm,payment,B,5000.00,,77,
      2027-04-05,Elm,released,,,,,
      2027-04-08,Elm,resolved,A,,,,
      2027-04-09,Elm,bounce,,,,77,
      """
    expect run_on(rows, "--today 2027-04-09").stdout == """
      Follow-up for 2027-04-09

      CREDIT HOLDS
      Elm: Credit hold
        Invoice  Due         Days late   Balance
        A        2027-01-01         98    100.00
        B        2027-03-01         39  5,000.00
        Total                           5,100.00

      """
  })
}

test "the aging table shows which lifted holds are due again, and when" with scenarios {
  with_example(() => {
    write_policy(worded_ladder() + [lawyers_letter])
    rows = held_for("Gum", ["A,100.00", "B,5000.00"])
      + held_for("Hop", ["B,5000.00"])
      + held_for("Ivy", ["B,5000.00"])
      + held_for("Jay", ["A,100.00", "B,5000.00"])
      + held_for("Kale", ["A,100.00", "B,5000.00"])
      + """
        2027-02-26,Gum,payment,B,5000.00,,77,
        2027-02-26,Gum,released,,,,,
        2027-03-01,Gum,sent,,,,,Lawyer's letter
        2027-03-05,Gum,bounce,,,,77,
        2027-02-26,Hop,payment,B,4900.00,,77,
        2027-02-26,Hop,released,,,,,
        2027-03-05,Hop,bounce,,,,77,
        2027-01-05,Ivy,invoice,C,70.00,2027-02-01,,
        2027-01-30,Ivy,payment,B,5000.00,,77,
        2027-01-30,Ivy,released,,,,,
        2027-02-05,Ivy,sent,,,,,Friendly reminder
        2027-02-15,Ivy,sent,,,,,Phone call
        2027-02-22,Ivy,sent,,,,,Final notice
        2027-03-03,Ivy,sent,,,,,Credit hold
        2027-03-04,Ivy,released,,,,,
        2027-03-05,Ivy,bounce,,,,77,
        2027-02-26,Jay,payment,B,5000.00,,77,
        2027-02-26,Jay,released,,,,,
        2027-03-05,Jay,bounce,,,,77,
        2027-03-05,Jay,sent,,,,,Credit hold
        2027-02-26,Kale,dispute,B,,,,
        2027-02-26,Kale,released,,,,,
        2027-03-05,Kale,resolved,B,,,,
        """
    expect aging_rows(rows, "2027-03-08") == [
      "Gum 0.00 0.00 0.00 5,100.00 0.00 0.00 0.00 Final notice wait 7 more days",
      "Hop 0.00 0.00 0.00 5,000.00 0.00 0.00 0.00 Credit hold Lawyer's letter today",
      "Ivy 0.00 0.00 70.00 5,000.00 0.00 0.00 0.00 Credit hold wait 25 more days",
      "Jay 0.00 0.00 0.00 5,100.00 0.00 0.00 0.00 Credit hold (on hold) wait 27 more days",
      "Kale 0.00 0.00 0.00 5,100.00 0.00 0.00 0.00 Final notice Credit hold today",
    ]
  })
}

test "a hold isn't due again for an invoice that looked paid, or if it was early" with scenarios {
  with_example(() => {
    write_policy(worded_ladder())
    rows = held_for("Mace", ["A,100.00", "B,5000.00"]) + """
      2027-01-30,Mace,released,,,,,
      2027-02-01,Mace,payment,B,5000.00,,77,
      2027-02-02,Mace,sent,,,,,Credit hold
      2027-02-03,Mace,payment,A,100.00,,,
      2027-02-03,Mace,released,,,,,
      2027-02-05,Mace,bounce,,,,77,
      2026-12-01,Nut,invoice,A,100.00,2027-01-01,,
      2027-01-05,Nut,sent,,,,,Friendly reminder
      2027-01-08,Nut,sent,,,,,Credit hold
      2027-01-30,Nut,payment,A,100.00,,77,
      2027-01-30,Nut,released,,,,,
      2027-02-05,Nut,bounce,,,,77,
      """
    expect aging_rows(rows, "2027-02-05") == [
      "Mace 0.00 0.00 5,000.00 0.00 0.00 0.00 0.00 Credit hold wait 27 more days",
      "Nut 0.00 0.00 100.00 0.00 0.00 0.00 0.00 Friendly reminder Phone call today",
    ]
  })
}

test "the second of two holds is due again, unless a wrong notice starts a wait" with scenarios {
  with_example(() => {
    write_policy(worded_ladder() + [Stage { name: "Cash only", action: :hold, wait_days: 14 }])
    rows = held_for("Oak", ["A,100.00", "B,5000.00"]) + held_for("Pine", ["A,100.00"]) + """
      2027-02-27,Oak,dispute,A,,,,
      2027-02-28,Oak,sent,,,,,Cash only
      2027-03-01,Oak,payment,B,5000.00,,77,
      2027-03-01,Oak,released,,,,,
      2027-03-04,Oak,bounce,,,,77,
      2027-02-28,Pine,sent,,,,,Cash only
      2027-03-01,Pine,payment,A,100.00,,77,
      2027-03-01,Pine,released,,,,,
      2027-03-02,Pine,sent,,,,,Phone call
      2027-03-04,Pine,bounce,,,,77,
      """
    expect aging_rows(rows, "2027-03-04") == [
      "Oak 0.00 0.00 0.00 5,000.00 0.00 100.00 0.00 Credit hold Cash only today",
      "Pine 0.00 0.00 0.00 100.00 0.00 0.00 0.00 Credit hold wait 28 more days",
    ]
  })
}

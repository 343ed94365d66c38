// Which invoice a payment pays, and what its bounce brings back.
import server/scenarios { CommandResult }
import ../main {
  aging_rows, example_ladder, oak_at_final_notice, oak_hold_for_both, run_on, with_example,
  write_policy,
}

test "a bounced debt is back at its stage, after a reminder for another invoice" with scenarios {
  with_example(() => {
    write_policy(example_ladder(), closed_days: "")
    rows = oak_at_final_notice + """
      2027-01-27,Oak,payment,1,5000.00,,77,
      2027-01-29,Oak,sent,,,,,Friendly reminder
      2027-02-03,Oak,bounce,,,,77,
      """
    expect aging_rows(rows, "2027-02-03")
      == ["Oak 0.00 80.00 5,000.00 0.00 0.00 0.00 0.00 Final notice wait 5 more days"]
    expect run_on(rows, "--today 2027-02-08") == CommandResult { stdout: oak_hold_for_both }
  })
}

test "a bounce doesn't draw another check away from an invoice that we chased" with scenarios {
  with_example(() => {
    rows = oak_at_final_notice + """
      2027-01-27,Oak,payment,,5000.00,,77,
      2027-01-29,Oak,sent,,,,,Friendly reminder
      2027-02-01,Oak,payment,,80.00,,78,
      2027-02-03,Oak,bounce,,,,77,
      """
    expect run_on(rows, "--today 2027-02-03").stdout == """
      Follow-up for 2027-02-03

      CREDIT HOLDS
      Oak: Credit hold
        Invoice  Due         Days late   Balance
        1        2026-12-31         34  5,000.00
        Total                           5,000.00

      """
  })
}

test "money on an invoice that no notice has listed is placed afresh" with scenarios {
  with_example(() => {
    rows = """
      2026-12-01,Elm,invoice,1,500.00,2026-12-31,,
      2026-12-22,Elm,dispute,1,,,,
      2027-01-15,Elm,invoice,2,700.00,2027-02-14,,
      2027-01-20,Elm,payment,,500.00,,30,
      2027-01-21,Elm,resolved,1,,,,
      """
    expect aging_rows(rows, "2027-01-22") == ["Elm 700.00 0.00 0.00 0.00 0.00 0.00 0.00 - -"]
  })
}

fn elm_replaces_a_check(amount: Str) -> Text {
  """
    2026-12-01,Elm,invoice,1,500.00,2026-12-31,,
    2026-12-20,Elm,invoice,2,900.00,2027-01-23,,
    2027-01-04,Elm,sent,,,,,Friendly reminder
    2027-01-14,Elm,sent,,,,,Phone call
    2027-01-21,Elm,sent,,,,,Final notice
    2027-01-25,Elm,payment,1,500.00,,101,
    2027-01-27,Elm,sent,,,,,Friendly reminder
    2027-01-29,Elm,payment,1,{amount},,102,
    2027-02-01,Elm,bounce,,,,101,
    """
}

test "a replacement check pays its invoice, though it came before the bounce" with scenarios {
  with_example(() => {
    expect run_on(elm_replaces_a_check("500.00"), "--today 2027-02-06").stdout == """
      Follow-up for 2027-02-06

      CALLS
      Elm: Phone call
        Invoice  Due         Days late  Balance
        2        2027-01-23         14   900.00
        Total                            900.00

      """
  })
}

test "a replacement check for a part leaves just the rest to chase" with scenarios {
  with_example(() => {
    expect run_on(elm_replaces_a_check("300.00"), "--today 2027-02-06").stdout == """
      Follow-up for 2027-02-06

      CREDIT HOLDS
      Elm: Credit hold
        Invoice  Due         Days late   Balance
        1        2026-12-31         37    200.00
        2        2027-01-23         14    900.00
        Total                           1,100.00

      """
  })
}

test "credit goes back first, and then the money on the latest due invoice" with scenarios {
  with_example(() => {
    rows = """
      2026-12-01,Yew,invoice,1,500.00,2026-12-29,,
      2026-12-01,Yew,invoice,2,200.00,2026-12-30,,
      2026-12-01,Yew,invoice,3,250.00,2026-12-31,,
      2027-01-04,Yew,sent,,,,,Friendly reminder
      2027-01-06,Yew,payment,1,300.00,,101,
      2027-01-08,Yew,payment,1,800.00,,102,
      2027-01-11,Yew,bounce,,,,101,
      """
    expect run_on(rows, "--today 2027-01-14").stdout == """
      Follow-up for 2027-01-14

      CALLS
      Yew: Phone call
        Invoice  Due         Days late  Balance
        3        2026-12-31         14   150.00
        Total                            150.00

      """
  })
}

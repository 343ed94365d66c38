// What a dispute pauses, what it does to payments, and when the list points it out.
import server/scenarios
import ../main {
  aging_rows, example_ladder, oak_at_final_notice, run_on, weekends, with_example, write_policy,
}

test "a resolved debt is back at its stage, with the rest of its own wait" with scenarios {
  with_example(() => {
    rows = oak_at_final_notice + """
      2027-01-24,Oak,dispute,1,,,,
      2027-01-29,Oak,sent,,,,,Friendly reminder
      2027-02-06,Oak,resolved,1,,,,
      """
    expect aging_rows(rows, "2027-02-08")
      == ["Oak 0.00 80.00 5,000.00 0.00 0.00 0.00 0.00 Final notice wait 2 more days"]
  })
}

test "a resolved dispute doesn't draw money away from an invoice that we chased" with scenarios {
  with_example(() => {
    expect run_on("""
      2026-12-01,Pine,invoice,1,500.00,2026-12-31,,
      2026-12-11,Pine,invoice,2,900.00,2027-01-10,,
      2026-12-22,Pine,dispute,1,,,,
      2027-01-14,Pine,sent,,,,,Friendly reminder
      2027-01-24,Pine,sent,,,,,Phone call
      2027-01-31,Pine,sent,,,,,Final notice
      2027-02-02,Pine,payment,,900.00,,41,
      2027-03-01,Pine,resolved,1,,,,
      """).stdout
      == """
        Follow-up for 2027-03-01

        LETTERS
        Pine: Friendly reminder
          Invoice  Due         Days late  Balance
          1        2026-12-31         60   500.00
          Total                            500.00

        """
  })
}

test "a dispute frees the money that had stayed on its invoice" with scenarios {
  with_example(() => {
    rows = """
      2026-12-01,Ash,invoice,1,500.00,2026-12-31,,
      2026-12-02,Ash,invoice,2,500.00,2027-01-01,,
      2027-01-05,Ash,sent,,,,,Friendly reminder
      2027-01-08,Ash,payment,,500.00,,12,
      2027-01-09,Ash,dispute,1,,,,
      """
    expect aging_rows(rows, "2027-01-20")
      == ["Ash 0.00 0.00 0.00 0.00 0.00 500.00 0.00 Friendly reminder -"]
  })
}

const fir_reminded_of_one_invoice = """
  2026-12-01,Fir,invoice,1,1000.00,2026-12-30,,
  2026-12-01,Fir,invoice,2,400.00,2026-12-31,,
  2026-12-10,Fir,dispute,1,100.00,,,
  2027-01-04,Fir,sent,,,,,Friendly reminder

  """

test "paying a notice's total pays what it listed, and not a paused invoice" with scenarios {
  with_example(() => {
    write_policy(example_ladder(), dispute_pauses: "invoice", closed_days: weekends)
    rows = fir_reminded_of_one_invoice + "2027-01-08,Fir,payment,,400.00,,55,\n"
    expect run_on(rows, "--today 2027-01-14").stdout == """
      Follow-up for 2027-01-14

      TO CHECK
      Fir: invoice 1 has been in dispute since 2026-12-10.

      """
    expect run_on(rows + "2027-01-15,Fir,resolved,1,,,,", "--today 2027-01-15").stdout == """
      Follow-up for 2027-01-15

      LETTERS
      Fir: Friendly reminder
        Invoice  Due         Days late   Balance
        1        2026-12-30         16  1,000.00
        Total                           1,000.00

      """
  })
}

test "money that came before the notice stays with the paused invoice" with scenarios {
  with_example(() => {
    write_policy(example_ladder(), dispute_pauses: "invoice", closed_days: weekends)
    rows = fir_reminded_of_one_invoice + "2026-12-28,Fir,payment,,900.00,,54,"
    expect run_on(rows, "--today 2027-01-14").stdout == """
      Follow-up for 2027-01-14

      CALLS
      Fir: Phone call
        Invoice  Due         Days late  Balance
        2        2026-12-31         14   400.00
        Total                            400.00
        Not included: 100.00 in dispute.

      TO CHECK
      Fir: invoice 1 has been in dispute since 2026-12-10.

      """
  })
}

test "a forgotten dispute that pauses the customer is pointed out" with scenarios {
  with_example(() => {
    write_policy(example_ladder(), dispute_pauses: "customer", closed_days: weekends)
    rows = """
      2026-12-01,Acme,invoice,A,100.00,2027-01-01,,
      2027-01-02,Acme,dispute,A,5.00,,,
      2027-01-03,Acme,payment,,100.00,,,
      2027-04-01,Acme,invoice,B,5000.00,2027-05-01,,
      """
    expect run_on(rows, "--today 2028-05-05").stdout == """
      Follow-up for 2028-05-05

      TO CHECK
      Acme: invoice A has been in dispute since 2027-01-02.

      """
  })
}

test "disputes over 30 days old follow the other remarks, unless resolved or paid" with scenarios {
  with_example(() => {
    rows = """
      2026-12-01,Bay,invoice,1,100.00,2026-12-31,,
      2026-12-01,Bay,invoice,2,200.00,2027-03-01,,
      2026-12-01,Bay,invoice,3,300.00,2026-12-31,,
      2026-12-20,Bay,dispute,2,20.00,,,
      2027-01-02,Bay,dispute,1,10.00,,,
      2027-01-03,Bay,dispute,3,,,,
      2027-01-20,Bay,dispute,1,15.00,,,
      2027-01-21,Bay,sent,,,,,Phone call
      2026-12-01,Cob,invoice,1,100.00,2026-12-31,,
      2026-12-05,Cob,dispute,1,,,,
      2026-12-20,Cob,resolved,1,,,,
      2027-01-10,Cob,dispute,1,,,,
      2026-12-01,Dill,invoice,1,100.00,2026-12-31,,
      2026-12-05,Dill,dispute,1,40.00,,,
      2026-12-20,Dill,payment,1,100.00,,,
      """
    expect run_on(rows, "--today 2027-02-02").stdout == """
      Follow-up for 2027-02-02

      LETTERS
      Bay: Friendly reminder
        Invoice  Due         Days late  Balance
        1        2026-12-31         33    75.00
        Total                             75.00
        Not included: 345.00 in dispute.

      TO CHECK
      Bay: Phone call wasn't due on 2027-01-21, and didn't count.
      Bay: invoice 2 has been in dispute since 2026-12-20.
      Bay: invoice 1 has been in dispute since 2027-01-02.

      """
  })
}

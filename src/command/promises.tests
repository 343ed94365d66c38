// How long a promise pauses the ladder, and what the list says of one that was broken.
import server/scenarios
import ../main { aging_rows, run_on, with_example, worded_ladder, write_policy }

test "a promise pauses through its grace, up to the limit, or until the next one" with scenarios {
  with_example(() => {
    write_policy(worded_ladder(), promise_days: (2, 20))
    rows = """
      2026-12-01,Ash,invoice,1,100.00,2027-01-01,,
      2027-01-05,Ash,sent,,,,,Friendly reminder
      2027-01-09,Ash,promise,,100.00,2027-01-25,,
      2026-12-01,Box,invoice,1,100.00,2027-01-01,,
      2027-01-05,Box,sent,,,,,Friendly reminder
      2027-01-09,Box,promise,,100.00,2027-06-30,,
      2026-12-01,Cob,invoice,1,100.00,2027-01-01,,
      2027-01-05,Cob,sent,,,,,Friendly reminder
      2027-01-09,Cob,promise,,100.00,2027-01-20,,
      2026-12-01,Dill,invoice,1,100.00,2027-01-01,,
      2027-01-05,Dill,sent,,,,,Friendly reminder
      2027-01-09,Dill,promise,,100.00,2027-02-20,,
      2027-01-12,Dill,promise,,100.00,2027-01-16,,
      """
    expect aging_rows(rows, "2027-01-25") == [
      "Ash 0.00 100.00 0.00 0.00 0.00 0.00 0.00 Friendly reminder paused 3 more days by a promise",
      "Box 0.00 100.00 0.00 0.00 0.00 0.00 0.00 Friendly reminder paused 4 more days by a promise",
      "Cob 0.00 100.00 0.00 0.00 0.00 0.00 0.00 Friendly reminder wait 4 more days",
      "Dill 0.00 100.00 0.00 0.00 0.00 0.00 0.00 Friendly reminder Phone call today",
    ]
  })
}

test "a broken promise counts only the money that came in time" with scenarios {
  with_example(() => {
    write_policy(worded_ladder())
    rows = """
      2026-12-01,Elm,invoice,1,500.00,2027-01-01,,
      2027-01-05,Elm,sent,,,,,Friendly reminder
      2027-01-09,Elm,promise,,300.00,2027-01-20,,
      2027-01-20,Elm,payment,,120.00,,,
      2027-01-21,Elm,credit,1,30.00,,,
      2026-12-01,Fir,invoice,1,1250.50,2027-01-01,,
      2027-01-05,Fir,sent,,,,,Friendly reminder
      2027-01-15,Fir,sent,,,,,Phone call
      2027-01-22,Fir,sent,,,,,Final notice
      2027-01-29,Fir,sent,,,,,Credit hold
      2027-02-10,Firr,payment,,50.00,,,
      2072-02-11,Fir,payment,,1200.50,,,
      """
    expect run_on(rows, "--today 2027-02-28").stdout == """
      Follow-up for 2027-02-28

      CALLS
      Elm: Phone call
        Invoice  Due         Days late  Balance
        1        2027-01-01         58   350.00
        Total                            350.00
        Promised 300.00 by 2027-01-20, and had paid 120.00 of it in time.

      END OF THE LADDER
      Fir: 1,250.50 is still overdue.

      TO CHECK
      Firr: has no invoices. Is the name spelled right?

      Left out: 1 row dated after 2027-02-28, starting on line 13.

      """
  })
}

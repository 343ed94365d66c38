// Today's list and the aging table.
import server/scenarios { CommandResult, run_command }
import ../main { aging_rows, run_on, with_example, worded_ladder, write_policy }

const example_list: [u8] = embed "../../example/list.txt"
const example_aging: [u8] = embed "../../example/aging.txt"

test "the example's list and aging table" with scenarios {
  with_example(() => {
    expect run_command("policy history --today 2027-03-01")
      == CommandResult { stdout: example_list.utf8_lossy() }
    expect run_command("policy history --today 2027-03-01 --aging")
      == CommandResult { stdout: example_aging.utf8_lossy() }
  })
}

test "holds to lift, finished ladders, unknown names and later rows are pointed out"
    with scenarios {
  with_example(() => {
    expect run_on("""
      2026-01-01,Ash,invoice,1,10,2026-01-01,,
      2026-02-01,Ash,sent,,,,,Friendly reminder
      2026-03-01,Ash,sent,,,,,Phone call
      2026-04-01,Ash,sent,,,,,Final notice
      2026-05-01,Ash,sent,,,,,Credit hold
      2026-06-01,"Ash\u{1b}",payment,,10,,,
      2026-01-01,Box,invoice,1,10,2026-01-01,,
      2026-02-01,Box,sent,,,,,Credit hold
      2026-03-01,Box,credit,1,10,,,
      2072-01-01,Ash,payment,,10,,,
      """).stdout
      == """
        Follow-up for 2027-03-01

        HOLDS TO LIFT
        Box

        END OF THE LADDER
        Ash: 10.00 is still overdue.

        TO CHECK
        Ash\u{fffd}: has no invoices. Is the name spelled right?

        Left out: 1 row dated after 2027-03-01, starting on line 11.

        """
  })
}

test "the aging table shows credit, waits and holds" with scenarios {
  with_example(() => {
    rows = """
      2026-01-01,Ash,invoice,1,10,2026-01-01,,
      2027-02-20,Ash,sent,,,,,Friendly reminder
      2027-02-20,Box,invoice,1,10,2027-02-20,,
      2027-02-25,Box,sent,,,,,Credit hold
      2027-02-26,Box,payment,1,12,,,
      """
    expect aging_rows(rows, "2027-03-01") == [
      "Ash 0.00 0.00 0.00 0.00 10.00 0.00 0.00 Friendly reminder wait 1 more day",
      "Box 0.00 0.00 0.00 0.00 0.00 0.00 2.00 - (on hold) lift the hold",
    ]
  })
}

test "a history with no rows leaves nothing to do" with scenarios {
  with_example(() => {
    expect run_on("") == CommandResult { stdout: "Follow-up for 2027-03-01\n\nNothing to do.\n" }
  })
}

test "each age has its own column, and a check's number can be used again" with scenarios {
  with_example(() => {
    write_policy(worded_ladder())
    rows = """
      2027-01-04,Gum,invoice,G0,1.00,2027-06-01,,
      2027-01-04,Gum,invoice,G1,2.00,2027-05-31,,
      2027-01-04,Gum,invoice,G30,4.00,2027-05-02,,
      2027-01-04,Gum,invoice,G31,8.00,2027-05-01,,
      2027-01-04,Gum,invoice,G60,16.00,2027-04-02,,
      2027-01-04,Gum,invoice,G61,32.00,2027-04-01,,
      2027-01-04,Gum,invoice,G90,64.00,2027-03-03,,
      2027-01-04,Gum,invoice,G91,128.00,2027-03-02,,
      2026-12-01,Haw,invoice,1,100.00,2027-01-01,,
      2027-01-02,Haw,payment,1,130.25,,,
      2026-12-01,Ivy,invoice,1,100.00,2027-01-01,,
      2027-04-01,Ivy,invoice,2,70.00,2027-05-01,,
      2027-01-02,Ivy,payment,1,100.00,,7,
      2027-05-02,Ivy,payment,2,70.00,,7,
      2027-05-09,Ivy,bounce,,,,7,
      """
    expect aging_rows(rows, "2027-06-01") == [
      "Gum 1.00 6.00 24.00 96.00 128.00 0.00 0.00 - Friendly reminder today",
      "Haw 0.00 0.00 0.00 0.00 0.00 0.00 30.25 - -",
      "Ivy 0.00 0.00 70.00 0.00 0.00 0.00 0.00 - Friendly reminder today",
    ]
  })
}

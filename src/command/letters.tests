// Printing the letters.
import server/scenarios { CommandResult, read_file }
import ../main {
  example_history, example_letters, refusal, run_on, run_today, short_letters, with_example,
  worded_ladder, write_policy,
}

test "the example's letters, which change no file" with scenarios {
  with_example(() => {
    expect run_today("--letters") == CommandResult { stdout: example_letters.utf8_lossy() }
    expect read_file("history") == example_history.utf8_lossy()
  })
}

test "letters come in the list's order, and later rows are pointed out apart" with scenarios {
  with_example(() => {
    write_policy(short_letters())
    rows = """
      2026-12-01,Alder Cafe,invoice,1001,2200.00,2026-12-31,,
      2027-01-05,Alder Cafe,sent,,,,,Reminder
      2027-01-08,Alder Cafe,payment,1001,400.00,,,
      2027-01-12,Alder Cafe,invoice,1007,310.40,2027-02-11,,
      2027-01-15,Alder Cafe,sent,,,,,Phone call
      2027-01-15,Alder Cafe,dispute,1001,150.00,,,
      2027-01-18,Alder Cafe,promise,,1650.00,2027-02-15,,
      2027-02-18,Alder Cafe,sent,,,,,Phone call
      2026-12-20,Birch Market,invoice,1003,845.25,2027-01-19,,
      2027-02-10,Birch Market,sent,,,,,Reminder
      2027-01-20,Elm \{total} Grocer,invoice,1009,99.99,2027-02-19,,
      2027-01-10,Dogwood Inn,invoice,1006,560.00,2027-02-09,,
      2027-02-24,Dogwood Inn,promise,,560.00,2027-03-05,,
      2027-03-04,Dogwood Inn,payment,,560.00,,,

      """
    stdout = """
      FINAL NOTICE to Alder Cafe
      We called you on 2027-01-15.
      You promised 1,650.00 by 2027-02-15.
        Invoice  Due         Days late   Balance
        1001     2026-12-31         60  1,650.00
        1007     2027-02-11         18    310.40
        Total                           1,960.40
      We aren't asking for the 150.00 in dispute.
      Unless we have $1,960.40 by 2027-03-07, we will hold your orders.
      \u{c}
      2027-03-01

      Dear Elm \{total} Grocer,
      These invoices are overdue:
        Invoice  Due         Days late  Balance
        1009     2027-02-19         10    99.99
        Total                             99.99
      Please pay $99.99 by 2027-03-10.

      """
    stderr = "Left out: 1 row dated after 2027-03-01, starting on line 15.\n"
    expect run_on(rows, "--today 2027-03-01 --letters") == CommandResult { stdout, stderr }
  })
}

test "--customer limits the letters to a customer that the history has" with scenarios {
  with_example(() => {
    expect run_today("--letters --customer ' elm GROCER'").stdout
      == example_letters.utf8_lossy().cut_text("\u{c}\n").1
    for name in ["Birch Market", "Cedar Deli", "Dogwood Inn", "Fir Bakery"] {
      expect run_today("--letters --customer '{name}'") == CommandResult {}
    }

    expect run_today("--letters --customer Elm")
      == refusal("history: there's no customer Elm as of 2027-03-01")
  })
}

test "no letter is printed if one of them has no text" with scenarios {
  with_example(() => {
    write_policy(worded_ladder(reminder: [`{invoices}`]))
    expect run_today("--letters")
      == refusal("policy: the text of Final notice is missing, so its letter can't be printed")
    expect run_today("--letters --customer 'Elm Grocer'").stdout.contains("99.99")
  })
}

test "a mistake in a letter stops every run" with scenarios {
  with_example(() => {
    var ladder = short_letters()
    ladder[2].text = ladder[2].text.map(
      lines => lines.map(line => line.replace(`we have ${total}`, `we have {totl}`))
    )
    write_policy(ladder)
    for options in ["", "--aging", "--letters"] {
      expect run_on("", options)
        == refusal(`policy: the text of Final notice has an unknown field, {totl}`)
    }
  })
}

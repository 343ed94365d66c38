# Reviews
Each review describes the commit that it names. Bugs 1, 3 and 4 have since been fixed, and the list now points out an old dispute. For the other findings, the owner has decided that the program's answers stand. Bugs 2 and 5 are still slow.

## 2027-01-07, of commit 7bc0087
Three bugs, none of them in `closed_days`. Every case uses example/policy.json, and the columns `date,customer,event,invoice,amount,due,check,stage` unless it shows its own.

**Tried on the built program, and found right:**
- 60 random policies with closed days, each run through 130 days of the routine for 80 customers, with bounces, disputes, promises and holds. A separate script checked each notice's amounts, that all 16,299 letters had the right pay-by date, that nothing was due by that date, and that a second run printed nothing.
- 23 good and bad values of `closed_days`, the years 0000 and 9999, the largest amount, and odd names and invoice numbers.
- Histories that are empty, cut short or piped in, or have CR endings or repeated or blank columns.
- Recording through a symbolic link, by eight runs at once, and with the output closed, full or appended to the history.

### Bug 1: after a bad check, the hold isn't due again if an older debt had an earlier hold
    2027-01-01,Acme,invoice,A,100,2027-01-01,,
    2027-01-05,Acme,sent,,,,,Friendly reminder
    2027-01-15,Acme,sent,,,,,Phone call
    2027-01-22,Acme,sent,,,,,Final notice
    2027-01-29,Acme,sent,,,,,Credit hold
    2027-02-01,Acme,released,,,,,
    2027-02-02,Acme,dispute,A,,,,
    2027-03-01,Acme,invoice,B,5000,2027-03-01,,
    2027-03-09,Acme,sent,,,,,Friendly reminder
    2027-03-19,Acme,sent,,,,,Phone call
    2027-03-26,Acme,sent,,,,,Final notice
    2027-04-02,Acme,sent,,,,,Credit hold
    2027-04-05,Acme,payment,B,5000,,77,
    2027-04-05,Acme,released,,,,,
    2027-04-08,Acme,resolved,A,,,,
    2027-04-09,Acme,bounce,,,,77,

**Right:** a Credit hold for 5,100.00, by `--today 2027-05-07` at the latest, when A's wait is over. NOTES.md says that a hold that was lifted after its debt went away is due again when that debt comes back. It excepts another debt "that has since had its own hold", but A's hold was two months before B's.

**Seen:** "Nothing to do" on 04-09, and "Acme: 5,100.00 is still overdue" under END OF THE LADDER on 05-07 and 06-01. Acme stays off hold, and `--done "Credit hold"` is refused on 04-09. Without the `resolved` row, the hold is due on 04-09. So settling a dispute of 100.00 cancels the hold for a bad check of 5,000.00.

### Bug 2: small disputes that are left open make a run take minutes
This Python prints ten years for one customer, in 75,611 rows. Once a week they get a reminder, dispute 5.00 of that invoice, and pay the rest with a payment that names another invoice. Nobody types `resolved`.

```python
from datetime import date, timedelta
def row(day, rest): print(f"{date(2017, 1, 1) + timedelta(day)},Acme,{rest}")
def bill(day, number): row(day, f"invoice,{number},100,{date(2017, 1, 31) + timedelta(day)},,")
print("date,customer,event,invoice,amount,due,check,stage")
for t in range(3650):
    for j in range(10):
        bill(t, f"N{t}-{j}"); row(t + 20, f"payment,N{t}-{j},100,,,")
    if t % 7 == 0:
        bill(t, f"L{t}"); bill(t + 15, f"M{t}")
        row(t + 34, "sent,,,,,Friendly reminder")
        row(t + 35, f"dispute,L{t},5,,,")
        row(t + 35, f"payment,M{t},195,,,")
```

**Right:** "Nothing to do" for `--today 2027-03-01`, in a second or two. README.md gives about a second for 658,000 rows, and this was none of its slow cases. With each dispute resolved and credited 25 days later, it takes 1.7 s.

**Seen:** that answer after 104 s, and after 119 s in a second run. With one such dispute a month it takes 23 s, and with one a quarter 8 s. With 1 in place of the 10, there are just 9,911 rows, and it takes 15 s.

### Bug 3: a stray quote in the header hides rows, with no warning
It takes two stray quotes, so it should be rare.

    date,customer,event,invoice,amount,due,check,stage,"note
    2027-02-01,Acme,payment,,100,,,,pipe 12"
    2027-01-01,Acme,invoice,A,100,2027-01-31,,,

**Right:** exit 1 with "a quote runs on into a later row", as when the first quote is in any other row. NOTES.md says that a quoted cell stops the run if it holds a row's worth of cells with an event among them.

**Seen:** the payment is dropped. `--today 2027-03-01 --letters --record` prints and records "Please pay $100.00" to a customer who has paid.

### For the owner to decide
Each of these follows README.md or NOTES.md, and could still hurt. Only the last two give any warning.

- **A bounce that's typed late can cancel a hold.** Acme is on hold, pays by check on 02-01, and is released on 02-04, as the list says. The bounce is then typed with the bank's date, 02-03. The release now counts as a favor, so the hold isn't due again: "Nothing to do", and the end of the ladder on 02-28. README.md's limit on late rows only speaks of letters.
- **An invoice that's typed late counts as listed on letters that never had it.** After a Final notice for A, A is paid, and B is typed in with its real, earlier dates. A Credit hold is then due for B alone, which no letter has mentioned.
- **A bounce misses part of a check whose rows have two dates.** Check 77 pays A on 01-02 and B on 01-03. After the bounce only B is chased, and A stays paid by a bad check. A second `bounce` row is refused, so the dates have to be mended.
- **Shortening a wait breaks letters that are already out.** A Final notice of 01-22 says 01-28. With its wait changed from 7 to 3, the hold is due on 01-26. README.md only warns of lengthening one.
- **A lifted hold comes back before a pay-by date.** With a letter after the hold that says 03-15, a check, a release and a bounce have the hold due on 03-04.
- **Only the list warns of a misspelled customer.** With Acme's payment typed under "Acme Co", `--letters --record` prints and records Acme's Final notice, and says nothing.
- **A mistyped promise hides a customer.** Without `max_promise_days`, a promise for 2072 in place of 2027 keeps them off the list for 45 years. Only `--aging` shows it.
- **Letters that are piped to a program that fails are recorded,** and a second run won't print them.
- **Lengthening a wait sends customers back.** With the first wait changed from 10 to 14, a customer who's on hold is due a Phone call. TO CHECK names just the last notice that no longer counts.
- **A late row voids a letter even if it's dated on the letter's day,** if it's put above the `sent` row, as sorting the sheet could do. README.md's way to avoid that only works for a row below it.

## 2027-01-07, a second review, of commit a5a71a5
Two more bugs, numbered on from the three above, which are still open. The policy and columns are as above, except where it says.

**Tried on the built program, and found right:**
- 360,000 daily answers for 6,000 random customers, against a separate model written from NOTES.md. It had ladders of one to five stages with holds anywhere, each `dispute_pauses`, promises, bounces, releases and notices out of turn. Its payments all named their invoice and never overpaid, and its disputes were for whole invoices. The only difference was bug 4.
- A history that's added to, replaced, emptied or deleted while letters are printing. Also four signals, 300 kills at random moments, a file size limit, the file's mode, and a second run kept waiting for 70 s.
- 21 spellings of an amount, ten endings of a file, names such as `#1 Pizza` and `=A1` in the first column, repeated and mistyped settings, ten time zones, and README.md's library example.
- 100,000 customers, a million blank rows, 16,384 columns, and 500,000 long notes. Also ten years of one customer who never pays, underpays, names the wrong invoice, promises daily or bounces weekly. None took over 9 s.

### Bug 4: a bad check escapes the hold if a later letter went out for another invoice
It takes a ladder with a stage after the hold, so add `{"name": "Lawyer's letter", "action": "letter", "wait_days": 14}` at the end. Every notice here is in turn.

    2027-01-01,Acme,invoice,A,100,2027-01-01,,
    2027-01-01,Acme,invoice,B,5000,2027-01-01,,
    2027-01-05,Acme,sent,,,,,Friendly reminder
    2027-01-15,Acme,sent,,,,,Phone call
    2027-01-22,Acme,sent,,,,,Final notice
    2027-01-29,Acme,sent,,,,,Credit hold
    2027-02-26,Acme,payment,B,5000,,77,
    2027-03-01,Acme,sent,,,,,Lawyer's letter
    2027-03-02,Acme,released,,,,,
    2027-03-03,Acme,payment,A,100,,,
    2027-03-05,Acme,bounce,,,,77,

**Right:** a Credit hold for 5,000.00 on `--today 2027-03-05`. NOTES.md says that a hold that was lifted after its debt went away is due again when that debt comes back, "whatever was sent in between", and that invoices are one debt if they have the same last notice. At the release, B's last notice was the hold and A's was the lawyer's letter. So they were two debts, and the release was a favor only for A.

**Seen:** a Lawyer's letter for B. `--done "Credit hold"` is refused, and Acme reaches the end of the ladder off hold. The hold is due, as it should be, if A was due on 02-01 and the notice of 03-01 was its Friendly reminder. README.md's line on what's proved of a release allows today's answer, so the two documents differ.

### Bug 5: a late payer who overpays each invoice by a cent makes a run take minutes
This prints ten years for one customer, in 73,522 rows, with no disputes.

```python
from datetime import date, timedelta
def day(t): return date(2017, 1, 1) + timedelta(t)
print("date,customer,event,invoice,amount,due,check,stage")
for t in range(3650):
    for j in range(10):
        print(f"{day(t)},Acme,invoice,{t}-{j},100,{day(t + 30)},,")
        print(f"{day(t + 45)},Acme,payment,{t}-{j},100.01,,,")
    if t % 7 == 0: print(f"{day(t + 35)},Acme,sent,,,,,Friendly reminder")
```

**Right:** "Nothing to do" for `--today 2027-03-01`, in seconds. With payments of 100 it takes 0.7 s. README.md does name small overpayments as slow, but its worst figure is "over a second" for 12,000.

**Seen:** that answer after 136 s, and after 155 s in a second run. With 3 in place of the 10 (10,950 overpayments) it takes 1.1 s, but with 5 (18,250) it takes 45 s. Few customers will be this large.

### For the owner to decide
None of these is called a bug, and each could hurt. They give no warning, except where it says.

- **A small old dispute can put a new invoice on hold.** After a Final notice in January, Acme disputes 1.00 and pays the rest. It's resolved on 10-28. On 11-04 a Credit hold is due for 5,001.00, of which 5,000.00 is four days late and has had no notice.
- **One cent at the end of the ladder stops all later notices.** Acme pays 99.99 of 100.00 and is released. A later invoice of 5,000.00 never gets a letter, a call or a hold. It only raises the figure under END OF THE LADDER.
- **A dispute that nobody resolves can hide a customer for good.** With `dispute_pauses` set to `customer`, Acme disputes 5.00 and then pays that invoice in full, naming nothing. A later 5,000.00 is a year late, and the list says "Nothing to do". Only `--aging` shows it.
- **A payment that's typed twice counts twice,** even with the same date, check, invoice and amount. Half of the debt, typed twice, has the hold listed for lifting.
- **A due date before the invoice's own date is accepted.** An invoice of 2027-01-06, due 2026-02-05 by a slip in the year, gets a reminder the next day as 336 days late.
- **Two spellings that both have invoices are two customers.** With `Joe's Deli` and `Joe’s Deli`, a payment of both invoices under one spelling leaves the other with a reminder, and nothing under TO CHECK.
- **A bad check lifts a hold for good if the hold was placed early.** After a reminder, a hold out of turn, a check, a release and a bounce, a Phone call is next. NOTES.md's "in turn or not" reads as if the hold were due again. TO CHECK says that the hold didn't count.
- **A late row can void a pay-by date while the letter stays in turn,** which rule 14 doesn't except. A reminder of 03-04 lists A and B, and says 03-15. A check for B is then typed with the date 03-03. A is paid, the check bounces, and B is due the same reminder on 03-09.
- **Recording with a mistyped `--today` succeeds.** With 2072 for 2027, it prints and records a letter dated 2072. Later runs with that customer's letter due then refuse to record anybody's, and name the row.
- **A run can say "the rows were recorded" when they were another run's.** If the history is replaced by a copy while one run is printing, a second run doesn't wait, and both print every letter. The first exits with 2, but its message is the one for a failing disk. Each row is recorded once.
- **A second `--customer` replaces the first.** `--done STAGE --customer A --customer B` records only B, says so, and exits with 0.

# Reviews

## 2027-01-07, of commit 7bc0087
Three bugs, none of them in `closed_days`. Every case uses example/policy.json, and the columns `date,customer,event,invoice,amount,due,check,stage` unless it shows its own.

**Tried on the built program, and found right:**
- 60 random policies with closed days, each run through 130 days of the routine for 80 customers, with bounces, disputes, promises and holds. A separate script checked each notice's amounts, that all 16,299 letters had the right pay-by date, that nothing was due by that date, and that a second run printed nothing.
- 23 good and bad values of `closed_days`, the years 0000 and 9999, the largest amount, and odd names and invoice numbers.
- Histories that are empty, cut short or piped in, or have CR endings or repeated or blank columns.
- Recording through a symbolic link, by eight runs at once, and with the output closed, full or appended to the history.

### Bug 1: after a bad check, the hold isn't due again if an older debt had an earlier hold
    2027-01-01,Acme,invoice,A,100,2027-01-01,,
    2027-01-05,Acme,sent,,,,,Friendly reminder
    2027-01-15,Acme,sent,,,,,Phone call
    2027-01-22,Acme,sent,,,,,Final notice
    2027-01-29,Acme,sent,,,,,Credit hold
    2027-02-01,Acme,released,,,,,
    2027-02-02,Acme,dispute,A,,,,
    2027-03-01,Acme,invoice,B,5000,2027-03-01,,
    2027-03-09,Acme,sent,,,,,Friendly reminder
    2027-03-19,Acme,sent,,,,,Phone call
    2027-03-26,Acme,sent,,,,,Final notice
    2027-04-02,Acme,sent,,,,,Credit hold
    2027-04-05,Acme,payment,B,5000,,77,
    2027-04-05,Acme,released,,,,,
    2027-04-08,Acme,resolved,A,,,,
    2027-04-09,Acme,bounce,,,,77,

**Right:** a Credit hold for 5,100.00, by `--today 2027-05-07` at the latest, when A's wait is over. NOTES.md says that a hold that was lifted after its debt went away is due again when that debt comes back. It excepts another debt "that has since had its own hold", but A's hold was two months before B's.

**Seen:** "Nothing to do" on 04-09, and "Acme: 5,100.00 is still overdue" under END OF THE LADDER on 05-07 and 06-01. Acme stays off hold, and `--done "Credit hold"` is refused on 04-09. Without the `resolved` row, the hold is due on 04-09. So settling a dispute of 100.00 cancels the hold for a bad check of 5,000.00.

### Bug 2: small disputes that are left open make a run take minutes
This Python prints ten years for one customer, in 75,611 rows. Once a week they get a reminder, dispute 5.00 of that invoice, and pay the rest with a payment that names another invoice. Nobody types `resolved`.

```python
from datetime import date, timedelta
def row(day, rest): print(f"{date(2017, 1, 1) + timedelta(day)},Acme,{rest}")
def bill(day, number): row(day, f"invoice,{number},100,{date(2017, 1, 31) + timedelta(day)},,")
print("date,customer,event,invoice,amount,due,check,stage")
for t in range(3650):
    for j in range(10):
        bill(t, f"N{t}-{j}"); row(t + 20, f"payment,N{t}-{j},100,,,")
    if t % 7 == 0:
        bill(t, f"L{t}"); bill(t + 15, f"M{t}")
        row(t + 34, "sent,,,,,Friendly reminder")
        row(t + 35, f"dispute,L{t},5,,,")
        row(t + 35, f"payment,M{t},195,,,")
```

**Right:** "Nothing to do" for `--today 2027-03-01`, in a second or two. README.md gives about a second for 658,000 rows, and this was none of its slow cases. With each dispute resolved and credited 25 days later, it takes 1.7 s.

**Seen:** that answer after 104 s, and after 119 s in a second run. With one such dispute a month it takes 23 s, and with one a quarter 8 s. With 1 in place of the 10, there are just 9,911 rows, and it takes 15 s.

### Bug 3: a stray quote in the header hides rows, with no warning
It takes two stray quotes, so it should be rare.

    date,customer,event,invoice,amount,due,check,stage,"note
    2027-02-01,Acme,payment,,100,,,,pipe 12"
    2027-01-01,Acme,invoice,A,100,2027-01-31,,,

**Right:** exit 1 with "a quote runs on into a later row", as when the first quote is in any other row. NOTES.md says that a quoted cell stops the run if it holds a row's worth of cells with an event among them.

**Seen:** the payment is dropped. `--today 2027-03-01 --letters --record` prints and records "Please pay $100.00" to a customer who has paid.

### For the owner to decide
Each of these follows README.md or NOTES.md, and could still hurt. Only the last two give any warning.

- **A bounce that's typed late can cancel a hold.** Acme is on hold, pays by check on 02-01, and is released on 02-04, as the list says. The bounce is then typed with the bank's date, 02-03. The release now counts as a favor, so the hold isn't due again: "Nothing to do", and the end of the ladder on 02-28. README.md's limit on late rows only speaks of letters.
- **An invoice that's typed late counts as listed on letters that never had it.** After a Final notice for A, A is paid, and B is typed in with its real, earlier dates. A Credit hold is then due for B alone, which no letter has mentioned.
- **A bounce misses part of a check whose rows have two dates.** Check 77 pays A on 01-02 and B on 01-03. After the bounce only B is chased, and A stays paid by a bad check. A second `bounce` row is refused, so the dates have to be mended.
- **Shortening a wait breaks letters that are already out.** A Final notice of 01-22 says 01-28. With its wait changed from 7 to 3, the hold is due on 01-26. README.md only warns of lengthening one.
- **A lifted hold comes back before a pay-by date.** With a letter after the hold that says 03-15, a check, a release and a bounce have the hold due on 03-04.
- **Only the list warns of a misspelled customer.** With Acme's payment typed under "Acme Co", `--letters --record` prints and records Acme's Final notice, and says nothing.
- **A mistyped promise hides a customer.** Without `max_promise_days`, a promise for 2072 in place of 2027 keeps them off the list for 45 years. Only `--aging` shows it.
- **Letters that are piped to a program that fails are recorded,** and a second run won't print them.
- **Lengthening a wait sends customers back.** With the first wait changed from 10 to 14, a customer who's on hold is due a Phone call. TO CHECK names just the last notice that no longer counts.
- **A late row voids a letter even if it's dated on the letter's day,** if it's put above the `sent` row, as sorting the sheet could do. README.md's way to avoid that only works for a row below it.

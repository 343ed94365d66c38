# Notes

## Open questions
Each has the answer that the program gives today.

- **Is a hold for an invoice that looked paid when it was placed, but shared its last notice with one that didn't?** It isn't, since a release is judged invoice by invoice. Say A and B are let off, a check pays B, and the hold is put back for A, out of turn. Once A is paid and that hold is lifted, B's bounce makes no hold due.
- **With two holds, does the first one's wait put off the second, when that's due again and no invoice stands further?** It does. That's taken as a hold that's "next anyway", which keeps all the usual waits.

## Rules that must always hold
1. No customer reaches a stage until the previous notice has been sent and its waiting period has passed.
2. A disputed amount is never demanded.
3. Nothing goes out while a promise pauses the ladder, and a broken promise resumes it at the same stage, with the same days left to wait.
4. A notice's total equals its listed balances to the cent.
5. Nobody is asked for money that they have paid, and a check that bounced pays for nothing.
6. A late payer isn't forgotten: when their wait is over, their pay-by dates have passed and nothing pauses them, they get one notice, with all their overdue debts on it, or are listed as at the end of the ladder.
7. A debt that comes back, by a bounce or a resolved dispute, never sends the customer back to a stage before the one that was next for it. The one exception is a lifted hold, which is due again, and the stages after it, which are then repeated.
8. Resolving a dispute never raises what we ask for on another invoice that a notice has listed.
9. A notice never asks for the part of an invoice that good payments naming it have paid, whatever order the checks and bounces came in.
10. Under any policy, if a customer's next row after a notice in turn is a payment of its total, naming nothing, then nothing that it listed is left to demand.
11. A hold is never listed for lifting while an undisputed balance is past its grace.
12. A letter is printed only when the list has it due, and has just that notice's balances and total.
13. Recording adds just the notices printed or named, each counting as sent in turn, and changes nothing else. Running it again that day adds nothing.
14. Under one policy, no invoice on a recorded letter is due another notice until after its pay-by date, unless a hold is lifted meanwhile, or a row that's typed late puts the letter out of turn or takes that invoice off it (see README.md's limits).
15. Every byte of the history stays. A run adds all of its rows or none, even if it's killed, and none if its letters were lost. Runs at the same time never lose a row or record a notice twice. Only `--record` and `--done` change a file.
16. No letter asks for payment by a closed day.
17. A pay-by date is never earlier than it would be without `closed_days`, and moves no further than the first open day.
18. Stray quotes are refused in the header just as in any other row.
19. A dispute that's over 30 days old never pauses anything without being on the list.
20. While a lifted hold is due again, that customer is due no letter or call.

## Other rules
- Each invoice keeps the last notice, sent in turn, that listed it, also while it's paid or disputed. Unless a lifted hold is due again, the customer stands at the furthest such notice among the invoices that can be demanded today, and newly late invoices join the next one. If none has a notice, the first stage is next.
- The next notice is due once the waits of all those invoices' notices are over, and the pay-by dates of their letters have passed. The aging table shows the most days left of any of them. Its Stage is where the customer stands, or else the furthest notice among their open invoices, or else "-".
- Closed days lengthen no wait. They only put off what's next after a letter whose `text` has `{pay_by}`, even if that line was left out, and not after a call, a hold or any other letter. A promise or a dispute doesn't move that date.
- A `sent` row counts as in turn once the waits are over, even on or before a pay-by date that closed days have moved, though the list doesn't have it due and `--done` refuses it.
- A notice that's sent out of turn is accepted, but moves nobody along, and restarts the wait of every notice. The right one still has to be sent, even if it's the same one.
- Days are calendar days. A notice sent on the 1st with a wait of 10 days allows the next on the 11th.
- A payment that names an invoice pays its undisputed part first. If several name it, it's the latest money that's left over.
- When a bounce reopens an invoice, left-over money from good payments that name it goes back to it, as far as it's needed for the undisputed and the disputed part, the oldest payment first. Of one payment, what stays nowhere goes back first, and then what stays on the latest due invoice. An invoice that loses money this way stands at its own last notice.
- With `dispute_pauses` set to `invoice`, as a payment or credit note is recorded, its money that names no invoice or is left over first pays the invoices that a notice in turn has listed and no dispute pauses, the earliest due first. Money that came earlier doesn't, even when it's freed.
- Money that names no invoice, or is left over, stays on an invoice once it has paid some of it and a notice in turn has listed that invoice, in either order. Its own check's bounce takes it back, and so can one that reopens the invoice that it names. A dispute of that invoice, or a payment or credit that names it, frees what the undisputed part no longer needs, the latest money first. Nothing else draws it away.
- All other such money is placed afresh after each row: the oldest money to the undisputed parts of the earliest due invoices. The rest is kept as credit.
- A bounce takes back the payments with that check's number from the latest day that has one. A notice's wait goes on running while its debt looks paid, so a bad check wins no time.
- A notice's wait stops while disputes leave nothing that it listed to demand, or while they pause the whole customer. If something on it could have been demanded on such a day but for a check that later bounces, that day counts after all, from the bounce on. Left-over money counts for the invoice that the bounce would have sent it back to. Money that names nothing and was kept as credit doesn't, so the days after such a replacement count too, though no notice comes before the calendar's wait is over.
- A credit note doesn't close a dispute. Only `resolved` does. But a dispute pauses nothing while payments or credit notes that name its invoice cover all of it.
- A promise pauses the whole customer, from the day it's made through its date and days of grace, even if the money comes early. It's broken if the payments and credit notes recorded after it, up to the end of its grace, come to less. If it's made during a call, record the call first. A customer may promise again and again, and each promise replaces the last.
- A hold, in turn or not, is for the invoices that could be demanded when it was placed, or when any notice was sent during it.
- A hold is listed for lifting just when no undisputed balance is past its grace, whether a dispute pauses it or not. Where there are such balances, and disputes pause them all, the aging table's Next says "paused by a dispute", on hold or not.
- A release is judged invoice by invoice. Of the invoices that the hold was for and that had reached a hold in turn, each that couldn't be demanded at the release, being paid or paused by its own dispute, has its hold due again when it comes back, whatever was sent in between. If it had had several holds, it's the last of them. Until that's placed, the invoice counts as at the stage before it, and the waits and pay-by dates of its letters after the hold are dropped. An invoice that could be demanded was let off. A `released` row changes nothing if the customer isn't on hold.
- A lifted hold is due again even where other invoices stand at or past a hold, unless one that can be demanded stands at or past a hold placed in turn since that release. Then the customer goes on from the furthest notice. If several holds are due again, it's the furthest. It lists all that can be demanded, and the stages after it are repeated for them all.
- An earlier hold's wait doesn't put off a hold that's due again. The other invoices' letters and calls do, by their waits and pay-by dates, and so do pauses and a notice sent out of turn. Meanwhile the aging table's Stage is the one before the hold, or "-" if there's none. But where the stage after the furthest notice is a hold anyway, it's that hold, after all the usual waits.
- After the last stage's wait and any pay-by date, the customer is listed every day for a person to decide on.
- Rows with one check number and different dates are different checks.
- A changed policy applies to the past.
- The library is for this project's modules, and needn't become a package.
- Customers' and stages' names ignore case and the spaces around them. Invoice and check numbers have to match exactly, and belong to one customer.
- The list points out a customer with no invoices, rows dated after today (which are left out), and the latest notice sent out of turn, until a right one is sent or the debts due by then are paid.
- Under any policy, the list points out each invoice that has been in dispute for more than 30 days, while the aging table counts any of it as Disputed. It gives the date of its first `dispute` row since it was last resolved. These lines follow that customer's other remarks, the earliest dispute first, and one day's in row order. They change no notice, letter or pause.
- A row that can't be read, has a cell that its event doesn't use, or contradicts earlier rows stops the run with its line number, since a list made without it could be wrong. Renaming a stage means renaming it in the history too.
- A quoted cell may have several lines, in the header too, but stops the run if it holds a row's worth of cells with an event among them, as it does when two rows have stray quotes. So do the headings after the last of ours, if one has several lines and together they hold a row's worth with an event and a date.
- `{last_date}` has no value in the first stage's letter, even if a paid or disputed invoice has had a notice. `{pay_by}` has none if it's after the year 9999.
- An entry of `closed_days` can't have spaces around it.
- Not even a space may share a line with `{invoices}`. The policy's own words are printed as they are, tabs included.
- A customer whose rows are all dated after today is unknown. A stage that the ladder doesn't have "isn't due".
- A new row spells the customer as their earliest row does and the stage as the policy does, and ends as the file's first row does.
- Runs that record take turns, so one waits while another's letters are still being read. If the history is read-only, they stop before printing, even with nothing due. If another program changes it meanwhile, nothing is recorded.
- `--done` records first and then prints, so its row stays if its output is lost. Its "Left out" remark goes to standard error too.
- If the disk fails after the rows are in the history, the run exits with 2, and says that they were recorded but may not survive a power cut.

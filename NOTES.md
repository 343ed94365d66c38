# Notes

## Open questions
There are none.

## Rules that must always hold
1. No customer reaches a stage until the previous notice has been sent and its waiting period has passed.
2. A late payer isn't forgotten: when their wait is over, their pay-by dates have passed and nothing pauses them, they get one notice, with all their overdue debts on it, or are listed as at the end of the ladder.
3. Nothing goes out while a promise pauses the ladder, and a broken promise resumes it at the same stage, with the same days left to wait.
4. A debt that comes back, by a bounce or a resolved dispute, never sends the customer back to a stage before the one that was next for it. The one exception is a lifted hold. While that's due again, no letter or call is due, and the stages after it are then repeated.
5. A hold is never listed for lifting while an undisputed balance is past its grace.
6. Nobody is asked for money that they have paid, and a check that bounced pays for nothing. So a notice never asks for the part of an invoice that good payments naming it have paid, whatever order the checks and bounces came in.
7. A notice's total equals its listed balances to the cent. Under any policy, if it was sent in turn and the customer's next row is a payment of that total, naming nothing, then nothing that it listed is left to demand.
8. A disputed amount is never demanded.
9. Resolving a dispute never raises what we ask for on another invoice that a notice has listed.
10. A dispute that's over 30 days old never pauses anything without being on the list.
11. A letter is printed only when the list has it due, and has just that notice's balances and total.
12. A letter's pay-by date is the first open day on or after the last day of its wait.
13. Under one policy, no invoice on a recorded letter is due another notice until after its pay-by date, unless a hold is lifted meanwhile, or a row that's typed late puts the letter out of turn or takes that invoice off it (see README.md's limits).
14. Only `--record` and `--done` change a file, and every byte of the history stays. They add just the notices printed or named, each counting as sent in turn. A run adds all of its rows or none, even if it's killed, and none if its letters were lost. No row is lost and no notice is recorded twice, whether a run is repeated that day or several run at the same time.
15. Stray quotes are refused in the header just as in any other row.

## Other rules
### Stages and waits
- Each invoice keeps the last notice, sent in turn, that listed it, also while it's paid or disputed. Unless a lifted hold is due again, the customer stands at the furthest such notice among the invoices that can be demanded today, and newly late invoices join the next one. If none has a notice, the first stage is next.
- The next notice is due once the waits of all those invoices' notices are over, and the pay-by dates of their letters have passed. After the last stage, the customer is then listed every day for a person to decide on.
- Days are calendar days, and closed days lengthen no wait. A notice sent on the 1st with a wait of 10 days allows the next on the 11th.
- Only a letter whose `text` has `{pay_by}` has a pay-by date, even if that line was left out. A promise or a dispute doesn't move it. Between the wait's end and a moved pay-by date, `--done` refuses the next notice, though a `sent` row that's typed for it counts as in turn.
- A notice that's sent out of turn is accepted, but moves nobody along, and restarts the wait of every notice. The right one still has to be sent, even if it's the same one.

### Payments and bounces
- A payment that names an invoice pays its undisputed part first. If several name it, it's the latest money that's left over.
- With `dispute_pauses` set to `invoice`, as a payment or credit note is recorded, its money that names no invoice or is left over first pays the invoices that a notice in turn has listed and no dispute pauses, the earliest due first. Money that came earlier doesn't, even when it's freed.
- Money that names no invoice, or is left over, stays on an invoice once it has paid some of it and a notice in turn has listed that invoice, in either order. Its own check's bounce takes it back, and so can one that reopens the invoice that it names. A dispute of that invoice, or a payment or credit that names it, frees what the undisputed part no longer needs, the latest money first. Nothing else draws it away.
- All other such money is placed afresh after each row: the oldest money to the undisputed parts of the earliest due invoices. The rest is kept as credit.
- When a bounce reopens an invoice, left-over money from good payments that name it goes back to it, as far as it's needed for the undisputed and the disputed part, the oldest payment first. Of one payment, what stays nowhere goes back first, and then what stays on the latest due invoice. An invoice that loses money this way stands at its own last notice.
- A notice's wait goes on running while its debt looks paid, so a bad check wins no time.

### Disputes and promises
- A notice's wait stops while disputes leave nothing that it listed to demand, or while they pause the whole customer. If something on it could have been demanded on such a day but for a check that later bounces, that day counts after all, from the bounce on. Left-over money counts for the invoice that the bounce would have sent it back to. Money that names nothing and was kept as credit doesn't, so the days after such a replacement count too, though no notice comes before the calendar's wait is over.
- A credit note doesn't close a dispute. Only `resolved` does. But a dispute pauses nothing while payments or credit notes that name its invoice cover all of it.
- A promise pauses the whole customer, from the day it's made through its date and days of grace, even if the money comes early. It's broken if the payments and credit notes recorded after it, up to the end of its grace, come to less. A customer may promise again and again, and each promise replaces the last.

### Holds
- A hold, in turn or not, is for the invoices that could be demanded when it was placed, or when any notice was sent during it. It isn't for one that looked paid then, even if that shared its last notice with one that didn't.
- A release is judged invoice by invoice. It *sets back* each invoice that the hold was for, that had reached a hold in turn, and that can't be demanded, being paid or paused by its own dispute. That invoice then counts as at the stage before its last hold, with nothing to wait for, whatever was sent in between. The waits and pay-by dates of its letters after that hold are dropped. A `released` row changes nothing if the customer isn't on hold.
- When an invoice that was set back can be demanded again, its hold is *due again*, even where other invoices stand at or past a hold. But if one that can be demanded stands at or past a hold placed in turn since that release, the customer goes on from the furthest notice. If several holds are due again, it's the furthest. It lists all that can be demanded, and the stages after it are repeated for them all.
- Where the stage after the furthest notice is a hold anyway, it's that hold, after all the usual waits. So with two holds in a row, the first one's wait puts off the second, if no invoice stands further.
- Otherwise a hold that's due again *cuts in*, and no hold's wait puts it off. The waits and pay-by dates of letters and calls do, and so do pauses.
- A notice sent out of turn only puts off a hold that's due again by the waits that it restarts, which for an invoice that was set back is that of the stage before its hold. So it may not put it off at all, as when that hold directly follows another, a letter comes after it, and it cuts in ahead of that letter.

### The list and the aging table
- The list points out a customer with no invoices, rows dated after today (which are left out), and the latest notice sent out of turn, until a right one is sent or the debts due by then are paid.
- Under any policy, the list points out an old dispute while the aging table counts any of its invoice as Disputed. It gives the date of that invoice's first `dispute` row since it was last resolved. These lines follow that customer's other remarks, the earliest dispute first, and one day's in row order.
- The aging table's Stage is where the customer stands, or else the furthest notice among their open invoices, or else "-". While a hold cuts in, it's the stage before that hold, or "-" if there's none.
- Its Next shows the most days left of any wait or pay-by date. Where undisputed balances are past their grace, and disputes pause them all, it says "paused by a dispute", on hold or not.

### Reading the files
- Customers' and stages' names ignore case and the spaces around them. Invoice and check numbers have to match exactly, and belong to one customer. An entry of `closed_days` can't have spaces around it.
- A row that can't be read, has a cell that its event doesn't use, or contradicts earlier rows stops the run with its line number, since a list made without it could be wrong. Renaming a stage means renaming it in the history too.
- A quoted cell may have several lines, in the header too, but stops the run if it holds a row's worth of cells with an event among them, as it does when two rows have stray quotes. So do the headings after the last of ours, if one has several lines and together they hold a row's worth with an event and a date.

### Letters and recording
- `{last_date}` has no value in the first stage's letter, even if a paid or disputed invoice has had a notice. `{pay_by}` has none if it's after the year 9999.
- Not even a space may share a line with `{invoices}`. The policy's own words are printed as they are, tabs included.
- A customer whose rows are all dated after today is unknown. A stage that the ladder doesn't have "isn't due".
- A new row spells the customer as their earliest row does and the stage as the policy does, and ends as the file's first row does.
- A run that records waits while another's letters are still being read. If the history is read-only, it stops before printing, even with nothing due. If another program changes the history meanwhile, nothing is recorded.
- `--done` records first and then prints, so its row stays if its output is lost. Its "Left out" remark goes to standard error too.
- If the disk fails after the rows are in the history, the run exits with 2, and says that they were recorded but may not survive a power cut.

# Notes

## Open questions
Each has the answer that the program gives today.

- **Is a lifted hold due again if another debt has had its own hold since?** Not while that other debt can be demanded, even if its hold was lifted as a favor. The customer stands at the furthest notice, and goes on from there. If the hold is the last stage, they reach the end of the ladder, where a person decides.
- **Does left-over money go back to the invoice that it names?** Say two checks name invoice 1, the second is left over and pays listed invoice 2, and then the first bounces. The second stays on invoice 2, so invoice 1 is asked for again, though a good check named it. The customer's total is the same either way. It goes back if invoice 2 frees it, or was never listed.
- **After a lifted hold is placed again, are the later stages repeated?** They are, since the hold is now that debt's last notice. With Reminder, Hold, Final and Lawyer, a bad check after Final that gets the hold lifted brings Hold, and then Final again. That goes against rule 7, and could be done for ever. The alternative is to go from the hold straight on to Lawyer. It can't happen if the hold is the last stage.
- **Should money that names no invoice pay one that a dispute has paused?** It does, if that's the earliest due. So with `dispute_pauses` set to `invoice`, a customer who pays just what a notice asked for, naming nothing, can get the next notice for the same amount. The alternative is to pay paused invoices last.
- **Should a small dispute lift a hold?** It does, if the policy pauses the invoice or the customer and no other invoice is late: disputing 0.01 of 1,000.00 lists the hold for lifting. The alternative is to keep it while anything undisputed is overdue.
- **Can one check's rows have different dates?** No, they're taken for two checks with one number. A bounce then takes back only the later one, with no warning, and a second bounce is refused. The alternative is to take rows within some number of days for one check.
- **Should a change of policy apply to the past?** It does. Lengthen a wait or the grace, and notices that were on time count as out of turn, so customers go back down the ladder. The alternative is a date from which each policy applies.
- **Will another project use the library?** Today only modules in this one can, and `stet add` refuses the folder. It would have to be laid out as a package.

## Rules that must always hold
1. No customer reaches a stage until the previous notice has been sent and its waiting period has passed.
2. A disputed amount is never demanded.
3. Nothing goes out while a promise pauses the ladder, and a broken promise resumes it at the same stage, with the same days left to wait.
4. A notice's total equals its listed balances to the cent.
5. Nobody is asked for money that they have paid, and a check that bounced pays for nothing.
6. A late payer isn't forgotten: when their wait is over and nothing pauses them, they get one notice, with all their overdue debts on it, or are listed as at the end of the ladder.
7. A debt that comes back, by a bounce or a resolved dispute, never sends the customer back to a stage before the one that was next for it. The one exception is a lifted hold, which is due again.
8. Resolving a dispute never raises what we ask for on another invoice that a notice has listed.

## Other rules
- Each invoice keeps the last notice, sent in turn, that listed it, also while it's paid or disputed. The customer stands at the furthest such notice among the invoices that can be demanded today, and newly late invoices join the next one. If none has a notice, the first stage is next.
- The next notice is due once the waits of all those invoices' notices are over. The aging table shows the longest wait left. Its Stage is where the customer stands, or else the furthest notice among their open invoices, or else "-".
- A notice that's sent out of turn is accepted, but moves nobody along, and restarts the wait of every notice. The right one still has to be sent, even if it's the same one.
- Days are calendar days. A notice sent on the 1st with a wait of 10 days allows the next on the 11th.
- A payment that names an invoice pays its undisputed part first. If several name it, it's the latest money that's left over.
- Money that names no invoice, or is left over, stays on an invoice once it has paid some of it and a notice in turn has listed that invoice, in either order. Its own check's bounce takes it back. A dispute of that invoice, or a payment or credit that names it, frees what the undisputed part no longer needs, the latest money first. Nothing else draws it away.
- All other such money is placed afresh after each row: the oldest money to the undisputed parts of the earliest due invoices. The rest is kept as credit.
- A bounce takes back the payments with that check's number from the latest day that has one. A notice's wait goes on running while its debt looks paid, so a bad check wins no time.
- A notice's wait stops while disputes leave nothing that it listed to demand, or while they pause the whole customer. If something on it could have been demanded on such a day but for a check that later bounces, that day counts after all, from the bounce on.
- A credit note doesn't close a dispute. Only `resolved` does. But a dispute pauses nothing while payments or credit notes that name its invoice cover all of it.
- A promise pauses the whole customer, from the day it's made through its date and days of grace, even if the money comes early. It's broken if the payments and credit notes recorded after it, up to the end of its grace, come to less. If it's made during a call, record the call first. A customer may promise again and again, and each promise replaces the last.
- A hold, in turn or not, is for what could be demanded when it was placed, or when any notice was sent during it. Invoices with the same last notice count as one debt.
- A hold is listed for lifting once nothing can be demanded. If it was lifted after its debt went away, and that debt comes back, the hold is due again, whatever was sent in between, once the other invoices' waits are over. Until it's placed, those invoices count as at the stage before it. If the debt had had several holds, it's the last of them. If it was lifted while the debt stood, it isn't due again. A `released` row changes nothing if the customer isn't on hold.
- After the last stage's wait, the customer is listed every day for a person to decide on.
- Customers' and stages' names ignore case and the spaces around them. Invoice and check numbers have to match exactly, and belong to one customer.
- The list points out a customer with no invoices, rows dated after today (which are left out), and the latest notice sent out of turn, until a right one is sent or the debts due by then are paid.
- A row that can't be read, has a cell that its event doesn't use, or contradicts earlier rows stops the run with its line number, since a list made without it could be wrong. Renaming a stage means renaming it in the history too.
- A quoted cell may have several lines, but stops the run if it holds a row's worth of cells with an event among them, as it does when two rows have stray quotes.

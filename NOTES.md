# Notes

## Open questions
SPEC.md leaves these open. Each has the answer that the program gives today.

- **When does the ladder start over?** When no invoice on the customer's last notice can be demanded any more. So a customer who pays up gets the first reminder for their next late invoice. Until then, a newly late invoice joins the notice at the stage that the customer has reached.
- **What does a notice that was sent out of turn do?** A history kept by hand has some, so it's accepted. It doesn't move the customer along, and the waiting period that was running starts again. The right notice still has to be sent, even if it's the same one.
- **May a customer promise again and again?** Yes. Each promise that the bookkeeper records replaces the last one, and pauses the ladder.

## Rules that must always hold
1. No customer reaches a stage until the previous notice has been sent and its waiting period has passed.
2. A disputed amount is never demanded.
3. Nothing goes out while a promise pauses the ladder, and a broken promise resumes it at the same stage, with the same days left to wait.
4. A notice's total equals its listed balances to the cent.
5. Nobody is asked for money that they have paid, and a check that bounced pays for nothing.
6. A late payer isn't forgotten: when their wait is over and nothing pauses them, they get one notice, with all their overdue debts on it, or are listed as at the end of the ladder.

## Other rules
- Days are calendar days. A notice sent on the 1st with a wait of 10 days allows the next on the 11th.
- A payment that names an invoice pays its undisputed part first. One that names none, or is too large, pays the undisputed parts of the earliest due invoices, and the rest is kept as credit. This is worked out afresh each day, so a bounce or a dispute can move that money to another invoice.
- A bounce takes back the payments with that check's number from the latest day that has one. The wait goes on running while a debt looks paid, so a bad check wins no time.
- The wait stops while disputes leave nothing on the last notice to demand, or for any open dispute if the policy pauses the whole customer.
- A credit note doesn't close a dispute. Only `resolved` does.
- A promise pauses the whole customer, from the day it's made through its date and days of grace, even if the money comes early. It's broken if the payments and credit notes recorded after it, up to the end of its grace, come to less. If it's made during a call, record the call first.
- A hold is listed for lifting once nothing can be demanded. If it was lifted after its debt went away, and that debt comes back, the hold is due again. If it was lifted while the debt stood, it isn't.
- After the last stage's wait, the customer is listed every day for a person to decide on.
- Customers' and stages' names ignore case and the spaces around them. Invoice and check numbers have to match exactly, and belong to one customer.
- The list points out a customer with no invoices, rows dated after today (which are left out), and the latest notice sent out of turn, until a right one is sent or the debts due by then are paid.
- A row that can't be read, has a cell that its event doesn't use, or contradicts earlier rows stops the run with its line number, since a list made without it could be wrong. Renaming a stage means renaming it in the history too.

# Notes

## Open questions
SPEC.md leaves these open. Each has the answer that the program gives today.

- **When does the ladder start over?** When no invoice on the customer's last notice can be demanded any more. So a customer who pays up gets the first reminder for their next late invoice. Until then, a newly late invoice joins the notice at the stage that the customer has reached.
- **What does a notice that was sent out of turn do?** A history kept by hand has some, so it's accepted. It doesn't move the customer along, and the waiting period that was running starts again. The right notice still has to be sent, even if it's the same one.
- **May a customer promise again and again?** Yes. Each promise that the bookkeeper records replaces the last one, and pauses the ladder.

## Rules that must always hold
1. No customer reaches a stage until the previous notice has been sent and its waiting period has passed.
2. A disputed amount is never demanded.
3. Nothing goes out while a promise pauses the ladder, and a broken promise resumes it at the same stage, with the same days left to wait.
4. A notice's total equals its listed balances to the cent.
5. Nobody is asked for money that they have paid, and a check that bounced pays for nothing.
6. A late payer isn't forgotten: when their wait is over and nothing pauses them, they get one notice, with all their overdue debts on it.

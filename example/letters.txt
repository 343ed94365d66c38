2027-03-01

FINAL NOTICE

Dear Alder Cafe,

We called you about your account on 2027-01-15.
You promised $650.00 by 2027-02-15, and we didn't have it all in time.
These invoices are overdue:

  Invoice  Due         Days late  Balance
  1001     2026-12-31         60   650.00
  1007     2027-02-11         18   310.40
  Total                            960.40

We aren't asking for the $150.00 in dispute.
Unless we have $960.40 by 2027-03-08, we will hold your orders.

Accounts Receivable

2027-03-01

Dear Elm Grocer,

Our records show that these invoices are overdue:

  Invoice  Due         Days late  Balance
  1009     2027-02-19         10    99.99
  Total                             99.99

Please pay $99.99 by 2027-03-10. If it's already on its way, thank you.

Accounts Receivable

Follow-up for 2027-03-01

LETTERS
Alder Cafe: Final notice
  Invoice  Due         Days late  Balance
  1001     2026-12-31         60   650.00
  1007     2027-02-11         18   310.40
  Total                            960.40
  Not included: 150.00 in dispute.
  Promised 650.00 by 2027-02-15, and had paid 0.00 of it in time.

Elm Grocer: Friendly reminder
  Invoice  Due         Days late  Balance
  1009     2027-02-19         10    99.99
  Total                             99.99

CALLS
Birch Market: Phone call
  Invoice  Due         Days late  Balance
  1003     2027-01-19         41   845.25
  Total                            845.25

CREDIT HOLDS
Cedar Deli: Credit hold
  Invoice  Due         Days late   Balance
  1002     2027-01-14         46  2,300.00
  Total                           2,300.00

TO CHECK
Alder Cafe: invoice 1001 has been in dispute since 2027-01-15.
Elm Grocer: Final notice wasn't due on 2027-02-26, and didn't count.

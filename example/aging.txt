Aging on 2027-03-01

Customer      Not late    1-30     31-60  61-90  Over 90  Disputed  Credit  Stage              Next
Alder Cafe        0.00  310.40    650.00   0.00     0.00    150.00    0.00  Phone call         Final notice today
Birch Market      0.00    0.00    845.25   0.00     0.00      0.00    0.00  Friendly reminder  Phone call today
Cedar Deli        0.00    0.00  2,300.00   0.00     0.00      0.00    0.00  Final notice       Credit hold today
Dogwood Inn       0.00  560.00      0.00   0.00     0.00      0.00    0.00  Friendly reminder  paused 7 more days by a promise
Elm Grocer        0.00   99.99      0.00   0.00     0.00      0.00    0.00  -                  Friendly reminder today
Fir Bakery       75.00    0.00      0.00   0.00     0.00      0.00    0.00  -                  -

date,customer,event,invoice,amount,due,check,stage,note
2026-12-01,Alder Cafe,invoice,1001,1200.00,2026-12-31,,,
2027-01-05,Alder Cafe,sent,,,,,Friendly reminder,
2027-01-08,Alder Cafe,payment,1001,400.00,,,,
2027-01-12,Alder Cafe,invoice,1007,310.40,2027-02-11,,,
2027-01-15,Alder Cafe,sent,,,,,Phone call,
2027-01-15,Alder Cafe,dispute,1001,150.00,,,,two cases arrived broken
2027-01-18,Alder Cafe,promise,,650.00,2027-02-15,,,
2026-12-20,Birch Market,invoice,1003,845.25,2027-01-19,,,
2027-02-10,Birch Market,sent,,,,,Friendly reminder,
2027-02-15,Birch Market,payment,,845.25,,5521,,
2027-02-22,Birch Market,bounce,,,,5521,,
2026-12-15,Cedar Deli,invoice,1002,2300.00,2027-01-14,,,
2027-01-20,Cedar Deli,sent,,,,,Friendly reminder,
2027-02-01,Cedar Deli,sent,,,,,Phone call,
2027-02-12,Cedar Deli,sent,,,,,Final notice,
2027-01-10,Dogwood Inn,invoice,1006,560.00,2027-02-09,,,
2027-02-15,Dogwood Inn,sent,,,,,Friendly reminder,
2027-02-24,Dogwood Inn,promise,,560.00,2027-03-05,,,
2027-01-20,Elm Grocer,invoice,1009,99.99,2027-02-19,,,
2027-02-26,Elm Grocer,sent,,,,,Final notice,the wrong letter
2027-02-14,Fir Bakery,invoice,1012,75.00,2027-03-16,,,

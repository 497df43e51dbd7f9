Amounts are in thousands, and may not add up because of rounding.

Stakes of Harbor
Company  Controlled   Group's votes  Old stake  New stake   Change  Exactly
Mills    yes         1,000 of 1,000  100.0000%  100.0000%  0.0000%  1
Foods    yes         1,000 of 1,000  100.0000%  100.0000%  0.0000%  1
Shops    yes         1,000 of 1,000  100.0000%  100.0000%  0.0000%  1
Ferries  no              0 of 1,000    0.0000%    0.0000%  0.0000%  0

Profit of the parent and the companies that it controls
Company  Profit  Parent  Outsiders  Old outsiders  Change
Harbor        2       2          0              0       0
Mills         4       4          0              0       0
Foods        -2      -2          0              0       0
Shops         0       0          0              0       0
Total         4       4          0              0       0

Profit of the companies that it doesn't control
Company  Profit  Parent  Outsiders  Old outsiders  Change
Ferries       1       0          1              1       0
Total         1       0          1              1       0

The old calculation missed nothing.

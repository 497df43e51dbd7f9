Amounts are in thousands, and may not add up because of rounding.

Year 2026-01-01 to 2026-12-31 (365 days)

Profit of the parent and the companies that it controls
Company  Days  Profit  Parent  Outsiders  Old outsiders  Change
P         365       0       0          0              0       0
A         184       2       2          0              0       0
Total               2       2          0              0       0

Profit of the companies that it doesn't control
Company  Days  Profit  Parent  Outsiders  Old outsiders  Change
A         181       1       0          1              1       0
Total               1       0          1              1       0

Period 2026-01-01 to 2026-06-30 (181 days)

Stakes of P
Company  Controlled  Group's votes  Old stake  New stake   Change  Exactly
A        no              40 of 100   40.0000%   40.0000%  0.0000%  2/5

Profit of the parent and the companies that it controls
Company  Profit  Parent  Outsiders  Old outsiders  Change
P             0       0          0              0       0
Total         0       0          0              0       0

Profit of the companies that it doesn't control
Company  Profit  Parent  Outsiders  Old outsiders  Change
A             1       0          1              1       0
Total         1       0          1              1       0

The old calculation missed nothing.

Period 2026-07-01 to 2026-12-31 (184 days)

Stakes of P
Company  Controlled  Group's votes  Old stake  New stake   Change  Exactly
A        yes            100 of 100  100.0000%  100.0000%  0.0000%  1

Profit of the parent and the companies that it controls
Company  Profit  Parent  Outsiders  Old outsiders  Change
P             0       0          0              0       0
A             1       1          0              0       0
Total         1       1          0              0       0

The old calculation missed nothing.

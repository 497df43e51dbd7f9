Year 2026-01-01 to 2026-12-31 (365 days)

Profit of the parent and the companies that it controls
Company  Days    Profit    Parent  Outsiders  Old outsiders  Change
P         365      0.00      0.00       0.00           0.00    0.00
A         184  1,840.00  1,104.00     736.00         736.00    0.00
Total          1,840.00  1,104.00     736.00         736.00    0.00

Profit of the companies that it doesn't control
Company  Days    Profit  Parent  Outsiders  Old outsiders  Change
A         181  1,810.00  724.00   1,086.00       1,086.00    0.00
Total          1,810.00  724.00   1,086.00       1,086.00    0.00

Period 2026-01-01 to 2026-06-30 (181 days)

Stakes of P
Company  Controlled  Group's votes  Old stake  New stake   Change  Exactly
A        no              40 of 100   40.0000%   40.0000%  0.0000%  2/5

Profit of the parent and the companies that it controls
Company  Profit  Parent  Outsiders  Old outsiders  Change
P          0.00    0.00       0.00           0.00    0.00
Total      0.00    0.00       0.00           0.00    0.00

Profit of the companies that it doesn't control
Company    Profit  Parent  Outsiders  Old outsiders  Change
A        1,810.00  724.00   1,086.00       1,086.00    0.00
Total    1,810.00  724.00   1,086.00       1,086.00    0.00

The old calculation missed nothing.

Period 2026-07-01 to 2026-12-31 (184 days)

Stakes of P
Company  Controlled  Group's votes  Old stake  New stake   Change  Exactly
A        yes             60 of 100   60.0000%   60.0000%  0.0000%  3/5

Profit of the parent and the companies that it controls
Company    Profit    Parent  Outsiders  Old outsiders  Change
P            0.00      0.00       0.00           0.00    0.00
A        1,840.00  1,104.00     736.00         736.00    0.00
Total    1,840.00  1,104.00     736.00         736.00    0.00

The old calculation missed nothing.

Year 2026-01-01 to 2026-01-04 (4 days)

Profit of the parent and the companies that it controls
Company  Days  Profit  Parent  Outsiders  Old outsiders  Change
Harbor      4    0.02    0.02       0.00           0.00    0.00
Mills       3   -0.08   -0.05      -0.03          -0.03    0.00
Foods       1    0.02    0.02       0.00           0.00    0.00
Total           -0.04   -0.01      -0.03          -0.03    0.00

Profit of the companies that it doesn't control
Company  Days  Profit  Parent  Outsiders  Old outsiders  Change
Mills       1   -0.02   -0.01      -0.01          -0.01    0.00
Foods       3    0.04    0.02       0.02           0.02    0.00
Total            0.02    0.01       0.01           0.01    0.00

Period 2026-01-01 to 2026-01-01 (1 day)

Stakes of Harbor
Company  Controlled  Group's votes  Old stake  New stake   Change  Exactly
Mills    yes               6 of 10   60.0000%   60.0000%  0.0000%  3/5
Foods    yes              10 of 10  100.0000%  100.0000%  0.0000%  1

Profit of the parent and the companies that it controls
Company  Profit  Parent  Outsiders  Old outsiders  Change
Harbor     0.00    0.00       0.00           0.00    0.00
Mills     -0.02   -0.01      -0.01          -0.01    0.00
Foods      0.02    0.02       0.00           0.00    0.00
Total      0.00    0.01      -0.01          -0.01    0.00

The old calculation missed nothing.

Period 2026-01-02 to 2026-01-03 (2 days)

Stakes of Harbor
Company  Controlled  Group's votes  Old stake  New stake   Change  Exactly
Mills    yes               6 of 10   60.0000%   60.0000%  0.0000%  3/5
Foods    no                5 of 10   50.0000%   50.0000%  0.0000%  1/2

Profit of the parent and the companies that it controls
Company  Profit  Parent  Outsiders  Old outsiders  Change
Harbor     0.02    0.02       0.00           0.00    0.00
Mills     -0.06   -0.04      -0.02          -0.02    0.00
Total     -0.04   -0.02      -0.02          -0.02    0.00

Profit of the companies that it doesn't control
Company  Profit  Parent  Outsiders  Old outsiders  Change
Foods      0.02    0.01       0.01           0.01    0.00
Total      0.02    0.01       0.01           0.01    0.00

The old calculation missed nothing.

Period 2026-01-04 to 2026-01-04 (1 day)

Stakes of Harbor
Company  Controlled  Group's votes  Old stake  New stake   Change  Exactly
Mills    no                0 of 10   50.0000%   50.0000%  0.0000%  1/2
Foods    no                5 of 10   50.0000%   50.0000%  0.0000%  1/2

Profit of the parent and the companies that it controls
Company  Profit  Parent  Outsiders  Old outsiders  Change
Harbor     0.00    0.00       0.00           0.00    0.00
Total      0.00    0.00       0.00           0.00    0.00

Profit of the companies that it doesn't control
Company  Profit  Parent  Outsiders  Old outsiders  Change
Mills     -0.02   -0.01      -0.01          -0.01    0.00
Foods      0.02    0.01       0.01           0.01    0.00
Total      0.00    0.00       0.00           0.00    0.00

The old calculation missed nothing.

Amounts are in thousands, and may not add up because of rounding.

Stakes of Harbor
Company  Controlled  Group's votes  Old stake  New stake   Change  Exactly
Mills    yes          750 of 1,000   75.0000%   75.0000%  0.0000%  3/4
Ferries  no           400 of 1,000   40.0000%   40.0000%  0.0000%  2/5

Profit of the parent and the companies that it controls
Company     Profit     Parent  Outsiders  Old outsiders  Change
Harbor   1,234,568  1,234,568          0              0       0
Mills      -12,000     -9,000     -3,000         -3,000       0
Total    1,222,568  1,225,568     -3,000         -3,000       0

Profit of the companies that it doesn't control
Company  Profit  Parent  Outsiders  Old outsiders  Change
Ferries       0       0          0              0       0
Total         0       0          0              0       0

The old calculation missed nothing.

Amounts are in thousands, and may not add up because of rounding.

Year 2026-01-01 to 2026-12-31 (365 days)

Profit of the parent and the companies that it controls
Company  Days  Profit  Parent  Outsiders  Old outsiders  Change
Harbor    365     730     730          0              0       0
Ferries    92      92      69         23             23       0
Total             822     799         23             23       0

Profit of the companies that it doesn't control
Company  Days  Profit  Parent  Outsiders  Old outsiders  Change
Ferries   273     273     109        164            164       0
Total             273     109        164            164       0

Period 2026-01-01 to 2026-09-30 (273 days)

Stakes of Harbor
Company  Controlled  Group's votes  Old stake  New stake   Change  Exactly
Ferries  no           400 of 1,000   40.0000%   40.0000%  0.0000%  2/5

Profit of the parent and the companies that it controls
Company  Profit  Parent  Outsiders  Old outsiders  Change
Harbor      546     546          0              0       0
Total       546     546          0              0       0

Profit of the companies that it doesn't control
Company  Profit  Parent  Outsiders  Old outsiders  Change
Ferries     273     109        164            164       0
Total       273     109        164            164       0

The old calculation missed nothing.

Period 2026-10-01 to 2026-12-31 (92 days)

Stakes of Harbor
Company  Controlled  Group's votes  Old stake  New stake   Change  Exactly
Ferries  yes          750 of 1,000   75.0000%   75.0000%  0.0000%  3/4

Profit of the parent and the companies that it controls
Company  Profit  Parent  Outsiders  Old outsiders  Change
Harbor      184     184          0              0       0
Ferries      92      69         23             23       0
Total       276     253         23             23       0

The old calculation missed nothing.

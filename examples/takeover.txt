Year 2026-01-01 to 2026-12-31 (365 days)

Profit of the parent and the companies that it controls
Company  Days      Profit      Parent  Outsiders  Old outsiders  Change
Harbor    365  730,000.00  730,000.00       0.00           0.00    0.00
Ferries    92   92,000.00   73,600.00  18,400.00      18,400.00    0.00
Total          822,000.00  803,600.00  18,400.00      18,400.00    0.00

Profit of the companies that it doesn't control
Company  Days      Profit      Parent   Outsiders  Old outsiders  Change
Ferries   273  273,000.00  109,200.00  163,800.00     163,800.00    0.00
Total          273,000.00  109,200.00  163,800.00     163,800.00    0.00

Period 2026-01-01 to 2026-09-30 (273 days)

Stakes of Harbor
Company  Controlled  Group's votes  Old stake  New stake   Change  Exactly
Ferries  no           400 of 1,000   40.0000%   40.0000%  0.0000%  2/5

Profit of the parent and the companies that it controls
Company      Profit      Parent  Outsiders  Old outsiders  Change
Harbor   546,000.00  546,000.00       0.00           0.00    0.00
Total    546,000.00  546,000.00       0.00           0.00    0.00

Profit of the companies that it doesn't control
Company      Profit      Parent   Outsiders  Old outsiders  Change
Ferries  273,000.00  109,200.00  163,800.00     163,800.00    0.00
Total    273,000.00  109,200.00  163,800.00     163,800.00    0.00

The old calculation missed nothing.

Period 2026-10-01 to 2026-12-31 (92 days)

Stakes of Harbor
Company  Controlled  Group's votes  Old stake  New stake   Change  Exactly
Ferries  yes          800 of 1,000   80.0000%   80.0000%  0.0000%  4/5

Profit of the parent and the companies that it controls
Company      Profit      Parent  Outsiders  Old outsiders  Change
Harbor   184,000.00  184,000.00       0.00           0.00    0.00
Ferries   92,000.00   73,600.00  18,400.00      18,400.00    0.00
Total    276,000.00  257,600.00  18,400.00      18,400.00    0.00

The old calculation missed nothing.

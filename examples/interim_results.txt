Year 2026-01-01 to 2026-12-31 (365 days)

Profit of the parent and the companies that it controls
Company  Days        Profit      Parent  Outsiders  Old outsiders      Change
Harbor    365    730,000.00  730,000.00       0.00           0.00        0.00
Mills     365    215,000.00  205,600.00   9,400.00      43,000.00  -33,600.00
Foods     365     86,000.00   52,821.76  33,178.24      37,840.00   -4,661.76
Total          1,031,000.00  988,421.76  42,578.24      80,840.00  -38,261.76

Period 2026-01-01 to 2026-06-30 (181 days)

Stakes of Harbor
Company  Controlled  Group's votes  Old stake  New stake   Change  Exactly
Mills    yes          800 of 1,000   80.0000%   80.0000%  0.0000%  4/5
Foods    yes          700 of 1,000   56.0000%   56.0000%  0.0000%  14/25

Profit of the parent and the companies that it controls
Company      Profit      Parent  Outsiders  Old outsiders  Change
Harbor   362,000.00  362,000.00       0.00           0.00    0.00
Mills    -43,000.00  -34,400.00  -8,600.00      -8,600.00    0.00
Foods     34,863.39   19,523.50  15,339.89      15,339.89    0.00
Total    353,863.39  347,123.50   6,739.89       6,739.89    0.00

The old calculation missed nothing.

Period 2026-07-01 to 2026-12-31 (184 days)

Stakes of Harbor
Company  Controlled   Group's votes  Old stake  New stake     Change  Exactly
Mills    yes         1,000 of 1,000   80.0000%   93.0233%  +13.0233%  40/43
Foods    yes           700 of 1,000   56.0000%   65.1163%   +9.1163%  28/43

Profit of the parent and the companies that it controls
Company      Profit      Parent  Outsiders  Old outsiders      Change
Harbor   368,000.00  368,000.00       0.00           0.00        0.00
Mills    258,000.00  240,000.00  18,000.00      51,600.00  -33,600.00
Foods     51,136.61   33,298.26  17,838.35      22,500.11   -4,661.76
Total    677,136.61  641,298.26  35,838.35      74,100.11  -38,261.76

What the old 3-step calculation missed, in stake and in outsiders' profit
Mills
  +13.0233%  -33,600.00  loop Mills > Foods > Mills
Foods
  +9.1163%  -4,661.76  loop Foods > Mills > Foods

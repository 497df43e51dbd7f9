Stakes of Harbor
Company  Controlled   Group's votes  Old stake  New stake     Change  Exactly
Mills    yes         1,000 of 1,000   80.0000%   93.0233%  +13.0233%  40/43
Foods    yes           700 of 1,000   56.0000%   65.1163%   +9.1163%  28/43
Shops    yes              60 of 100   22.4000%   26.0465%   +3.6465%  56/215
Kiosks   yes              75 of 100    0.0000%   19.5349%  +19.5349%  42/215
Ferries  no            600 of 1,900   60.0000%   60.0000%    0.0000%  3/5

Profit of the parent and the companies that it controls
Company      Profit      Parent  Outsiders  Old outsiders      Change
Harbor   500,000.00  500,000.00       0.00           0.00        0.00
Mills    215,000.00  200,000.00  15,000.00      43,000.00  -28,000.00
Foods     86,000.00   56,000.00  30,000.00      37,840.00   -7,840.00
Shops    -12,000.50   -3,125.71  -8,874.79      -9,312.39     +437.60
Kiosks     9,000.00    1,758.14   7,241.86       9,000.00   -1,758.14
Total    797,999.50  754,632.43  43,367.07      80,527.61  -37,160.54

Profit of the companies that it doesn't control
Company     Profit     Parent  Outsiders  Old outsiders  Change
Ferries  40,000.00  24,000.00  16,000.00      16,000.00    0.00
Total    40,000.00  24,000.00  16,000.00      16,000.00    0.00

What the old 3-step calculation missed, in stake and in outsiders' profit
Mills
  +13.0233%  -28,000.00  loop Mills > Foods > Mills
Foods
  +9.1163%  -7,840.00  loop Foods > Mills > Foods
Shops
  +3.6465%  +437.60  loop Foods > Mills > Foods, then Shops
Kiosks
  +16.8000%  -1,512.00  chain Harbor > Mills > Foods > Shops > Kiosks
   +2.7349%    -246.14  loop Foods > Mills > Foods, then Shops > Kiosks

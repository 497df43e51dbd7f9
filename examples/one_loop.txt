Stakes of Harbor
Company  Controlled   Group's votes  Old stake  New stake     Change  Exactly
Mills    yes         1,000 of 1,000   80.0000%   93.0233%  +13.0233%  40/43
Foods    yes           700 of 1,000   56.0000%   65.1163%   +9.1163%  28/43

Profit of the parent and the companies that it controls
Company      Profit      Parent  Outsiders  Old outsiders      Change
Harbor   499,880.25  499,880.25       0.00           0.00        0.00
Mills    215,140.60  200,130.79  15,009.81      43,028.12  -28,018.31
Foods     85,910.00   55,941.40  29,968.60      37,800.40   -7,831.80
Total    800,930.85  755,952.44  44,978.41      80,828.52  -35,850.11

What the old 3-step calculation missed, in stake and in outsiders' profit
Mills
  +13.0233%  -28,018.31  loop Mills > Foods > Mills
Foods
  +9.1163%  -7,831.80  loop Foods > Mills > Foods

Amounts are in thousands, and may not add up because of rounding.

Stakes of Harbor
Company  Controlled   Group's votes  Old stake  New stake     Change  Exactly
Mills    yes         1,000 of 1,000   80.0000%   93.0233%  +13.0233%  40/43
Foods    yes           700 of 1,000   56.0000%   65.1163%   +9.1163%  28/43
Shops    yes           600 of 1,000   33.6000%   39.0698%   +5.4698%  84/215
Kiosks   yes           750 of 1,000    0.0000%   29.3023%  +29.3023%  63/215

Profit of the parent and the companies that it controls
Company  Profit  Parent  Outsiders  Old outsiders  Change
Harbor      500     500          0              0       0
Mills       215     200         15             43     -28
Foods        86      56         30             38      -8
Shops         0       0          0              0       0
Kiosks    1,075     315        760          1,075    -315
Total     1,876   1,071        805          1,156    -351

What the old 3-step calculation missed, in stake and in outsiders' profit
Mills
  +13.0233%  -28  loop Mills > Foods > Mills
Foods
  +9.1163%  -8  loop Foods > Mills > Foods
Shops
  +5.4698%  0  loop Foods > Mills > Foods, then Shops
Kiosks
  +25.2000%  -271  chain Harbor > Mills > Foods > Shops > Kiosks
   +4.1023%   -44  other chains and loops (--causes names more)

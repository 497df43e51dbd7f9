Stakes of P
Company  Controlled  Group's votes  Old stake  New stake    Change  Exactly
A        yes              46 of 90   46.0000%   51.1111%  +5.1111%  23/45
B        no              50 of 100   39.2000%   40.2222%  +1.0222%  181/450
Shares in the parent held by A change no stake: what reaches the parent stays there.

Profit of the parent and the companies that it controls
Company    Profit    Parent  Outsiders  Old outsiders  Change
A        1,000.00    511.11     488.89         540.00  -51.11
P        2,000.00  2,000.00       0.00           0.00    0.00
Total    3,000.00  2,511.11     488.89         540.00  -51.11

Profit of the companies that it doesn't control
Company   Profit   Parent  Outsiders  Old outsiders  Change
B        -500.00  -201.11    -298.89        -304.00   +5.11
Total    -500.00  -201.11    -298.89        -304.00   +5.11

What the old 3-step calculation missed, in stake and in outsiders' profit
A
  +5.1111%  -51.11  loop A > A
B
  +1.0222%  +5.11  loop A > A, then B

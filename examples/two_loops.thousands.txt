Amounts are in thousands, and may not add up because of rounding.

Stakes of P
Company  Controlled  Group's votes  Old stake  New stake     Change  Exactly
A        yes            100 of 100   60.0000%  100.0000%  +40.0000%  1
B        yes              10 of 10   60.0000%  100.0000%  +40.0000%  1
C        yes              10 of 10   60.0000%  100.0000%  +40.0000%  1
D        no                5 of 10   50.0000%   50.0000%    0.0000%  1/2

Profit of the parent and the companies that it controls
Company  Profit  Parent  Outsiders  Old outsiders  Change
P             0       0          0              0       0
A            -2      -2          0             -1      +1
B             0       0          0              0       0
C             0       0          0              0       0
Total        -2      -2          0             -1      +1

Profit of the companies that it doesn't control
Company  Profit  Parent  Outsiders  Old outsiders  Change
D             3       2          1              1       0
Total         3       2          1              1       0

What the old 3-step calculation missed, in stake and in outsiders' profit
A
  +21.0000%  +1  loop A > B > A
  +19.0000%   0  loop A > C > A
B
  +21.0000%  0  loop B > A > B
  +19.0000%  0  loop A > C > A, then B
C
  +21.0000%  0  loop A > B > A, then C
  +19.0000%  0  loop C > A > C

Stakes of P
Company  Controlled  Group's votes  Old stake  New stake   Change  Exactly
YILDIZ   yes               6 of 10   60.0000%   60.0000%  0.0000%  3/5
Yıldız   yes               7 of 10   70.0000%   70.0000%  0.0000%  7/10

Profit of the parent and the companies that it controls
Company    Profit    Parent  Outsiders  Old outsiders  Change
P            0.00      0.00       0.00           0.00    0.00
YILDIZ   1,000.00    600.00     400.00         400.00    0.00
Yıldız   1,000.00    700.00     300.00         300.00    0.00
Total    2,000.00  1,300.00     700.00         700.00    0.00

The old calculation missed nothing.

Year 2027-04-01 to 2028-03-31 (366 days)

Profit of the parent and the companies that it controls
Company  Days     Profit     Parent  Outsiders  Old outsiders  Change
Harbor    366       0.00       0.00       0.00           0.00    0.00
Shops     337  33,700.00  20,019.80  13,680.20      13,680.20    0.00
Kiosks    337    -920.77    -410.25    -510.52        -510.52    0.00
Total          32,779.23  19,609.55  13,169.68      13,169.68    0.00

Profit of the companies that it doesn't control
Company  Days    Profit    Parent  Outsiders  Old outsiders  Change
Shops      29  2,900.00  1,705.88   1,194.12       1,194.12    0.00
Kiosks     29    -79.23    -34.95     -44.28         -44.28    0.00
Total          2,820.77  1,670.93   1,149.84       1,149.84    0.00

Period 2027-04-01 to 2028-01-31 (306 days)

Stakes of Harbor
Company  Controlled  Group's votes  Old stake  New stake   Change  Exactly
Shops    yes             60 of 110   59.4059%   59.4059%  0.0000%  60/101
Kiosks   yes             75 of 100   44.5545%   44.5545%  0.0000%  45/101

Profit of the parent and the companies that it controls
Company     Profit     Parent  Outsiders  Old outsiders  Change
Harbor        0.00       0.00       0.00           0.00    0.00
Shops    30,600.00  18,178.22  12,421.78      12,421.78    0.00
Kiosks     -836.07    -372.51    -463.56        -463.56    0.00
Total    29,763.93  17,805.71  11,958.22      11,958.22    0.00

The old calculation missed nothing.

Period 2028-02-01 to 2028-02-29 (29 days)

Stakes of Harbor
Company  Controlled  Group's votes  Old stake  New stake   Change  Exactly
Shops    no              60 of 120   58.8235%   58.8235%  0.0000%  10/17
Kiosks   no               0 of 100   44.1176%   44.1176%  0.0000%  15/34

Profit of the parent and the companies that it controls
Company  Profit  Parent  Outsiders  Old outsiders  Change
Harbor     0.00    0.00       0.00           0.00    0.00
Total      0.00    0.00       0.00           0.00    0.00

Profit of the companies that it doesn't control
Company    Profit    Parent  Outsiders  Old outsiders  Change
Shops    2,900.00  1,705.88   1,194.12       1,194.12    0.00
Kiosks     -79.23    -34.95     -44.28         -44.28    0.00
Total    2,820.77  1,670.93   1,149.84       1,149.84    0.00

The old calculation missed nothing.

Period 2028-03-01 to 2028-03-31 (31 days)

Stakes of Harbor
Company  Controlled  Group's votes  Old stake  New stake   Change  Exactly
Shops    yes             60 of 110   59.4059%   59.4059%  0.0000%  60/101
Kiosks   yes             75 of 100   44.5545%   44.5545%  0.0000%  45/101

Profit of the parent and the companies that it controls
Company    Profit    Parent  Outsiders  Old outsiders  Change
Harbor       0.00      0.00       0.00           0.00    0.00
Shops    3,100.00  1,841.58   1,258.42       1,258.42    0.00
Kiosks     -84.70    -37.74     -46.96         -46.96    0.00
Total    3,015.30  1,803.84   1,211.46       1,211.46    0.00

The old calculation missed nothing.

# crosshold

crosshold is a command for group accountants. It works out exactly how much of each company a parent owns, even when subsidiaries own one another, and divides each company's profit between the parent and outside shareholders. It compares the result with an older Python calculation, which follows chains of holdings for only three steps, and names the chains and loops behind each difference. If shares change hands during the year, it shares the profit period by period.

## An example
You describe the group in a JSON file, which is called the register. This one is [examples/one_loop.json](examples/one_loop.json). Harbor holds 80% of Mills, Mills holds 70% of Foods, and Foods holds the other 20% of Mills.

```json
{
  "parent": "Harbor",
  "companies": [
    {"name": "Harbor", "profit": 499880.25, "classes": [{"issued": 1000}]},
    {"name": "Mills", "profit": 215140.6, "classes": [{"issued": 1000, "holders": {"Harbor": 800, "Foods": 200}}]},
    {"name": "Foods", "profit": 85910, "classes": [{"issued": 1000, "holders": {"Mills": 700}}]}
  ]
}
```

Build the program and run it from the project's folder. Building needs Stet, Python 3.11 or later and a C compiler.

```sh
stet build
tmp/main examples/one_loop.json
```

The program prints this report:

```text
Stakes of Harbor
Company  Controlled   Group's votes  Old stake  New stake     Change  Exactly
Mills    yes         1,000 of 1,000   80.0000%   93.0233%  +13.0233%  40/43
Foods    yes           700 of 1,000   56.0000%   65.1163%   +9.1163%  28/43

Profit of the parent and the companies that it controls
Company      Profit      Parent  Outsiders  Old outsiders      Change
Harbor   499,880.25  499,880.25       0.00           0.00        0.00
Mills    215,140.60  200,130.79  15,009.81      43,028.12  -28,018.31
Foods     85,910.00   55,941.40  29,968.60      37,800.40   -7,831.80
Total    800,930.85  755,952.44  44,978.41      80,828.52  -35,850.11

What the old 3-step calculation missed, in stake and in outsiders' profit
Mills
  +13.0233%  -28,018.31  loop Mills > Foods > Mills
Foods
  +9.1163%  -7,831.80  loop Foods > Mills > Foods
```

Harbor owns 40/43 of Mills, where the old calculation says 80%, because some of what Mills earns for Foods comes back to Mills. So 28,018.31 less of Mills's profit belongs to outsiders.

## Running it
The command is `tmp/main [--causes N] [--thousands] REGISTER`. `--causes N` names at most N chains and loops for each company, and `--thousands` shows money in whole thousands. If you move the program, keep the folder main.foreign beside it.

It exits with 0 after a report, 1 if the register is refused, 2 for a wrong option or a file that can't be read, 3 if output was lost (141 for a closed pipe), and 101 if one of its checks on itself fails.

## The register
A register names the `parent` and lists the `companies`, each with a `name`, a `profit` and its `classes` of shares. `profit` is the company's own profit or loss, without income from the other listed companies, in one currency and with at most two decimal places. A class of shares has:

| Field | Meaning | Default |
|-|-|-|
| `name` | what the class is called | ordinary |
| `issued` | how many shares there are | |
| `holders` | the shares that listed companies hold. Outsiders have the rest | none |
| `votes_per_share` | a whole number | 1 |
| `profit_weight` | a share's right to profit beside the other classes', as a whole number | 1 |

Votes that are suspended by law can be entered as a class with no votes: put those shares in a class of their own, with a `votes_per_share` of 0.

Two companies, or two classes of one company, are refused if their names match: that is, if they differ only in capitals, in white space at either end, in the kind or amount of white space between words (no-break spaces included), or in whether an accent is typed separately. Capitals follow Unicode's default rules, so "Straße" matches "STRASSE" and "Strasse". "Cafe" and "Café" are different names. Other look-alikes aren't caught, such as a Cyrillic "М" for a Latin "M", another kind of hyphen, or an invisible character. Nor are Turkish capitals, so "YILDIZ" matches "Yildiz" but doesn't match "Yıldız". The parent, holders and deals need the exact spelling.

If a field is repeated, unknown, missing or can't be read, the refusal gives the line and the reason. It also names the company or gives the deal's date, where that can be read, and names any holder at fault:

    crosshold: line 32: Mills: the holder Foods: appears twice

## The report
- **Stakes.** The first table gives the parent's old and new stake in each company, and the exact fraction.
- **Control.** A company is controlled if the parent and the companies that it already controls hold more than half of its votes. Shares that a company holds in itself don't vote.
- **Profit.** The parent's portion is rounded to the nearest cent, with a tie going to the even one, and outsiders have the rest. Companies that aren't controlled are totaled separately.
- **Causes.** Each line gives a route that the old calculation missed, what it adds to the stake, and what that does to the outsiders' profit. `Mills > Foods` means that Mills holds shares in Foods. A route is either a `chain` from the parent that has more than three steps, or a `loop`. For a company below a loop, `then` gives the rest of the way down. A loop's line covers all of the parent's stake that comes round that loop last, however often it went round before.

  A tangled group has too many routes to list, so the ten largest are named for each company, or N with `--causes N`, and the rest share a line. Where a stake is spread over hundreds of similar routes, the search can stop early and name one that's smaller than one it leaves out. Whenever that may be so, the last line reads `other chains and loops, perhaps larger (--causes names more)`. Otherwise no route in that line is larger than one that's named.

[examples/harbor.json](examples/harbor.json) is a larger register, with several classes of shares and a long chain, and [examples/harbor.txt](examples/harbor.txt) is its report.

## A year with deals
A register may also have a `year`, which includes both of its dates and may have any length, and `deals` in that year:
```json
"year": {"first": "2026-01-01", "last": "2026-12-31"},
"deals": [{"date": "2026-10-01", "company": "Ferries", "class": "ordinary",
           "bought": {"Harbor": 400, "Mills": -50}, "new_shares": 100}]
```
- **Deals.** The classes give the opening holdings. From the start of its date, a deal adds `bought` to each named holding (negative for a sale), and `new_shares` to the class's issued shares (negative for a cancellation). `class` defaults to ordinary, `bought` to none and `new_shares` to 0. Deals come in any order, and for those of one date only the combined result counts. Two equal deals both count, so one that's pasted twice is applied twice. Gains on deals aren't worked out.
- **Periods.** The year's first day starts a period, and so does every other date with a deal.
- **Profit.** `profit` is for the whole year. A company may also give interim results, such as `"profit_to": {"2026-06-30": -43000}`: its profit from the year's start through each date. They start no period. Between known figures, profit accrues evenly by day. The profit through each period's last day is rounded to the nearest cent, with ties to even, and the period has that figure less the previous period's.
- **A company that's formed or wound up during the year** needs shares all year, since one with none is refused. If it's formed on 1 April, enter its first shares and holders as its opening holdings, and give it `"profit_to": {"2026-03-31": 0}`. If it's wound up on 30 September, leave its last holdings in place, and give its whole `profit` as the interim result for that date. It then has no profit outside its life. Its Days, its votes and the stakes through it still count all year, so enter the shares that it buys or gives up in other companies as deals.
- **The report** begins with the two profit tables for the year. A company's row in the first adds up the periods in which it was controlled, and its row in the second the others. Then each period has a whole report of its own, as in [examples/takeover.txt](examples/takeover.txt).
- **Refused** are `deals` or `profit_to` without a `year`, a year that ends before it begins, a date that isn't a real YYYY-MM-DD, a deal outside the year, an interim date outside it or on its last day, and a deal that names an unknown company, class or holder. So are opening holdings, or any period, that would be refused as a register by itself, and a period with a count of shares below zero. The message gives the first date of the earliest such period.

## Amounts in thousands
`--thousands` shows every amount of money in whole thousands, as in [examples/one_loop.thousands.txt](examples/one_loop.thousands.txt). The report's first line warns that they may not add up. The register still gives its profits in full. Each amount is its figure in cents to the nearest thousand, with a tie going to the even one, except where that would break one of these sums:

- Parent and Outsiders add up to Profit, in every row and total.
- A company's lines of causes add up to its Change.
- A company's two rows for the year add up to its `profit`, to the nearest thousand.

There the parts closest to halfway are rounded the other way, so 2,505 = 1,495 + 1,010 shows as 3 = 2 + 1. Totals and the year's rows are rounded from their own cents, so a column may not add up to its total, nor the periods to the year. Change may likewise be one away from Outsiders less Old outsiders. But when just one row of a table has any amount that isn't zero in cents, the total repeats that row.

## How long it takes
A random group of 10,000 companies with scattered cross holdings took 2 seconds, and one of 30,000 took 17 seconds and 1.2 GB. Time grows steeply as loops tangle together, since the exact fractions run to thousands of digits: with three random holders each, 200 companies took half a second, and 450 took 21. slow/tangled_groups.py holds such groups to a minute each.

Each period takes about as long as a register by itself. With deals on 100 dates, 500 companies with scattered cross holdings took 2 seconds. With two random holders each, they took 3 minutes and 740 MB, for a report of 290 MB. Every period is checked before any is solved, so a mistake on the last of those dates is refused in a fraction of a second, or in about 2 seconds if all 500 companies hold one another.

## What's proved and what's only tested
What's proved holds for every register. What's only tested has held for the registers that were tried. This table is a summary, and the lists below it give the exact terms.

| Subject | Proved | Only tested |
|-|-|-|
| Stakes | New stakes that pass the run's own check are the only solution | The old stakes |
| Control | It comes only from the group's votes | |
| Profit | The portions add up, and in each period follow the stake to the cent | Totals, and the old outsiders' profit |
| Causes | Their stakes add up to the difference | Which routes are named, and each line's figures |
| Years | Every day and cent is counted once, and deals count from their dates | How much profit each period gets |
| Thousands | Parent and Outsiders add up to Profit, and causes to Change | That no stake, control or refusal changes |
| Refusals | When a readable register without a year is refused | Unreadable files, years, deals, periods and all wording |
| The printed report | | That each figure is in the right cell, and written correctly |

### Checked on every run
If one of these checks fails, the run stops with no report.
- Python's percentages of profit and of votes are just what the share classes give, and add up to at most 100.
- The stakes satisfy the ownership equations, in which the parent's stake in itself is always 100%.
- The named causes don't exceed the difference.

### Proved
The proofs are about the figures that are handed to the report, in runs that pass those checks and finish.

**Stakes and control**
- The check on Python's percentages passes right percentages and no others.
- Stakes that satisfy the ownership equations are the only solution.
- Adding, subtracting, multiplying and dividing fractions is exact.
- The companies that are marked as controlled are the smallest set that has the parent and every company in which the set holds more than half of the votes. So companies can't vote each other into the group. The group's votes in each company are those that this set holds.

**Profit and causes**
- The parent's and the outsiders' portions of each profit add up to that profit.
- In one period, or in a register without a year, the parent's portion is the profit times its exact stake, to the nearest cent, with a tie going to the even one. So there a profit never gives either side a loss. A row for the year can, if one of its periods made a loss.
- The stakes on a company's lines of causes add up to its new stake less its old one. The line for the rest takes whatever is left over, so this doesn't show that the named lines are right.

**Years**
- Each day of a year is in exactly one period, and the parent's and outsiders' portions in a company's two rows for the year add up to its `profit`.
- A period's stakes and control are those of the opening holdings plus the deals up to its first day, and no deal falls later in it. Those holdings don't depend on later deals, or on the order of the deals.

**Thousands**
- Parent and Outsiders add up to Profit, and a company's lines of causes add up to its Change. Its two Profits for the year add up to the nearest thousand of their sum in cents.
- Provided that the cents add up, each amount is less than a thousand from its cents, so zero stays zero and a profit never shows as a loss. Change is then at its nearest thousand.
- In one period, or in a register without a year, Profit is at its nearest thousand. So are Parent and Outsiders, whenever their nearest thousands add up to it.

**Refusals**
- Once its JSON has been read, a register fails its first checks exactly when one of these is so:
  - A class is held above 100%.
  - Two companies, or two of a company's classes, have matching names.
  - The parent or a holder isn't listed.
  - A company has no rights to profit, or its votes or profit weights don't fit in 64 bits.
  - There are deals or interim results without a year.
- A register without a year that passes those checks is refused exactly when some of its companies hold all of one another's rights to profit.
- No stake is solved in a run that ends with a refusal.

### Only tested
- **The checks on every run.** Only tests show that Python, the solver and the search for causes pass them.
- **The old figures.** The old stakes and the old outsiders' profit come from Python.
- **The printed report.** Tests cover which figure goes in each cell and how it's written, the totals, and the note on shares in the parent.
- **Causes.** Tests show that the named routes are real, that they're the largest unless the last line warns otherwise, that each carries the stake shown, and that the lines' cents add up.
- **Years.** Tests cover how much profit each period gets, and the columns of a row for the year other than Parent and Outsiders, including Days and Profit. They also show that the order of the deals changes nothing else in the report, such as the order of names.
- **Thousands.** Tests show that `--thousands` changes no stake, control or refusal, and that the cents of a company's two Profits for the year add up to its `profit`. They also cover which way a part of a sum is rounded, wherever the proofs don't say.
- **Refusals.** Tests cover which JSON can be read at all, which names match, and which years, deals and periods are refused. They also cover the line, the names and the date in a message, including which companies of a loop it names. If a year's first checks missed a period at fault, the run would stop with no report when that period's turn came.

The tests compare every cell of the printed report with slow models that work from the share classes. They do so for generated groups of six companies, with two classes of shares and the parent anywhere in the list (src/model.tests), and for generated years of six days (src/year_model.tests). Both are also run with and without `--thousands` (src/thousands_model.tests). The scripts in test/ check the stakes, the portions and the three sums in thousands that the built program prints for 3,000 companies, and for every period of a year with 500 companies and deals on 100 dates. Another script times refusals at that size.

## The code
legacy/chain_ownership.py is the older module, which src/legacy.stet calls in a sandbox for the direct percentages and the old figures. The rest is in src/:

- comparison.stet joins up the other modules, and is the place to start reading. periods.stet calls it for each period of a year.
- register.stet reads and checks the register, and loops.stet refuses a loop with no outside owner.
- amounts.stet rounds the figures, and report.stet lays them out.
- mistakes.stet lists the reasons for a refusal, and refusal.stet words them. To say where one is, json_faults.stet interprets the JSON library's error, outline.stet scans the file, and places.stet finds the company, deal and holder.
- command.tests runs the whole command for the other tests.

`stet prove` checks the proofs, and `stet test --scripts` runs the tests. [NOTES.md](NOTES.md) has the finer rules.

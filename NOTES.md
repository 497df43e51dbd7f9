# Notes

## Rules that must always hold
1. The parent's and the outsiders' portions of each profit add up to that profit exactly.
2. A stake counts every chain and every trip round a loop, with nothing rounded.
3. Control comes only from votes held by the parent or by companies that it already controls.
4. Holdings above one hundred percent are refused.
5. A loop with no outside owner is refused.
6. The chains and loops given for a difference are real, and their lines add up to that difference.
7. Every cent of a company's profit falls in exactly one period, so the parent's and outsiders' portions in its rows for the year add up exactly to its `profit`.
8. A deal changes no stake and no control before its date.
9. The order of the deals changes nothing in the report.
10. `--thousands` changes no stake, no control and no refusal, and the sums in rules 1, 6 and 7 hold of the thousands that are shown.
11. No register gets a report if two companies, or two classes of one company, have names that match as README.md describes.
12. No route is silently left out for a smaller one.

## Other rules

### Stakes and control
- A loop with no outside owner is a set of companies whose profit rights are all held by one another, even if the parent is one of them. If there are several, the refusal names one. A loop that the parent wholly owns is accepted. So is one that holds all of its own votes but not all of its profit rights, where the parent may have a stake of 100% and no control.
- Shares that a subsidiary holds in the parent are treated as treasury shares: what reaches the parent is the parent's, and none of it flows back to that subsidiary's outside shareholders. A note in the report says so. It names the holders that have a right to the parent's profit, whether or not they're its subsidiaries, in the order in which its classes first list them. In a period, a class lists its opening holders first, and then those that deals have brought in, by name.
- Votes in a company that its own subsidiary holds count toward its total. If P holds 45 of A's 100 shares and A's wholly owned B holds 20, P has 45 of 100 votes and no control.
- A company with no votes is accepted, and nobody controls it. Agreements between shareholders aren't known to the program.

### The register and its refusals
- A name that's blank or has a control character is refused. Of two matching names, the refusal gives the second.
- The line in a refusal is that of the name or the value at fault, and of the second if a field is repeated. For a missing field, it's the line on which the object that lacks it opens. Where a company's name or a deal's date can't be read, the holder at fault is given, or else the field's position, counting from 0, as in `deals[0].date`.
- A company's total votes, its total profit weight and its profit in cents each have to fit in a signed 64-bit number, in every period too. So do each class's issued shares and each number in a deal. Stakes, totals and a company's rows for the year have no limit.

### Years and deals
- A date with a deal starts a period even if its deals change nothing. A name in a deal has to be known even if it buys no shares.
- An empty `deals` or `profit_to` needs a `year` too, and none of the three may be null. Dates run from 0000-01-01 to 9999-12-31.
- Opening holdings are refused even if a deal on the year's first day would mend them, and the message gives that day. Mistakes in dates and in deals' names are reported before those of any period.

### Rounding and display
- Percentages are rounded to four places for display, so those of the causes may not add up in the last place. A change that's too small to show keeps its sign, as in +0.0000%.
- Where two routes' stakes agree to about 15 digits, or are both below 1e-300, and only one can be named, it may be the smaller. The last line then says `perhaps larger`.
- Each cause's effect on profit is rounded on the running total, so the cents add up, and two equal causes can differ by a cent.
- A company's row for the year adds up its periods' rounded figures, so splitting a period can move a cent between the parent and outsiders.
- Counts of days have commas, like other numbers, as in 1,096 days.
- In thousands, where a sum's nearest thousands don't add up, the whole stays, and as few parts as it takes are rounded the other way. Of parts that are equally close to halfway, the one that's printed last goes first. Old outsiders shows the same as Outsiders whenever their cents are the same, even if Outsiders was rounded the other way. An amount that shows as 0 has no sign, and its line is still printed.

# Reviews

## 2027-01-08, of commit 33a4bc1
No bug was found.

### What was tried
All of it was run through the built program.
- 5,000 generated registers, against a model written for this review in Python's fractions. They had up to eight companies with three classes, loops, shares in themselves and in the parent, ties, losses, and amounts near the 64-bit limit. Over half had a year with deals and interim results, and half used `--thousands`. Every figure and named route agreed, and so did all 656 refusals, with their dates. The 15 given cases match too.
- About 90 odd inputs: the largest counts and profits, one vote either side of half, exponents, nulls, repeated keys, misspelled dates, a year of 10,000 years, deals that empty or overfill a class, and unusual names.
- A file that's empty, cut short, doubled, not UTF-8 or reached through a link; a report piped back in; and a full disk.
- Large groups: 100,000 direct subsidiaries (7 s), a chain of 2,000 (6 s), a company with 1,999 holders, a ring of 500, and stakes too small for a float.

### For the owner to decide
README.md or NOTES.md allows each of these, but they could hurt a user. P is the parent, and has no profit of its own.

1. **A year in a tangled group takes minutes, even if no deal touches the tangle.** Take 500 companies, of which 50 each hold about 1% of the other 49, and the rest hang below those in a tree. Deals on 100 dates each issue one share in a company that holds nothing. Only that company's stake changes, but the run took 229 s. With 30 in the tangle it took about a minute. With four random holders each, 500 companies took 131 s for a single period. Is there a time that heavy use has to meet?
2. **In thousands, a total can contradict its only row that isn't zero.** A has 100 shares, and earns 1,400 while P holds 40, and then 1,450 while P holds them all. The year's first table shows P 0, A 2 and Total 1, and the period shows the same 1,450 as 1. A total repeats its row only when there's just one, and that table always has the parent's too. Should it pass over rows of zero? More widely, ten profits of 499 show as ten zeros with a total of 5, which is the second open question in NOTES.md.
3. **In thousands, a row's Change can contradict its other cells.** A earns 3,000, and of its 10,000 shares P holds 5,000 and A holds 1. The row shows Outsiders 1, Old outsiders 2 and Change 0. Should the report say that rounded figures may not add up? Someone who has only the report isn't told.
4. **In thousands, equal portions can show as unequal.** A profit of 3,000 at 50% shows Parent 2 and Outsiders 1, where the ticket's rounding gives 2 and 2. This is the first open question in NOTES.md.
5. **The largest cause can go unnamed, and the report doesn't say so.** P wholly owns X through two companies, and X wholly owns 20 more. Those hold equal parts of 150 others, which each hold 0.6% of T. X holds 0.5% of T too. `--causes 1` names a route of 0.03% for T, and leaves the one of 0.5% in the line for the rest. The default of ten names it. Should the report say when its search stopped early?
6. **A company that's entered twice can be counted twice.** "Mills" and "Mills " are both accepted, print alike, and both go into the total. Should a space at either end of a name be refused?

The readings that the owner has settled were tried too, and work as NOTES.md says: shares in the parent, votes held by a company's own subsidiary, and a closed loop through the parent.

# Notes

## Open questions
- **What is "a loop with no outside owner"?** It's read as companies whose profit rights are all held by one another, even if the parent is one of them. A loop that the parent wholly owns has an owner outside the loop, and is accepted. So is a loop that holds all of its own votes but not all of its profit rights: the parent may then have a stake of 100% and no control. That loop could be refused instead.
- **What if a subsidiary holds shares in the parent?** They're treated as treasury shares: what reaches the parent is the parent's, and none of it flows back to that subsidiary's outside shareholders. The report says so when it happens. The other reading, the reciprocal method, would give outsiders a part of the parent's own profit. If P holds 80% of A and A holds 10% of P, they get none of it now, and would get 1/46.
- **Do a company's votes count when its own subsidiary holds them?** They count toward its total, though shares that it holds directly in itself don't. If P holds 45 of A's 100 shares and A's wholly owned B holds 20, P has 45 of 100 votes and no control. Suspending B's votes would make that 45 of 80, and control.
- **What does "keeps the share percentages" keep?** It's read as keeping the old Python code that turns share classes into direct percentages. Only the following of chains is replaced.
- **How many votes are control?** More than half. Exactly half isn't, and agreements between shareholders aren't known to the program.

## Rules that must always hold
1. The parent's and the outsiders' portions of each profit add up to that profit exactly.
2. A stake counts every chain and every trip round a loop, with nothing rounded.
3. Control comes only from votes held by the parent or by companies that it already controls.
4. Holdings above one hundred percent are refused.
5. A loop with no outside owner is refused.
6. The chains and loops given for a difference are real, and their lines add up to that difference.

## Other rules
- Names are compared exactly as they're spelled, so "Mills" and "Mills " can be two companies. One that's blank or has a control character is refused, and so is a second company, or a second class of one company, with the same name.
- An unknown or repeated field in the register is refused, so that a misspelling can't change a stake.
- A company is refused if none of its shares has a right to profit. One with no votes is accepted, and nobody controls it.
- A company's total votes, its total profit weight and its profit in cents each have to fit in a signed 64-bit number. Stakes and totals have no limit.
- Percentages are rounded to four places for display, so those of the causes may not add up in the last place. A change that's too small to show keeps its sign, as in +0.0000%.
- If several loops have no outside owner, the refusal names one of them.
- Where two routes' stakes agree to about 15 digits and only one can be named, it may be either.
- Each cause's effect on profit is rounded on the running total, so the cents add up, and two equal causes can differ by a cent.
- The note on shares in the parent names the holders that have a right to its profit, whether or not they're its subsidiaries, in the order in which its classes first list them.

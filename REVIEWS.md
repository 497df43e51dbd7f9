# Reviews

## 2027-01-08, of commit 33a4bc1
No bug was found.

### What was tried
All of it was run through the built program.
- 5,000 generated registers, against a model written for this review in Python's fractions. They had up to eight companies with three classes, loops, shares in themselves and in the parent, ties, losses, and amounts near the 64-bit limit. Over half had a year with deals and interim results, and half used `--thousands`. Every figure and named route agreed, and so did all 656 refusals, with their dates. The 15 given cases match too.
- About 90 odd inputs: the largest counts and profits, one vote either side of half, exponents, nulls, repeated keys, misspelled dates, a year of 10,000 years, deals that empty or overfill a class, and unusual names.
- A file that's empty, cut short, doubled, not UTF-8 or reached through a link; a report piped back in; and a full disk.
- Large groups: 100,000 direct subsidiaries (7 s), a chain of 2,000 (6 s), a company with 1,999 holders, a ring of 500, and stakes too small for a float.

### For the owner to decide
README.md or NOTES.md allows each of these, but they could hurt a user. P is the parent, and has no profit of its own.

1. **A year in a tangled group takes minutes, even if no deal touches the tangle.** Take 500 companies, of which 50 each hold about 1% of the other 49, and the rest hang below those in a tree. Deals on 100 dates each issue one share in a company that holds nothing. Only that company's stake changes, but the run took 229 s. With 30 in the tangle it took about a minute. With four random holders each, 500 companies took 131 s for a single period. Is there a time that heavy use has to meet?
2. **In thousands, a total can contradict its only row that isn't zero.** A has 100 shares, and earns 1,400 while P holds 40, and then 1,450 while P holds them all. The year's first table shows P 0, A 2 and Total 1, and the period shows the same 1,450 as 1. A total repeats its row only when there's just one, and that table always has the parent's too. Should it pass over rows of zero? More widely, ten profits of 499 show as ten zeros with a total of 5, which is the second open question in NOTES.md.
3. **In thousands, a row's Change can contradict its other cells.** A earns 3,000, and of its 10,000 shares P holds 5,000 and A holds 1. The row shows Outsiders 1, Old outsiders 2 and Change 0. Should the report say that rounded figures may not add up? Someone who has only the report isn't told.
4. **In thousands, equal portions can show as unequal.** A profit of 3,000 at 50% shows Parent 2 and Outsiders 1, where the ticket's rounding gives 2 and 2. This is the first open question in NOTES.md.
5. **The largest cause can go unnamed, and the report doesn't say so.** P wholly owns X through two companies, and X wholly owns 20 more. Those hold equal parts of 150 others, which each hold 0.6% of T. X holds 0.5% of T too. `--causes 1` names a route of 0.03% for T, and leaves the one of 0.5% in the line for the rest. The default of ten names it. Should the report say when its search stopped early?
6. **A company that's entered twice can be counted twice.** "Mills" and "Mills " are both accepted, print alike, and both go into the total. Should a space at either end of a name be refused?

The readings that the owner has settled were tried too, and work as NOTES.md says: shares in the parent, votes held by a company's own subsidiary, and a closed loop through the parent.

## 2027-01-08, of commit 6df79d8
A second review, of what the first didn't try. It found one bug, which is of time alone, and no wrong figure.

### Bug: a mistake in a late deal takes minutes to refuse
**Input.** 500 companies with deals on 100 dates, which is the size that the ticket on deals calls heavy use. 498 subsidiaries jointly own a central company, which holds about 10% of each. The last deal has a typing mistake, and buys more shares than there are.

```python
import datetime, json

def company(name, issued, holders):
    return {"name": name, "profit": 1000, "classes": [{"issued": issued, "holders": holders}]}

members = range(1, 499)
companies = [company("P", 1000, {})]
companies += [company(f"S{i}", 1000000 + i, {"P": 600000, "Hub": 100000}) for i in members]
companies += [company("Hub", 49800, {f"S{i}": 90 for i in members})]
deals = [{"date": str(datetime.date(2026, 1, 1) + datetime.timedelta(3 * i)),
          "company": f"S{i}", "bought": {"P": 1000}} for i in range(1, 101)]
deals[-1]["bought"]["P"] = 400000
year = {"first": "2026-01-01", "last": "2026-12-31"}
print(json.dumps({"parent": "P", "companies": companies, "year": year, "deals": deals}))
```

**The right answer** is a refusal within seconds. It depends only on counts of shares, and no stake is printed. The same deal dated 2026-01-02 was refused in 2.4 s. With Hub's holdings taken out, and that deal raised to 500,000 so that it still overfills the class, the refusal for 2026-10-28 took 1.7 s. README.md warns that a tangled group's report is slow, but not that its refusal is.

**What the program did.** It printed nothing for 215 s on an idle machine, and then exited with 1 and the right message: `in the period from 2026-10-28: S100: holdings of its ordinary shares are above 100%`. A run names just one mistake, so the user waits again for each later one.

### What else was tried
All of it was run through the built program.
- 600 generated groups of 9 to 24 companies, with `--causes` of 1, 3, 10 and 100,000, against a new model in Python's fractions that lists every route. The exact stakes and all 68,602 lines of causes agreed, and the named routes were always the largest.
- Large shapes: a company with 2,000 holders whose counts of shares all differ, 200 joint ventures of 200 holders, 20,000 subsidiaries with shares in the parent (3 s), a chain of 2,000 listed from the bottom (2 s), 50,000 deals on 100 dates (3 s), and 10,000 causes for each of 30 companies that all hold one another (3 s).
- Python's surroundings: a working folder and a PYTHONPATH with modules of the same names, an empty environment, a link to the program, a missing main.foreign, and 40 runs at once. Stopping the program, or killing its Python, left no partial report and nothing running.
- A register from a pipe, with a byte-order mark and CRLF, or in UTF-16; odd file names; closed standard streams; repeated options; a key that's repeated by way of an escape; a leap day; and names in other scripts.

### For the owner to decide
1. **More on the first review's question about time.** With its last deal mended, the register above took 287 s, beside two other runs, for a report of 236 MB. A single period of that shape with 2,000 subsidiaries took 90 s. Every loop in it has just two companies.
2. **A company that's formed or wound up during the year is refused.** With `issued` of 0 and a deal that issues its first shares, or a deal that cancels them all, the message is "none of its shares has a right to profit". The ticket on deals asks for that, but both are ordinary events. Should such a company just be left out of those periods?
3. **A deal that's pasted twice is applied twice, with no warning.** P holds 6 of 10 shares, and a repeated purchase of 1 gives it 80%. Two equal deals on one day can be real. Should the report list the deals that it used?
4. **Trimming spaces wouldn't stop a company from being counted twice.** "Café" with one character for the é, and "Café" with an e and a combining accent, print alike and both go into the total. Should they be one name?
5. **Some refusals don't name the entry at fault.** A repeated holder gives `"companies[1].classes[0].holders.*": appears twice`, which names neither the holder nor the company, and counts from 0. Should it give the names?

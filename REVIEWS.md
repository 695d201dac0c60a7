# Reviews

## 2027-01-08, at 5b258ea

**No bug found.**

### What was tried
- 4,000 generated runs through the built command, against a model written for this review from README.md. They had many ties, shared tags, both changes of the clocks, stacked rebates and volume rebates. The totals, sums, rows and unmatched bags agreed, as did the lines of the 439 runs that were refused. Shuffling the list changed nothing.
- About 90 odd inputs: spellings of numbers and times, nulls, a repeated field, the largest values, the years 0 and 9999, control characters, and files that were cut short, doubled, swapped or not UTF-8. Each was billed rightly or refused. A full disk exits with 3.
- From another project: writing tariffs, visits, invoices and runs as JSON and reading them back, and runs under generated tariffs.
- 20,000 visits with 300 scans each take 2 to 6 s and 0.8 to 1 GB, even with 3 million unmatched bags. A file of 40,000 visits and 1.2 GB takes 5 s. A run slows with the number of new-route rebates: 20,000 visits without scans take 0.7 s under 2,000 rebates, and 79 s under 200,000, which no real tariff has.

### Gaps, for the owner to decide
Each follows the rules as they're written, but can give a wrong bill without warning. The amounts are under the example tariff, and the costliest come first.

1. **A visit that's handed in twice can still be billed twice.** That happens if the copies are in two runs, or if both the reference and the registration differ invisibly. With a space after the copy's reference, and a non-breaking hyphen, a trailing tab or a trailing non-breaking space in its registration, the example visit comes to 4,488.68 and not 2,249.34. Should registrations match on their letters and digits alone?
2. **A rebate that's listed again with a space after its name is granted twice.** With the 25% rebate repeated as "New route TLL ", the example loses 592.04. Should names match whatever their spaces and case?
3. **The volume rebate depends on how visits are split into runs.** With `after_visits` 2 and `per_visit` 150.00, four visits earn 300.00 in one run, and nothing in two runs of two. Nothing checks a run's dates either: a visit from ten years before counts toward `after_visits`. Should a run state its period?
4. **A slip within the limits is billed.** A weight of 7,370 for 73,708 loses 260.23. Leaving out the first stay, when the next begins 90 minutes after the landing, loses 25.90.
5. **A visit can earn less than `per_visit`.** At 400.00, the example visit earns 341.33. The basis says so, and this is the open question in NOTES.md.
6. **One run can bill a real bag twice,** since the rules take it for two bags. That happens in two ways:
   - Its flights are more than the window apart. A transfer that's offloaded and leaves 49 hours later pays 3.20 on both departures. One that lands unmarked and leaves 2,881 minutes later pays 0.85 and 3.20. If it lands marked, it pays once, but is also listed as billed to nobody.
   - Its flight turns back. A transfer that takes off, lands again and leaves again pays 3.20 twice.
7. **A bag whose flights fall in two runs is billed in both** if no inbound scan marks it: 0.85 and 3.20.
8. **A tag that's reused within the window is billed once.** If KL and then HV each take a local bag away under one tag, a day apart, KL pays nothing. If KL brings the first one in, KL pays nothing and HV pays 3.20 and not 1.90.

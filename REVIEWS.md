# Reviews

## 2027-01-08, at 5b258ea

**No bug found.**

### What was tried
- 4,000 generated runs through the built command, against a model written for this review from README.md. They had many ties, shared tags, both changes of the clocks, stacked rebates and volume rebates. The totals, sums, rows and unmatched bags agreed, as did the lines of the 439 runs that were refused. Shuffling the list changed nothing.
- About 90 odd inputs: spellings of numbers and times, nulls, a repeated field, the largest values, the years 0 and 9999, control characters, and files that were cut short, doubled, swapped or not UTF-8. Each was billed rightly or refused. A full disk exits with 3.
- From another project: writing tariffs, visits, invoices and runs as JSON and reading them back, and runs under generated tariffs.
- 20,000 visits with 300 scans each take 2 to 6 s and 0.8 to 1 GB, even with 3 million unmatched bags. A file of 40,000 visits and 1.2 GB takes 5 s. A run slows with the number of new-route rebates: 20,000 visits without scans take 0.7 s under 2,000 rebates, and 79 s under 200,000, which no real tariff has.

### Gaps, for the owner to decide
Each follows the rules as they're written, but can give a wrong bill without warning. The amounts are under the example tariff, and the costliest come first.

1. **A visit that's handed in twice can still be billed twice.** That happens if the copies are in two runs, or if both the reference and the registration differ invisibly. With a space after the copy's reference, and a non-breaking hyphen, a trailing tab or a trailing non-breaking space in its registration, the example visit comes to 4,488.68 and not 2,249.34. Should registrations match on their letters and digits alone?
2. **A rebate that's listed again with a space after its name is granted twice.** With the 25% rebate repeated as "New route TLL ", the example loses 592.04. Should names match whatever their spaces and case?
3. **The volume rebate depends on how visits are split into runs.** With `after_visits` 2 and `per_visit` 150.00, four visits earn 300.00 in one run, and nothing in two runs of two. Nothing checks a run's dates either: a visit from ten years before counts toward `after_visits`. Should a run state its period?
4. **A slip within the limits is billed.** A weight of 7,370 for 73,708 loses 260.23. Leaving out the first stay, when the next begins 90 minutes after the landing, loses 25.90.
5. **A visit can earn less than `per_visit`.** At 400.00, the example visit earns 341.33. The basis says so, and this is the open question in NOTES.md.
6. **One run can bill a real bag twice,** since the rules take it for two bags. That happens in two ways:
   - Its flights are more than the window apart. A transfer that's offloaded and leaves 49 hours later pays 3.20 on both departures. One that lands unmarked and leaves 2,881 minutes later pays 0.85 and 3.20. If it lands marked, it pays once, but is also listed as billed to nobody.
   - Its flight turns back. A transfer that takes off, lands again and leaves again pays 3.20 twice.
7. **A bag whose flights fall in two runs is billed in both** if no inbound scan marks it: 0.85 and 3.20.
8. **A tag that's reused within the window is billed once.** If KL and then HV each take a local bag away under one tag, a day apart, KL pays nothing. If KL brings the first one in, KL pays nothing and HV pays 3.20 and not 1.90.

## 2027-01-08, a second review, at fc70e05

**One bug found.** No bill was wrong by the rules.

### Bug: a program that reads a saved invoice or run can't be built
**Input.** In an empty folder, run `stet new . tool empty` and `stet add DIR airport/turnaround`. Copy examples/invoice.json into src/, put this in src/main.stet, and run `stet build` or `stet release`.

```stet
import json
import airport/turnaround { Invoice }

const saved: Str = embed "invoice.json"

fn main() -> u8 {
  billed = json.decode_strict<Invoice>(saved) catch _ { return 1 }
  Console.print(turnaround.to_text(billed))
  0
}
```

**The right answer** is a program that prints the example invoice, at 2,249.34. README.md tells callers what they get from "an invoice that's read from older JSON", and test/library.sh reads both an `Invoice` and a `Run` this way from another project.

**What happened.** With stet 20270105-b000e3838, both commands fail and build nothing:

    deps/airport.turnaround/src/lines.stet:74:1: error: contract-partial: This arithmetic may overflow. This is in package `airport/turnaround`. Its author needs to fix it.

`stet build` fails in the same way with `json.decode`, and for a `Run`, a `Statement` or a `Line`. So a billing system that reopens what it has saved can't be shipped. Its author gets no earlier warning, since `stet check`, `test`, `prove`, `run` and `build --dev` all pass. A caller that only bills, prints and writes JSON builds and releases, as does the command.

### What else was tried
- 600 generated runs with 93,000 bags whose journeys were known. The bag lines and unmatched bags were right, and the printed rows, sums and volume rebates agreed with the JSON. Other UTC offsets, escapes, line ends and orders of fields, scans and stays changed nothing. Without `volume_rebate`, the output was that of the build from before that ticket, to the byte.
- 2,838 inputs with one field left out, repeated, of the wrong kind or extreme, and 6,000 spellings of a price. None crashed, and each price was read exactly or refused. Nor did 2,158 changes to a saved run crash a caller's development build.
- Pipes, links, a file that's replaced while it's read, a closed output, and slow readers of a run and of 20,000 refusals. No output was lost without an error, and no run mixed two versions of a file.
- A slip in the last of 20,000 visits is reported within 3 s. A run for 1,196 airlines takes 1 s, and a visit with 20,000 stays 0.4 s.

### More gaps, for the owner to decide
The first five change the example, which comes to 2,249.34, and are billed without warning.

1. **A weight, a passenger count and a visit's length have no plausible upper limit.** A weight in grams gives 802,495.94, and one in pounds 3,153.72. 8,800 passengers for 88 give 142,076.94. Swapping the day and the month in the last stay and the take-off makes a tow of 59 days, and gives 38,923.74.
2. **A mistyped code that's still well formed loses its rebates.** TTL for TLL gives 3,278.44, as does LK for KL.
3. **A tariff's number can be misread.** A `per_flight` of 1.500, which is Dutch for 1,500, is read as 1.50, even in quotes, and gives 2,684.90. A `percent` of 0.25 for 25 gives 2,835.46. Should a price with three decimals be refused even if the last is 0?
4. **Noise levels and limits can be swapped.** That gives a margin of -13.4, class D and 2,515.05. Should a negative margin be refused?
5. **Missing scans look like missing bags.** With no scans, the visit loses 10.00. If the hall gave 50 unreadable local tags as 0000000000, the departure would pay 1.90 for them and not 95.00.
6. **Reading a saved invoice back checks its amounts, but not all of its facts.** One that's changed to "parked 10 min, first 360 min free" still opens, with its 25.90 for parking.
7. **A broken file of over 1 GiB is refused for the wrong reason.** 36,000 visits in 1.3 GB are billed. Cut short, or with a stray comma, they get "is too large: the limit is 1073741823 bytes". An office that split the run for that could lower its airlines' volume rebates.

# Aircraft turnaround charges

This library bills airlines for their visits to a Dutch airport. You give it the airport's tariff and a visit's records, and it charges for weight, noise, passengers, bags and parking, less any rebates. The invoice is in euros, and shows the basis of every charge. The library can also bill a month of visits together, and it comes with a small command.

## Billing a visit

Build the command, and give it the example [tariff](examples/tariff.json), whose prices are made up, and the example [visit](examples/visit.json):

    stet build
    tmp/main examples/tariff.json examples/visit.json

It prints [an invoice](examples/invoice.txt), which is shortened here:

```
Invoice   2027-000412
Airline   KL
...
Charge         Basis                                                      EUR

Arrival        KL1142 from OSL
               landed 2027-04-06 08:05:00 CEST
  Weight       74 t x 4.10 (certified 73,708 kg)                       303.40
  Noise        class C: 12.5% of 303.40                                 37.93
  Passengers   64 local x 1.50                                          96.00
...
On the ground
  Parking      1 period of 60 min x 74 t x 0.35                         25.90
               parked 412 min, first 360 min free
               2027-04-06 08:14:00 CEST to 2027-04-06 15:06:00 CEST

Total                                                                2,249.34
```

Add `--json` to get [the same invoice as JSON](examples/invoice.json). To bill a visit of your own, start from copies of the two example files.

## Billing a month

A *run* bills [a list of visits](examples/visits.json) together. It follows each bag from one aircraft to the next, and gives each airline a statement with its invoices:

    tmp/main --run examples/tariff.json examples/visits.json

```
Statement for HV

Reference    Aircraft  Take-off         EUR
2027-000413  PH-HXA    2027-04-06  3,273.54
...
Run total  EUR 5,520.13
```

[The whole output](examples/run.txt) has both airlines, and `--json` works here too. If any visit is at fault, nothing is billed, and the refusal names each such visit.

## Billing from your own code

In your own project, run `stet add DIR airport/turnaround`, where DIR is this folder. Then you can do all that the command does:

```stet
import json
import airport/turnaround { Tariff, Visit }

pub fn invoice_for(tariff_json: Str, visit_json: Str) -> Text {
  prices = json.decode_strict<Tariff>(tariff_json)
  records = json.decode_strict<Visit>(visit_json)
  turnaround.to_text(turnaround.bill(prices, records))
}

pub fn statements_for(tariff_json: Str, visits_json: Str) -> Text {
  prices = json.decode_strict<Tariff>(tariff_json)
  visits = json.decode_strict<List<Visit>>(visits_json)
  turnaround.run_to_text(turnaround.bill_run(prices, visits))
}
```

## What is proved, and what is only tested

The proofs hold for every tariff and visit. They start at a `Tariff` and each `Visit`, and stop at an `Invoice`, its JSON or a `Run`. They take the records as given, so a bag with two tags is two bags, and [some slips go unnoticed](#slips-that-go-unnoticed). The rules that they mention are in the [reference](#reference).

### Proved of a visit that's billed alone

**The invoice adds up.**
- Each amount follows from its basis, and each total is the sum of its lines.
- The heading and every basis hold the records' facts and the tariff's rates.
- What `to_json` writes is read back by `json.try_decode` as the same invoice.

**Each charge follows its rule.**
- Weight, noise, the minimums and passengers are priced at each flight's own rates. An aircraft without noise figures takes the default class, and any other takes the quietest that it qualifies for.
- A towed aircraft pays the same for parking as one that stood still for as long. No more than the longest taxi is left off either end of the parking clock.
- No flight is billed for a weight of over 700,000 kg, or for more than 1,000 passengers.

**No bag is billed twice on one invoice,** however often it was scanned.
- Every departing bag is billed. One that arrives marked as a transfer, and doesn't leave on this aircraft, isn't.
- A bag that changes aircraft is billed once if an inbound scan marks it as a transfer and it isn't scanned for the first aircraft's departure. Otherwise both visits bill it.

**Rebates never exceed the charges that they apply to,** so the total is never negative.
- Each flight gets just the rebates for its airline, airport and day, in the tariff's order. Each comes off its own kind of charge, in full or until nothing is left. Parking gets none, and an airline that no rebate names pays in full.
- No flight gets two rebates with matching names on the same kind of charge. The check for a rebate that's listed twice refuses just the tariffs that its rule describes.
- The case of A to Z, spacing and punctuation never change what a rebate's name or a registration matches.

**A visit is refused only for a reason.**
- `bill` reports a contradiction exactly when the visit has one of those under [What is refused](#what-is-refused).
- It bills every other visit, unless the charges before any discount or rebate exceed 92 quadrillion euros.
- It can't crash, as long as its built-in rule for Dutch time can be read, which is tested.

### Proved of a run that's billed

**Each bag is billed exactly once,** except that a transfer that never leaves is billed to nobody.
- Bags are told apart, and counted on each invoice, by [the run's rules](#how-a-run-is-billed). A real bag can still be billed twice, or not at all, because of the limits given there.
- Apart from its bags, each invoice keeps all that's proved above of an invoice. A visit that shares no tag with another gets the invoice that it gets alone.

**The statements add up.**
- Each visit is on just its own airline's statement, once. Each airline has one statement, in order of its code, with its invoices by take-off and then reference.
- A statement's five sums are those of its invoices, and its total is the sum of its invoices less its volume rebate. The run's total is the sum of the statements' totals.
- If the same visits are billed in two orders, the two runs are the same.

**Each statement has just the volume rebate that's due.**
- Its amount follows from its basis, and never exceeds what new-route rebates have left of the runway charges.
- It changes no invoice. An airline with no more than `after_visits` visits pays just the sum of its invoices, however busy the others are.

**No visit in it is at fault.** The check behind that finds just the visits at fault, and lists each once, in order, with its place and reference.

### Only tested

- **Reading the files, and the command,** are tested by examples, and on a visit with a million scans, runs of 20,000 visits and files of 1.1 GB. The limits on each value are checked as it's read.
- **Printing** is tested on generated visits, by working each amount out again from the page and comparing each fact with a separate model. A printed run and its volume rebate are tested by examples.
- **Dutch time,** and so the day that earns a rebate, is tested against the calendar, at each change of the clocks from 1996 to 2100 and at midnight on generated days.
- **The reason for a refusal** is tested: which contradiction is named, a taxi's minutes, and the list of faults that a refused run passes on.
- **The rest of a run** is tested: that `bill_run` doesn't crash, that it bills a run with no visit at fault unless an amount is too large, and that the statements' rows and the unmatched bags are right.
- **That names with other letters or digits don't match** is tested on every character of Unicode.
- **Reopening** a run, or an invoice by `json.decode_strict`, is tested on generated ones and from a released program.
- **Using the library from another project** is tested by examples.

## Reference

[NOTES.md](NOTES.md) has the smaller rules, such as how codes and times are written.

### How a visit is priced

The arrival and the departure each have their own rates. The visit's airline pays for both and gets its own rebates. Partners fly under each other's numbers, so a flight's number is only printed. There's no VAT, passenger tax or night surcharge.

| Charge | Rule |
|-|-|
| Weight | A flight pays `per_tonne` for each started tonne of the maximum take-off weight, and for at least `minimum_tonnes`. |
| Noise | It pays the class's `percent` of the weight charge, which is a discount if it's negative. The aircraft's margin is its three certified limits less its three levels, and it takes the first class whose `min_margin` it reaches. The classes run from the quietest, and the last has no `min_margin`. An aircraft without figures takes `default_class`. |
| Minimum | Weight and noise together are raised to `minimum_charge`. Both minimums come before rebates, so a rebate can bring a charge below them. |
| Passengers | The gate's local and transfer counts each have their own rate. |
| Bags | Each tag counts once. A bag transfers if any scan says so, or if it's on both flights. The flight that takes it away pays `transfer_bag`, and the one that brought it pays nothing. Any other bag pays its flight's `local_bag`. |
| Parking | The clock runs from the first on-blocks to the last off-blocks, towing included. After `free_minutes`, each started period costs `per_tonne` for the same tonnes as the weight charge. |
| Rebates | A new-route rebate is for one airline's flights to or from one airport, from `first_day` through `last_day` in Dutch time. It offers a `percent`, or an amount `per_passenger` or `per_flight`, off that flight's `runway` (weight, noise and minimum), `passengers` or `bags` charges. Rebates with different names combine, in the tariff's order, and what those charges can't cover is lost. |

Prices are in whole cents. A percentage is rounded on its own line to the nearest cent, with half a cent going away from zero.

One visit's records can't show what another visit billed. So outside a run, a transferring bag is billed twice if no inbound scan marks it as a transfer, if it's offloaded but left in that departure's scans, or if it's listed under two tags. One that only the inbound scans mark leaves at the local rate, and one that never flies on is billed to nobody.

### How a run is billed

The list of visits may be in any order, or empty. Each visit is priced as above, except that its bags are followed through the whole run:

- The flights that scanned a tag are taken in order of runway time. At a tie, take-offs come first, and then the lower reference.
- Each has the same bag as the flight just before it, if they belong to one visit or are at most `bag_window_minutes` apart. A landing that follows a take-off always begins a new bag.
- A bag transfers if any of its scans says so, or if it has both an arrival and a departure.
- Only its last flight pays: `transfer_bag` if it transfers, and otherwise that flight's `local_bag`. Rebates apply to what the flight then pays. A transferring bag whose last flight is an arrival is billed to nobody, and listed as unmatched.
- An arrival shows its transferring bags as it does alone. Any other bags that a flight doesn't pay for get a line of 0.00, such as "2 billed to a later flight".

A run has these limits:
- **It knows nothing of other runs.** A bag whose flights fall in two runs can be billed in both, or be unmatched in the first. A visit that's handed in to two runs is billed twice.
- **Nothing checks its dates.** A visit from ten years before is billed with the rest, and counts toward a volume rebate.
- **A tag that's reused within the window is taken for one bag,** unless the reuse is a landing that follows a take-off. Only the later flight pays, even if it's another airline's, and perhaps at the transfer rate.
- **One bag is taken for two** if its flights are on different visits and more than the window apart, or if it takes off and lands here again. It can then be billed twice, or be both billed and listed as unmatched.

Each airline gets a statement, in order of its code. It has a row for each visit, by take-off and then reference, then its sums before rebates, its invoices' rebates, any volume rebate, its total and its invoices. The run ends with the unmatched bags, by reference and then tag, and its total. Codes and references sort by character code.

A run of 20,000 visits with 300 scans each takes a few seconds and about 800 MB. It slows with the number of new-route rebates, and takes over a minute if there are 200,000.

### The volume rebate

The tariff may give one, with the same terms for every airline. Both fields are needed: a whole number from 0, and a price.

    "volume_rebate": { "after_visits": 100, "per_visit": 150.00 }

In a run, each airline's visits are counted in the order of its rows. The first `after_visits` earn nothing, and each later one earns `per_visit` off its runway charges. **The count starts afresh in each run,** so a month that's split over two runs can earn less. A visit that's billed outside a run earns none.

**A visit gets no more than new-route rebates have left of its own runway charges,** for its landing and take-off together. The rest is lost, and the basis then says so:

    Volume rebate  2 visits x 150.00                                                               -300.00
    Volume rebate  3 visits x 400.00, with 2 limited to the runway charges left (682.66 in all)  -1,082.66

The rebate comes off the statement's total and the run's, and changes no invoice, row or other sum. A statement has one only if a visit earned it, even if it comes to 0.00.

### What is refused

A visit has a **contradiction** if its take-off isn't after its landing, if it has no stand, if a taxi is too long, or if a stay runs backward, is listed twice, overlaps another or lies outside the visit. These limits catch common clerical slips:

| Slip | Limit |
|-|-|
| A missing first or last stay | A taxi may take at most `max_taxi_minutes`, from the landing to the earliest on-blocks, or from the latest off-blocks to the take-off. Time between stays has no limit, since it's billed as parking. |
| A rebate listed twice | Two rebates with matching names and the same `airline`, `airport` and `applies_to` can't share a day, whatever they offer and whether or not the visit earns them. |
| A weight in tonnes or in grams | The maximum take-off weight is from 600 through 700,000 kg. |
| Too many passengers | Each flight has at most 1,000, local and transferring together. |
| A misplaced decimal point | Each noise level and limit is from 50 through 130 EPNdB. |

A whole run is refused if a visit would be refused alone, if two have exactly the same reference, or if two have matching registrations and each lands before the other takes off. Each visit at fault gets one line on standard error, in the list's order:

    turnaround: visit 1 (2027-000412): visit 4 has the same reference
    turnaround: visit 3 (2027-000414): no stand is recorded
    turnaround: visit 4 (2027-000412): visit 1 has the same reference

Invalid JSON or an invalid value stops at the first error, whose path counts the visits from 0.

Two registrations, or two rebates' names, **match** if they have the same letters A to Z, in either case, and digits 0 to 9, in the same order. Every other character is ignored, though it's still shown as written. So "ph.bxa" matches "PH-BXA", "Malmö" matches "Malm" and not "Malmo", and two names that are all in Greek match each other.

### Slips that go unnoticed

- A slip within the limits is billed, such as a short first stay that's missing, a weight of 7,370 for 73,708 or one in pounds, or a wrong date that lengthens a visit.
- A rebate that's listed again with other letters or digits in its name is granted twice.
- A mistyped code that's well formed, such as TTL for TLL, misses its rebates.
- Noise levels and limits that are swapped give the wrong class.
- A bag without scans isn't billed, and unreadable tags that are all given one number count as one bag.
- A price of 1.500 that was meant as 1,500 is read as 1.50, and a `percent` of 0.25 is a quarter of one percent.
- A saved invoice still opens if its facts were edited, but not its amounts.

### The files and the command

The examples show every field but the last three below. These may be left out, and an unknown field is refused.

| Field | If it's left out |
|-|-|
| The aircraft's `noise` | It takes the default class. |
| `minimum_tonnes`, `minimum_charge`, `new_routes` | There are none. |
| `volume_rebate` | There is none. |
| `bag_window_minutes`, a whole number from 0 | It's 2880. |
| `max_taxi_minutes` in `parking`, a whole number from 0 | It's 90. |

A run's JSON has `statements`, `unmatched_bags` and `total`. A statement has `airline`, `runway`, `passengers`, `bags`, `parking`, `rebates` (negative or zero), any `volume_rebate`, `total` and `invoices`. A volume rebate has `visits` (how many earned it), `per_visit`, `limited_visits` (how many of those got less), `limited_to` (what those got together) and `amount` (negative or zero). An unmatched bag has `reference` and `tag`.

The command exits with 1 if it refuses the tariff or the records, 2 for a wrong command line or a file that it can't read, and 3 if its output couldn't be written. No file is refused for its size. But if one of 1 GiB (1,073,741,824 bytes) or more isn't well-formed JSON, the refusal doesn't say where.

### The library's calls

[turnaround.stet](turnaround.stet) lists what you can use.

- `bill` returns an `Invoice` (src/invoice.stet) for `to_text` or `to_json`, or fails with a `Contradiction` or `TooLarge`. Each of its flights has a `runway_time`, when it landed or took off, which is none only in an invoice that's read from older JSON.
- `bill_run` returns a `Run` (src/runs.stet) for `run_to_text` or `run_to_json`. Its fields are those of its JSON, and each statement has `rows()`. It fails with `Refused`, whose `faults` each have a `place`, a `reference` and a `reason`, or with `TooLarge` if no visit is at fault but an amount doesn't fit.
- `json.decode_strict<Invoice>` or `<Run>` reopens saved JSON, even from before the limits on weight and passengers. It fails with a `json.Error` if an amount doesn't follow from its basis, or a total from its amounts.

A `Tariff` and a `Visit` are plain records, which you can also build in code. A tariff's `volume_rebate` is a `VolumeTerms` and a statement's is a `VolumeRebate`, or none. Building a record panics if a value is out of range, a code or a tag is misspelled, the noise classes are out of order or two rebates overlap. To check first, call `RouteRebates.of`, `Kilograms.of` or `FlightPassengers.of`, which return none instead.

# Aircraft turnaround charges

A library that bills an airline for one visit to a Dutch airport, and a small command that drives it. It takes the tariff and the visit's records, and gives an invoice in euros with the basis of every charge. It also bills a month of visits in one run, with a statement for each airline.

## Running it

    stet build
    tmp/main examples/tariff.json examples/visit.json
    tmp/main --json examples/tariff.json examples/visit.json
    tmp/main --run examples/tariff.json examples/visits.json

They print [examples/invoice.txt](examples/invoice.txt), [examples/invoice.json](examples/invoice.json) and [examples/run.txt](examples/run.txt). A run takes `--json` too. The example [tariff](examples/tariff.json), whose prices are made up, and [visit](examples/visit.json) show every field but the tariff's `bag_window_minutes` and `volume_rebate`, and `max_taxi_minutes`, which goes in its `parking`. You may leave out those three, `minimum_tonnes`, `minimum_charge`, `new_routes` and the aircraft's `noise`. An unknown field is refused.

The command exits with 1 if it refuses the tariff or the records, 2 for a wrong command line or a file that it can't read, and 3 if the invoice or the run couldn't be written. No file is refused for its size. But if one of 1 GiB (1,073,741,824 bytes) or more isn't well-formed JSON, the refusal doesn't say where.

## Using the library

In your own project, run `stet add DIR airport/turnaround`, where DIR is this folder. [turnaround.stet](turnaround.stet) lists what you can use, and the command uses nothing more.

```stet
import json
import airport/turnaround { Tariff, Visit }

pub fn invoice_for(tariff_json: Str, visit_json: Str) -> Text {
  prices = json.decode_strict<Tariff>(tariff_json)
  records = json.decode_strict<Visit>(visit_json)
  turnaround.to_text(turnaround.bill(prices, records))
}
```

A `Tariff` and a `Visit` are plain records, which you can also build in code. `bill` returns an `Invoice` (src/invoice.stet), or fails with a `Contradiction` or `TooLarge`. Each of its flights has a `runway_time`, when it landed or took off. That's none only in an invoice that's read from older JSON without it.

`bill_run` takes a `Tariff` and a list of visits, and returns a `Run` (src/runs.stet) for `run_to_text` or `run_to_json`. Its fields are those of the JSON below, and each statement has `rows()`. It fails with `Refused`, whose `faults` each have a `place`, a `reference` and a `reason`, or with `TooLarge` if no visit is at fault but an amount doesn't fit. A tariff's `volume_rebate` is a `VolumeTerms` and a statement's is a `VolumeRebate`, or none.

To reopen what `to_json` or `run_to_json` wrote, use `json.decode_strict<Invoice>` or `<Run>`. It fails with a `json.Error` if an amount doesn't follow from its basis, or a total from its amounts. What was saved before the limits on weight and passengers still opens.

## How a visit is priced

The arrival and the departure each have their own rates. The visit's airline pays for both and gets its own rebates. Partners fly under each other's numbers, so a flight's number is only printed. There's no VAT, passenger tax or night surcharge. [NOTES.md](NOTES.md) has the smaller rules.

| Charge | Rule |
|-|-|
| Weight | `per_tonne` for each started tonne of the maximum take-off weight, and for at least `minimum_tonnes`. |
| Noise | The class's `percent` of the weight charge, which is a discount if it's negative. The aircraft's margin is its three certified limits less its three levels, and it takes the first class whose `min_margin` it reaches. The classes run from the quietest, and the last has no `min_margin`. An aircraft without figures takes `default_class`. |
| Minimum | Raises weight and noise together to `minimum_charge`. Both minimums come before rebates, so a rebate can bring a charge below them. |
| Passengers | The gate's local and transfer counts, each at its own rate. |
| Bags | Each tag counts once. A bag transfers if any scan says so, or if it's on both flights. The flight that takes it away pays `transfer_bag`, and the one that brought it pays nothing. Any other bag pays its flight's `local_bag`. |
| Parking | From the first on-blocks to the last off-blocks, towing included. After `free_minutes`, each started period costs `per_tonne` for the same tonnes as the weight charge. |
| Rebates | For one airline's flights to or from one airport, from `first_day` through `last_day` in Dutch time. Each offers a `percent`, or an amount `per_passenger` or `per_flight`, off that flight's `runway` (weight, noise and minimum), `passengers` or `bags` charges. Rebates with different names combine, and what those charges can't cover is lost. |

Prices are in whole cents. A percentage is rounded on its own line to the nearest cent, with half a cent going away from zero.

One visit's records can't show what another visit billed, so outside a run, billing a transferring bag once relies on the baggage hall. It's billed twice if no inbound scan marks it as a transfer, if it's offloaded but left in that departure's scans, or if it's listed under two tags. One that only the inbound scans mark leaves at the local rate, and one that never flies on is billed to nobody.

## Billing a run

A run bills a JSON list of visits, which may be in any order, or empty. 20,000 visits with 300 scans each take a few seconds and about 800 MB. Each visit is priced as above, except that its bags are followed through the whole run:

- The flights that scanned a tag are taken in order of runway time. At a tie, take-offs come first, and then the lower reference.
- Each has the same bag as the flight just before it, if they belong to one visit or are at most `bag_window_minutes` apart. That's a whole number from 0, and 2880 if it's left out. A landing that follows a take-off always begins a new bag.
- A bag transfers if any of its scans says so, or if it has both an arrival and a departure.
- Only its last flight pays: `transfer_bag` if it transfers, and otherwise that flight's `local_bag`. Rebates apply to what the flight then pays. A transferring bag whose last flight is an arrival is billed to nobody, and listed as unmatched.
- An arrival shows its transferring bags as it does alone. Any other bags that a flight doesn't pay for get a line of 0.00, such as "2 billed to a later flight".

This has three limits:
- **A run knows nothing of other runs.** A bag whose flights fall in two runs can be billed in both, or be unmatched in the first. A visit that's handed in to two runs is billed twice.
- **A tag that's reused within the window is taken for one bag,** and so is billed once, unless the reuse is a landing that follows a take-off.
- **One bag can be taken for two,** and so be billed twice, if its flights are on different visits and more than the window apart, or if it takes off and lands here again.

Each airline gets a statement, in order of its code. It has a row for each visit, by take-off and then reference, then its sums before rebates, its invoices' rebates, any volume rebate, its total and its invoices. The run ends with the unmatched bags, by reference and then tag, and its total. Codes and references sort by character code.

The JSON has `statements`, `unmatched_bags` and `total`. A statement has `airline`, `runway`, `passengers`, `bags`, `parking`, `rebates` (negative or zero), any `volume_rebate`, `total` and `invoices`. An unmatched bag has `reference` and `tag`.

The whole run is refused if a visit would be refused alone, if two have exactly the same reference, or if one aircraft is on two at once, each landing before the other takes off. Visits are of one aircraft if their registrations match, by the rule under "Clerical slips that are refused". Each visit at fault gets one line on standard error, in the list's order. Invalid JSON or an invalid value stops at the first error, whose path counts the visits from 0.

    turnaround: visit 1 (2027-000412): visit 4 has the same reference
    turnaround: visit 3 (2027-000414): no stand is recorded
    turnaround: visit 4 (2027-000412): visit 1 has the same reference

## The volume rebate

The tariff may give one, with the same terms for every airline. Both fields are needed: a whole number from 0, and a price.

    "volume_rebate": { "after_visits": 100, "per_visit": 150.00 }

In a run, each airline's visits are counted in the order of its rows. The first `after_visits` earn nothing, and each later one earns `per_visit` off its runway charges. **The count starts afresh in each run,** so a month that's split over two runs can earn less. A visit that's billed outside a run earns none.

**A visit gets no more than new-route rebates have left of its own runway charges,** for its landing and take-off together. The rest is lost, and the basis then says so:

    Volume rebate  2 visits x 150.00                                                               -300.00
    Volume rebate  3 visits x 400.00, with 2 limited to the runway charges left (682.66 in all)  -1,082.66

The rebate comes off the statement's total and the run's, and changes no invoice, row or other sum. A statement has one only if a visit earned it, even if it comes to 0.00. In the JSON it has `visits` (how many earned it), `per_visit`, `limited_visits` (how many of those got less), `limited_to` (what those got together) and `amount` (negative or zero).

## Clerical slips that are refused

| Slip | Limit |
|-|-|
| A missing first or last stay | At most `max_taxi_minutes` may pass from the landing to the earliest on-blocks, and from the latest off-blocks to the take-off. It's a whole number from 0, and 90 if it's left out. Time between stays has no limit, since it's billed as parking. |
| A rebate listed twice | Two rebates with matching names and the same `airline`, `airport` and `applies_to` can't share a day, whatever they offer and whether or not the visit earns them. |
| A weight in tonnes or in grams | The maximum take-off weight is from 600 through 700,000 kg. |
| Too many passengers | Each flight has at most 1,000, local and transferring together. |
| A misplaced decimal point | Each noise level and limit is from 50 through 130 EPNdB. |

Two registrations, or two rebates' names, **match** if they have the same letters A to Z, in either case, and digits 0 to 9, in the same order. Every other character is ignored, so "ph.bxa" matches "PH-BXA". They're still shown as written.

A slip within these limits still isn't noticed, such as a short first stay that's missing, a weight of 7,370 for 73,708, or a rebate that's listed again with other letters or digits in its name. These go unnoticed too:
- A wrong date that lengthens a visit.
- A mistyped code that's well formed, such as TTL for TLL.
- Noise levels and limits that are swapped.
- Missing scans.
- A price of 1.500 that was meant as 1,500, and is read as 1.50.
- A saved invoice whose facts were edited, but not its amounts.

## What's proved, and what's tested

Proved of every invoice that `bill` returns:
- No bag is billed twice on it, however often it was scanned, and every departing bag is billed. A bag that arrives marked as a transfer, and doesn't leave on this aircraft, isn't billed on it.
- Parking follows the rule above, so an aircraft that's towed pays the same as one that stood still for as long.
- The parking clock starts at most `max_taxi_minutes` after the landing, and stops at most that long before the take-off.
- The noise class is the default if there are no figures, and otherwise the quietest that they qualify for. The landing and the take-off are each priced by the rules above for weight, noise and the minimum.
- Each flight's local and transferring passengers are billed at that flight's rates.
- No flight is billed for a certified weight of over 700,000 kg, or for more than 1,000 passengers.
- Each flight gets just the rebates for its airline, airport and day, in the tariff's order. Each comes off its own kind of charge, in full or until nothing is left of that charge. Parking gets none. Which Dutch day a time falls on is only tested.
- No flight gets two rebates with matching names on the same kind of charge.
- Rebates, alone or together, never exceed the charges that they apply to, and the total is never negative. An airline that no rebate names pays in full.
- The heading and every basis hold the records' facts and the tariff's rates. That includes each flight's runway time, the noise margin, the minutes parked, the count of onward bags, and what earlier rebates have left for a rebate.
- Each line's amount follows from the numbers in its basis, and each total is the sum of its lines.

Also proved:
- Outside a run, a bag that changes aircraft is billed once if an inbound scan marks it as a transfer and it isn't scanned for the first aircraft's departure. Otherwise both visits bill it.
- `bill` reports a contradiction exactly when the take-off isn't after the landing, there's no stand, a taxi is too long, or a stay runs backward, is listed twice, overlaps another or lies outside the visit. Which of these it names, and the minutes that it gives for a taxi, are only tested.
- `bill` gives an invoice for every other visit, unless the charges before any discount or rebate come to more than 92 quadrillion euros.
- `bill` can't crash, as long as its built-in rule for Dutch time can be read, which is tested.
- What `to_json` writes is read back by `json.try_decode` as the same invoice.
- The check for a rebate that's listed twice refuses a tariff exactly when two rebates have matching names and the same airline, airport and kind of charge, and share a day.
- A registration or a rebate's name matches the same others after the case of its letters A to Z is changed, or characters outside A to Z and 0 to 9 are put in or left out.

Proved of every run that `bill_run` returns:
- Bags are told apart, and counted on each invoice, by the rules under "Billing a run". Each is billed exactly once, except that a transfer that never leaves is billed to nobody. A real bag can still be billed twice, or not at all, because of the three limits given there.
- Apart from the rules for bags, all that's proved above of an invoice holds for each invoice in the run.
- A visit that shares no tag with another gets the invoice that it gets alone.
- Each visit is on just its own airline's statement, once. Each airline has one statement, in order of its code, with its invoices by take-off and then reference.
- Each of a statement's five sums is that of its invoices. Its total is the sum of its invoices less its volume rebate, and agrees with those five sums. The run's total is the sum of the statements' totals.
- Each statement has just the volume rebate that the rules above give. Its amount follows from its basis, and never exceeds what new-route rebates have left of the runway charges.
- The volume rebate's terms change no invoice, and an airline with no more than `after_visits` visits pays just the sum of its invoices, however busy the others are.
- If the same visits are billed in two orders, the two runs are the same.

It's also proved that a run with a visit at fault is never billed. The check behind that finds just the visits at fault, and lists each once, in order, with its place and reference.

For a run, these are only tested:
- `bill_run` doesn't crash, and bills a run with no visit at fault unless an amount is too large.
- A refusal passes on that list of visits, with the right reason for each.
- A statement's rows match its invoices, and the list of unmatched bags is right.

Every proof takes the records as they're given. A bag with two tags is two bags, and a missing stay or a wrong figure isn't noticed if it's within the limits.

The proofs start at a `Tariff` and each `Visit`, and stop at an `Invoice`, its JSON or a `Run`. The rest is only tested:
- **Printing.** On generated visits, each printed amount is worked out again from the basis beside it, each printed fact is compared with a separate model, and the JSON is read back. The example's two invoices and its printed run are compared whole. A volume rebate's line is tested by examples.
- **That names with other letters or digits don't match,** on every character of Unicode, and on generated spellings.
- **Dutch time,** against the calendar: each change of the clocks from 1996 to 2100, and midnight on generated days.
- **Reading and the command,** by examples, on a visit with a million scans under a tariff with 200,000 rebates, on runs of 20,000 visits with 300 scans each, and on whole and broken files of 1.1 GB.
- **Reopening** a run, and an invoice by `json.decode_strict`, on generated ones. Another project is built and released with a reader for every type that has JSON, and is given extreme invoices and runs, and right and wrong lines of every kind.
- **Using the library from another project,** by examples.

The range of each value, the spelling of codes and tags, the order of the noise classes and that no rebates overlap are checked at run time, as they're read from JSON. Code that builds a record that breaks one of these panics there. To avoid that for rebates, gather them in a plain list and call `RouteRebates.of`, which returns none if two overlap. `Kilograms.of` and `FlightPassengers.of` do the same for their limits. The spelling rules are tested with each Latin-1 character in each position.

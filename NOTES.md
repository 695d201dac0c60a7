# Notes

## Open questions
SPEC.md gives no tariff and no record formats, so these were decided here. Each changes what an airline pays.

1. **Which visit pays for a transferring bag?** It's scanned on two aircraft, and the library sees one visit at a time. So the flight that takes the bag away pays, and the flight that brought it doesn't. That relies on the baggage hall: a bag with no inbound scan marked `transfer` is billed to the inbound flight as local, and so twice in all. One that only the inbound scans mark leaves at the local rate. A bag that's offloaded has to be left out of that departure's scans, and one that's given a new tag has to be listed under just one, or it's billed twice too. A bag that's marked `transfer` and never flies on is billed to nobody. Can the hall guarantee all that? If not, billing has to see both visits together.
2. **Is time under tow parking?** Here it is. One clock runs from the first on-blocks to the last off-blocks, at one rate for all stands.
3. **Which minimums are meant?** Here, a minimum weight, and a minimum runway charge for each landing and each take-off. They come before rebates, so a rebate can bring a charge below its minimum.
4. **May rebates be combined?** Here they may, until the charges that they apply to are used up. So a rebate that's listed twice by mistake is granted twice, and if a route's first-year and second-year rebates share a day, that day's flights get both. Should a tariff be refused if two rebates for the same airline, airport and kind of charge share a day?
5. **Are VAT, passenger tax or night surcharges wanted?** SPEC.md names none of them, so none is billed.
6. **How long may an aircraft taxi?** Here, for any time, and it's free. So if the first or the last stay is missing from the records, its parking is lost without warning, even if that's days. With a longest taxi time, such a visit could be refused. Or the clock could run from landing to take-off.
7. **Should unlikely figures be refused?** Here, any value in range is billed. A weight of 74, meant as tonnes, pays for the minimum weight, and a noise level of 9.4 in place of 94 earns the quietest class. Refusing them needs the airport's own limits.
8. **Can a visit's two flights belong to different airlines?** Here the visit's `airline` pays for both, and gets its own rebates on both. A flight's number is only printed, so BT618 on a KL visit gets KL's rebate.
9. **Should the invoice show the landing and take-off times?** Here it shows only the parking times, though a flight's day decides its rebates.

## Rules that must always hold
1. A transferring bag is billed once, however often it's scanned.
2. Towing between stands never restarts free parking.
3. A rebate never exceeds the charges that it applies to, so the airport never pays an airline for a visit.
4. An aircraft without noise figures takes the tariff's default class. One with figures takes the quietest class that they qualify for.
5. Every amount follows from the basis that's shown beside it, and the total is the sum of those amounts, to the cent.
6. Times that contradict each other are refused, and never billed by a guess.

## Other rules
- The tariff has no dates of its own. The caller chooses the one that's in force, and it prices the whole visit.
- An airport goes by its IATA code of three capital letters, an airline by its code of two capitals or a capital and a digit, and a bag by its tag's ten digits. Other spellings are refused.
- A time needs its UTC offset, and has to be in the years 0 to 9999. The printed invoice shows Dutch time, and the JSON one UTC, both with any fraction of a second down to a microsecond.
- Dutch time follows the summer-time rule that has held since 1996, whatever the year.
- The minutes parked are rounded up.
- Noise figures come as all three points or not at all, each above 0 and below 200 EPNdB.
- A stay that's listed twice overlaps itself, and is refused.
- Rebates are taken in the tariff's order. A percentage is of the charges before any rebate, and `per_passenger` counts local and transferring passengers alike.
- Passenger, bag and parking lines are shown even when they come to nothing, and so is an earned rebate with nothing left to apply to.

# Notes

## Open questions
None.

## Rules that must always hold
1. A transferring bag is billed once, however often it's scanned.
2. Towing between stands never restarts free parking.
3. A rebate never exceeds the charges that it applies to, so the airport never pays an airline for a visit.
4. An aircraft without noise figures takes the tariff's default class. One with figures takes the quietest class that they qualify for.
5. Every amount follows from the basis that's shown beside it, and the total is the sum of those amounts, to the cent.
6. Times that contradict each other are refused, and never billed by a guess.
7. On a visit that's billed, the parking clock starts within the longest taxi of the landing, and stops within it of the take-off.
8. No flight gets two rebates of one name on the same kind of charge.

## Other rules
- The tariff has no dates of its own. The caller chooses the one that's in force, and it prices the whole visit.
- An airport goes by its IATA code of three capital letters, an airline by its code of two capitals or a capital and a digit, and a bag by its tag's ten digits. Other spellings are refused.
- A time needs its UTC offset, and has to be in the years 0 to 9999. The printed invoice shows Dutch time, and the JSON one UTC, both with any fraction of a second down to a microsecond. Finer digits are dropped as a time is read, so they don't count toward a taxi or parking.
- Dutch time follows the summer-time rule that has held since 1996, whatever the year.
- The minutes parked are rounded up.
- Noise figures come as all three points or not at all.
- A taxi that's too long is reported only if there's no other contradiction, and the taxi in if both are. The message gives its minutes, rounded up, and the limit, and says that a stay may be missing.
- A stay that's listed twice overlaps itself, and is refused.
- Rebates are taken in the tariff's order. A percentage is of the charges before any rebate, and `per_passenger` counts local and transferring passengers alike.
- Passenger, bag and parking lines are shown even when they come to nothing, and so is an earned rebate with nothing left to apply to.

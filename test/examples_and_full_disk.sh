#!/bin/sh
# Runs the built program, $PROGRAM, on the files in examples/, and again with its output going to a
# full disk.
set -eu
examples=$(dirname "$0")/../examples

"$PROGRAM" "$examples/tariff.json" "$examples/visit.json" > invoice.txt
diff "$examples/invoice.txt" invoice.txt

# An invoice that couldn't be written mustn't look like a success.
code=0
"$PROGRAM" "$examples/tariff.json" "$examples/visit.json" > /dev/full 2> errors || code=$?
test "$code" = 3
grep -q 'the invoice is incomplete' errors

"$PROGRAM" --run "$examples/tariff.json" "$examples/visits.json" > run.txt
diff "$examples/run.txt" run.txt

code=0
"$PROGRAM" --run "$examples/tariff.json" "$examples/visits.json" > /dev/full 2> errors || code=$?
test "$code" = 3
grep -q 'the run is incomplete' errors

# Aircraft turnaround charges

A library that bills an airline for one airport visit, and a small command that drives it.

    stet build
    tmp/main examples/tariff.json examples/visit.json

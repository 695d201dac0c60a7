// The gate's counts of passengers.
import server/scenarios
import ./driver { bill, refusal, total_of, visit_with }

// The example has 97 transferring passengers on its arrival, and 53 on its departure.
test "a flight with more than 1,000 passengers is refused" with scenarios {
  limit = "must be at most 1000, local and transfer together"
  expect bill(visit: visit_with("arrival.passengers.local", "{each(904, Int.max_value())}"))
    == refusal(`invalid visit: "arrival.passengers": ` + limit)
  expect total_of(bill(visit: visit_with("arrival.passengers.local", "903"))) == "3,507.84"

  expect bill(visit: visit_with("departure.passengers.local", each("948", "8800")))
    == refusal(`invalid visit: "departure.passengers": ` + limit)
  expect total_of(bill(visit: visit_with("departure.passengers.local", "947"))) == "16,036.29"
}

test "a negative count of passengers is refused" with scenarios {
  expect bill(visit: visit_with("arrival.passengers.local", "-64"))
    == refusal(`invalid visit: "arrival.passengers.local": can't be negative`)
}

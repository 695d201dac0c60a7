// The aircraft's noise figures, and the tariff's noise classes.
import server/scenarios
import ../samples { tariff_json, visit_json }
import ./driver { bill, quoted, refusal, tariff_with, total_of, visit_with, without_field }

test "a noise level or limit outside 50 to 130 is refused, and not taken for a missing one"
    with scenarios {
  path = "aircraft.noise.lateral.{each("level", "limit")}"
  expect bill(visit: visit_with(path, each("0", "9.4", "49.9", "130.1", "200.0", "938")))
    == refusal("invalid visit: {quoted(path)}: must be 50 to 130")
}

test "a noise level or limit may be 50 or 130" with scenarios {
  (field, decibels, class, total) = each(
    ("level", "50.0", "A", "2,150.73"),
    ("level", "130.0", "D", "2,515.05"),
    ("limit", "50.0", "D", "2,515.05"),
    ("limit", "130.0", "A", "2,150.73"),
  )
  outcome = bill(visit: visit_with("aircraft.noise.lateral.{field}", decibels))
  expect outcome.stdout.contains("class {class} (cumulative")
  expect total_of(outcome) == total
}

test "misspelled or incomplete noise figures are refused, and not taken for missing ones"
    with scenarios {
  expect bill(visit: visit_json.replace(`"noise"`, `"noize"`)).exit_code == 1
  expect bill(visit: without_field(visit_json, "aircraft.noise.lateral.level")).exit_code == 1
}

// The example's classes are A, B, C and D, with a min_margin of 20, 15, 10 and none.
test "noise classes have to give every aircraft exactly one class" with scenarios {
  out_of_order = refusal(`invalid tariff: "noise.classes": must be in order of falling min_margin`)
  expect bill(tariff_with("noise.classes[1].min_margin", "20.0")) == out_of_order
  expect bill(without_field(tariff_json, "noise.classes[1].min_margin")) == out_of_order
  expect bill(tariff_with("noise.classes[1].name", `"A"`))
    == refusal(`invalid tariff: "noise.classes": can't use a name twice`)
  expect bill(tariff_with("noise.classes[3].min_margin", "0"))
    == refusal(`invalid tariff: "noise.classes": must end with a class that has no min_margin`)
  expect bill(tariff_with("noise.default_class", `"E"`))
    == refusal(`invalid tariff: "noise": default_class must name one of the classes`)
}

test "the last noise class's min_margin may be null, unlike a volume rebate" with scenarios {
  expect total_of(bill(tariff_with("noise.classes[3].min_margin", "null"))) == "2,249.34"
}

test "a noise discount of over 100% is refused" with scenarios {
  expect bill(tariff_with("noise.classes[0].percent", "-100.01"))
    == refusal(`invalid tariff: "noise.classes[0].percent": can't be below -100`)
}

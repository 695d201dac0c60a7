import ./samples { sample_tariff }
import ./visit { NoiseLevel }

// The other two points cancel out, so the margin is 100 less the approach level.
fn class_at(approach_level: NoiseLevel) -> Text {
  figures = NoiseFigures {
    lateral: NoisePoint { level: 94.5, limit: 97.0 },
    flyover: NoisePoint { level: 94.3, limit: 91.8 },
    approach: NoisePoint { level: approach_level, limit: 100.0 },
  }

  rate(sample_tariff().noise, figures).class.name
}

test "a margin that's exactly on a threshold gets the quieter class" {
  expect class_at(80.0) == "A"
  expect class_at(80.1) == "B"
  expect class_at(85.0) == "B"
  expect class_at(85.1) == "C"
  expect class_at(90.0) == "C"
  expect class_at(90.1) == "D"
}

test "an aircraft that's over its limits gets the noisiest class" { expect class_at(103.0) == "D" }

test "an aircraft without figures takes the default class, whichever that is" {
  name: Name = each("A", "C", "D")
  rating = rate(NoiseTariff { ..sample_tariff().noise, default_class: name }, none)
  expect rating.class.name == name
  expect rating.margin is none
}

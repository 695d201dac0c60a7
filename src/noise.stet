// Noise classes, and how an aircraft's certified figures place it in one.
import ./money { Percent }
import ./visit { Decibels, Name, NoiseFigures, NoisePoint }

// How far an aircraft is below its three certified limits, added together.
pub type Margin = Decibels

// It's added to the weight charge, and a discount can take all of that but no more.
pub type Adjustment = Percent where it >= -100, "can't be below -100"

pub data NoiseClass { name: Name, min_margin: Margin?, percent: Adjustment }

pub type Classes = List<NoiseClass>
  where ends_with_catch_all(it), "must end with a class that has no min_margin",
    runs_from_quietest(it), "must be in order of falling min_margin",
    has_distinct_names(it), "can't use a name twice"

pub data NoiseTariff { classes: Classes, default_class: Name }
  where classes.any(class => class.name == default_class),
    "default_class must name one of the classes"

fn ends_with_catch_all(classes: [NoiseClass]) -> Bool {
  classes.last() is some(last) and last.min_margin is none
}

fn runs_from_quietest(classes: [NoiseClass]) -> Bool {
  every later in 0..classes.size {
    every earlier in 0..later { is_quieter(classes[earlier], classes[later]) }
  }
}

fn is_quieter(a: NoiseClass, b: NoiseClass) -> Bool {
  high = a.min_margin else return false
  low = b.min_margin else return true
  high > low
}

fn has_distinct_names(classes: [NoiseClass]) -> Bool {
  Set.of(classes.map(class => class.name)).size == classes.size
}

// An aircraft's class. The margin is none if it has no figures, and so took the default class.
pub data Rating { class: NoiseClass, margin: Margin? }

spec fn tenths_below_limits(figures: NoiseFigures) -> Int {
  limits = figures.lateral.limit.units + figures.flyover.limit.units + figures.approach.limit.units
  levels = figures.lateral.level.units + figures.flyover.level.units + figures.approach.level.units
  limits - levels
}

spec fn qualifies(figures: NoiseFigures, class: NoiseClass) -> Bool {
  if class.min_margin is some(needed) { tenths_below_limits(figures) >= needed.units } else { true }
}

// True if `class` is the one that the tariff gives an aircraft with these figures, or with none.
pub spec fn is_right_class(class: NoiseClass, rules: NoiseTariff, figures: NoiseFigures?) -> Bool {
  if not rules.classes.has(class) { return false }
  certified = figures else return class.name == rules.default_class
  qualifies(certified, class) and every other in rules.classes {
    if qualifies(certified, other) and other.min_margin is some(offered) {
      class.min_margin is some(given) and given >= offered
    }
  }
}

// The margin is negative for an aircraft that's over its limits.
pub spec fn is_right_margin(margin: Margin?, figures: NoiseFigures?) -> Bool {
  certified = figures else return margin is none
  margin is some(shown) and shown.units == tenths_below_limits(certified)
}

fn cumulative_margin(figures: NoiseFigures) -> Margin {
  claim result.units == tenths_below_limits(figures)

  margin_at(figures.lateral) + margin_at(figures.flyover) + margin_at(figures.approach)
}

fn margin_at(point: NoisePoint) -> Margin { point.limit - point.level }

pub fn rate(rules: NoiseTariff, figures: NoiseFigures?) -> Rating {
  claim never panics
  claim is_right_class(result.class, rules, figures)
  claim is_right_margin(result.margin, figures)

  certified = figures else {
    class = rules.classes.first_where(class => class.name == rules.default_class) else never
    return Rating { class, margin: none }
  }

  margin = cumulative_margin(certified)
  class = rules.classes.first_where(class => margin >= (class.min_margin else margin)) else never
  Rating { class, margin }
}

// Bills many visits together, so that a bag that's on several of them is billed once.
import json { Json }
import ./billing
import ./faults { Fault }
import ./money { Euro }
import ./statements { Statement }
import ./tariff { Tariff }
import ./tracing { UnmatchedBag }
import ./visit { Visit }

pub type Run {
  pub readonly statements: List<Statement>,         // by airline
  pub readonly unmatched_bags: List<UnmatchedBag>,  // by reference, and then by tag
  pub readonly total: Euro,
}
  claim @total.units == @statements.sum(statement => statement.total.units)

pub Run is Json

// Leaving a visit out could change another's bags, so one fault refuses the whole run.
pub data Refused { faults: List<Fault> }

Refused is Shown {
  fn text(self) -> LogLine { "visits at fault: {@faults.size}" }
}

// Fails with `Refused`, or with `money.TooLarge` if no visit is at fault but an amount doesn't fit.
pub fn bill(prices: Tariff, visits: [Visit]) -> Run uses nothing {
  found = faults.find(prices, visits)
  if not found.is_empty() { fail Refused { faults: found } }

  traced = tracing.trace(visits, prices.bag_window_minutes)
  invoices =
    List.filled_by(visits.size, at => billing.bill_with_bags(prices, visits[at], traced.counts[at]))
  Run(statements.by_airline(invoices), traced.unmatched)
}

fn Run.new(take by_airline: List<Statement>, take unmatched_bags: List<UnmatchedBag>) -> Run {
  var total: Euro = 0
  for statement in by_airline { total = money.add(total, statement.total) }

  Run { statements: by_airline, unmatched_bags, total }
}

// Bills many visits together, so that a bag that's on several of them is billed once.
import json { Json }
import ./bags { BagCounts }
import ./billing
import ./faults { Fault }
import ./invoice { Invoice }
import ./money { Euro }
import ./statements { Statement }
import ./tariff { Tariff }
import ./tracing { UnmatchedBag }
import ./visit { Visit }
import ./volume

pub type Run {
  pub readonly statements: List<Statement>,         // by airline
  pub readonly unmatched_bags: List<UnmatchedBag>,  // by reference, and then by tag
  pub readonly total: Euro,
}
  claim @total.units == @statements.sum(statement => statement.total.units)

pub Run is Json

// Leaving a visit out could change another's bags, so one fault refuses the whole run.
pub data Refused { faults: List<Fault> }

Refused is Shown {
  fn text(self) -> LogLine { "visits at fault: {@faults.size}" }
}

// Fails with `Refused`, or with `money.TooLarge` if no visit is at fault but an amount doesn't fit.
pub fn bill(prices: Tariff, take visits: List<Visit>) -> Run uses nothing {
  spec at_fault = faults.find(prices, old visits)

  claim (fails Refused(_)) == not at_fault.is_empty()
  claim if fails Refused(refused) { refused.faults == at_fault }
  claim if succeeds {
    identical(result, bill_sorted(prices, by_reference(old visits)))
  }

  found = faults.find(prices, visits)
  if not found.is_empty() { fail Refused { faults: found } }

  bill_sorted(prices, by_reference(visits))
}

fn by_reference(take visits: List<Visit>) -> List<Visit> {
  claim is_permutation(result, old visits)
  claim result.sorted((a, b) => a.reference < b.reference)
  claim if faults.have_own_references(old visits) { faults.have_own_references(result) }

  visits.sort_by(records => records.reference[..])
  visits
}

fn bill_sorted(prices: Tariff, visits: [Visit]) -> Run {
  proved require every later in 1..visits.size {
    visits[later - 1].reference < visits[later].reference
  }

  proved require every records in visits { billing.is_consistent(prices, records) }

  // Each visit's invoice is on one statement, once, and there's no other invoice.
  claim if succeeds {
    found = tracing.trace(visits, prices.bag_window_minutes)
    is_permutation(
      statements.all_invoices(result.statements),
      bill_each(prices, visits, found.counts),
    )
      and statements.are_by_airline(result.statements)
      and statements.are_by_takeoff(statements.all_invoices(result.statements))
      and result.unmatched_bags == found.unmatched
  }

  claim if succeeds {
    every statement in result.statements {
      volume.is_due(statement.volume_rebate, statement.invoices, prices.volume_rebate)
    }
  }

  // An airline with too few visits of its own pays just its invoices, however busy the others are.
  claim if succeeds and prices.volume_rebate is some(terms) {
    every statement in result.statements {
      if statement.invoices.size <= terms.after_visits {
        statement.total.units == statement.invoices.sum(billed => billed.total.units)
      }
    }
  }

  traced = tracing.trace(visits, prices.bag_window_minutes)
  invoices = bill_each(prices, visits, traced.counts)
  Run(statements.by_airline(invoices, prices.volume_rebate), traced.unmatched)
}

fn bill_each(prices: Tariff, visits: [Visit], counts: [BagCounts]) -> List<Invoice> {
  proved require counts.size == visits.size
  proved require every records in visits { billing.is_consistent(prices, records) }

  claim if succeeds {
    result.size == visits.size and every at, billed in result {
      billed == billing.bill_with_bags(prices, visits[at], counts[at])
    }
  }

  claim if succeeds {
    every billed in result { billed.departure.runway_time is not none }
  }

  var invoices = List<Invoice>()
  for at, records in visits {
    invoices.push(billing.bill_with_bags(prices, records, counts[at]))
  }

  invoices
}

pub proof fn order_changes_nothing(prices: Tariff, listed: List<Visit>, shuffled: List<Visit>) {
  require is_permutation(listed, shuffled)

  claim if bill(prices, listed) returns one and bill(prices, shuffled) returns other {
    one == other
  }

  if faults.have_own_references(listed) {
    permutation_sorted(
      by_reference(shuffled),
      by_reference(listed),
      (a, b) => a.reference < b.reference,
    )
  }
}

// `visits` is the run's list once it's in order of reference, as `bill` claims.
pub proof fn lone_visit_keeps_its_invoice(prices: Tariff, visits: [Visit], at: Size) {
  require every later in 1..visits.size { visits[later - 1].reference < visits[later].reference }
  require every records in visits { billing.is_consistent(prices, records) }
  require at < visits.size, tracing.shares_no_tag(visits, at)

  claim if bill_sorted(prices, visits) returns run
      and billing.bill(prices, visits[at]) returns alone {
    statements.all_invoices(run.statements).has(alone)
  }
}

fn Run.new(take by_airline: List<Statement>, take unmatched_bags: List<UnmatchedBag>) -> Run {
  var total: Euro = 0
  for statement in by_airline { total = money.add(total, statement.total) }

  Run { statements: by_airline, unmatched_bags, total }
}

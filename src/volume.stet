// The rebate that an airline earns by visiting often within one run.
import json { Json }
import ./invoice { Invoice }
import ./money { Count, Euro, Price }
import ./tariff { VolumeTerms }

pub type VolumeRebate {
  pub readonly visits: Count,  // how many earned it
  pub readonly per_visit: Price,
  // How many of those had less than `per_visit` left of their runway charges, and what they had
  // left together. They get just that.
  pub readonly limited_visits: Count,
  pub readonly limited_to: Price,
  pub readonly amount: Euro,
}
  claim @visits >= max(@limited_visits, 1)
  claim -@amount.units == (@visits - @limited_visits) * @per_visit.units + @limited_to.units
  claim 0 <= -@amount.units <= @visits * @per_visit.units

pub VolumeRebate is Json

pub spec fn cents_in(rebate: VolumeRebate?) -> Int {
  if rebate is some(given) { given.amount.units } else { 0 }
}

// What new-route rebates have left of a visit's runway charges.
pub spec fn cents_left(billed: Invoice) -> Int {
  billed.arrival.runway.total.units + billed.departure.runway.total.units
}

// True if this is the rebate that an airline with these invoices should get.
pub spec fn is_due(rebate: VolumeRebate?, invoices: [Invoice], offered: VolumeTerms?) -> Bool {
  terms = offered else return rebate is none
  if invoices.size <= terms.after_visits { return rebate is none }

  later = invoices[terms.after_visits..]
  rebate is some(given)
    and given.visits == later.size
    and given.per_visit == terms.per_visit
    and given.limited_visits == later.count(billed => cents_left(billed) < terms.per_visit.units)
    and -given.amount.units == later.sum(billed => min(terms.per_visit.units, cents_left(billed)))
}

// `invoices` are one airline's, in the order of its rows.
internal fn earned_by(invoices: [Invoice], terms: VolumeTerms) -> VolumeRebate? {
  claim if succeeds { is_due(result, invoices, terms) }
  claim if succeeds {
    -cents_in(result) <= invoices.sum(billed => cents_left(billed))
  }

  VolumeTerms { after_visits, per_visit } = terms
  if invoices.size <= after_visits { return none }

  var limited_visits: Count = 0, limited_to: Price = 0
  for billed in invoices[after_visits..] {
    left = billed.arrival.runway.total + billed.departure.runway.total
    if left < per_visit {
      limited_visits += 1
      limited_to = money.add(limited_to, left)
    }
  }

  visits = invoices.size - after_visits
  amount = -money.add(money.times(per_visit, visits - limited_visits), limited_to)
  VolumeRebate { visits, per_visit, limited_visits, limited_to, amount }
}

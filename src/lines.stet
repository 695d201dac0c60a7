// The lines of an invoice. A line's amount can only be worked out from its basis, so the two can't
// disagree.
import ./money { Count, Euro, Price }
import ./visit { Kilograms }

pub type Basis = | weight(Weight)

pub data Weight { max_takeoff_kg: Kilograms, tonnes: Count, per_tonne: Price }

// What an airline gets when it checks a line by hand.
pub spec fn cents_for(basis: Basis) -> Int {
  match basis {
    :weight(weight) => weight.tonnes * weight.per_tonne.units
  }
}

pub type Line { pub readonly basis: Basis, pub readonly amount: Euro }
  claim @amount.units == cents_for(@basis)

pub fn Line.new(take basis: Basis) -> Line {
  claim succeeds == money.fits(cents_for(old basis))
  claim if succeeds { result.basis == old basis }

  amount: Euro = match basis {
    :weight(weight) => money.times(weight.per_tonne, weight.tonnes)
  }

  Line { basis, amount }
}

// Air bends a beam, which then acts as a straight one would over an earth k times the size.
import json { Json }

pub const min_k = 0.2
pub const max_k = 100
pub const max_term = 999

pub type Factor = Decimal(2)
pub type DecimalFactor = Factor where 0.2 <= it <= 100

pub type Term = Int where 1 <= it <= 999

// It isn't reduced, so 8/6 and 4/3 are different entries with the same value.
pub data Fraction is Json { over: Term, under: Term } where is_in_range(over, under)

// Whether a fraction is from 0.2 to 100.
fn is_in_range(over: Term, under: Term) -> Bool { under <= 5 * over and over <= 100 * under }

// Stet counts any edit to the types above as a change to how a plan is saved, even naming a
// constant. So they keep their numbers, and these claims hold them to the constants.
claim every k: Factor { (DecimalFactor.of(k) is not none) == (min_k <= k <= max_k) }
claim every number: Int { (Term.of(number) is not none) == (1 <= number <= max_term) }

claim every over: Term {
  every under: Term {
    is_in_range(over, under) == (Factor(min_k) * under <= Factor(1) * over <= Factor(max_k) * under)
  }
}

pub fn Fraction.of(over: Int, under: Int) -> Fraction? {
  spec is_allowed =
    1 <= over <= 999 and 1 <= under <= 999 and 2 * under <= 10 * over <= 1000 * under
  claim (result is not none) == is_allowed
  claim if result is some(made) { made.over == over and made.under == under }

  (top, bottom) = (try Term.of(over), try Term.of(under))
  if is_in_range(top, bottom) { Fraction { over: top, under: bottom } } else { none }
}

pub type KFactor = decimal(DecimalFactor) | fraction(Fraction)

// Either kind is exactly its numerator divided by its denominator.
pub fn KFactor.numerator(self) -> Int {
  match self {
    :decimal(factor) => factor.units
    :fraction(fraction) => fraction.over
  }
}

pub fn KFactor.denominator(self) -> Int {
  match self {
    :decimal(_) => 100
    :fraction(fraction) => fraction.under
  }
}

pub fn KFactor.text(self) -> Text {
  match self {
    :decimal(factor) => "{factor}"
    :fraction(fraction) => "{fraction.over}/{fraction.under}"
  }
}

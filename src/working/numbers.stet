// Whole numbers and vectors of any size, since a working's numbers soon outgrow an Int.
import big { Integer }

pub type BigVector = List<Integer>

// Divides by a number that's known to go in evenly.
pub fn exact_quotient(number: Integer, divisor: Integer) -> Integer {
  division = number.div_rem_truncated(divisor) else panic("a divisor isn't 0")
  if not division.remainder.is_zero() { panic("a working has no fractions") }
  division.quotient
}

// Whole numbers and vectors of any size, since a working's numbers soon outgrow an Int.
import big { Integer, Nat }
import ../algebra/product { product }

pub type BigVector = List<Integer>

pub spec fn values_of(numbers: [Integer]) -> [Int] { numbers.map(number => number.value()) }

// Divides by a number that's known to go in evenly.
pub fn exact_quotient(number: Integer, divisor: Integer) -> Integer {
  claim divisor.value() != 0 and result.value() * divisor.value() == number.value()

  division = number.div_rem_truncated(divisor) else panic("a divisor isn't 0")
  if not division.remainder.is_zero() { panic("a working has no fractions") }
  division.quotient
}

// The greatest common factor, which is 0 only if every number is.
pub fn common_factor(numbers: [Integer]) -> Integer {
  var factor = Nat.zero()
  for number in numbers {
    factor = factor.gcd(number.magnitude)
    if factor.to_u64() == 1 { break }
  }

  factor.to_integer()
}

// The least positive number whose product with `entry` is a multiple of `pivot`.
pub fn least_scale(entry: Integer, pivot: Integer) -> Integer {
  exact_quotient(pivot.abs(), entry.magnitude.gcd(pivot.magnitude).to_integer())
}

pub fn big_product(numbers: [Integer]) -> Integer {
  claim result.value() == product(values_of(numbers))

  var total = Integer.from_int(1)
  for number in numbers { total = total.mul(number) }

  total
}

pub proof fn product_grows(numbers: [Integer], last: Integer) {
  claim product(values_of(numbers + [last])) == product(values_of(numbers)) * last.value()
}

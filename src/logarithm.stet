// Logarithms of probabilities, as exact decimals.
//
// With floats, a sum would depend on the order of its terms, and ln 2 + ln 3 needn't equal ln 6. So
// rounding would decide between two labels that are really tied. Here only the logarithms of primes
// are rounded, and every other is a sum of those, so equal probabilities get equal scores.

pub type Logarithm = Decimal(12)
pub type LogProbability = Logarithm where it <= 0

// A Count has under 30 prime factors, so its logarithm is off by under 2e-11. The true logarithms
// of two Counts are at least 1e-9 apart, so rounding never changes which is larger.
pub type Count = Int where 1 <= it <= 1_000_000_000

fn ln(count: Count) -> Logarithm {
  var sum: Logarithm = 0, left: Int = count, divisor = 2
  while divisor * divisor <= left {
    if left % divisor == 0 {
      sum += ln_of_prime(divisor)
      left /= divisor
    } else {
      divisor += 1
    }
  }

  if left > 1 { sum + ln_of_prime(left) } else { sum }
}

fn ln_of_prime(prime: Int) -> Logarithm {
  Logarithm.from_float(F64(prime).ln(), :half_even) else panic("an Int's logarithm is under 44")
}

// The denominator of some probabilities, with its logarithm worked out once for all of them.
pub type Denominator { size: Count, logarithm: Logarithm }

pub fn Denominator.new(size: Count) -> Denominator { Denominator { size, logarithm: ln(size) } }

// Returns ln(numerator / denominator).
pub fn Denominator.log_probability(self, numerator: Count) -> LogProbability {
  require numerator <= @size

  ln(numerator) - @logarithm
}

// Logarithms of probabilities, as exact decimals.
//
// With floats, a sum would depend on the order of its terms, and ln 2 + ln 3 needn't equal ln 6. So
// rounding would decide between two labels that are really tied. Here only the logarithms of primes
// are rounded, and every other is a sum of those, so equal probabilities get equal scores.
import ./binary_log { true_log2 }

pub type Logarithm = Decimal(12)
pub type LogProbability = Logarithm where it <= 0

// A Count has under 30 prime factors, so its logarithm is off by under 2e-11. The true logarithms
// of two Counts are at least 1e-9 apart, so rounding never changes which is larger.
pub const max_count = 1_000_000_000
pub type Count = Int where 1 <= it <= max_count

// This is ln 2 to 18 places. A base-2 logarithm times that has `unit` parts in each 1e-12.
const ln_2 = 693_147_180_559_945_309
const unit: i128 = i128(1_000_000) << binary_log.places

// How far `logarithm` is from the true ln(n), in parts of a `unit`.
spec fn error_in(logarithm: Logarithm, n: Int) -> Int {
  logarithm.units * unit - true_log2(n) * ln_2
}

pub fn ln(count: Count) -> Logarithm {
  claim never panics
  claim terminates
  claim -20 * unit < error_in(result, count) < 20 * unit
  claim 0 <= result.units < 22_000_000_000_000
  claim if count == 1 { result == 0 }

  var sum: Logarithm = 0, left: Int = count, divisor = 2
  spec var factors = 0
  while divisor * divisor <= left {
    invariant 2 <= divisor <= 40_000 and 0 <= factors < 30 and 1 <= left <= max_count >> factors
    invariant 0 <= sum.units <= factors * 22_000_000_000_000
    invariant 3 * (error_in(sum, count) + true_log2(left) * ln_2).abs() <= 2 * factors * unit
    decreases left + 40_000 - divisor

    if left % divisor == 0 {
      proof binary_log.true_log2_of_product(divisor, left / divisor)
      prove 1 <= left / divisor <= left / 2
      sum += ln_of_prime(divisor)
      left /= divisor
      spec factors += 1
    } else {
      divisor += 1
    }
  }

  proof binary_log.true_log2_of_product(1, 1)
  proof binary_log.true_log2_is_small(count)
  if left > 1 { sum + ln_of_prime(left) } else { sum }
}

// Most counts are small or have small factors, so the build works those logarithms out.
const table_size = 1_024
const small = Table { logarithms: List.filled_by(table_size, at => rounded_ln(at + 1)) }

type Table { logarithms: List<Logarithm> }
  claim @logarithms.size == table_size
  claim every at, logarithm in @logarithms { logarithm == rounded_ln(at + 1) }

fn ln_of_prime(prime: Count) -> Logarithm {
  claim result == rounded_ln(prime)

  if prime <= table_size { small.logarithms[prime - 1] } else { rounded_ln(prime) }
}

// Rounds to the nearest 1e-12.
fn rounded_ln(prime: Count) -> Logarithm {
  claim 5 * error_in(result, prime).abs() <= 3 * unit
  claim 0 <= result.units < 22_000_000_000_000

  Logarithm.units(Int((i128(binary_log.log2(prime)) * ln_2 + unit / 2) / unit))
}

// Rounding never changes which of two logarithms is larger.
pub proof fn ln_grows(low: Count, high: Count) {
  require low < high

  claim ln(low) < ln(high)

  binary_log.true_log2_grows(low, high)
}

// Remembers each logarithm that it's asked for, since a large count takes long to factor.
pub type Logarithms { known: Map<Count, Logarithm> }
  claim every count, logarithm in @known { logarithm == ln(count) }

pub fn Logarithms.new() -> Logarithms { Logarithms { known: Map() } }

pub fn Logarithms.of(edit self, count: Count) -> Logarithm {
  claim result == ln(count)

  if @known.get(count) is some(logarithm) { return logarithm }
  logarithm = ln(count)
  @known[count] = logarithm
  logarithm
}

// The denominator of some probabilities, with its logarithm worked out once for all of them.
pub type Denominator { pub readonly size: Count, logarithm: Logarithm }
  claim @logarithm == ln(@size)

pub fn Denominator.new(size: Count) -> Denominator {
  claim result.size == size

  Denominator { size, logarithm: ln(size) }
}

// Returns ln(numerator / denominator).
pub fn Denominator.log_probability(self, numerator: Count) -> LogProbability {
  require numerator <= @size

  // A LogProbability is finite and at most zero, and testing that never fails.
  claim never panics
  claim result.units == ln(numerator).units - ln(@size).units

  // Only what's certain has a logarithm of zero.
  claim (result == 0) == (numerator == @size)

  prove if numerator < @size { ln(numerator) < ln(@size) } by { ln_grows(numerator, @size) }
  ln(numerator) - @logarithm
}

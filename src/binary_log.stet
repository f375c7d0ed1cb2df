// Base-2 logarithms, worked out with integers alone so that their error can be proved.
part proofs/binary_log

// A logarithm is an Int that has this many binary places.
pub const places = 56

pub const max_argument = 1 << 30

// The true log2(n), rounded down to 56 places. Squaring n doubles its logarithm, so doing that 56
// times moves those places into the whole part.
pub spec fn true_log2(n: Int) -> Int {
  opaque

  claim result >= 0

  whole_log2(squared(n, places))
}

spec fn squared(n: Int, times: Int) -> Int {
  opaque

  claim if n >= 1 { result >= 1 }

  if times <= 0 { n } else { squared(n, times - 1) * squared(n, times - 1) }
}

spec fn whole_log2(n: Int) -> Int {
  opaque

  claim result >= 0
  claim if n >= 1 { two_to(result) <= n < two_to(result + 1) }

  if n < 2 { 0 } else { 1 + whole_log2(n / 2) }
}

spec fn two_to(k: Int) -> Int {
  opaque

  claim result >= 1

  if k <= 0 { 1 } else { 2 * two_to(k - 1) }
}

// A number from 1 up to 2, with 61 binary places.
const one = 1 << 61
type Mantissa = Int where one <= it < 2 * one

// Squares n as `true_log2` does, but keeps only its exponent and its leading bits.
pub fn log2(n: Int) -> Int {
  require 1 <= n <= max_argument

  claim never panics
  claim terminates
  claim result <= true_log2(n) <= result + 2
  claim 0 <= result < 31 << places

  var (exponent, mantissa) = normalized(n)
  for done in 0..places {
    invariant 0 <= exponent < 31 << done
    invariant is_near(squared(n, done), exponent, mantissa, (1 << done) - 1)

    (carry, next) = square(mantissa)
    proof squaring_stays_near(squared(n, done), exponent, mantissa, (1 << done) - 1, carry, next)

    exponent = 2 * exponent + carry
    mantissa = next
  }

  proof near_gives_log(squared(n, places), exponent, mantissa, (1 << places) - 1)
  exponent
}

// Returns n as an exponent and a mantissa.
fn normalized(n: Int) -> (Int, Mantissa) {
  require 1 <= n <= max_argument

  claim 0 <= result.0 <= 30 and two_to(result.0) * result.1 == n * one

  var exponent = 30, scaled = n << 31
  proof two_to_30()
  while scaled < one {
    // Each doubling moves a factor of two out of the exponent.
    invariant two_to(exponent) * scaled == n * one
    decreases one * 2 - scaled

    scaled *= 2
    exponent -= 1
  }

  (exponent, scaled)
}

// Returns the square, rounded down, as an exponent and a mantissa.
fn square(mantissa: Mantissa) -> (Int, Mantissa) {
  claim 0 <= result.0 <= 1 and is_square(mantissa, result.0, result.1)

  product = Int((i128(mantissa) * i128(mantissa)) >> 61)
  if product >= 2 * one { (1, product / 2) } else { (0, product) }
}

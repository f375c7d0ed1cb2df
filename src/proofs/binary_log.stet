// The lemmas behind binary_log.stet's claims.
part of binary_log

proof fn two_to_30() { claim two_to(30) == 1 << 30 }

// Says that `next` times 2^carry is the square of `mantissa`, rounded down.
spec fn is_square(mantissa: Int, carry: Int, next: Int) -> Bool {
  next * (1 + carry) * one <= mantissa * mantissa < (next + 1) * (1 + carry) * one
}

// Says that `mantissa` times 2^exponent is n, or is short of it by at most `error` parts in 2^61.
spec fn is_near(n: Int, exponent: Int, mantissa: Int, error: Int) -> Bool {
  n * (one - error) <= two_to(exponent) * mantissa <= n * one
}

proof fn two_to_sum(a: Int, b: Int) {
  require a >= 0, b >= 0
  claim two_to(a + b) == two_to(a) * two_to(b)

  if a > 0 { two_to_sum(a - 1, b) }
}

proof fn two_to_order(a: Int, b: Int) {
  require two_to(a) < two_to(b)
  claim a < b
}

// Squaring doubles the error, and rounding the square adds one to it.
proof fn squaring_stays_near(
  n: Int,
  exponent: Int,
  mantissa: Int,
  error: Int,
  carry: Int,
  next: Int,
) {
  require n >= 1, exponent >= 0, mantissa >= 0, 0 <= 2 * error < one, 0 <= carry <= 1, next >= one
  require is_near(n, exponent, mantissa, error)
  require is_square(mantissa, carry, next)
  claim is_near(n * n, 2 * exponent + carry, next, 2 * error + 1)

  two_to_sum(exponent, exponent)
  scale = two_to(exponent) * two_to(exponent)
  square_grows(two_to(exponent) * mantissa, n * one)

  square_grows(n * (one - error), two_to(exponent) * mantissa)
  mul_monotonic(mantissa * mantissa, next * (1 + carry) * (one + 1), scale)
}

proof fn near_gives_log(n: Int, exponent: Int, mantissa: Int, error: Int) {
  require n >= 1, exponent >= 0, one <= mantissa < 2 * one, 0 <= 2 * error <= one
  require is_near(n, exponent, mantissa, error)
  claim exponent <= whole_log2(n) <= exponent + 2

  two_to_order(exponent, whole_log2(n) + 1)
  two_to_order(whole_log2(n), exponent + 3)
}

proof fn squared_product(a: Int, b: Int, times: Int) {
  claim squared(a * b, times) == squared(a, times) * squared(b, times)

  if times > 0 { squared_product(a, b, times - 1) }
}

proof fn whole_log2_of_product(a: Int, b: Int) {
  require a >= 1, b >= 1
  claim 0 <= whole_log2(a * b) - whole_log2(a) - whole_log2(b) <= 1

  (x, y) = (whole_log2(a), whole_log2(b))
  two_to_sum(x, y)
  two_to_sum(x + 1, y + 1)
  two_to_order(x + y, whole_log2(a * b) + 1)
  two_to_order(whole_log2(a * b), x + y + 2)
}

// A product's logarithm is the sum of its factors', apart from the rounding.
pub proof fn true_log2_of_product(a: Int, b: Int) {
  require a >= 1, b >= 1
  claim 0 <= true_log2(a * b) - true_log2(a) - true_log2(b) <= 1

  squared_product(a, b, places)
  whole_log2_of_product(squared(a, places), squared(b, places))
}

// The ratio of two arguments is at least 1 + 2^-30, and each squaring doubles that margin.
proof fn ratio_grows(low: Int, high: Int, times: Int) {
  require 1 <= low < high <= max_argument, times >= 0
  claim squared(low, times) * ((1 << 30) + two_to(times)) <= squared(high, times) * (1 << 30)

  if times > 0 {
    ratio_grows(low, high, times - 1)
    (a, b, gap) = (squared(low, times - 1), squared(high, times - 1), two_to(times - 1))
    square_grows(a * ((1 << 30) + gap), b * (1 << 30))
  }
}

// So after 30 squarings the ratio is at least 2.
proof fn gap_grows(low: Int, high: Int, times: Int) {
  require 1 <= low < high <= max_argument, times >= 0
  claim squared(low, 30 + times) * two_to(two_to(times)) <= squared(high, 30 + times)

  if times == 0 {
    ratio_grows(low, high, 30)
  } else {
    gap_grows(low, high, times - 1)
    (a, b, gap) = (squared(low, 29 + times), squared(high, 29 + times), two_to(times - 1))
    two_to_sum(gap, gap)
    square_grows(a * two_to(gap), b)
  }
}

// The logarithms of two arguments are at least 2^-30 apart.
pub proof fn true_log2_grows(low: Int, high: Int) {
  require 1 <= low < high <= max_argument
  claim true_log2(low) + (1 << 26) <= true_log2(high)

  gap_grows(low, high, 26)
  two_to_sum(true_log2(low), two_to(26))
  two_to_order(true_log2(low) + two_to(26), true_log2(high) + 1)
}

proof fn square_grows(low: Int, high: Int) {
  require 0 <= low <= high
  claim low * low <= high * high
}

pub proof fn true_log2_is_small(n: Int) {
  require 1 <= n <= max_argument
  claim true_log2(n) < (31 << places) + 2

  prove log2(n) < 31 << places
}

test "known values" {
  expect Denominator(1).log_probability(1) == 0 and Denominator(7).log_probability(7) == 0
  expect Denominator(2).log_probability(1) == -0.693147180560
}

test "a logarithm is within 2e-11 of the true one" (count: Count) {
  expect (F64(ln(count).units) / 1e12 - F64(count).ln()).abs() < 2e-11
}

type Factor = Int where 1 <= it <= 31_622

test "the logarithm of a product is exactly the sum of the logarithms" (a: Factor, b: Factor) {
  expect ln(a * b) == ln(a) + ln(b)
}

// Rounding is likeliest to push a log probability over zero when its numerator is one short.
test "a probability that's just under one has a negative logarithm" {
  for (low, high) in [
    (2, 20_000),
    ((1 << 29) - 200, (1 << 29) + 200),
    (999_999_500, 1_000_000_000),
  ] {
    for size in low..=high { expect Denominator(size).log_probability(size - 1) < 0 }
  }
}

// The proofs take the constant for ln 2 on trust. These values are from Python's decimal module.
test "the logarithms of some primes are right to 12 places" {
  expect ln(3) == 1.098612288668 and ln(65_537) == 11.090370147632
  expect ln(999_999_937) == 20.723265773946
}

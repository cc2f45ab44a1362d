// Logarithms in fixed point.

pub const fraction_bits = 24

// Each squaring of the mantissa gives one more bit of the fraction.
pub fn log2(number: i128) -> Int {
  require 0 < number < 1 << 90

  var mantissa = number << 30, logarithm = 0
  while mantissa >= 1 << 31 {
    mantissa >>= 1
    logarithm += 1
  }

  for _ in 0..fraction_bits {
    mantissa = (mantissa * mantissa) >> 30
    bit = Int(mantissa >> 31)
    mantissa >>= bit
    logarithm = 2 * logarithm + bit
  }

  logarithm
}

test "it agrees with floating point" (number: u64) {
  if number == 0 { return }
  expect (F64(log2(i128(number))) - F64(number).log2() * F64(1 << fraction_bits)).abs() < 2.0
}

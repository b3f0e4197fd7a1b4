// Exact division by a number that seldom changes, done as a multiplication (Granlund and
// Montgomery's method). That takes a third as long, and leaves the processor's divider free.

type Natural = Int where it >= 0
type Shift = Int where 0 <= it < 63

pub type Divisor { multiplier: u64, shift: Shift }

pub fn Divisor.new(value: Int) -> Divisor {
  require value >= 2

  shift = (value - 1).bit_width() - 1
  (quotient, _) = u64(1 << shift).div_wide(0, u64(value))
  Divisor { multiplier: quotient + 1, shift }
}

pub fn Divisor.divide(self, amount: Natural) -> u64 { u64(amount).mul_high(@multiplier) >> @shift }

// `over / under`, in 64 binary places and rounded up. Multiplying by it with `mul_high` gives just
// `amount * over / under`, as long as `amount * under` is below 2^64.
pub inline fn ratio(over: Natural, under: Natural) -> u64 {
  require over < under

  (quotient, _) = u64(over).div_wide(0, u64(under))
  quotient + 1
}

test "it agrees with plain division, on both sides of a multiple" (a: u64, b: u64, bits: u8) {
  value = max(Int(a >> 1) >> (bits % 63), 2)
  amount = each(Int(b >> 1), Int.max_value())
  multiple = amount - amount % value
  for near in [amount, multiple, max(multiple - 1, 0)] {
    expect Divisor.new(value).divide(near) == near / value
  }
}

test "it divides by the powers of two, and their neighbors" {
  value = max((1 << each(1..63)) + each(-1, 0, 1), 2)
  expect Divisor.new(value).divide(Int.max_value()) == Int.max_value() / value
}

// Divides by a fixed number with a multiplication, which is several times as quick.

// The multiplication is exact for numbers below this.
const small = 1 << 31

// `reciprocal` is 2^63 / `value`, rounded up.
pub type Divisor { value: Int where it > 0, reciprocal: u64 }

pub fn Divisor.new(value: Int) -> Divisor {
  require value > 0

  Divisor { value, reciprocal: (u64(1) << 63).ceil_div(u64(value)) }
}

// How many times it goes into `number` with something left over, which is 0 for 1 or less.
pub inline fn Divisor.times_below(self, number: Int) -> Int {
  below = max(number, 1) - 1
  if below < small { Int(u64(2 * below).mul_high(@reciprocal)) } else { below / @value }
}

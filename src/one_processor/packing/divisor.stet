// Divides by a fixed number with a multiplication, which is several times as quick.

// The multiplication is exact for numbers below this.
const small = 1 << 31

// `reciprocal` is 2^63 / `value`, rounded up.
pub type Divisor { pub readonly value: Int where it > 0, reciprocal: u64 }
  claim 1 << 63 <= @reciprocal * @value < (1 << 63) + @value

pub fn Divisor.new(value: Int) -> Divisor {
  require value > 0
  claim result.value == value

  Divisor { value, reciprocal: (u64(1) << 63).ceil_div(u64(value)) }
}

// How many times it goes into `number` with something left over, which is 0 for 1 or less.
pub inline fn Divisor.times_below(self, number: Int) -> Int {
  claim result == (max(number, 1) - 1) / @value

  below = max(number, 1) - 1
  if below < small { Int(u64(2 * below).mul_high(@reciprocal)) } else { below / @value }
}

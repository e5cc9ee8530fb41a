// Quotients with a fixed number of decimal places. They're worked out in whole numbers, because a
// float would lose the last digits of a long time, and round some exact halves down.

// With two places, 1.25 is 125 units.
pub data Figure { units: i128, places: Size }

pub spec fn power_of_ten(places: Int) -> Int {
  decreases max(places, 0)
  claim result >= 1

  if places <= 0 { 1 } else { 10 * power_of_ten(places - 1) }
}

// Whether the exact quotient is from half a unit below it, up to but not including half above.
pub spec fn Figure.is_nearest(self, dividend: Int, divisor: Int) -> Bool {
  (2 * @units - 1) * divisor <= 2 * dividend * power_of_ten(@places) < (2 * @units + 1) * divisor
}

pub fn Figure.of(dividend: i128, divisor: i128, places: Size) -> Figure? {
  require dividend >= 0, divisor >= 0
  claim (result is none) == (divisor == 0)
  claim if result is some(figure) {
    figure.places == places and figure.is_nearest(dividend, divisor)
  }

  var scaled = dividend
  for done in 0..places {
    invariant scaled == dividend * power_of_ten(done)

    scaled *= 10
  }

  Figure { units: try scaled.div_round(divisor, :half_up), places }
}

pub fn Figure.text(self) -> Text {
  digits = "{@units}".pad_start(@places + 1, '0')
  point = digits.size - @places
  if @places == 0 { digits } else { "{digits[..point]}.{digits[point..]}" }
}

expect Figure.of(100, 16, 1)?.text() == "6.3"
expect Figure.of(3, 640, 6)?.text() == "0.004688"
expect Figure.of(9995, 1000, 2)?.text() == "10.00"
expect Figure.of(5, 2, 0)?.text() == "3"

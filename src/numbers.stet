// The numbers that a number column holds, and their units.
import unicode

pub type Number = Decimal(6)

// Returns none if the text isn't a number, or is one that would have to be rounded to fit.
pub fn read(text: Str) -> Number? { Number.read(unicode.trim(text)) }

pub fn write(number: Number) -> Text { number.text().without_trailing_zeros() }

// How many decimal places a column shows.
pub type Places = Int where 0 <= it <= 6

// Rounds half to even, and counts in units of the last place, so 1.26 to one place is 13. It isn't
// a Number, since the largest ones round up to more than that can hold.
fn round(number: Number, places: Places) -> Int {
  claim is_nearest(result, number.units, 10.pow(6 - places))

  number.div(10.pow(6 - places), :half_even).units
}

// Whether no whole number of steps is nearer to `exact` than `steps`, which is even in a tie.
spec fn is_nearest(steps: Int, exact: Int, step: Int) -> Bool {
  twice_error = 2 * (steps * step - exact)
  -step < twice_error < step or ((twice_error == step or twice_error == -step) and steps % 2 == 0)
}

// Writes a number with exactly that many places. One that rounds to zero has no sign.
pub fn write_rounded(number: Number, places: Places) -> Text {
  claim result.size <= 50  // So it's never too long to be sent back.

  (rounded, one) = (round(number, places), 10.pow(places))
  if places == 0 { return "{rounded}" }
  sign = if rounded < 0 { "-" } else { "" }
  "{sign}{(rounded / one).abs()}.{(rounded % one).abs().zero_pad(places)}"
}

pub type Factor = Decimal(9) where it > 0

// A change of unit: new = (old - subtract) * multiply / divide + add.
pub data Scale { subtract: Number, multiply: Factor, divide: Factor, add: Number }

pub fn Scale.inverse(self) -> Scale {
  Scale { subtract: @add, multiply: @divide, divide: @multiply, add: @subtract }
}

// Rounds to the nearest Number. Returns none if the result is too large, or so small that rounding
// would leave nothing of it.
pub fn Scale.apply(self, number: Number) -> Number? {
  shifted = try number.checked_sub(@subtract)
  scaled = try shifted.mul_div(@multiply.units, @divide.units, :half_even)
  if scaled == 0 and shifted != 0 { return none }
  scaled.checked_add(@add)
}

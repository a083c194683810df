// The numbers that a number column holds.
import unicode

pub type Number = Decimal(6)

// Returns none if the text isn't a number, or is one that would have to be rounded to fit.
pub fn read(text: Str) -> Number? { Number.read(unicode.trim(text)) }

pub fn write(number: Number) -> Text { number.text().without_trailing_zeros() }

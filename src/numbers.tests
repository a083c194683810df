test "a number is written to exactly its places, with halves rounded to even" {
  (text, places, written) = each(
    ("7", 1, "7.0"),
    ("7.05", 4, "7.0500"),
    ("0.25", 1, "0.2"),
    ("0.35", 1, "0.4"),
    ("0.250001", 1, "0.3"),
    ("9.96", 1, "10.0"),
    ("1.46", 0, "1"),
    ("-2.5", 0, "-2"),
    ("-0.5", 0, "0"),
    ("-0.05", 1, "0.0"),
    ("-0.06", 1, "-0.1"),
    ("9223372036854.775807", 0, "9223372036855"),
    ("9223372036854.775807", 5, "9223372036854.77581"),
    ("-9223372036854.775808", 1, "-9223372036854.8"),
    ("-9223372036854.775808", 6, "-9223372036854.775808"),
  )

  expect write_rounded(read(text) else panic("it's a number"), places) == written
}

// A plain model, which rounds the digits as one would by hand.
fn rounded_by_hand(units: Int, places: Places) -> Text {
  digits = "{units}".trim_prefix("-").pad_start(7, '0')
  (kept, dropped) = (digits[..digits.size - 6 + places], digits[digits.size - 6 + places..])
  last = kept.to_u64() else panic("they're digits")
  half = "5".pad_end(dropped.size, '0')
  goes_up = dropped > half or (dropped == half and last % 2 == 1)
  rounded = if goes_up { last + 1 } else { last }
  var text = "{rounded}".pad_start(places + 1, '0')
  if places > 0 { text.insert(text.size - places, ".") }
  if units < 0 and rounded > 0 { "-{text}" } else { text }
}

test "any number is rounded as it would be by hand" (units: Int, places: Places) {
  // Each digit is cut off in turn, so that there are small numbers and ties.
  for power in 0..19 {
    step = 10.pow(power)
    for each in [units % step, units / step * step, units / step % 1_000 * 5 * 10.pow(power % 7)] {
      expect write_rounded(Number.units(each), places) == rounded_by_hand(each, places)
    }
  }
}

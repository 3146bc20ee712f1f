// Decimal numbers, kept exactly as a whole number of units. With two places, 18.5 is 1850 units.
// std's Decimal won't do, since each input of a table chooses its own number of places.

must not panic

pub const max_digits = 18
const max_units = 1_000_000_000_000_000_000

pub type Places = Int where 0 <= it <= max_digits
pub type Units = Int where -max_units <= it <= max_units

pub type Number =
  | exactly(Units)
  | just_above(Units)  // It lies strictly between this many units and one more.
  | huge               // It has more digits than any range's ends, and may have either sign.

// Reads a number such as -0.25, of any length. Returns none if the text isn't a number.
pub fn read(text: [u8], places: Places) -> Number? {
  is_negative = text.starts_with("-")
  digits = if is_negative or text.starts_with("+") { text[1..] } else { text }
  var size: Units = 0, missing_places: Places = places
  var has_digit = false, is_fraction = false, is_exact = true, is_huge = false
  for byte in digits {
    if byte == '.' and not is_fraction {
      is_fraction = true
      continue
    }

    if not byte.is_digit() { return none }
    has_digit = true
    if is_fraction {
      if missing_places == 0 {
        is_exact = is_exact and byte == '0'
        continue
      }

      missing_places -= 1
    }

    if size >= max_units / 10 { is_huge = true } else { size = size * 10 + Int(byte - '0') }
  }

  for _ in 0..missing_places {
    if size >= max_units / 10 { is_huge = true } else { size *= 10 }
  }

  if not has_digit { return none }
  if is_huge { return :huge }
  if is_exact {
    return :exactly(if is_negative { -size } else { size })
  }

  :just_above(if is_negative { -size - 1 } else { size })
}

// Counts the digits that are written after the point.
pub fn places_in(text: [u8]) -> Size {
  if text.cut('.').1 is some(fraction) { fraction.size } else { 0 }
}

pub fn text(units: Units, places: Places) -> Text {
  sign = if units < 0 { "-" } else { "" }
  digits = units.abs().zero_pad(places + 1)
  if places == 0 { return "{sign}{digits}" }
  "{sign}{digits.first_bytes(digits.size - places)}.{digits.last_bytes(places)}"
}

// Decimal numbers, kept exactly as a whole number of units. With two places, 18.5 is 1850 units.
// std's Decimal won't do, since each input of a table chooses its own number of places.

must not panic

pub const max_digits = 18
pub const max_units = 1_000_000_000_000_000_000

pub type Places = Int where 0 <= it <= max_digits
pub type Units = Int where -max_units <= it <= max_units

pub type Number =
  | exactly(Units)
  | just_above(Units)  // It lies strictly between this many units and one more.
  | huge               // It has more digits than any range's ends, and may have either sign.

// Whether it's an optional sign and then some digits, with at most one point among them.
pub spec fn is_number(text: [u8]) -> Bool {
  digits = unsigned(text)
  (every byte in digits { byte.is_digit() or byte == '.' })
    and digits.count_of('.') <= 1
    and any byte in digits { byte.is_digit() }
}

// The number that's written, minus that many units. It's scaled up to be whole, so only its sign
// means anything: it's above 0 if the written number is the greater, and 0 if they're equal.
pub spec fn compare(text: [u8], units: Int, places: Int) -> Int {
  digits = unsigned(text)
  size = without_point(digits) * 10.power(places)
  (if text.starts_with("-") { -size } else { size }) - units * 10.power(fraction_size(digits))
}

spec fn unsigned(text: [u8]) -> [u8] {
  if text.starts_with("-") or text.starts_with("+") { text[1..] } else { text }
}

spec fn without_point(digits: [u8]) -> Int {
  claim result >= 0

  last = digits.last() else return 0
  before = without_point(digits[..digits.size - 1])
  if last.is_digit() { before * 10 + (Int(last) - '0') } else { before }
}

// Counts what comes after the first point.
spec fn fraction_size(digits: [u8]) -> Int {
  if digits.find('.') is some(point) { digits.size - point - 1 } else { 0 }
}

// Reads a number such as -0.25, of any length. Returns none if the text isn't a number.
pub fn read(text: [u8], places: Places) -> Number? {
  claim (result is not none) == is_number(text)
  claim if result is some(:exactly(units)) { compare(text, units, places) == 0 }
  claim if result is some(:just_above(units)) {
    compare(text, units, places) > 0 and compare(text, units + 1, places) < 0
  }

  claim if result is some(:huge) {
    compare(text, max_units, places) >= 0 or compare(text, -max_units, places) <= 0
  }

  is_negative = text.starts_with("-")
  digits = if is_negative or text.starts_with("+") { text[1..] } else { text }
  var size: Units = 0, missing_places: Places = places
  var has_digit = false, is_fraction = false, is_exact = true, is_huge = false

  // The worth of a unit in the digits so far. It's 1 until there are more places than are kept.
  spec var unit = 1
  for at, byte in digits {
    invariant every seen in digits[..at] { seen.is_digit() or seen == '.' }
    invariant digits[..at].count_of('.') == Int(is_fraction)
    invariant is_fraction == digits[..at].has('.')
    invariant has_digit == any seen in digits[..at] { seen.is_digit() }
    invariant unit >= 1 and size >= 0
    invariant if missing_places > 0 or not is_fraction { unit == 1 and is_exact }
    invariant if not is_fraction { missing_places == places }
    invariant 10.power(fraction_size(digits[..at])) * 10.power(missing_places)
      == unit * 10.power(places)
    invariant if is_huge {
      without_point(digits[..at]) >= max_units * unit
    } else {
      size * unit <= without_point(digits[..at]) < (size + 1) * unit
        and is_exact == (without_point(digits[..at]) == size * unit)
    }

    if byte == '.' and not is_fraction {
      is_fraction = true
      continue
    }

    if not byte.is_digit() { return none }
    has_digit = true
    if is_fraction {
      if missing_places == 0 {
        is_exact = is_exact and byte == '0'
        spec unit *= 10
        continue
      }

      missing_places -= 1
    }

    if size >= max_units / 10 { is_huge = true } else { size = size * 10 + Int(byte - '0') }
  }

  for added in 0..missing_places {
    spec padded = without_point(digits) * 10.power(added)

    invariant size >= 0
    invariant if is_huge {
      padded >= max_units * unit
    } else {
      size * unit <= padded < (size + 1) * unit and is_exact == (padded == size * unit)
    }

    if size >= max_units / 10 { is_huge = true } else { size *= 10 }
  }

  if not has_digit { return none }
  if is_huge { return :huge }
  if is_exact {
    return :exactly(if is_negative { -size } else { size })
  }

  :just_above(if is_negative { -size - 1 } else { size })
}

pub fn are_equal(a: Units, a_places: Places, b: Units, b_places: Places) -> Bool {
  i128(a) * i128(10.pow(b_places)) == i128(b) * i128(10.pow(a_places))
}

// Counts the digits that are written after the point.
pub fn places_in(text: [u8]) -> Size {
  if text.cut('.').1 is some(fraction) { fraction.size } else { 0 }
}

pub fn text(units: Units, places: Places) -> Text {
  sign = if units < 0 { "-" } else { "" }
  digits = units.abs().zero_pad(places + 1)
  if places == 0 { return "{sign}{digits}" }
  "{sign}{digits.first_bytes(digits.size - places)}.{digits.last_bytes(places)}"
}

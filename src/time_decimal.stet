// Writes a time that has a fraction as a decimal, which filters compare as they would the fraction.
import ./instant { Denominator, Instant }

// A time compares exactly with any number that has at most this many digits after the point.
pub const max_places = 30

// The claims below follow the constant, so this holds them to what README.md promises.
claim max_places == 30

// A time is written with one more digit, which marks whether any were cut off.
const written_places = max_places + 1

// A number of any size with up to `max_places` digits after the point, in units of the last place.
spec data FilterNumber { units: Int }

// The value of a decimal that has `written_places` digits after the point, in units of the last
// place.
spec fn units_in(text: [u8]) -> Int? {
  (start, point) = (Int(text.first() == '-'), text.size - written_places - 1)
  if point <= start or text[point] != '.' { return none }
  (whole, places) = (text[start..point], text[point + 1..])
  if not (are_digits(whole) and are_digits(places)) { return none }
  size = value_of_digits(whole, 10) * 10.power(written_places) + value_of_digits(places, 10)
  if start == 1 { -size } else { size }
}

spec fn are_digits(text: [u8]) -> Bool {
  every byte in text { '0' <= byte <= '9' }
}

pub inline fn decimal_text(time: Instant) -> Text {
  require time.numerator > 0

  // The text is below, at or above any number in a filter just as the exact time is.
  claim units_in(result) is some(units) and every number: FilterNumber {
    (units - 10 * number.units).sign()
      == (time.scaled() * 10.power(max_places) - number.units * time.denominator).sign()
  }

  // -5 + 1/4 is written as -4.75.
  (sign, whole, numerator) = if time.whole < 0 {
    ("-", -(time.whole + 1), time.denominator - time.numerator)
  } else {
    ("", time.whole, time.numerator)
  }

  places = places_of(numerator, time.denominator)
  text = "{sign}{whole}.{places}"
  proof reads_back(text, time.whole < 0, whole, places)
  spec size = whole * 10.power(written_places) + value_of_digits(places, 10)
  prove every number: FilterNumber {
    ((if time.whole < 0 { -size } else { size }) - 10 * number.units).sign()
      == (time.scaled() * 10.power(max_places) - number.units * time.denominator).sign()
  } by {
    compares_alike(
      whole,
      numerator,
      time.denominator,
      value_of_digits(places, 10),
      if time.whole < 0 { -number.units } else { number.units },
    )
  }

  text
}

// A fraction's first `max_places` places as a number, and then a 1 if any were cut off, or else
// a 0.
spec fn marked_places(numerator: Int, denominator: Denominator) -> Int {
  shifted = numerator * 10.power(max_places)
  10 * (shifted / denominator) + Int(shifted % denominator != 0)
}

// Returns a fraction's digits after the point. The last is one place beyond any filter's number,
// and says whether digits were cut off, so that such a fraction equals none of those numbers.
fn places_of(numerator: Int, denominator: Denominator) -> Text {
  require 0 <= numerator < denominator
  claim result.size == written_places and are_digits(result)
  claim value_of_digits(result, 10) == marked_places(numerator, denominator)

  var digits = "", remainder = numerator
  for done in 0..max_places {
    invariant digits.size == done and are_digits(digits) and 0 <= remainder < denominator
    invariant value_of_digits(digits, 10) * denominator + remainder == numerator * 10.power(done)

    digits.push('0' + u8(remainder * 10 / denominator))
    remainder = remainder * 10 % denominator
  }

  digits.push(if remainder == 0 { '0' } else { '1' })
  digits
}

// A text that's put together as `decimal_text` does it has the value of its parts.
proof fn reads_back(text: [u8], is_negative: Bool, whole: Int, places: [u8]) {
  require whole >= 0, places.size == written_places, are_digits(places)
  require text
    == (if is_negative { "-" } else { "" }).bytes + signed_decimal(whole) + ['.'] + places
  claim units_in(text)
    == (if is_negative { -1 } else { 1 })
      * (whole * 10.power(written_places) + value_of_digits(places, 10))
}

// Marking the digits that were cut off keeps a positive time on the same side of any number.
proof fn compares_alike(
  whole: Int,
  numerator: Int,
  denominator: Denominator,
  places: Int,
  units: Int,
) {
  require numerator >= 0, places == marked_places(numerator, denominator)
  claim (whole * 10.power(written_places) + places - 10 * units).sign()
    == ((whole * denominator + numerator) * 10.power(max_places) - units * denominator).sign()
}

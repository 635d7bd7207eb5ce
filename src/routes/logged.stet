// What a logger sends as a height, which may be an error code, or have any number of digits.
import json { RawJson }
import /src/hydro/units { Height, Meters }

// A number's first four decimals, and then a 1 if any later digit isn't 0. That's on the same side
// of every half millimeter as the number is, so it's compared with a range and rounded the same.
type Fine = Decimal(5)

fn to_fine(height: Height) -> Fine { Fine.units(100 * height.units) }

pub type Logged = number(Fine) | no_height

// Returns none unless it's a number, a string or null.
pub fn Logged.of(sent: RawJson) -> Logged? {
  text = sent.text()
  number = match text[0] {
    '-' | '0'..='9' => read_number(text)
    '"' => if json.try_decode<Text>(text) is some(unquoted) { read_number(unquoted) } else { none }
    'n' => none
    else => return none
  }

  if number is some(meters) { :number(meters) } else { :no_height }
}

// Returns the height to save at a station with this range, or none if it's to be skipped.
pub fn Logged.rounded_within(self, low: Height, high: Height) -> Height? {
  claim (result is not none)
    == (self is :number(sent) and 100 * low.units <= sent.units <= 100 * high.units)

  // It's the nearest millimeter, and a half goes away from zero.
  claim if self is :number(sent) and result is some(height) {
    change = 100 * height.units - sent.units
    if sent >= 0 { -50 < change <= 50 } else { -50 <= change < 50 }
  }

  // Rounding never takes a height out of the range.
  claim if result is some(height) { low <= height <= high }

  :number(sent) = self else return none
  if sent < to_fine(low) or sent > to_fine(high) { return none }
  Meters.from_decimal(sent, :half_up) else panic("a height in range fits")
}

// Reads a number such as -0.5, +.5 or 5E-1 exactly, however long its digits or its exponent are,
// which neither a Decimal nor a float does. Returns none for other text, and for a number that's a
// kilometer or more from zero, and so is outside every range.
fn read_number(text: Str) -> Fine? {
  (mantissa, exponent_text) = text.cut(if text.has('E') { 'E' } else { 'e' })
  exponent = try read_exponent(exponent_text else "0")
  (sign, unsigned) = split_sign(mantissa)
  (whole, fraction) = unsigned.cut('.')
  digits = whole + (fraction else "")
  if digits.is_empty() or not digits.bytes.all(c => c.is_digit()) { return none }

  first = digits.bytes.find_where(c => c != '0') else return Fine(0)
  (significant, before_point) = (digits[first..], whole.size - first + exponent)
  if before_point > 3 { return none }

  var units = 0
  kept = max(before_point + 4, 0)
  for i in 0..kept {
    units = 10 * units + Int((significant.get(i) else '0') - '0')
  }

  has_more = significant.trim_chars("0").size > kept
  Fine.units(sign * (10 * units + if has_more { 1 } else { 0 }))
}

// A huge exponent is clamped to 2^56, which gives the same answer, since no number that's sent has
// nearly that many digits.
fn read_exponent(text: Str) -> Int? {
  (sign, digits) = split_sign(text)
  sign * (try digits.bytes.parse_size_clamped())
}

fn split_sign(text: Str) -> (Int, Str) {
  if text.strip_prefix("-") is some(rest) { (-1, rest) } else { (1, text.trim_prefix("+")) }
}

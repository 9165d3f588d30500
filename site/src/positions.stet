// Reads the position that someone has typed for a site.
import decimal
import unicode
import ./rules/sites { Degrees, Latitude, Longitude, Spot }

part rules/proofs/positions

pub table PositionError | message: Str {
  blank                 | "Click the map, or type a latitude and a longitude."
  latitude              | "The latitude must be a number from 28.38 to 28.9."
  longitude             | "The longitude must be a number from 76.8 to 77.4."
}

pub fn read_spot(latitude: Str, longitude: Str) -> Spot {
  (north, east) = (respell(latitude), respell(longitude))
  if north.is_empty() or east.is_empty() { fail PositionError.blank }
  Spot {
    latitude: read_latitude(north) else fail PositionError.latitude,
    longitude: read_longitude(east) else fail PositionError.longitude,
  }
}

fn read_latitude(plain: Str) -> Latitude? { Latitude.of(try read_degrees(plain)) }

fn read_longitude(plain: Str) -> Longitude? { Longitude.of(try read_degrees(plain)) }

// A keyboard may have its own digits or decimal mark, and copied text may have unseen characters.
// No position reaches the thousands, so a comma can only be a decimal mark.
fn respell(typed: Str) -> Text {
  var plain = ""
  for c in typed.chars {
    if unicode.digit_value(c) is some(digit) {
      plain.add("{digit}")
    } else if c is ',' | '٫' | '．' {
      plain.push('.')
    } else if not unicode.is_default_ignorable(c) {
      plain.push_char(c)
    }
  }

  unicode.trim(plain)
}

// This rounds the digits themselves, since a float could land on the wrong side of a half.
fn read_degrees(plain: Str) -> Degrees? {
  number = try decimal.split(plain)
  if number.is_negative { return none }
  extra = -number.scale() - Degrees.places
  if extra <= 0 { return Degrees.read(plain) }
  Degrees.units(try round_off(number.digits().bytes, extra))
}

// Drops the last `extra` digits of a whole number.
fn round_off(digits: [u8], extra: Int) -> Int? {
  require extra > 0 and digits.all(c => c.is_digit())

  // The result is the nearest there is, and a half goes up.
  claim if result is some(rounded) {
    -pow10(extra) <= 2 * (value_of_digits(digits, 10) - rounded * pow10(extra)) < pow10(extra)
  }

  if extra >= digits.size { return none }
  cut = digits.size - extra
  kept = try digits[..cut].parse_digits(10)
  proof tail_is_small(digits, cut + 1)
  kept.checked_add(Int(digits[cut] >= '5'))
}

type Millionths = Int where 28_379_990 <= it <= 28_900_010
type Digit = Int where 0 <= it <= 9

test "any number of digits is rounded once, wherever the point is" (
  north: Millionths,
  tail: List<Digit>,
) {
  rest = tail.map(digit => "{digit}").join("")
  typed = each("{Degrees.units(north)}{rest}", "+0{north}.{rest}e-6", ".{north}{rest}E2")
  nearest = if tail.first() is some(5..=9) { north + 1 } else { north }
  if 28_380_000 <= nearest <= 28_900_000 {
    expect read_spot(typed, "77").latitude.units == nearest
  } else {
    expect read_spot(typed, "77") fails PositionError.latitude
  }
}

test "a number can be spelled in several ways" {
  typed = each("28.61", "28,61", "\u{a0}28.61 ", "\u{200e}२८.६१", "٢٨٫٦١", "２８．６１", "2861e-2")
  expect read_spot(typed, "77") == Spot { latitude: 28.61, longitude: 77 }
}

test "nothing else is taken for a position on the map" {
  typed = each(
    "-28.6",
    "-28.61291234",
    "28.6129123x",
    "28. 6",
    "28.6²",
    "28.6, 77.2",
    "28.6.1",
    ".",
    "NaN",
    "28.6e999",
    "28.6e-999",
    "28.6e99999999999999999999",
    "28.6e-99999999999999999999",
    "9223372036854.7758075",
    "9".repeat(400),
  )
  expect read_spot(typed, "77.2") fails PositionError.latitude
  expect read_spot("28.6", typed) fails PositionError.longitude
}

test "an empty field is asked for, whatever the other has" {
  (empty, other) = (each("", " "), each("", "28.6", "77.2", "abc"))
  expect read_spot(empty, other) fails PositionError.blank
  expect read_spot(other, empty) fails PositionError.blank
}

expect read_spot("28.6129124{"9".repeat(10_000)}", "77").latitude == 28.612912

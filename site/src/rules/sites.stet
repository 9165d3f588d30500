// The places where a sensor can sit.
import json { Json }
import unicode

// A name has to fit on the board and in a moving list.
pub type Name = Text where not it.is_blank() and it.char_count() <= 40, "needs 1 to 40 characters"

// Names that differ only in case, spacing or invisible characters would be mixed up on a moving
// list, so they have the same key.
pub fn name_key(name: Str) -> Text {
  visible = unicode.split_where(name, is_invisible).join("").replace(blank_braille, " ")
  unicode.name_key(unicode.words(visible).join(" "))
}

// This looks like a space, though Unicode doesn't count it as one.
const blank_braille = "\u{2800}"

fn is_invisible(c: Char) -> Bool {
  unicode.is_default_ignorable(c)
    or (unicode.category(c) is :control | :format and not c.is_space())
}

// The moving lists' word for where a sensor is when it isn't at a site.
pub const office_name: Name = "Office"

// A position that's copied from a phone usually has six places.
pub type Degrees = Decimal(6)

// These are the edges of the map of Delhi.
pub type Latitude = Degrees where 28.38 <= it <= 28.9, "must be from 28.38 to 28.9"
pub type Longitude = Degrees where 76.8 <= it <= 77.4, "must be from 76.8 to 77.4"

pub data Spot is Json { latitude: Latitude, longitude: Longitude }

// The campaign wants readings from a neighborhood, and checks its sensors at a reference monitor.
pub type Kind = neighborhood | monitor
pub Kind is Json

// `down_weeks` are those in which a monitor isn't working.
pub data Site is Json { name: Name, kind: Kind, spot: Spot, down_weeks: List<Size> = [] }
  where kind == :monitor or down_weeks.is_empty()

pub fn Site.is_down(self, week: Size) -> Bool { @down_weeks.has(week) }

pub fn Site.can_check(self, week: Size) -> Bool { @kind == :monitor and not @is_down(week) }

// These are the lengths of a millionth of a degree, at Delhi's latitude.
const km_per_unit_north = 0.0001108
const km_per_unit_east = 0.0000978

// The distance as the crow flies. A city is small enough to be treated as flat.
pub fn Spot.km_to(self, other: Spot) -> F64 {
  north = F64(other.latitude.units - @latitude.units) * km_per_unit_north
  east = F64(other.longitude.units - @longitude.units) * km_per_unit_east
  (north * north + east * east).sqrt()
}

test "names are alike if they read the same" {
  (one, other) = each(
    ("S0", "s0"),
    ("S0", "S\u{200b}0"),
    ("S0", "S0 "),
    ("S0", "\u{a0}S0"),
    ("Aya Nagar", "Aya  Nagar"),
    ("\u{e9}", "e\u{301}"),
  )
  expect name_key(one) == name_key(other)
}

test "no control, format or spacing character tells two names apart" {
  ranges = unicode.category_ranges(each("Cc", "Cf", "Zs", "Zl", "Zp")) else panic("a category")
  for range in ranges.chunks(2) {
    for code in range[0]..=range[1] {
      unseen = Char(code)
      expect name_key("{unseen}Aya {unseen}Nagar{unseen}") == name_key("Aya Nagar")
    }
  }
}

expect name_key("S1 1") != name_key("S11") and name_key("मैना") != name_key("मीना")

test "the Qutub Minar is 15.6 km from the Red Fort" {
  red_fort = Spot { latitude: 28.656, longitude: 77.241 }
  expect red_fort.km_to(Spot { latitude: 28.524, longitude: 77.185 }).to_fixed(1) == "15.6"
}

// A sketch map of Delhi, on which one unit is 100 meters.
import ./rules/sites { Degrees, Latitude, Longitude, Site, Spot }

const width = 587.0
const height = 576.0

// These are how far a millionth of a degree goes, and the degrees at the top left corner.
const step_east = 0.000978
const step_south = 0.001108
const corner = Spot { latitude: 28.9, longitude: 76.8 }

const boundary = """
  M279,19 313,35 337,42 349,69 367,47 404,48 413,89 396,116 422,130 445,161 450,175 474,177
  484,213 516,207 521,244 509,266 511,288 531,308 526,332 501,338 487,363 509,393 534,427 513,460
  474,460 435,468 430,493 438,521 411,541 367,548 323,515 305,476 311,449 269,423 240,429 205,404
  196,427 152,438 103,429 83,441 67,399 42,388 39,351 64,346 86,297 112,305 140,297 122,277
  152,255 164,222 145,208 155,172 144,144 145,94 176,86 191,66 235,75 254,33Z
  """

const yamuna = """
  M399,17 407,44 413,89 401,116 423,144 427,183 423,216 430,249 448,271 448,305 457,332 481,360
  502,393 530,432 562,476
  """

pub fn x_of(spot: Spot) -> F64 {
  (F64(spot.longitude.units - corner.longitude.units) * step_east).round()
}

pub fn y_of(spot: Spot) -> F64 {
  (F64(corner.latitude.units - spot.latitude.units) * step_south).round()
}

// Finds the spot that's at these fractions of the map's width and height.
pub fn spot_at(across: F64, down: F64) -> Spot? {
  east = Degrees.units(try (across * width / step_east).round().to_int())
  south = Degrees.units(try (down * height / step_south).round().to_int())
  Spot {
    latitude: try Latitude.of(corner.latitude - south),
    longitude: try Longitude.of(corner.longitude + east),
  }
}

pub view DelhiMap(children: view(), ...svg) {
  <svg class="map" viewBox="0 0 {width} {height}" role="img" ...>
    <path class="land" d={boundary}/>
    <path class="river" d={yamuna}/>
    <text class="river-name" x="430" y="95">"Yamuna"</text>
    <path class="scale" d="M30,535 v8 h100 v-8"/>
    <text x="80" y="528" text-anchor="middle">"10 km"</text>
    children()
  </svg>
}

// A monitor is a diamond, and a neighborhood is a circle. `week` is none if the map isn't of one of
// the campaign's weeks.
pub view Pin(site: Site, week: Size?, caption: Str = "", ...g) {
  is_down = week is some(shown) and site.is_down(shown)

  <g
    class="pin"
    role="presentation"
    transform="translate({x_of(site.spot)} {y_of(site.spot)})"
    data-tip="{site.name}"
    ...
  >
    if site.kind == :monitor {
      <path
        class={if is_down { "shade-down" } else { "shade-monitor" }}
        d="M0,-17 17,0 0,17 -17,0Z"
      />
    } else {
      <circle r="12"/>
    }
    <text class="caption" y="6">{caption}</text>
  </g>
}

// A name near the edge of the map runs inward, so that it isn't cut off.
pub view PinName(name: Str, spot: Spot) {
  x = x_of(spot)
  anchor: Literal = if x < 90.0 { "start" } else if x > width - 90.0 { "end" } else { "middle" }

  <g class="named" transform="translate({x} {y_of(spot)})">
    <circle r="20"/>
    <text y={if y_of(spot) < 50.0 { 44 } else { -28 }} text-anchor={anchor}>
      {name}
    </text>
  </g>
}

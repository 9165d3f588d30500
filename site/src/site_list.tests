import random
import test_tabs { BrowserTab, css, role }
import ./pages { Figures, figures, open_plan, save_elsewhere, saved_plan, saved_rows }
import ./rules/sites { Degrees, Site, Spot }
import ./rules/sketches { sketch }

with test_tabs

test "a new site needs a position, which a click on the map gives" {
  tab = open_plan(sketch(["Ma"]))
  tab.click("Setup")
  tab.click("Add a site")
  tab.type(role(:field, "Name"), "Tilak Nagar")
  tab.click("Save")
  expect tab.is_visible("Click the map, or type a latitude and a longitude.")
  tab.click(css(".locator"))
  tab.click("Save")
  added = saved_plan(tab).sites[4]
  expect added.name == "Tilak Nagar" and figures(tab).every_season == "0 of 4"
  expect added.spot.km_to(Spot { latitude: 28.64, longitude: 77.1 }) < 0.3
}

test "a neighborhood that gets a monitor checks the sensors that visit it" {
  tab = open_plan(sketch(["abb"]))
  tab.click("Setup")
  tab.click("Edit the site Alipur")
  tab.type(css("dialog select"), "Reference monitor")
  tab.type("Latitude", "28.798123")
  tab.click("Save")
  spot = Spot { latitude: 28.798123, longitude: 77.2 }
  expect saved_plan(tab).sites[1] == Site { name: "Alipur", kind: :monitor, spot }
  expect figures(tab) == Figures { every_season: "1 of 2", covered: 2, untrusted: 0, unplanned: 0 }
}

test "a canceled edit is forgotten, and removing a site frees its weeks" {
  tab = open_plan(sketch(["Mab"]))
  tab.click("Setup")
  tab.click("Edit the site Bawana")
  tab.type(role(:field, "Name"), "Dwarka")
  tab.click("Cancel")
  tab.click("Edit the site Alipur")
  expect tab.value(role(:field, "Name")) == "Alipur"
  tab.click("Remove")
  expect saved_rows(tab) == ["M.b"]
}

test "a site can't be given the office's name" {
  tab = open_plan(sketch(["Ma"]))
  tab.click("Setup")
  tab.click(each("Add a site", "Edit the site Alipur"))
  tab.type(role(:field, "Name"), "office")
  tab.click("Save")
  expect tab.texts(role(:alert)) == ["The moving lists use that name for the campaign's office."]
  expect saved_plan(tab) == sketch(["Ma"])
}

test "a dialog doesn't save over another tab's edit of the same site" {
  var plan = sketch(["Ma"])
  tab = open_plan(plan)
  tab.click("Setup")
  tab.click("Edit the site Alipur")
  plan.replace_site(1, Site { ..plan.sites[1], kind: :monitor })
  save_elsewhere(tab, plan, is_heard: false)
  tab.click("Save")
  expect not tab.is_visible("Save") and saved_plan(tab) == plan
}

const bad_latitude = "The latitude must be a number from 28.38 to 28.9."
const bad_longitude = "The longitude must be a number from 76.8 to 77.4."

fn open_new_site() -> BrowserTab {
  tab = open_plan(sketch(["Ma"]))
  tab.click("Setup")
  tab.click("Add a site")
  tab.type(role(:field, "Name"), "India Gate")
  tab
}

fn save_at(tab: BrowserTab, latitude: Str, longitude: Str) {
  tab.type("Latitude", latitude)
  tab.type("Longitude", longitude)
  tab.click("Save")
}

fn edit_latitude(tab: BrowserTab, latitude: Str) {
  tab.click("Edit the site India Gate")
  tab.type("Latitude", latitude)
  tab.click("Save")
}

fn last_spot(tab: BrowserTab) -> Spot? { saved_plan(tab).sites.last()?.spot }

test "a position that's copied from a map is rounded to six places, with a half going up" {
  tab = open_new_site()
  save_at(tab, "28.612912345678901", "77.22950987654321")
  expect last_spot(tab) == Spot { latitude: 28.612912, longitude: 77.229510 }
  edit_latitude(tab, "28.6129125")
  expect last_spot(tab) == Spot { latitude: 28.612913, longitude: 77.229510 }
}

test "a position is rounded before it's checked against the map's edge" {
  tab = open_new_site()
  save_at(tab, "28.9000004", "76.7999995")
  expect last_spot(tab) == Spot { latitude: 28.9, longitude: 76.8 }
  edit_latitude(tab, "28.9000005")
  expect tab.texts(role(:alert)) == [bad_latitude] and tab.value("Latitude") == "28.9000005"
  expect last_spot(tab) == Spot { latitude: 28.9, longitude: 76.8 }
}

test "a position that's off the map, or isn't a number, is kept as typed and explained" {
  tab = open_new_site()
  entries = [
    ("19.076", "72.8777", bad_latitude),
    ("abc", "77.2", bad_latitude),
    ("28.6", "72.8777", bad_longitude),
  ]
  for (latitude, longitude, message) in entries {
    save_at(tab, latitude, longitude)
    expect tab.texts(role(:alert)) == [message] and saved_plan(tab) == sketch(["Ma"])
    expect tab.value("Latitude") == latitude and tab.value("Longitude") == longitude
  }
}

// Draws a count of millionths that's at one end of the range, just outside it, or anywhere in it.
fn draw_near(edit rng: random.Rng, low: Int, high: Int) -> Int {
  [low - 1, low, high, low + rng.below(high - low), low + rng.below(high - low)][rng.below(5)]
}

test "any typed position is saved at the nearest millionth of a degree, or refused by name" {
  set_time_limit(240s)

  // These come after the sixth place. Only the last four are half a millionth or more.
  tails = ["", "0", "4", "4{"9".repeat(30)}", "5", "5{"0".repeat(30)}", "51", "9".repeat(12)]
  var rng = random.new(1)
  tab = open_new_site()
  save_at(tab, "28.6", "77.2")
  for i, tail in tails {
    for _ in 0..3 {
      north = draw_near(edit rng, 28_380_000, 28_900_000)
      east = draw_near(edit rng, 76_800_000, 77_400_000)
      before = saved_plan(tab)
      if not tab.is_visible("Save") { tab.click("Edit the site India Gate") }
      save_at(tab, "{Degrees.units(north)}{tail}", "{Degrees.units(east)}{tail}")

      up = if i < 4 { 0 } else { 1 }
      if not (28_380_000 <= north + up <= 28_900_000) {
        expect tab.texts(role(:alert)) == [bad_latitude] and saved_plan(tab) == before
      } else if not (76_800_000 <= east + up <= 77_400_000) {
        expect tab.texts(role(:alert)) == [bad_longitude] and saved_plan(tab) == before
      } else {
        expect last_spot(tab) is some(spot)
          and (spot.latitude.units, spot.longitude.units) == (north + up, east + up)
      }
    }
  }
}

test "a position may be typed in the reader's own digits, with their decimal mark" {
  tab = test_tabs.open_blank_tab()
  tab.set_language("de")
  tab.visit("/")
  save_elsewhere(tab, sketch(["Ma"]))
  tab.click("Setup")
  tab.click("Add a site")
  tab.type(role(:field, "Name"), "India Gate")
  save_at(tab, "\u{200e}२८.६१ ", "77,23")
  expect last_spot(tab) == Spot { latitude: 28.61, longitude: 77.23 }
}

test "the map marks a typed position, and a click on it replaces one that was refused" {
  tab = open_new_site()
  tab.type("Latitude", "28.70000004")
  tab.type("Longitude", "77.2")
  expect tab.attribute(css(".named"), "transform") == "translate(391 222)"
  save_at(tab, "abc", "77.2")
  expect tab.count(css(".named")) == 0 and tab.count(role(:alert)) == 1
  tab.click(css(".locator"))
  expect tab.count(css(".named")) == 1 and tab.count(role(:alert)) == 0
  expect tab.value("Latitude").starts_with("28.6")
}

// How the page puts a plan into words.
import unicode
import ./rules/chains { Chain }
import ./rules/plan { Placement, Plan, Refusal }
import ./rules/sites { Kind, office_name }
import ./rules/verdicts { Verdict }

pub fn placement_name(plan: Plan, placement: Placement) -> Text {
  match placement {
    :unplanned => "Unplanned"
    :held => "Held at the office"
    :at(site) | :no_data(site) => plan.sites[site].name
  }
}

// Where the sensor is, and whether that's a monitor that's down.
pub fn whereabouts(plan: Plan, sensor: Size, week: Size) -> Text {
  name = placement_name(plan, plan.sensors[sensor].weeks[week])
  if plan.is_at_down_monitor(sensor, week) { "{name}, which is down" } else { name }
}

pub fn site_name(plan: Plan, site: Size?) -> Text { plan.sites[site else return office_name].name }

const heading_start = 9
const heading_end = 5

// A name as a heading on the board. A long one loses its middle, since names that are alike tend to
// differ at the end.
pub fn heading(name: Str) -> Text {
  shown = unicode.words(name).join(" ")
  count = unicode.grapheme_count(shown)
  if count <= heading_start + 1 + heading_end { return shown }

  end = shown[unicode.first_graphemes(shown, count - heading_end).size..]
  "{unicode.first_graphemes(shown, heading_start)}…{end}"
}

test heading {
  "AirGradient 001"         => "AirGradient 001"
  "AirGradient 0001"        => "AirGradie… 0001"
  "AirGradient \n 01     "  => "AirGradient 01"
  "मैना मैना मैना मैना मैना मैना" => "मैना मैना मैना …मैना मैना"
}

// Describes the comparison that's at this position in the chain.
pub fn comparison(plan: Plan, chain: Chain, position: Size) -> Text {
  link = chain.links[position]
  place = site_name(plan, plan.site_of(link.sensor, link.week))
  source = if position == 0 {
    "the monitor"
  } else {
    "{plan.sensors[chain.links[position - 1].sensor].name}"
  }

  "{plan.sensors[link.sensor].name} beside {source} at {place}"
}

pub table headline(verdict: Verdict) -> Str {
  :trusted(_)  => "Trusted"
  :too_long(_) => "Too many links"
  :too_old(_)  => "Check too old"
  :unchecked   => "Not checked yet"
  :no_data     => "No data"
}

pub fn explanation(plan: Plan, verdict: Verdict, week: Size) -> Text {
  (max_age, max_links) = (plan.settings.max_age, plan.settings.max_links)
  match verdict {
    :trusted(chain) => "Its chain has {links(chain)} and is {age(chain, week)} old. "
      + "It's good through {last_good_week(plan, chain)}."
    :too_long(chain) => "Its chain has {links(chain)}, and the limit is {max_links}."
    :too_old(chain) => "Its last chain is {age(chain, week)} old, and the limit is {max_age}."
    :unchecked => "It needs a week at a monitor, or beside a sensor that was recently at one."
    :no_data => "It covers nothing this week, and is in no comparison."
  }
}

fn links(chain: Chain) -> Text { chain.links.size.with_noun("link", "links") }

fn age(chain: Chain, week: Size) -> Text { chain.age(week).with_noun("week", "weeks") }

fn last_good_week(plan: Plan, chain: Chain) -> Text {
  last = chain.monitor_week() + plan.settings.max_age
  if last < plan.week_count() { "week {last + 1}" } else { "the end of the campaign" }
}

pub table kind_name(kind: Kind) -> Str {
  :neighborhood => "Neighborhood"
  :monitor      => "Reference monitor"
}

pub fn refusal(reason: Refusal) -> Text {
  match reason {
    :week(week) => "Week {week + 1} is recorded. Reopen it to change it."
    :start => "The first day can't change while any week is recorded."
    :max_age => "The allowed age can't change while any week is recorded."
    :max_links => "The limit on links can't change while any week is recorded."
    :length(count) => "Week {count} is recorded, so the campaign can't end before it."
    :sensor_removed => "This sensor has a recorded visit, so it can't be removed."
    :site_removed => "This site has a recorded visit, so it can't be removed."
    :site_kind => "This site has a recorded visit, so its kind can't change."
    :site_merged => "This site has a recorded visit, so it can't be merged into another."
    :check_lost(week) => "This monitor was down in week {week + 1}, "
      + "so merging would undo a recorded check at the other."
  }
}

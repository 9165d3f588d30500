// The places that some sensors could be sent, grouped by what that would achieve in one week.
import ./calendar
import ./coverage { Report, Traced }
import ./plan { Placement }

pub table Purpose | heading: Str {
  monitor         | "Check at a monitor"
  comparison      | "Check beside a trusted sensor"
  needed          | "Short of weeks this season"
  spare           | "Already has this season"
  down            | "The monitor is down"
  office          | "Take out of the field"
}

pub data Destination { placement: Placement, purpose: Purpose, name: Text, note: Text = "" }

// The sensors are those from `first` to `last`. If several weeks are selected, the picker asks
// about just the earliest.
pub fn destinations(traced: Traced, first: Size, last: Size, week: Size) -> List<Destination> {
  var found = traced.reports().map(report => neighborhood(traced, report, first, last, week))
  for site, place in traced.plan.sites {
    if place.kind == :monitor {
      purpose: Purpose = if place.is_down(week) { :down } else { :monitor }
      found.push(Destination { placement: :at(site), purpose, name: place.name })
    }
  }

  found.push(Destination { placement: :held, purpose: :office, name: "Hold at the office" })

  // Sensors that are trusted already are most use where readings are needed.
  are_trusted = traced.chains[week][first..last + 1].all(chain => chain is not none)
  found.sorted_by(it => (not (are_trusted and it.purpose == :needed), Int(it.purpose), it.name[..]))
}

fn neighborhood(
  traced: Traced,
  report: Report,
  first: Size,
  last: Size,
  week: Size,
) -> Destination {
  plan = traced.plan
  (placement, name) = (Placement.at(report.site), report.name)
  for other, sensor in plan.sensors {
    if first <= other <= last or plan.measured_site(other, week) != report.site { continue }
    if can_vouch(traced, other, week) {
      return Destination { placement, purpose: :comparison, name, note: "beside {sensor.name}" }
    }
  }

  season = calendar.season_of(plan.settings, week)
  score =
    report.scores.first_where(it => it.season == season) else panic("every week's season is scored")
  purpose: Purpose = if score.is_missed() { :needed } else { :spare }
  Destination { placement, purpose, name, note: "has {score.covered}, needs {score.needed}" }
}

// The sensor's chain has a link to spare, and was finished before this week.
fn can_vouch(traced: Traced, sensor: Size, week: Size) -> Bool {
  chain = traced.chains[week][sensor] else return false
  chain.links.size < traced.plan.settings.max_links and chain.links.all(link => link.week < week)
}

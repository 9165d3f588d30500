// A week's moves, written out for the volunteers who carry the sensors.
import fields
import unicode
import ./rules/calendar
import ./rules/coverage { Traced }
import ./rules/moves { Move }
import ./words

pub data Errand { sensor: Text, from: Text, to: Text, job: Text, km: F64? }
pub Errand is fields.Fields

pub fn errands_for(traced: Traced, week: Size) -> List<Errand> {
  plan = traced.plan
  moves.moves_for(plan, week).map(move => Errand {
    sensor: plan.sensors[move.sensor].name,
    from: words.site_name(plan, move.from),
    to: words.site_name(plan, move.to),
    job: job(traced, move, week),
    km: move.km(plan),
  })
}

// The plan counts any shared week as a comparison, so the list always says who else is there.
fn job(traced: Traced, move: Move, week: Size) -> Text {
  plan = traced.plan
  site = move.to else return "Bring it back"
  caveat = if plan.measured_site(move.sensor, week) is none {
    " (no data)"
  } else if traced.chains[week][move.sensor] is none {
    " (not trusted)"
  } else {
    ""
  }

  if plan.sites[site].can_check(week) { return "Set it beside the monitor{caveat}" }

  var others = List<Text>()
  for other, sensor in plan.sensors {
    if other != move.sensor and plan.site_of(other, week) == site { others.push(sensor.name) }
  }

  is_down = plan.sites[site].is_down(week)
  if others.is_empty() {
    return if is_down { "The monitor is down" } else { "Take readings{caveat}" }
  }

  task = "Set it beside {others.join(" and ")}{caveat}"
  if is_down { "The monitor is down. {task}" } else { task }
}

pub fn title(traced: Traced, week: Size) -> Text {
  day = calendar.first_day(traced.plan.settings, week)
  name = if week == traced.plan.week_count() { "Final collection" } else { "Week {week + 1}" }
  "{name}, {calendar.day_and_month(day)} {day.year}"
}

// The list as plain text, to paste into a group chat. Each move is one line, even if a name isn't.
pub fn message(traced: Traced, week: Size) -> Text {
  lines = errands_for(traced, week)
    .map(it => unicode.words("{it.sensor}: {it.from} → {it.to}. {it.job}.").join(" "))
  "Sensor moves: {title(traced, week)}\n{lines.join("\n")}"
}

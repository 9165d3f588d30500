// The record stays as it is, whatever is done to the rest of the plan.
import csv
import random
import time
import ./exports
import ./rules/calendar { Span }
import ./rules/clearing
import ./rules/coverage { Traced }
import ./rules/plan { Plan, Refusal, Settings }
import ./rules/planner
import ./rules/ranges { Range }
import ./rules/sites { Name, Site }
import ./rules/sketches { Doodle }
import ./rules/verdicts

// Every edit that the page can make, apart from reopening and replacing the plan.
type Edit =
  | send
  | clear
  | mark_no_data
  | remove_no_data
  | mark_down
  | remove_down
  | fill
  | clear_lapses
  | clear_weeks
  | record
  | start
  | max_age
  | max_links
  | length
  | goal
  | add_sensor
  | rename_sensor
  | remove_sensor
  | add_site
  | rename_site
  | change_kind
  | remove_site
  | merge_site

// A new name is the old one with a star, so that it can be recognized.
fn make(edit plan: Plan, step: Edit, edit rng: random.Rng) {
  (sensor, site) = (rng.below(plan.sensors.size), rng.below(plan.sites.size))
  first = rng.below(plan.week_count())
  weeks = Span { first, last: first + rng.below(plan.week_count() - first) }
  range = Range { first_sensor: 0, last_sensor: sensor, weeks }
  (settings, place) = (copy plan.settings, copy plan.sites[site])
  match step {
    :send => ranges.apply(edit plan, range, :send(:at(site)))
    :clear => ranges.apply(edit plan, range, :send(:unplanned))
    :mark_no_data => ranges.apply(edit plan, range, :mark_no_data)
    :remove_no_data => ranges.apply(edit plan, range, :remove_no_data)
    :mark_down | :remove_down => if place.kind == :monitor {
      plan.set_down(site, weeks, step == :mark_down)
    }
    :fill => planner.fill(edit plan)
    :clear_lapses => plan = clearing.without_lapses(Traced(plan))
    :clear_weeks => plan.clear_weeks()
    :record => if not plan.is_recorded(first) { plan.record_through(first) }
    :start => plan.change_settings(Settings {
      ..settings,
      start: time.Date { year: 2030, month: 1, day: 1 },
    })
    :max_age => plan.change_settings(Settings { ..settings, max_age: 1 + rng.below(26) })
    :max_links => plan.change_settings(Settings { ..settings, max_links: 1 + rng.below(6) })
    :length => plan.change_settings(Settings { ..settings, week_count: 1 + rng.below(52) })
    :goal => plan.change_settings(Settings { ..settings, season_goal: 1 + rng.below(8) })
    :add_sensor => plan.add_sensor(Name("New {rng.below(1_000_000_000)}"))
    :rename_sensor => plan.rename_sensor(sensor, Name("{plan.sensors[sensor].name}*"))
    :remove_sensor => if plan.sensors.size > 1 { plan.remove_sensor(sensor) }
    :add_site => plan.add_site(Site { ..place, name: Name("New {rng.below(1_000_000_000)}") })
    :rename_site => plan.replace_site(site, Site { ..place, name: Name("{place.name}*") })
    :change_kind => {
      kind: sites.Kind = if place.kind == :monitor { :neighborhood } else { :monitor }
      plan.replace_site(site, Site { name: place.name, kind, spot: place.spot })
    }
    :remove_site => if plan.sites.size > 1 { plan.remove_site(site) }
    :merge_site => if plan.sites.find_where(it => it != place and it.kind == place.kind)
        is some(kept) {
      plan.merge_site(site, kept)
    }
  }
}

// The spreadsheet's rows for the first `count` weeks, under their first names.
fn rows_through(plan: Plan, count: Int) -> List<List<Text>> {
  sheet = exports.weekly_chains(plan, verdicts.judge(Traced(plan))).replace("*", "")
  csv.rows(sheet, ',')[1..].filter(row => (row[1].to_int() else panic("a week")) <= count)
}

test "no series of edits changes a recorded row of the spreadsheet" (doodle: Doodle) {
  set_time_limit(120s)
  var plan = doodle.plan(), rng = random.new(doodle.seed)
  if plan.recorded_weeks == 0 { plan.record_through(rng.below(min(plan.week_count(), 10))) }
  count = plan.recorded_weeks
  recorded = rows_through(plan, count)
  expect recorded.all(row => row[6] == "Recorded")

  var steps: List<Edit> = Edit.all
  rng.shuffle(edit steps)
  for step in steps {
    before = copy plan
    _ = make(edit plan, step, edit rng) catch Refusal(_) { expect plan == before }
  }

  expect rows_through(plan, count) == recorded
}

// The plan says where each sensor is in each week. Sensors, sites and weeks are all known by their
// positions, which count from 0.
import json { Json }
import time { Date }
import ./calendar { Span }
import ./proofs/merging { is_merge }
import ./proofs/record { Removed, keeps_record }
import ./sites { Kind, Name, Site, name_key, office_name }

pub const weeks_in_year = 52

// The whole year is traced again after each edit, and these limits keep that quick.
pub const max_sensors = 40
pub const max_sites = 200
const most_links = 6

pub type WeekCount = Int where 1 <= it <= weeks_in_year, "must be from 1 to 52"
pub type AgeLimit = Int where 1 <= it <= 26, "must be from 1 to 26"
pub type LinkLimit = Int where 1 <= it <= most_links, "must be from 1 to 6"
pub type SeasonGoal = Int where 1 <= it <= 8, "must be from 1 to 8"
pub type StartDate = Date where 2000 <= it.year <= 2100, "must be in a year from 2000 to 2100"

pub data Settings is Json {
  start: StartDate,
  week_count: WeekCount,
  // The most weeks that may pass between a check at a monitor and a reading that rests on it.
  max_age: AgeLimit,
  // The most comparisons in a chain, counting the one with the monitor.
  max_links: LinkLimit,
  // The covered weeks that a neighborhood needs in each season.
  season_goal: SeasonGoal,
}

// A sensor that's unplanned or held is at the office. Only the first kind of week is free to fill.
// One with no data is at its site too, but measures nothing there.
pub type Placement = unplanned | held | at(site: Size) | no_data(site: Size)
pub Placement is Json

// It's none at the office.
pub fn Placement.site(self) -> Size? {
  if self is :at(site) | :no_data(site) { site } else { none }
}

// A sensor has one placement for each week, so there's no way to write down two sites at once. It
// always has a whole year of them, so that shortening the campaign loses nothing.
pub data Sensor is Json { name: Name, weeks: List<Placement> } where weeks.size == weeks_in_year

pub type Plan {
  pub readonly settings: Settings,
  pub readonly sites: List<Site>,
  pub readonly sensors: List<Sensor>,
  // This many weeks, from the first, happened as the plan has them.
  pub readonly recorded_weeks: Size = 0,
} where sites.size <= max_sites and sensors.size <= max_sensors
  // No sensor is sent to a site that doesn't exist.
  claim every sensor in @sensors {
    every placement in sensor.weeks {
      if placement.site() is some(site) { site < @sites.size }
    }
  }
  // A name on a moving list can only mean one sensor, one site or the office.
  claim are_distinct(@sensors.map(it => name_key(it.name)))
  claim are_distinct(@sites.map(it => name_key(it.name)))
  claim every sensor in @sensors { can_name_sensor(sensor.name) }
  claim every site in @sites { can_name_site(site.name) }
  // The record is part of the campaign, and leaves filling nothing to do.
  claim @recorded_weeks <= @settings.week_count
  claim every sensor in @sensors {
    every week in 0..@recorded_weeks { sensor.weeks[week] != :unplanned }
  }
  // Only reopening changes the record. The methods that remove something claim it themselves.
  claim every method except [reopen_from, remove_sensor, remove_site, merge_site] {
    keeps_record(old self, self, Removed {})
  }

pub Plan is Json

// Why an edit would have changed the record. A refused edit changes nothing.
pub type Refusal =
  | week(Size)  // This is the earliest recorded week that it would have changed.
  | start
  | max_age
  | max_links
  | length(recorded_weeks: Size)
  | sensor_removed
  | site_removed
  | site_kind
  | site_merged
  // This is the earliest recorded week in which a merge would undo a check.
  | check_lost(week: Size)

spec fn are_distinct(keys: [Text]) -> Bool {
  every i in 0..keys.size {
    every j in 0..i { keys[j] != keys[i] }
  }
}

pub fn can_name_sensor(name: Str) -> Bool { not name_key(name).is_empty() }

pub fn can_name_site(name: Str) -> Bool {
  can_name_sensor(name) and name_key(name) != name_key(office_name)
}

pub fn Plan.new(settings: Settings) -> Plan { Plan { settings, sites: [], sensors: [] } }

pub fn Plan.week_count(self) -> WeekCount { @settings.week_count }

pub fn Plan.is_recorded(self, week: Int) -> Bool { week < @recorded_weeks }

// The positions of the sites of this kind, in order.
pub fn Plan.sites_of(self, kind: Kind) -> List<Size> {
  List.filled_by(@sites.size, site => Size(site)).filter(site => @sites[site].kind == kind)
}

// It's none for a sensor at the office, which is where they all are outside the campaign.
pub fn Plan.site_of(self, sensor: Int, week: Int) -> Size? {
  claim every site: Size {
    (result == site)
      == (0 <= sensor < @sensors.size
        and 0 <= week < @settings.week_count
        and (@sensors[sensor].weeks[week] == :at(site)
          or @sensors[sensor].weeks[week] == :no_data(site)))
  }

  if not (0 <= sensor < @sensors.size and 0 <= week < @week_count()) { return none }
  @sensors[sensor].weeks[week].site()
}

// The same, but it's also none for a sensor with no data.
pub fn Plan.measured_site(self, sensor: Int, week: Int) -> Size? {
  claim every site: Size {
    (result == site)
      == (0 <= sensor < @sensors.size
        and 0 <= week < @settings.week_count
        and @sensors[sensor].weeks[week] == :at(site))
  }

  if not (0 <= sensor < @sensors.size and 0 <= week < @week_count()) { return none }
  if @sensors[sensor].weeks[week] is :at(site) { site } else { none }
}

// The sensor is at a monitor that's down, whether or not it has data.
pub fn Plan.is_at_down_monitor(self, sensor: Int, week: Int) -> Bool {
  @site_of(sensor, week) is some(site) and @sites[site].is_down(week)
}

// The sensor is compared with a monitor that's working.
pub fn Plan.is_checked(self, sensor: Int, week: Int) -> Bool {
  @measured_site(sensor, week) is some(site) and @sites[site].can_check(week)
}

// Sensors that share a shelf at the office aren't running, so that isn't a comparison.
pub fn Plan.are_compared(self, one: Int, other: Int, week: Int) -> Bool {
  @measured_site(one, week) is some(site) and @measured_site(other, week) == site
}

spec fn have_same_names(sensors: [Sensor], others: [Sensor]) -> Bool {
  sensors.size == others.size and every i in 0..sensors.size { sensors[i].name == others[i].name }
}

// The two plans differ in nothing but their sensors' weeks.
pub spec fn Plan.has_setup_of(self, other: Plan) -> Bool {
  @settings == other.settings
    and @recorded_weeks == other.recorded_weeks
    and @sites == other.sites
    and have_same_names(@sensors, other.sensors)
}

pub fn Plan.change_settings(edit self, settings: Settings) {
  spec was = old @settings
  claim succeeds
    == (old @recorded_weeks == 0
      or (settings
          == Settings { ..was, week_count: settings.week_count, season_goal: settings.season_goal }
        and settings.week_count >= old @recorded_weeks))
  claim if fails { self == old self } else { @settings == settings }
  claim @sites == old @sites and @sensors == old @sensors

  if @recorded_weeks > 0 {
    if settings.start != @settings.start { fail Refusal.start }
    if settings.max_age != @settings.max_age { fail Refusal.max_age }
    if settings.max_links != @settings.max_links { fail Refusal.max_links }
    if settings.week_count < @recorded_weeks { fail Refusal.length(@recorded_weeks) }
  }

  @settings = settings
}

pub fn Plan.record_through(edit self, last: Size) {
  require @recorded_weeks <= last < @week_count()

  // Unplanned weeks among those become held, and nothing else changes.
  claim @recorded_weeks == last + 1
  claim @settings == old @settings
    and @sites == old @sites
    and have_same_names(@sensors, old @sensors)
  claim every s in 0..@sensors.size {
    every w in 0..weeks_in_year {
      was = (old @sensors)[s].weeks[w]
      @sensors[s].weeks[w] == if w <= last and was == :unplanned { :held } else { was }
    }
  }

  @sensors = @sensors.map(sensor => sensor.held_for(last + 1))
  @recorded_weeks = last + 1
}

// Its unplanned weeks among the first `count` become held.
fn Sensor.held_for(self, count: Size) -> Sensor {
  weeks = List.filled_by(weeks_in_year, week => {
    if week < count and @weeks[week] == :unplanned { Placement.held } else { @weeks[week] }
  })

  Sensor { ..self, weeks }
}

pub fn Plan.reopen_from(edit self, first: Size) {
  require @is_recorded(first)
  claim @recorded_weeks == first
  claim @settings == old @settings and @sites == old @sites and @sensors == old @sensors

  @recorded_weeks = first
}

pub fn Plan.place(edit self, sensor: Size, week: Size, placement: Placement) {
  require sensor < @sensors.size and @recorded_weeks <= week < weeks_in_year
  require if placement.site() is some(site) { site < @sites.size }

  // The new placement replaces the old one, and nothing else changes.
  claim @has_setup_of(old self)
  claim every s in 0..@sensors.size {
    every w in 0..weeks_in_year {
      @sensors[s].weeks[w]
        == if s == sensor and w == week { placement } else { (old @sensors)[s].weeks[w] }
    }
  }

  @sensors[sensor].weeks[week] = placement
}

pub fn Plan.clear_weeks(edit self) {
  claim @has_setup_of(old self)
  claim every s in 0..@sensors.size {
    every w in 0..weeks_in_year {
      @sensors[s].weeks[w]
        == if w < @recorded_weeks { (old @sensors)[s].weeks[w] } else { :unplanned }
    }
  }

  @sensors = @sensors.map(sensor => sensor.cleared_from(@recorded_weeks))
}

fn Sensor.cleared_from(self, first: Size) -> Sensor {
  weeks = List.filled_by(weeks_in_year, week => if week < first {
    @weeks[week]
  } else {
    Placement.unplanned
  })

  Sensor { ..self, weeks }
}

pub fn Plan.add_sensor(edit self, name: Name) {
  require @sensors.size < max_sensors and can_name_sensor(name)
  require @sensors.all(other => name_key(other.name) != name_key(name))

  // The new sensor comes last, is held in the recorded weeks and has nothing planned. Nothing else
  // changes.
  spec count = old @sensors.size
  claim @settings == old @settings and @sites == old @sites
  claim @sensors.size == count + 1 and @sensors[..count] == old @sensors
  claim @sensors[count].name == name and every week in 0..weeks_in_year {
    @sensors[count].weeks[week] == if week < @recorded_weeks { :held } else { :unplanned }
  }

  sensor = Sensor { name, weeks: List.filled(weeks_in_year, Placement.unplanned) }
  @sensors.push(sensor.held_for(@recorded_weeks))
}

pub fn Plan.rename_sensor(edit self, sensor: Size, name: Name) {
  require can_name_sensor(name)
  require every other in 0..@sensors.size {
    other == sensor or name_key(@sensors[other].name) != name_key(name)
  }

  // Only that name changes.
  claim @settings == old @settings and @sites == old @sites and @sensors.size == old @sensors.size
  claim every s in 0..@sensors.size {
    @sensors[s].weeks == (old @sensors)[s].weeks
      and @sensors[s].name == if s == sensor { name } else { (old @sensors)[s].name }
  }

  @sensors[sensor].name = name
}

pub fn Plan.remove_sensor(edit self, sensor: Size) {
  require sensor < @sensors.size
  claim fails == any week in 0..old @recorded_weeks { (old self).site_of(sensor, week) is not none }
  claim if fails { self == old self } else { keeps_record(old self, self, Removed { sensor }) }

  // The others keep their names, their weeks and their order.
  claim @settings == old @settings and @sites == old @sites
  claim if succeeds {
    @sensors == (old @sensors)[..sensor] + (old @sensors)[sensor + 1..]
  }

  if @sensors[sensor].weeks[..@recorded_weeks].any(it => it.site() is not none) {
    fail Refusal.sensor_removed
  }

  _ = @sensors.remove(sensor)
}

pub fn Plan.add_site(edit self, site: Site) {
  require @sites.size < max_sites and can_name_site(site.name)
  require @sites.all(other => name_key(other.name) != name_key(site.name))

  // The new site comes last, so every week still names the site that it did.
  claim @settings == old @settings and @sensors == old @sensors
  claim @sites == old @sites + [site]

  @sites.push(site)
}

fn Plan.has_recorded_visit(self, site: Size) -> Bool {
  claim result == any sensor in 0..@sensors.size {
    any week in 0..@recorded_weeks { @site_of(sensor, week) == site }
  }

  @sensors.any(sensor => sensor.weeks[..@recorded_weeks].any(it => it.site() == site))
}

pub fn Plan.replace_site(edit self, position: Size, site: Site) {
  require position < @sites.size and can_name_site(site.name)
  require every other in 0..@sites.size {
    other == position or name_key(@sites[other].name) != name_key(site.name)
  }

  claim fails
    == (site.kind != (old @sites)[position].kind and (old self).has_recorded_visit(position))
  claim if fails { self == old self }

  // The site keeps its weeks, and its Down marks if it's still a monitor. Nothing else changes.
  claim @settings == old @settings and @sensors == old @sensors and @sites.size == old @sites.size
  claim every s in 0..@sites.size { s == position or @sites[s] == (old @sites)[s] }

  claim fails
    or (@sites[position].name == site.name
      and @sites[position].kind == site.kind
      and @sites[position].spot == site.spot)
  claim fails or every week: Size {
    @sites[position].is_down(week)
      == (site.kind == :monitor and (old @sites)[position].is_down(week))
  }

  if site.kind != @sites[position].kind and @has_recorded_visit(position) { fail Refusal.site_kind }
  down_weeks: List<Size> = if site.kind == :monitor { copy @sites[position].down_weeks } else { [] }
  @sites[position] = Site { ..site, down_weeks }
}

// Sets or removes a monitor's Down mark.
pub fn Plan.set_down(edit self, monitor: Size, weeks: Span, is_down: Bool) {
  require monitor < @sites.size and @sites[monitor].kind == :monitor
  claim fails == (weeks.first < old @recorded_weeks)
  claim if fails { self == old self }

  // Only that monitor's marks for those weeks change, so no sensor moves.
  claim @settings == old @settings and @sensors == old @sensors and @sites.size == old @sites.size
  claim fails or every s in 0..@sites.size {
    was = (old @sites)[s]
    @sites[s].name == was.name
      and @sites[s].kind == was.kind
      and @sites[s].spot == was.spot
      and every week in 0..weeks_in_year {
        @sites[s].is_down(week)
          == if s == monitor and weeks.has(week) { is_down } else { was.is_down(week) }
      }
  }

  if @is_recorded(weeks.first) { fail Refusal.week(weeks.first) }
  site = copy @sites[monitor]
  down_weeks = List
    .filled_by(weeks_in_year, week => Size(week))
    .filter(week => if weeks.has(week) { is_down } else { site.is_down(week) })
  @sites[monitor] = Site { ..site, down_weeks }
}

pub fn Plan.remove_site(edit self, removed: Size) {
  require removed < @sites.size
  claim fails == (old self).has_recorded_visit(removed)
  claim if fails {
    self == old self
  } else {
    keeps_record(old self, self, Removed { site: removed })
  }

  // The weeks at that site become unplanned, and every other week stays where it was.
  claim @settings == old @settings and have_same_names(@sensors, old @sensors)
  claim fails or @sites == (old @sites)[..removed] + (old @sites)[removed + 1..]
  claim fails or every sensor in 0..@sensors.size {
    every week in 0..weeks_in_year {
      match (old @sensors)[sensor].weeks[week] {
        :at(was) | :no_data(was) if was == removed => @sensors[sensor].weeks[week] == :unplanned
        :at(was) => @sensors[sensor].weeks[week] is :at(now) and @sites[now] == (old @sites)[was]
        :no_data(was) =>
          @sensors[sensor].weeks[week] is :no_data(now) and @sites[now] == (old @sites)[was]
        office => @sensors[sensor].weeks[week] == office
      }
    }
  }

  if @has_recorded_visit(removed) { fail Refusal.site_removed }
  _ = @sites.remove(removed)
  @sensors = @sensors.map(sensor => Sensor {
    ..sensor,
    weeks: sensor.weeks.map(it => it.without_site(removed)),
  })
}

// The sites after the one that's removed all move up a place.
fn Placement.without_site(self, removed: Size) -> Placement {
  match self {
    :at(site) | :no_data(site) if site == removed => :unplanned
    :at(site) if site > removed => :at(site - 1)
    :no_data(site) if site > removed => :no_data(site - 1)
    else => self
  }
}

// The visits to `removed` become visits to `kept`, which is then down whenever either was.
pub fn Plan.merge_site(edit self, removed: Size, kept: Size) {
  require removed < @sites.size and kept < @sites.size and removed != kept
  require @sites[removed].kind == @sites[kept].kind
  claim fails
    == ((old self).has_recorded_visit(removed) or any week in 0..old @recorded_weeks {
      (old @sites)[removed].is_down(week) and (old self).has_check_at(kept, week)
    })

  claim if fails {
    self == old self
  } else {
    keeps_record(old self, self, Removed { site: removed })
  }

  claim fails or is_merge(old self, self, removed, kept)
  claim have_same_names(@sensors, old @sensors)

  if @has_recorded_visit(removed) { fail Refusal.site_merged }
  for week in 0..@recorded_weeks {
    if @sites[removed].is_down(week) and @has_check_at(kept, week) { fail Refusal.check_lost(week) }
  }

  down_weeks = List
    .filled_by(weeks_in_year, week => Size(week))
    .filter(week => @sites[removed].is_down(week) or @sites[kept].is_down(week))
  @sites[kept] = Site { ..@sites[kept], down_weeks }
  _ = @sites.remove(removed)
  @sensors = @sensors.map(sensor => Sensor {
    ..sensor,
    weeks: sensor.weeks.map(it => it.redirected(removed, kept).without_site(removed)),
  })
}

fn Plan.has_check_at(self, site: Size, week: Size) -> Bool {
  require site < @sites.size and week < @week_count()
  claim result == any sensor in 0..@sensors.size {
    @site_of(sensor, week) == site and @is_checked(sensor, week)
  }

  @sites[site].can_check(week) and @sensors.any(sensor => sensor.weeks[week] == :at(site))
}

fn Placement.redirected(self, from: Size, to: Size) -> Placement {
  match self {
    :at(site) if site == from => :at(to)
    :no_data(site) if site == from => :no_data(to)
    else => self
  }
}

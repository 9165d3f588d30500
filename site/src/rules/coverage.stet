// Which weeks count at each neighborhood, and which seasons it misses.
import ./calendar { Season }
import ./chains { Link, has_no_circle, vouches_for }
import ./plan { Plan, SeasonGoal }
import ./trust { WeekOfTrust, is_traced }

part proofs/coverage

// What a site gets in one week.
pub type Cover = empty | no_data | untrusted | covered

// A plan together with its chains, which can't be those of any other plan. A sensor keeps its chain
// through a week with no data, as it does at the office, though it has no reading to use it for.
pub type Traced { pub readonly plan: Plan, pub readonly chains: List<WeekOfTrust> }
  claim @chains.size == @plan.week_count()
  claim every week in 0..@chains.size { is_traced(@plan, @chains[week], week) }

pub fn Traced.new(plan: Plan) -> Traced {
  claim result.plan == plan

  Traced { plan, chains: trust.trace_campaign(plan) }
}

pub fn Traced.cover(self, site: Size, week: Size) -> Cover {
  require week < @chains.size

  // A week is covered only if a sensor that has data there traces back to a monitor, with no
  // circle.
  claim if result == :covered {
    any sensor in 0..@plan.sensors.size {
      @plan.measured_site(sensor, week) == site
        and @chains[week][sensor] is some(chain)
        and vouches_for(@plan, chain.links, sensor, week)
        and has_no_circle(chain.links)
    }
  }

  // No week that should count is left out, whichever chain it rests on.
  claim every sensor in 0..@plan.sensors.size {
    every links: [Link] {
      if @plan.measured_site(sensor, week) == site and vouches_for(@plan, links, sensor, week) {
        result == :covered
      }
    }
  }

  claim (result == :empty)
    == every sensor in 0..@plan.sensors.size { @plan.site_of(sensor, week) != site }

  claim (result is :empty | :no_data)
    == every sensor in 0..@plan.sensors.size { @plan.measured_site(sensor, week) != site }

  // However the sensors are shuffled, nothing counts unless one has been to a monitor lately.
  claim if result == :covered {
    any visit in max(0, week - @plan.settings.max_age)..=week {
      any sensor in 0..@plan.sensors.size { @plan.is_checked(sensor, visit) }
    }
  }

  var cover = Cover.empty
  for sensor in 0..@plan.sensors.size {
    if @plan.site_of(sensor, week) != site { continue }
    if @plan.measured_site(sensor, week) is none {
      if cover == :empty { cover = :no_data }
      continue
    }

    if @chains[week][sensor] is not none { return :covered }
    cover = :untrusted
  }

  cover
}

pub fn Traced.covers(self, site: Size) -> List<Cover> {
  claim result.size == @plan.week_count()
  claim every week in 0..result.size { result[week] == @cover(site, week) }

  List.filled_by(@chains.size, week => @cover(site, week))
}

// How one site does in one season. `recorded` is how many of its covered weeks are in the record.
pub data Score { key season: Season, covered: Int, recorded: Int, needed: Int }

pub fn Score.is_missed(self) -> Bool { @covered < @needed }

// `covers` and `seasons` have an entry for each week. A season that has fewer weeks in the campaign
// than the goal only needs those, so one that's outside the campaign is never missed.
pub fn score(
  covers: [Cover],
  seasons: [Season],
  season: Season,
  goal: SeasonGoal,
  recorded_weeks: Size,
) -> Score {
  require covers.size == seasons.size
  claim result.season == season
  claim result.covered == range_list(0, covers.size)
    .count(week => seasons[week] == season and covers[week] == :covered)
  claim result.recorded == range_list(0, covers.size)
    .count(week => week < recorded_weeks and seasons[week] == season and covers[week] == :covered)
  claim result.needed == min(goal, seasons.count(it => it == season))

  // A season of the campaign that has no trusted reading in it always counts as missed.
  claim if seasons.has(season) and not result.is_missed() {
    any week in 0..covers.size { seasons[week] == season and covers[week] == :covered }
  }

  var covered = 0, recorded = 0
  for week in 0..covers.size {
    if seasons[week] != season or covers[week] != :covered { continue }
    covered += 1
    if week < recorded_weeks { recorded += 1 }
  }

  Score { season, covered, recorded, needed: min(goal, seasons.count(it => it == season)) }
}

// One neighborhood's campaign. It has a score for each season that the campaign reaches.
pub data Report { key site: Size, name: Text, covers: List<Cover>, scores: List<Score> }

pub fn Report.missed(self) -> List<Season> {
  claim every season: Season {
    result.has(season) == any it in @scores { it.season == season and it.covered < it.needed }
  }

  claim result.size == @scores.count(it => it.covered < it.needed)

  @scores.filter(it => it.is_missed()).map(it => it.season)
}

// How many of the campaign's weeks are in the season.
spec fn Traced.weeks_in(self, season: Season) -> Int {
  range_list(0, @plan.settings.week_count)
    .count(week => calendar.season_of(@plan.settings, week) == season)
}

// How many of those are covered at the site.
spec fn Traced.covered_in(self, site: Size, season: Season) -> Int {
  range_list(0, @plan.settings.week_count).count(
    week => calendar.season_of(@plan.settings, week) == season and @cover(site, week) == :covered
  )
}

// How many of those are recorded.
spec fn Traced.recorded_in(self, site: Size, season: Season) -> Int {
  range_list(0, @plan.settings.week_count).count(
    week => week < @plan.recorded_weeks
      and calendar.season_of(@plan.settings, week) == season
      and @cover(site, week) == :covered
  )
}

// The site has fewer covered weeks in the season than the goal, and could have had more.
spec fn Traced.misses(self, site: Size, season: Season) -> Bool {
  covered = @covered_in(site, season)
  covered < @plan.settings.season_goal and covered < @weeks_in(season)
}

// The report has a neighborhood's own name and weeks, one true score for each season that the
// campaign reaches, and just the seasons that it misses.
spec fn Traced.is_told_by(self, report: Report) -> Bool {
  report.site < @plan.sites.size
    and @plan.sites[report.site].kind == :neighborhood
    and report.name == @plan.sites[report.site].name
    and report.covers == @covers(report.site)
    and report.scores.map(it => it.season) == Season.all.filter(season => @weeks_in(season) > 0)
    and every it in report.scores {
      it.covered == @covered_in(report.site, it.season)
        and it.recorded == @recorded_in(report.site, it.season)
        and it.needed == min(@plan.settings.season_goal, @weeks_in(it.season))
    }
    and every season: Season { report.missed().has(season) == @misses(report.site, season) }
}

pub fn Traced.reports(self) -> List<Report> {
  claim every report in result { @is_told_by(report) }

  // Every neighborhood has a report, and none has a second.
  claim every site in 0..@plan.sites.size {
    @plan.sites[site].kind == :monitor or any report in result { report.site == site }
  }

  claim every i in 1..result.size { result[i - 1].site < result[i].site }

  seasons = calendar.seasons(@plan.settings)
  reached = Season.all.filter(season => seasons.has(season))
  var reports = List<Report>()
  for site, place in @plan.sites {
    if place.kind == :monitor { continue }
    covers = @covers(site)
    scores = reached.map(
      season => score(covers, seasons, season, @plan.settings.season_goal, @plan.recorded_weeks)
    )
    report = Report { site, name: place.name, covers, scores }
    proof report_is_true(self, seasons, report)
    reports.push(report)
  }

  reports
}

// The names of the neighborhoods that miss the season, in order.
pub fn names_missing(reports: [Report], season: Season) -> List<Text> {
  claim every name in result {
    any report in reports { report.name == name and report.missed().has(season) }
  }

  claim every report in reports {
    if report.missed().has(season) { result.has(report.name) }
  }

  claim result.size == reports.count(report => report.missed().has(season))

  reports.filter(it => it.missed().has(season)).map(it => it.name).sorted()
}

// How many neighborhoods have every season.
pub fn complete_count(reports: [Report]) -> Int {
  claim result == reports.count(report => report.scores.all(it => it.covered >= it.needed))

  reports.count(report => report.missed().is_empty())
}

pub fn covered_weeks(reports: [Report]) -> Int {
  reports.sum(report => report.covers.count(cover => cover == :covered))
}

pub fn recorded_covered_weeks(reports: [Report]) -> Int {
  reports.sum(report => report.scores.sum(it => it.recorded))
}

// That the reports are true, and the page lists just the neighborhoods that miss a season.
part of coverage

// From the plan to the page's list: a site is on it exactly when it's a neighborhood that misses
// the season.
pub proof fn lists_who_misses(traced: Traced, site: Size, season: Season) {
  require site < traced.plan.sites.size

  spec place = traced.plan.sites[site]
  claim names_missing(traced.reports(), season).has(place.name)
    == (place.kind == :neighborhood and traced.misses(site, season))
}

// Whatever the goal, a neighborhood that gets no trusted reading in some week's season is listed.
pub proof fn none_is_forgotten(traced: Traced, site: Size, week: Size) {
  require site < traced.plan.sites.size and traced.plan.sites[site].kind == :neighborhood
  require week < traced.plan.week_count()

  spec season = calendar.season_of(traced.plan.settings, week)
  claim names_missing(traced.reports(), season).has(traced.plan.sites[site].name)
    or any visit in 0..traced.plan.week_count() {
      calendar.season_of(traced.plan.settings, visit) == season
        and traced.cover(site, visit) == :covered
    }

  lists_who_misses(traced, site, season)
  prove range_list(0, traced.plan.settings.week_count)[week] == week
  prove traced.weeks_in(season) > 0
}

// `score` counts in lists that have an entry for each week, which comes to the same as counting in
// the plan.
proof fn report_is_true(traced: Traced, seasons: [Season], report: Report) {
  spec plan = traced.plan
  spec covers = report.covers
  spec reached = Season.all.filter(season => seasons.has(season))

  require report.site < plan.sites.size and plan.sites[report.site].kind == :neighborhood
  require report.name == plan.sites[report.site].name
  require seasons == calendar.seasons(plan.settings) and covers == traced.covers(report.site)
  require report.scores == reached.map(
    season => score(covers, seasons, season, plan.settings.season_goal, plan.recorded_weeks)
  )

  claim traced.is_told_by(report)

  prove every season: Season { seasons.count(it => it == season) == traced.weeks_in(season) }
  prove every season: Season { seasons.has(season) == (traced.weeks_in(season) > 0) }
  prove reached == Season.all.filter(season => traced.weeks_in(season) > 0)
  prove every season: Season {
    range_list(0, covers.size).count(week => seasons[week] == season and covers[week] == :covered)
      == traced.covered_in(report.site, season)
  }

  prove every season: Season {
    range_list(0, covers.size).count(
      week => week < plan.recorded_weeks and seasons[week] == season and covers[week] == :covered
    ) == traced.recorded_in(report.site, season)
  }

  prove report.scores.map(it => it.season) == reached
  prove every it in report.scores { it.covered == traced.covered_in(report.site, it.season) }
  prove every it in report.scores { it.recorded == traced.recorded_in(report.site, it.season) }
  prove every season: Season {
    if traced.weeks_in(season) > 0 {
      any it in report.scores { it.season == season }
    }
  }
}

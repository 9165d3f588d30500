// That the page lists just the neighborhoods that miss a season.
part of coverage

// From the plan to the page's list: a site is on it exactly when it's a neighborhood that misses
// the season.
pub proof fn lists_who_misses(traced: Traced, site: Size, season: Season) {
  require site < traced.plan.sites.size

  spec place = traced.plan.sites[site]
  claim names_missing(traced.reports(), season).has(place.name)
    == (place.kind == :neighborhood and traced.misses(site, season))
}

// Whatever the goal, a neighborhood that gets no trusted reading in some week's season is listed.
pub proof fn none_is_forgotten(traced: Traced, site: Size, week: Size) {
  require site < traced.plan.sites.size and traced.plan.sites[site].kind == :neighborhood
  require week < traced.plan.week_count()

  spec season = calendar.season_of(traced.plan.settings, week)
  claim names_missing(traced.reports(), season).has(traced.plan.sites[site].name)
    or any visit in 0..traced.plan.week_count() {
      calendar.season_of(traced.plan.settings, visit) == season
        and traced.cover(site, visit) == :covered
    }

  lists_who_misses(traced, site, season)
  prove range_list(0, traced.plan.settings.week_count)[week] == week
  prove traced.weeks_in(season) > 0
}

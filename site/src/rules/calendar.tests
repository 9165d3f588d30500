import ./sketches { sketch }

test "a year from 1 March has four seasons, and a split week goes to the one with most of it" {
  settings = Settings { ..sketch(["."]).settings, week_count: 52 }
  expect runs(seasons(settings)).map(span => span.label())
    == ["weeks 1–17", "weeks 18–31", "weeks 32–39", "weeks 40–52"]
  expect week_dates(settings, 17) == "28 Jun – 4 Jul 2027" and season_of(settings, 17) == :monsoon
  expect week_dates(settings, 30) == "27 Sep – 3 Oct 2027" and season_of(settings, 30) == :monsoon
  expect week_dates(settings, 43) == "27 Dec – 2 Jan 2028" and season_of(settings, 43) == :winter
}

expect runs("aaba".bytes).map(span => span.label()) == ["weeks 1–2", "week 3", "week 4"]
expect runs("".bytes).is_empty()

// The dates and seasons of a campaign's weeks.
import time { Date }
import ./plan { Settings, weeks_in_year }

pub table Season | label: Str     | months: Str {
  summer         | "Summer"       | "March to June"
  monsoon        | "Monsoon"      | "July to September"
  post_monsoon   | "Post-monsoon" | "October and November"
  winter         | "Winter"       | "December to February"
}

table season_in(month: Int) -> Season {
  3..=6   => :summer
  7..=9   => :monsoon
  10..=11 => :post_monsoon
  else    => :winter
}

const month_names: List<Text> = [
  "Jan", "Feb", "Mar", "Apr", "May", "Jun", "Jul", "Aug", "Sep", "Oct", "Nov", "Dec",
]

fn day_of(settings: Settings, week: Int, day: Int) -> Date {
  settings.start.plus_days(week * 7 + day) else panic("a campaign starts by the year 2100")
}

pub fn first_day(settings: Settings, week: Int) -> Date { day_of(settings, week, 0) }

pub fn is_over(settings: Settings, week: Int, today: Date) -> Bool {
  today > day_of(settings, week, 6)
}

// A week belongs to the season that has most of its days.
pub fn season_of(settings: Settings, week: Int) -> Season {
  require 0 <= week < weeks_in_year

  spec month = time.date_of_epoch_day(time.epoch_day(settings.start) + 7 * week + 3).month
  claim match result {
    :summer => month is 3 | 4 | 5 | 6
    :monsoon => month is 7 | 8 | 9
    :post_monsoon => month is 10 | 11
    :winter => month is 12 | 1 | 2
  }

  claim never panics

  season_in(day_of(settings, week, 3).month)
}

// The season of each week of the campaign.
pub fn seasons(settings: Settings) -> List<Season> {
  claim result.size == settings.week_count
  claim every week in 0..result.size { result[week] == season_of(settings, week) }

  List.filled_by(settings.week_count, week => season_of(settings, week))
}

pub fn day_and_month(date: Date) -> Text { "{date.day} {month_names[date.month - 1]}" }

pub fn week_dates(settings: Settings, week: Int) -> Text {
  last = day_of(settings, week, 6)
  "{day_and_month(first_day(settings, week))} – {day_and_month(last)} {last.year}"
}

// Some weeks in a row, with both ends included.
pub data Span { key first: Size, last: Size } where first <= last

pub fn Span.size(self) -> Int { @last - @first + 1 }

pub fn Span.has(self, week: Int) -> Bool { @first <= week <= @last }

// People count weeks from 1.
pub fn Span.label(self) -> Text {
  if @first == @last { "week {@first + 1}" } else { "weeks {@first + 1}–{@last + 1}" }
}

// Splits a value for each week into the longest runs that have the same value.
pub fn runs<T: Equal>(weekly: [T]) -> List<Span> {
  // Each week is in just one run, and has the same value as the rest of it.
  claim every week in 0..weekly.size {
    any span in result { span.has(week) }
  }

  claim every later in 0..result.size {
    every earlier in 0..later { result[earlier].last < result[later].first }
  }

  claim every span in result {
    span.last < weekly.size
      and every week in span.first..=span.last { weekly[week] == weekly[span.first] }
  }

  var spans = List<Span>(), first = 0
  for week in 0..weekly.size {
    invariant every w in 0..first {
      any span in spans { span.has(w) }
    }

    if week + 1 < weekly.size and weekly[week + 1] == weekly[week] { continue }
    spans.push(Span { first, last: week })
    first = week + 1
  }

  spans
}

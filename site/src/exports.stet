// The spreadsheets that the page offers.
import csv
import ./errands
import ./rules/calendar
import ./rules/coverage { Traced }

// Excel needs the byte order mark to read names in Hindi.
fn finish(take sheet: csv.Writer) -> Text { "\u{feff}{sheet.take_text()}" }

pub fn moving_lists(traced: Traced) -> Text {
  var sheet = csv.Writer.for_people(',', [:general, :general, :words, :words, :words])
  sheet.write_row(["Week", "Date", "Sensor", "Collect from", "Take to", "What to do"])
  for week in 0..=traced.plan.week_count() {
    date = calendar.first_day(traced.plan.settings, week)
    for errand in errands.errands_for(traced, week) {
      sheet.write_row(["{week + 1}", "{date}", errand.sensor, errand.from, errand.to, errand.job])
    }
  }

  finish(sheet)
}

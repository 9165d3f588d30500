// The spreadsheets that the page offers.
import csv
import ./errands
import ./rules/calendar
import ./rules/coverage { Traced }
import ./rules/chains { Chain }
import ./rules/plan { Plan }
import ./rules/verdicts { Board }
import ./words

// Excel needs the byte order mark to read names in Hindi.
fn finish(take sheet: csv.Writer) -> Text { "\u{feff}{sheet.take_text()}" }

pub fn moving_lists(traced: Traced) -> Text {
  var sheet = csv.Writer.for_people(',', [:general, :general, :words, :words, :words])
  sheet.write_row(["Week", "Date", "Sensor", "Collect from", "Take to", "What to do"])
  for week in 0..=traced.plan.week_count() {
    date = calendar.first_day(traced.plan.settings, week)
    for errand in errands.errands_for(traced, week) {
      sheet.write_row(["{week + 1}", "{date}", errand.sensor, errand.from, errand.to, errand.job])
    }
  }

  finish(sheet)
}

// There's a row for each week that a sensor is at a site. Each says whether it's recorded or only
// planned, since it may be read apart from the rest.
pub fn weekly_chains(plan: Plan, board: Board) -> Text {
  var sheet = csv.Writer.for_people(',', [:words, :general, :general, :words])
  sheet.write_row(["Sensor", "Week", "Date", "Site", "Verdict", "Chain", "Status"])
  for sensor, row in board {
    for week, entry in row {
      site = entry.placement.site() else continue
      sheet.write_row([
        plan.sensors[sensor].name,
        "{week + 1}",
        "{calendar.first_day(plan.settings, week)}",
        plan.sites[site].name,
        words.headline(entry.verdict),
        entry.verdict.chain().map(chain => chain_text(plan, chain)) else "",
        if plan.is_recorded(week) { "Recorded" } else { "Planned" },
      ])
    }
  }

  finish(sheet)
}

fn chain_text(plan: Plan, chain: Chain) -> Text {
  steps = List.filled_by(chain.links.size, position => {
    "Week {chain.links[position].week + 1}: {words.comparison(plan, chain, position)}"
  })

  steps.join(" → ")
}

// What the page tests share.
import json
import test_tabs { BrowserTab, css, open_blank_tab, role }
import ./rules/plan { Plan }
import ./rules/sketches { recorded_through, rows_of, sketch }

// Opens the page on a plan that its earlier version has left in the browser.
pub fn open_left_over(plan: Plan) -> BrowserTab {
  tab = open_blank_tab()
  tab.store(:local, "plan", json.encode(plan))
  tab.visit("/")
  tab
}

// A test can't reach :unsent until the page is open, and the example is slow to draw.
pub fn open_plan(plan: Plan) -> BrowserTab {
  tab = open_left_over(plan)
  save_elsewhere(tab, plan)
  tab.store(:local, "plan", none)
  tab
}

// Another tab saves this plan. If `tab` doesn't hear of that, it goes on showing the one before.
pub fn save_elsewhere(tab: BrowserTab, plan: Plan, is_heard: Bool = true) {
  tab.store(:unsent, "plan", json.encode(plan), is_heard: is_heard)
}

// Here sensors and weeks count from 1, as they do on the page.
pub fn cell(sensor: Int, week: Int) -> Text { css("#cell-{sensor - 1}-{week - 1}") }

// The figures at the top of the page. `every_season` counts neighborhoods, as in "27 of 40", and
// the others count weeks.
pub data Figures { every_season: Text, covered: Int, untrusted: Int, unplanned: Int }

pub fn figures(tab: BrowserTab) -> Figures {
  [every_season, covered, untrusted, unplanned] =
    tab.texts(css(".summary dd")) else panic("the page has four figures")
  Figures {
    every_season,
    covered: number(covered),
    untrusted: number(untrusted),
    unplanned: number(unplanned),
  }
}

fn number(figure: Str) -> Int {
  figure.parse_digits(10) else panic("a figure is a whole number")
}

// The total of covered weeks with its label, which says how many of them are recorded.
pub fn covered_total(tab: BrowserTab) -> Text { tab.texts(css(".summary div"))[1] }

pub fn first_column(tab: BrowserTab, table: Str) -> List<Text> {
  tab.texts(css("table[aria-label={table}] tbody td:first-child")).filter(it => not it.is_empty())
}

pub fn selected_count(tab: BrowserTab) -> Int { tab.count(css(".cell[aria-selected=true]")) }

pub fn saved_plan(tab: BrowserTab) -> Plan {
  json.try_decode<Plan>(tab.stored(:unsent, "plan") else "") else panic("no plan is saved")
}

pub fn saved_rows(tab: BrowserTab) -> List<Text> { rows_of(saved_plan(tab)) }

pub fn send_to(tab: BrowserTab, site: Str) {
  tab.type("Send to", site)
  tab.press("enter")
}

// Selects one sensor's weeks, with both ends included.
pub fn select_weeks(tab: BrowserTab, sensor: Int, first: Int, last: Int) {
  tab.click(cell(sensor, first))
  for _ in first..last { tab.click("One week more") }
}

// What the side panel says about one week.
pub data Inspection { verdict: Text, explanation: Text, chain: List<Text>, warning: Text? }

// Clicks the week on the board, which has to be showing.
pub fn inspect(tab: BrowserTab, sensor: Int, week: Int) -> Inspection {
  tab.click(cell(sensor, week))
  [verdict, explanation] = tab.texts(css(".inspector .badge, .explanation"))
    else panic("the side panel has one verdict and one explanation")
  warnings = tab.texts(css(".stake"))
  expect warnings.size <= 1
  Inspection { verdict, explanation, chain: tab.texts(css(".steps li")), warning: warnings.first() }
}

// Types in one of Setup's fields, and leaves it.
pub fn enter(tab: BrowserTab, field: Str, text: Str) {
  tab.click("Setup")
  tab.type(css(field), text)
  tab.click(css("h1"))
}

// S1 is at Monitor and then at Alipur twice, and S2 has two untrusted weeks at Bawana. The first
// two of the four weeks are recorded.
pub fn running_plan() -> Plan { recorded_through(sketch(["Maa.", ".bb."]), 2) }

pub fn choose_file(tab: BrowserTab, text: Str) {
  tab.add_file("plan.json", "application/json", text.bytes)
  tab.type(css("input[type=file]"), "plan.json")
}

// A site's dialog has to be open.
pub fn pick_merge(tab: BrowserTab, kept: Str) {
  tab.click("Merge into")
  tab.click(css("[role=menuitem]", text: kept))
}

pub fn merge(tab: BrowserTab, site: Str, kept: Str) {
  tab.click("Setup")
  tab.click("Edit the site {site}")
  pick_merge(tab, kept)
  tab.click(role(:button, "Merge"))
}

// What the page tests share.
import json
import test_tabs { BrowserTab, css, open_blank_tab }
import ./rules/plan { Plan }

pub fn open_plan(plan: Plan) -> BrowserTab {
  tab = open_blank_tab()
  tab.store(:local, "plan", json.encode(plan))
  tab.visit("/")
  tab
}

// Here sensors and weeks count from 1, as they do on the page.
pub fn cell(sensor: Int, week: Int) -> Text { css("#cell-{sensor - 1}-{week - 1}") }

pub fn figures(tab: BrowserTab) -> List<Text> { tab.texts(css(".summary dd")) }

pub fn selected_count(tab: BrowserTab) -> Int { tab.count(css(".cell[aria-selected=true]")) }

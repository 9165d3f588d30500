import test_tabs { css }
import ./pages { open_plan, saved_rows, send_to }
import ./rules/sketches { sketch }

with test_tabs

test "a lapse leads to its first week, and leaves the list when that's mended" {
  tab = open_plan(sketch(["Maaabbb", "cc....."]))
  expect tab.texts(css(".lapses li"))
    == ["S2 at Chhawla, weeks 1–2 Not checked yet", "S1 at Bawana, weeks 5–7 Check too old"]
  expect tab.texts(css(".missed")) == ["Summer (2): Bawana, Chhawla"]
  tab.click(css(".lapses li:last-child button"))
  send_to(tab, "monitor")
  expect tab.count(css(".lapses li")) == 1
  expect tab.texts(css(".missed")) == ["Summer (1): Chhawla"]
}

test "a stay whose reason changes has a line for each" {
  tab = open_plan(sketch(["Ma....", ".aaaaa"], max_links: 1))
  expect tab.texts(css(".lapses li"))
    == ["S2 at Alipur, weeks 2–4 Too many links", "S2 at Alipur, weeks 5–6 Check too old"]
}

test "each season lists the neighborhoods that miss it, and no monitor" {
  // The monsoon has the last three of these weeks.
  tab = open_plan(sketch(["Maab.......cc..Maabb"], max_age: 4))
  expect tab.texts(css(".missed"))
    == ["Summer (2): Bawana, Chhawla", "Monsoon (2): Alipur, Chhawla"]
  expect not tab.is_visible("No neighborhood misses a season.")
}

test "clearing frees just the listed weeks, and is one step to undo" {
  tab = open_plan(sketch(["Maaabbb", "cac-..M"]))
  tab.click("Clear these weeks")
  expect saved_rows(tab) == ["Maaa...", ".ac-..M"]
  expect tab.is_visible("The plan has no untrusted readings.")
  tab.click("Undo")
  expect saved_rows(tab) == ["Maaabbb", "cac-..M"]
}

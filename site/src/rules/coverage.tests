import time
import ./plan { Settings }
import ./sketches { sketch }

test "a week counts once, if any sensor there is trusted" {
  alipur = Traced(sketch(["Maab.a", "a.ab.."], max_links: 1)).reports()[0]
  expect alipur.covers == [:untrusted, :covered, :covered, :empty, :empty, :untrusted]
  expect alipur.scores == [Score { season: :summer, covered: 2, recorded: 0, needed: 2 }]
}

test "each season is scored by itself, and a short one only needs the weeks that it has" {
  // The last of these 18 weeks is the only one in the monsoon.
  reports = Traced(sketch(["Maab.......cc..M.b"])).reports()
  expect reports.map(it => it.name) == ["Alipur", "Bawana", "Chhawla"]
  expect reports.map(it => it.missed()) == [[:monsoon], [:summer], [:summer, :monsoon]]
}

test "a season at both ends of the campaign counts as one" {
  // From 1 June, summer has the first four weeks and the last thirteen.
  var plan = sketch(["Ma{".".repeat(48)}Ma"])
  plan.change_settings(Settings {
    ..plan.settings,
    start: time.Date { year: 2027, month: 6, day: 1 },
  })

  expect Traced(plan).reports()[0].missed() == [:monsoon, :post_monsoon, :winter]
}

import ./sketches { sketch }

test "a week counts once, if any sensor there is trusted" {
  alipur = Traced(sketch(["Maab.a", "a.ab.."], max_links: 1)).reports()[0]
  expect alipur.covers == [:untrusted, :covered, :covered, :empty, :empty, :untrusted]
  expect alipur.scores == [Score { season: :summer, covered: 2, needed: 2 }]
}

test "each season is scored by itself, and a short one only needs the weeks that it has" {
  // The last of these 18 weeks is the only one in the monsoon.
  reports = Traced(sketch(["Maab.......cc..M.b"])).reports()
  expect reports.map(it => it.name) == ["Alipur", "Bawana", "Chhawla"]
  expect reports.map(it => it.missed()) == [[:monsoon], [:summer], [:summer, :monsoon]]
}

import ./sketches { relay_plan, sketch, with_monitor_down }

test "each week that isn't trusted has a reason" {
  board = judge(Traced(relay_plan()))
  expect board[1][0].verdict == :unchecked
  expect board[1][4].verdict is :too_old(chain) and chain.age(4) == 4
  expect board[2][3].verdict is :too_long(chain) and chain.links.size == 3
}

test "a chain of seven links is too long, even at the highest limit" {
  rows: List<Text> = ["Ma.....", ".ab....", "..ba...", "...ab..", "....ba.", ".....ab", "......b"]
  board = judge(Traced(sketch(rows, max_age: 8, max_links: 6)))
  expect board[6][6].verdict is :too_long(chain) and chain.links.size == 7
}

test "a chain that was too long becomes too old, and isn't forgotten" {
  board = judge(Traced(sketch(["Ma...", ".abbb"], max_links: 1)))
  expect board[1][3].verdict is :too_long(_) and board[1][4].verdict is :too_old(_)
}

test "a week is shaded by where the sensor is, and how it's trusted" {
  board = judge(Traced(relay_plan()))
  expect board[0][..4].map(it => it.shade) == [:monitor, :direct, :held, :unplanned]
  expect board[1][2..5].map(it => it.shade) == [:relayed, :relayed, :untrusted]
}

test "a lapse ends when the sensor moves" {
  found = lapses(judge(Traced(sketch(["Maaaaab", "cc....."]))))
  expect found.map(it => "{it.sensor} at {it.site} in {it.weeks.label()}")
    == ["1 at 3 in weeks 1–2", "0 at 1 in weeks 5–6", "0 at 2 in week 7"]
}

test "a week with no data has no chain, and the earlier one still serves afterwards" {
  board = judge(Traced(sketch(["MAaaa", ".abb."])))
  expect board[0].map(it => it.shade) == [:monitor, :no_data, :direct, :direct, :untrusted]
  expect board[0][1].verdict == :no_data and board[0][4].verdict is :too_old(_)
  expect board[1].all(it => it.verdict == :unchecked)
}

test "sensors at a monitor that's down are only compared with each other" {
  plan = sketch(["MMa", ".Mb"])
  expect judge(Traced(with_monitor_down(plan, 2, 2))).map(row => row.map(it => it.shade))
    == [[:monitor, :direct, :direct], [:unplanned, :relayed, :relayed]]
  expect weeks_drawn_as(judge(Traced(with_monitor_down(plan, 1, 2))), :untrusted) == 5
}

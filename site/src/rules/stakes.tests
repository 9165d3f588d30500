import ./sketches { relay_plan }

test "a missed check loses the weeks of every sensor that rests on it" {
  relay = Traced(relay_plan())
  expect weeks_at_stake(relay, 0, 0) == 3
  expect weeks_at_stake(relay, 1, 1) == 2
  expect weeks_at_stake(relay, 2, 2) is none
}

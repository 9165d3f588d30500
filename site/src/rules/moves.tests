import ./sketches { sketch }

test "the lists take the sensors out, move them, and bring them back" {
  plan = sketch(["Maa", ".-b"])
  expect moves_for(plan, 0) == [Move { sensor: 0, from: none, to: 0 }]
  expect moves_for(plan, 1) == [Move { sensor: 0, from: 0, to: 1 }]
  expect moves_for(plan, 2) == [Move { sensor: 1, from: none, to: 2 }]
  expect moves_for(plan, 3)
    == [Move { sensor: 0, from: 1, to: none }, Move { sensor: 1, from: 2, to: none }]
}

test "only a trip between two sites has a length" {
  plan = sketch(["Ma"])
  expect moves_for(plan, 0)[0].km(plan) is none
  expect moves_for(plan, 1)[0].km(plan)?.to_fixed(1) == "11.1"
}

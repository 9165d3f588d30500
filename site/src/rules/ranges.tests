import ./sketches { rows_of, sketch }

fn after(change: Change) -> List<Text> {
  var plan = sketch(["MaB-.c", "AM.-bC", "aAaAaA"])
  apply(
    edit plan,
    Range { first_sensor: 0, last_sensor: 1, weeks: Span { first: 1, last: 4 } },
    change,
  )
  rows_of(plan)
}

expect after(:mark_no_data) == ["MAB-.c", "AW.-BC", "aAaAaA"]
expect after(:remove_no_data) == ["Mab-.c", "AM.-bC", "aAaAaA"]

// Sending a week removes its mark, even if it's sent to the same site.
expect after(:send(:at(2))) == ["Mbbbbc", "AbbbbC", "aAaAaA"]
expect after(:send(:unplanned)) == ["M....c", "A....C", "aAaAaA"]

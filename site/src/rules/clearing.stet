// "Clear these weeks" makes the untrusted readings unplanned, so that they can be filled again.
import ./chains { Link, vouches_for }
import ./coverage { Traced }
import ./plan { Plan, weeks_in_year }
import ./verdicts { is_untrusted_reading }

part proofs/clearing

// An untrusted reading that isn't recorded is now unplanned, and any other week is as it was.
spec fn is_cleared_at(plan: Plan, traced: Traced, sensor: Int, week: Int) -> Bool {
  was = traced.plan.sensors[sensor].weeks[week]
  plan.sensors[sensor].weeks[week]
    == if week >= traced.plan.recorded_weeks and is_untrusted_reading(traced, sensor, week) {
      :unplanned
    } else {
      was
    }
}

spec fn is_cleared(plan: Plan, traced: Traced) -> Bool {
  plan.has_setup_of(traced.plan) and every sensor in 0..plan.sensors.size {
    every week in 0..weeks_in_year { is_cleared_at(plan, traced, sensor, week) }
  }
}

pub fn without_lapses(traced: Traced) -> Plan {
  claim is_cleared(result, traced)

  var plan = traced.plan
  for sensor in 0..traced.plan.sensors.size {
    for week in traced.plan.recorded_weeks..weeks_in_year {
      invariant is_cleared_before(plan, traced, sensor, week)

      if traced.plan.measured_site(sensor, week) is not none
          and traced.chains[week][sensor] is none {
        plan.place(sensor, week, :unplanned)
      }
    }
  }

  plan
}

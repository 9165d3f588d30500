// How the page puts a plan into words.
import ./rules/plan { Placement, Plan }

pub fn placement_name(plan: Plan, placement: Placement) -> Text {
  match placement {
    :unplanned => "Unplanned"
    :held => "Held at the office"
    :at(site) => plan.sites[site].name
  }
}

// One week's journeys between sites, as arrows on the map.
import ./campaign
import ./delhi { DelhiMap, Pin, x_of, y_of }
import ./rules/moves
import ./rules/sites { Spot }

pub view MovesMap(week: Size) {
  live sites = campaign.plan.sites
  live journeys = moves.moves_for(campaign.plan, week)
  live is_final = week == campaign.plan.week_count()

  <DelhiMap aria-label="This week's moves">
    <marker
      id="arrow"
      viewBox="0 0 10 10"
      refX="16"
      refY="5"
      markerWidth="4"
      markerHeight="4"
      orient="auto"
    >
      <path class="arrow" d="M0,0 10,5 0,10Z"/>
    </marker>
    // The sites that receive a sensor come last, so that no other pin hides them.
    for is_arrival in [false, true] {
      for position, site in @sites key position {
        if @journeys.any(move => move.to == position) != is_arrival { continue }
        <Pin
          site={site}
          week={if @is_final { none } else { week }}
          class={if is_arrival { "arrival" } else { "shade-empty" }}
        />
      }
    }

    for move in @journeys {
      if move.from is some(from) and move.to is some(to) {
        <path class="route" marker-end="url(#arrow)" d={route(@sites[from].spot, @sites[to].spot)}/>
      }
    }
  </DelhiMap>
}

// A route bends to one side, so that a swap between two sites shows as two arrows.
fn route(from: Spot, to: Spot) -> Text {
  (across, down) = (x_of(to) - x_of(from), y_of(to) - y_of(from))
  "M{x_of(from)},{y_of(from)} q{across / 2.0 + down / 4.0},{down / 2.0 - across / 4.0} {across},{down}"
}

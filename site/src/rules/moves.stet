// What has to be carried where at the start of each week.
import ./plan { Plan }

// A site of none is the office.
pub data Move { key sensor: Size, from: Size?, to: Size? }

// The week after the campaign's last has a list too, which brings every sensor back.
pub fn moves_for(plan: Plan, week: Size) -> List<Move> {
  // Nobody is sent to fetch a sensor from the wrong place, to take it to one, or for nothing.
  claim every move in result {
    move.from == plan.site_of(move.sensor, week - 1)
      and move.to == plan.site_of(move.sensor, week)
      and move.from != move.to
  }

  // Every sensor that has to move is on the list, just once.
  claim every sensor in 0..plan.sensors.size {
    plan.site_of(sensor, week - 1) == plan.site_of(sensor, week)
      or any move in result { move.sensor == sensor }
  }

  claim every i in 1..result.size { result[i - 1].sensor < result[i].sensor }

  var moves = List<Move>()
  for sensor in 0..plan.sensors.size {
    (from, to) = (plan.site_of(sensor, week - 1), plan.site_of(sensor, week))
    if from != to { moves.push(Move { sensor, from, to }) }
  }

  moves
}

// It's none for a trip to or from the office, which isn't on the map.
pub fn Move.km(self, plan: Plan) -> F64? {
  plan.sites[try @from].spot.km_to(plan.sites[try @to].spot)
}

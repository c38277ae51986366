// What a long enough night would do if the points were on their origins and nothing failed.
import ./airspace { Airspace, PointState, Reading }
import ./outlook
import ./report { Report }
import ./schedule { Schedule }
import ./site { Site }

// `moves` has a line for each move.
pub data Forecast { moves: Text, report: Report }

pub fn Forecast.new(hotel: Site) -> Forecast {
  states = List.filled_by(hotel.points.size, id => PointState {
    reading: Reading { channel: hotel.origin(id) },
  })

  var air = Airspace.new(hotel, states), plan = Schedule.new(), moves = ""
  loop {
    plan.update(hotel, outlook.positions(air, Set()))
    if plan.remaining.is_empty() { break }
    for step in plan.remaining {
      point = hotel.points[step.point]
      verb = if step.is_park(hotel) { "park" } else { "move" }
      moves.add("{verb} {point.name}: {air.states[step.point].reading.channel} -> {step.to}\n")
      _ = air.observe(step.point, :sound(Reading { channel: step.to }))
    }
  }

  Forecast { moves, report: Report.new(air, Set(), plan.obstacles) }
}

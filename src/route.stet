// A design's events, once they're known to be possible in that order.
import ./design { Design, Event }
import ./rocket { FuelRate }

// Each case holds the position of the event that's at fault.
pub type Problem = stage_is_gone(Size) | burn_too_large(Size)

pub type Route {
  pub readonly events: List<Event>,
  // One for each event. A separation's is 0.
  pub readonly rates: List<FuelRate>,
  // For each stage, whether it's still aboard at the end.
  pub readonly arrives: List<Bool>,
}
  claim @rates.size == @events.size
  claim every event in @events { event.stage < @arrives.size }

// Fails if a stage burns or separates after it has been dropped.
pub fn Route.of(design: Design) -> Route {
  var aboard = List.filled(design.stages.size, true), rates = List<FuelRate>()
  for at, event in design.events {
    if not aboard[event.stage] { fail Problem.stage_is_gone(at) }

    match event.action {
      :burn(burn) => rates.push(rocket.fuel_rate(burn) else fail Problem.burn_too_large(at))
      :separation => {
        aboard[event.stage] = false
        rates.push(0)
      }
    }
  }

  Route { events: design.events, rates, arrives: aboard }
}

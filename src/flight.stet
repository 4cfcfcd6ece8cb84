// One pass backward through the events, from arrival to launch, with every tank's size fixed.
import ./rocket
import ./route { Route }
import ./units { Grams }

// `shed` is a burn's fuel, or the mass that a separation drops.
pub data Step { mass_after: Grams, shed: Grams }

// There's a step for each event.
pub data Flight { launch: Grams, steps: List<Step> }

// A mass has passed `max_grams`.
pub data TooHeavy {}

pub fn in_range(grams: Int) -> Grams { Grams.of(grams) else fail TooHeavy {} }

pub fn Step.mass_before(self) -> Int { @mass_after + @shed }

// `dry` has each stage's mass without its fuel.
pub fn fly_backward(route: Route, dry: [Grams]) -> Flight {
  require dry.size == route.arrives.size

  var mass = arrival_mass(route, dry)
  var steps = List.filled(route.events.size, Step { mass_after: 0, shed: 0 })
  for at, event in reverse route.events {
    shed = match event.action {
      :burn(_) => rocket.fuel_needed(mass, route.rates[at]) else fail TooHeavy {}
      :separation => dry[event.stage]
    }

    steps[at] = Step { mass_after: mass, shed }
    mass = in_range(mass + shed)
  }

  Flight { launch: mass, steps }
}

fn arrival_mass(route: Route, dry: [Grams]) -> Grams {
  require dry.size == route.arrives.size

  var mass: Grams = 0
  for stage, grams in dry {
    if route.arrives[stage] { mass = in_range(mass + grams) }
  }

  mass
}

// Returns the fuel that each stage has to hold.
pub fn fuel_by_stage(route: Route, steps: [Step]) -> List<Grams> {
  require steps.size == route.events.size

  var fuels = List<Grams>.filled(route.arrives.size, 0)
  for at, event in route.events {
    if event.action is :burn(_) {
      fuels[event.stage] = in_range(fuels[event.stage] + steps[at].shed)
    }
  }

  fuels
}

// Sizes the tanks and the fuel, each of which depends on the other.
import ./design { Stage }
import ./flight { Flight, TooHeavy, in_range }
import ./route { Route }
import ./units { Grams }

pub const max_passes = 10_000

pub type Unsettled = runs_away | still_changing

// Each list has a mass for each stage. `loads` and `tanks` include their growth allowances.
pub data Sizing {
  loads: List<Grams>,
  tanks: List<Grams>,
  fuels: List<Grams>,
  flight: Flight,
  passes: Size,
}

// Returns the mass of the tanks that hold this fuel, before their growth allowance.
pub fn basic_tank(stage: Stage, fuel: Grams) -> Int { units.share(fuel, stage.tank_percent) }

// A tank is sized afresh from its fuel in each pass, so its allowance never compounds.
fn grown_tank(stage: Stage, fuel: Grams) -> Int {
  units.with_growth(basic_tank(stage, fuel), stage.tank_growth_percent)
}

// `loads` has the mass of each stage's parts.
//
// The first pass has no tanks, and each later one has those that the last pass needed. They only
// grow, so this stops at the lightest tanks that agree with their fuel, to the gram.
pub fn settle(stages: [Stage], route: Route, loads: [Grams]) -> Sizing {
  require stages.size == route.arrives.size, loads.size == stages.size

  var tanks = List<Grams>.filled(stages.size, 0)
  for passes in 1..=max_passes {
    (flown, fuels, needed) = one_pass(stages, route, loads, tanks) catch TooHeavy(_) {
      fail Unsettled.runs_away
    }

    if needed == tanks { return Sizing { loads, tanks, fuels, flight: flown, passes } }
    tanks = needed
  }

  fail Unsettled.still_changing
}

// Returns the flight with these tanks, each stage's fuel, and the tanks that the fuel needs.
fn one_pass(
  stages: [Stage],
  route: Route,
  loads: [Grams],
  tanks: [Grams],
) -> (Flight, List<Grams>, List<Grams>) {
  require stages.size == route.arrives.size, loads.size == stages.size, tanks.size == stages.size

  var dry = List<Grams>()
  for stage, load in loads { dry.push(in_range(load + tanks[stage])) }

  flown = flight.fly_backward(route, dry)
  fuels = flight.fuel_by_stage(route, flown.steps)

  var needed = List<Grams>()
  for stage, fuel in fuels { needed.push(in_range(grown_tank(stages[stage], fuel))) }

  (flown, fuels, needed)
}

// Sizes the tanks and the fuel, each of which depends on the other.
import ./design { Event, Stage }
import ./flight {
  Flight, Step, TooHeavy, aboard, burned_by, fuel_from, in_range, is_flight, mass_needed,
}
import ./rocket { is_fuel_for }
import ./route { Route }
import ./units { Grams, exact_growth, exact_share }

part proofs/lightest

pub const max_passes = 10_000

pub type Unsettled = runs_away | still_changing

// Each list has a mass for each stage. `loads` and `tanks` include their growth allowances.
pub data Sizing {
  loads: List<Grams>,
  tanks: List<Grams>,
  fuels: List<Grams>,
  flight: Flight,
  passes: Size,
}

// Returns the mass of the tanks that hold this fuel, before their growth allowance.
pub fn basic_tank(stage: Stage, fuel: Grams) -> Int { units.share(fuel, stage.tank_percent) }

// A tank is sized afresh from its fuel in each pass, so its allowance never compounds.
fn grown_tank(stage: Stage, fuel: Grams) -> Int {
  units.with_growth(basic_tank(stage, fuel), stage.tank_growth_percent)
}

// `loads` has the mass of each stage's parts.
//
// The first pass has no tanks, and each later one has those that the last pass needed. They only
// grow, so this stops at the lightest tanks that agree with their fuel, to the gram.
pub fn settle(stages: [Stage], route: Route, loads: [Grams]) -> Sizing {
  require stages.size == route.arrives.size, loads.size == stages.size
  claim terminates
  claim if succeeds { result.loads == loads and is_settled(stages, route, result) }
  claim if succeeds { is_lightest(stages, route, result) }
  claim if fails :runs_away { cannot_settle(stages, route, loads) }
  claim if fails :still_changing { keeps_changing(stages, route, loads, 10_000) }

  var tanks = List<Grams>.filled(stages.size, 0)
  for passes in 1..max_passes + 1 {
    invariant are_tanks_after(passes - 1, stages, route, loads, tanks)
    invariant tanks.size == stages.size and every other: Sizing {
      if is_settled(stages, route, other) and other.loads == loads {
        is_no_heavier(tanks, other.tanks)
      }
    }

    (flown, fuels, needed) = one_pass(stages, route, loads, tanks) catch TooHeavy(_) {
      fail Unsettled.runs_away
    }

    if needed == tanks { return Sizing { loads, tanks, fuels, flight: flown, passes } }
    tanks = needed
  }

  fail Unsettled.still_changing
}

// Returns the flight with these tanks, each stage's fuel, and the tanks that the fuel needs.
fn one_pass(
  stages: [Stage],
  route: Route,
  loads: [Grams],
  tanks: [Grams],
) -> (Flight, List<Grams>, List<Grams>) {
  require stages.size == route.arrives.size, loads.size == stages.size, tanks.size == stages.size
  claim if succeeds {
    carries(route, loads, tanks, result.0)
      and fits_fuel(stages, route.events, result.0, result.1, result.2)
  }

  claim every other: Sizing {
    if is_above(other, stages, route, loads, tanks) {
      succeeds and result.0.launch <= other.flight.launch and is_no_heavier(result.2, other.tanks)
    }
  }

  var inert = List<Grams>()
  for stage, load in loads { inert.push(in_range(load + tanks[stage])) }

  proof needs_no_more(stages, route, loads, tanks, inert)
  flown = flight.fly_backward(route, inert)
  proof inert_is_loads_and_tanks(route, loads, tanks, inert, flown)
  proof tanks_are_no_more(stages, route, loads, tanks, inert, flown)
  fuels = flight.fuel_by_stage(route, flown.steps)

  var needed = List<Grams>()
  for stage, fuel in fuels { needed.push(in_range(grown_tank(stages[stage], fuel))) }

  (flown, fuels, needed)
}

// The tanks that were flown are exactly those that the flight's fuel needs.
pub spec fn is_settled(stages: [Stage], route: Route, sized: Sizing) -> Bool {
  sized.loads.size == stages.size
    and carries(route, sized.loads, sized.tanks, sized.flight)
    and fits_fuel(stages, route.events, sized.flight, sized.fuels, sized.tanks)
}

// No other tanks that agree with their fuel give a lighter launch.
pub spec fn is_lightest(stages: [Stage], route: Route, sized: Sizing) -> Bool {
  every other: Sizing {
    if is_settled(stages, route, other) and other.loads == sized.loads {
      sized.flight.launch <= other.flight.launch
    }
  }
}

// No tanks at all agree with their fuel, in a spacecraft of up to a trillion kilograms.
pub spec fn cannot_settle(stages: [Stage], route: Route, loads: [Grams]) -> Bool {
  every sized: Sizing {
    not (is_settled(stages, route, sized) and sized.loads == loads)
  }
}

// Starting from no tanks, each of this many passes stays in range and needs other tanks than it
// had.
pub spec fn keeps_changing(stages: [Stage], route: Route, loads: [Grams], passes: Int) -> Bool {
  any tanks: List<Grams> { are_tanks_after(passes, stages, route, loads, tanks) }
}

spec fn are_tanks_after(
  passes: Int,
  stages: [Stage],
  route: Route,
  loads: [Grams],
  tanks: [Grams],
) -> Bool {
  decreases passes

  if passes <= 0 {
    return tanks.size == stages.size and every grams in tanks { grams == 0 }
  }

  any earlier: List<Grams> {
    are_tanks_after(passes - 1, stages, route, loads, earlier)
      and is_pass(stages, route, loads, earlier, tanks)
      and earlier != tanks
  }
}

// Flying with `tanks` burns fuel that needs the tanks in `needed`.
spec fn is_pass(
  stages: [Stage],
  route: Route,
  loads: [Grams],
  tanks: [Grams],
  needed: [Grams],
) -> Bool {
  any flown: Flight {
    any fuels: List<Grams> {
      carries(route, loads, tanks, flown) and fits_fuel(stages, route.events, flown, fuels, needed)
    }
  }
}

// Each stage holds the fuel of its own burns. Its tanks are their share of that, grown once.
pub spec fn fits_fuel(
  stages: [Stage],
  events: [Event],
  flown: Flight,
  fuels: [Grams],
  tanks: [Grams],
) -> Bool {
  fuels.size == stages.size and tanks.size == stages.size and every at, stage in stages {
    fuels[at] == burned_by(events, flown.steps, at, events.size)
      and tanks[at]
        == exact_growth(exact_share(fuels[at], stage.tank_percent), stage.tank_growth_percent)
  }
}

// This is `is_flight`, with the inert masses in two parts.
pub spec fn carries(route: Route, loads: [Grams], tanks: [Grams], flown: Flight) -> Bool {
  (events, steps) = (route.events, flown.steps)
  steps.size == events.size
    and flown.launch == loads.sum() + tanks.sum() + fuel_from(events, steps, 0)
    and every at, step in steps {
      step.mass_after
          == aboard(events, loads, at + 1)
            + aboard(events, tanks, at + 1)
            + fuel_from(events, steps, at + 1)
        and if events[at].action is :burn(_) {
          is_fuel_for(step.shed, step.mass_after, route.rates[at])
        }
    }
}

proof fn inert_is_loads_and_tanks(
  route: Route,
  loads: [Grams],
  tanks: [Grams],
  inert: [Grams],
  flown: Flight,
) {
  require is_sum(loads, tanks, inert), is_flight(route, inert, flown)
  claim carries(route, loads, tanks, flown)

  prove every at in 0..=route.events.size {
    aboard(route.events, inert, at)
      == aboard(route.events, loads, at) + aboard(route.events, tanks, at)
  } by {
    sums_add(route.events, loads, tanks, inert, at)
  }
}

spec fn is_sum(loads: [Grams], tanks: [Grams], inert: [Grams]) -> Bool {
  loads.size == inert.size
    and tanks.size == inert.size
    and every i in 0..inert.size { inert[i] == loads[i] + tanks[i] }
}

proof fn sums_add(events: [Event], loads: [Grams], tanks: [Grams], inert: [Grams], at: Int) {
  require is_sum(loads, tanks, inert)
  claim aboard(events, inert, at) == aboard(events, loads, at) + aboard(events, tanks, at)
  claim inert.sum() == loads.sum() + tanks.sum()

  if not inert.is_empty() {
    last = inert.size - 1
    sums_add(events, loads[..last], tanks[..last], inert[..last], at)
  }
}

// Why no pass overshoots. Lighter stages need no more fuel in any burn, and so no heavier reserves,
// tanks or system margins. The first pass has none of those, so every pass stays at or below any
// sizing that's settled.
part of sizing

// The whole spacecraft, after the first `at` events.
pub spec fn mass_at(route: Route, sized: Sizing, at: Int) -> Int {
  aboard(route.events, sized.inert, at) + fuel_from(route.events, sized.flight.legs, at)
}

// How an event changes the mass.
pub proof fn over_an_event(stages: [Stage], route: Route, sized: Sizing, at: Int) {
  require is_settled(stages, route, sized), stages.size == route.arrives.size
  require 0 <= at < route.events.size
  claim mass_at(route, sized, at + 1) == sized.flight.legs[at].mass_after
  claim mass_at(route, sized, at) <= units.max_grams
  claim mass_at(route, sized, at)
    == sized.flight.legs[at].mass_after + match route.events[at].action {
      :burn(_) => sized.flight.legs[at].shed
      :separation => sized.inert[route.events[at].stage]
    }

  if at == 0 { all_are_launched(route.events, sized.inert) }
}

pub proof fn all_are_launched(events: [Event], masses: [Grams]) {
  claim aboard(events, masses, 0) == masses.sum()
}

spec fn is_no_heavier(masses: [Grams], others: [Grams]) -> Bool {
  masses.size == others.size and every stage, grams in masses { grams <= others[stage] }
}

// This sizing is settled with the same loads, and has at least these inert masses.
spec fn is_above(
  other: Sizing,
  stages: [Stage],
  route: Route,
  loads: [Grams],
  inert: [Grams],
) -> Bool {
  is_settled(stages, route, other) and other.loads == loads and is_no_heavier(inert, other.inert)
}

proof fn needs_no_more(stages: [Stage], route: Route, loads: [Grams], inert: [Grams]) {
  require stages.size == route.arrives.size
  claim every other: Sizing {
    if is_above(other, stages, route, loads, inert) {
      mass_needed(route, inert, 0) <= other.flight.launch
    }
  } by {
    mass_is_no_more(stages, route, inert, other, 0)
  }
}

proof fn mass_is_no_more(stages: [Stage], route: Route, inert: [Grams], other: Sizing, at: Int) {
  require stages.size == route.arrives.size, 0 <= at <= route.events.size
  require is_settled(stages, route, other), is_no_heavier(inert, other.inert)
  decreases route.events.size - at
  claim mass_needed(route, inert, at) <= mass_at(route, other, at)

  if at < route.events.size {
    mass_is_no_more(stages, route, inert, other, at + 1)
    over_an_event(stages, route, other, at)
  }
}

proof fn burns_no_more(
  stages: [Stage],
  route: Route,
  loads: [Grams],
  inert: [Grams],
  flown: Flight,
) {
  require stages.size == route.arrives.size, is_flight(route, inert, flown)
  require every at, leg in flown.legs { leg.mass_after == mass_needed(route, inert, at + 1) }
  claim every other: Sizing {
    if is_above(other, stages, route, loads, inert) {
      every at, stage in stages {
        exact_inert(stage, loads[at], burned_by(route.events, flown.legs, at, route.events.size))
          <= other.inert[at]
      }
    }
  } by {
    prove every at, leg in flown.legs {
      if route.events[at].action is :burn(_) { leg.shed <= other.flight.legs[at].shed }
    } by {
      mass_is_no_more(stages, route, inert, other, at + 1)
    }

    prove every at, stage in stages {
      exact_inert(stage, loads[at], burned_by(route.events, flown.legs, at, route.events.size))
        <= other.inert[at]
    } by {
      // No burn takes more fuel, so no stage does.
      less_is_burned(route.events, flown.legs, other.flight.legs, at, route.events.size)
      less_fuel_needs_less(
        stage,
        loads[at],
        burned_by(route.events, flown.legs, at, route.events.size),
        other.fuels[at],
      )
    }
  }
}

// The inert mass of a stage that has this load and burns this fuel.
pub spec fn exact_inert(stage: Stage, load: Int, fuel: Int) -> Int {
  reserve = exact_share(fuel, stage.reserve_percent)
  tanks = exact_tanks(stage, fuel + reserve)
  load + tanks + exact_share(load + tanks, stage.system_margin_percent) + reserve
}

proof fn less_fuel_needs_less(stage: Stage, load: Int, less: Int, more: Int) {
  require less <= more
  claim exact_inert(stage, load, less) <= exact_inert(stage, load, more)
}

proof fn less_is_burned(events: [Event], legs: [Leg], others: [Leg], stage: Int, count: Int) {
  require legs.size == events.size, others.size == events.size
  require every at, event in events {
    if event.action is :burn(_) { legs[at].shed <= others[at].shed }
  }

  decreases count
  claim burned_by(events, legs, stage, count) <= burned_by(events, others, stage, count)

  if count > 0 { less_is_burned(events, legs, others, stage, count - 1) }
}

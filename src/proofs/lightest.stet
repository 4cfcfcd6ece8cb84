// Why no pass overshoots. Lighter tanks need no more fuel in any burn, and so no heavier tanks. The
// first pass has none, so every pass stays at or below any sizing that's settled.
part of sizing

// The whole spacecraft, after the first `at` events.
pub spec fn mass_at(route: Route, sized: Sizing, at: Int) -> Int {
  aboard(route.events, sized.loads, at)
    + aboard(route.events, sized.tanks, at)
    + fuel_from(route.events, sized.flight.steps, at)
}

// How an event changes the mass.
pub proof fn over_an_event(stages: [Stage], route: Route, sized: Sizing, at: Int) {
  require is_settled(stages, route, sized), stages.size == route.arrives.size
  require 0 <= at < route.events.size
  claim mass_at(route, sized, at + 1) == sized.flight.steps[at].mass_after
  claim mass_at(route, sized, at) <= units.max_grams
  claim mass_at(route, sized, at)
    == sized.flight.steps[at].mass_after + match route.events[at].action {
      :burn(_) => sized.flight.steps[at].shed
      :separation => sized.loads[route.events[at].stage] + sized.tanks[route.events[at].stage]
    }

  flight.one_event(route.events, sized.loads, at)
  if at == 0 {
    all_are_launched(route.events, sized.loads)
    all_are_launched(route.events, sized.tanks)
  }
}

pub proof fn all_are_launched(events: [Event], masses: [Grams]) {
  claim aboard(events, masses, 0) == masses.sum()
}

spec fn is_no_heavier(masses: [Grams], others: [Grams]) -> Bool {
  masses.size == others.size and every stage, grams in masses { grams <= others[stage] }
}

// This sizing is settled with the same loads, and has at least these tanks.
spec fn is_above(
  other: Sizing,
  stages: [Stage],
  route: Route,
  loads: [Grams],
  tanks: [Grams],
) -> Bool {
  is_settled(stages, route, other) and other.loads == loads and is_no_heavier(tanks, other.tanks)
}

proof fn needs_no_more(
  stages: [Stage],
  route: Route,
  loads: [Grams],
  tanks: [Grams],
  inert: [Grams],
) {
  require stages.size == route.arrives.size, is_sum(loads, tanks, inert)
  claim every other: Sizing {
    if is_above(other, stages, route, loads, tanks) {
      mass_needed(route, inert, 0) <= other.flight.launch
    }
  } by {
    mass_is_no_more(stages, route, tanks, inert, other, 0)
    all_are_launched(route.events, other.loads)
  }
}

proof fn mass_is_no_more(
  stages: [Stage],
  route: Route,
  tanks: [Grams],
  inert: [Grams],
  other: Sizing,
  at: Int,
) {
  require stages.size == route.arrives.size,
    is_sum(other.loads, tanks, inert),
    0 <= at <= route.events.size
  require is_settled(stages, route, other), is_no_heavier(tanks, other.tanks)
  decreases route.events.size - at
  claim mass_needed(route, inert, at) <= mass_at(route, other, at)

  if at < route.events.size {
    mass_is_no_more(stages, route, tanks, inert, other, at + 1)
    over_an_event(stages, route, other, at)
  } else {
    sums_add(route.events, other.loads, tanks, inert, at)
  }
}

proof fn tanks_are_no_more(
  stages: [Stage],
  route: Route,
  loads: [Grams],
  tanks: [Grams],
  inert: [Grams],
  flown: Flight,
) {
  require stages.size == route.arrives.size,
    is_sum(loads, tanks, inert),
    is_flight(route, inert, flown)
  require every at, step in flown.steps { step.mass_after == mass_needed(route, inert, at + 1) }
  claim every other: Sizing {
    if is_above(other, stages, route, loads, tanks) {
      every at, stage in stages {
        exact_tanks(stage, burned_by(route.events, flown.steps, at, route.events.size))
          <= other.tanks[at]
      }
    }
  } by {
    prove every at, step in flown.steps {
      if route.events[at].action is :burn(_) { step.shed <= other.flight.steps[at].shed }
    } by {
      mass_is_no_more(stages, route, tanks, inert, other, at + 1)
    }

    prove every at, stage in stages {
      exact_tanks(stage, burned_by(route.events, flown.steps, at, route.events.size))
        <= other.tanks[at]
    } by {
      less_is_burned(route.events, flown.steps, other.flight.steps, at, route.events.size)
    }
  }
}

spec fn exact_tanks(stage: Stage, fuel: Int) -> Int {
  exact_growth(exact_share(fuel, stage.tank_percent), stage.tank_growth_percent)
}

proof fn less_is_burned(events: [Event], steps: [Step], others: [Step], stage: Int, count: Int) {
  require steps.size == events.size, others.size == events.size
  require every at, event in events {
    if event.action is :burn(_) { steps[at].shed <= others[at].shed }
  }

  decreases count
  claim burned_by(events, steps, stage, count) <= burned_by(events, others, stage, count)

  if count > 0 { less_is_burned(events, steps, others, stage, count - 1) }
}

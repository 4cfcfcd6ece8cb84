// Why no pass overshoots. Lighter tanks need no more fuel in any burn, and so no heavier tanks. The
// first pass has none, so every pass stays at or below any sizing that's settled.
part of sizing

// The whole spacecraft, after the first `at` events.
pub spec fn mass_at(route: Route, sized: Sizing, at: Int) -> Int {
  aboard(route.events, sized.loads, at)
    + aboard(route.events, sized.tanks, at)
    + fuel_from(route.events, sized.flight.steps, at)
}

// How an event changes the mass.
pub proof fn over_an_event(stages: [Stage], route: Route, sized: Sizing, at: Int) {
  require is_settled(stages, route, sized), stages.size == route.arrives.size
  require 0 <= at < route.events.size
  claim mass_at(route, sized, at + 1) == sized.flight.steps[at].mass_after
  claim mass_at(route, sized, at) <= units.max_grams
  claim mass_at(route, sized, at)
    == sized.flight.steps[at].mass_after + match route.events[at].action {
      :burn(_) => sized.flight.steps[at].shed
      :separation => sized.loads[route.events[at].stage] + sized.tanks[route.events[at].stage]
    }

  flight.one_event(route.events, sized.loads, at)
  flight.one_event(route.events, sized.tanks, at)
  if at == 0 {
    all_are_launched(route.events, sized.loads)
    all_are_launched(route.events, sized.tanks)
  } else {
    prove mass_at(route, sized, at) == sized.flight.steps[at - 1].mass_after
  }
}

pub proof fn all_are_launched(events: [Event], masses: [Grams]) {
  claim aboard(events, masses, 0) == masses.sum()
}

spec fn is_no_heavier(masses: [Grams], others: [Grams]) -> Bool {
  masses.size == others.size and every stage, grams in masses { grams <= others[stage] }
}

// This sizing is settled with the same loads, and has at least these tanks.
spec fn is_above(
  other: Sizing,
  stages: [Stage],
  route: Route,
  loads: [Grams],
  tanks: [Grams],
) -> Bool {
  is_settled(stages, route, other) and other.loads == loads and is_no_heavier(tanks, other.tanks)
}

// No stage can be out of range if the launch mass isn't.
proof fn dry_is_in_range(
  stages: [Stage],
  route: Route,
  loads: [Grams],
  tanks: [Grams],
  stage: Int,
) {
  require 0 <= stage < loads.size, tanks.size == loads.size
  claim every other: Sizing {
    if is_above(other, stages, route, loads, tanks) {
      loads[stage] + tanks[stage] <= units.max_grams
    }
  } by {
    sum_has_each(other.loads, stage)
    sum_has_each(other.tanks, stage)
  }
}

proof fn sum_has_each(masses: [Grams], stage: Int) {
  require 0 <= stage < masses.size
  claim masses[stage] <= masses.sum()
}

proof fn needs_no_more(
  stages: [Stage],
  route: Route,
  loads: [Grams],
  tanks: [Grams],
  dry: [Grams],
) {
  require stages.size == route.arrives.size, is_sum(loads, tanks, dry)
  claim every other: Sizing {
    if is_above(other, stages, route, loads, tanks) {
      mass_needed(route, dry, 0) <= other.flight.launch
    }
  } by {
    mass_is_no_more(stages, route, tanks, dry, other, 0)
    all_are_launched(route.events, other.loads)
    all_are_launched(route.events, other.tanks)
  }
}

proof fn mass_is_no_more(
  stages: [Stage],
  route: Route,
  tanks: [Grams],
  dry: [Grams],
  other: Sizing,
  at: Int,
) {
  require stages.size == route.arrives.size,
    is_sum(other.loads, tanks, dry),
    0 <= at <= route.events.size
  require is_settled(stages, route, other), is_no_heavier(tanks, other.tanks)
  decreases route.events.size - at
  claim mass_needed(route, dry, at) <= mass_at(route, other, at)

  if at < route.events.size {
    mass_is_no_more(stages, route, tanks, dry, other, at + 1)
    over_an_event(stages, route, other, at)
    mul_monotonic(
      mass_needed(route, dry, at + 1),
      other.flight.steps[at].mass_after,
      route.rates[at],
    )
  } else {
    sums_add(route.events, other.loads, tanks, dry, at)
    less_is_aboard(route.events, tanks, other.tanks, at)
  }
}

proof fn less_is_aboard(events: [Event], masses: [Grams], others: [Grams], at: Int) {
  require is_no_heavier(masses, others)
  claim aboard(events, masses, at) <= aboard(events, others, at)

  if not masses.is_empty() {
    less_is_aboard(events, masses[..masses.size - 1], others[..masses.size - 1], at)
  }
}

proof fn tanks_are_no_more(
  stages: [Stage],
  route: Route,
  loads: [Grams],
  tanks: [Grams],
  dry: [Grams],
  flown: Flight,
) {
  require stages.size == route.arrives.size, is_sum(loads, tanks, dry), is_flight(route, dry, flown)
  require every at, step in flown.steps { step.mass_after == mass_needed(route, dry, at + 1) }
  claim every other: Sizing {
    if is_above(other, stages, route, loads, tanks) {
      every at, stage in stages {
        exact_tanks(stage, burned_by(route.events, flown.steps, at, route.events.size))
          <= other.tanks[at]
      }
    }
  } by {
    prove every at, step in flown.steps {
      if route.events[at].action is :burn(_) { step.shed <= other.flight.steps[at].shed }
    } by {
      mass_is_no_more(stages, route, tanks, dry, other, at + 1)
      mul_monotonic(step.mass_after, other.flight.steps[at].mass_after, route.rates[at])
    }

    prove every at, stage in stages {
      exact_tanks(stage, burned_by(route.events, flown.steps, at, route.events.size))
        <= other.tanks[at]
    } by {
      less_is_burned(route.events, flown.steps, other.flight.steps, at, route.events.size)
      tanks_grow_with_fuel(
        stage,
        burned_by(route.events, flown.steps, at, route.events.size),
        other.fuels[at],
      )
    }
  }
}

spec fn exact_tanks(stage: Stage, fuel: Int) -> Int {
  exact_growth(exact_share(fuel, stage.tank_percent), stage.tank_growth_percent)
}

proof fn less_is_burned(events: [Event], steps: [Step], others: [Step], stage: Int, count: Int) {
  require steps.size == events.size, others.size == events.size
  require every at, event in events {
    if event.action is :burn(_) { steps[at].shed <= others[at].shed }
  }

  decreases count
  claim burned_by(events, steps, stage, count) <= burned_by(events, others, stage, count)

  if count > 0 { less_is_burned(events, steps, others, stage, count - 1) }
}

proof fn tanks_grow_with_fuel(stage: Stage, fuel: Int, more: Int) {
  require fuel <= more
  claim exact_tanks(stage, fuel) <= exact_tanks(stage, more)

  mul_monotonic(fuel, more, stage.tank_percent.units)
  mul_monotonic(
    exact_share(fuel, stage.tank_percent),
    exact_share(more, stage.tank_percent),
    10_000 + stage.tank_growth_percent.units,
  )
}

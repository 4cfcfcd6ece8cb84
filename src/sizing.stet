// Sizes the fuel, and the tanks, reserves and system margins that both depend on it and add to it.
import ./design { Event, Stage }
import ./flight {
  Flight, Leg, TooHeavy, aboard, burned_by, fuel_from, in_range, is_flight, mass_needed,
}
import ./route { Route }
import ./units { Grams, exact_growth, exact_share }

part proofs/lightest

pub const max_passes = 10_000

pub type Unsettled = runs_away | still_changing

// Each list has a mass for each stage. `loads` and `tanks` include their growth allowances.
pub data Sizing {
  loads: List<Grams>,
  tanks: List<Grams>,
  system_margins: List<Grams>,
  reserves: List<Grams>,
  // The four above together, which is all that the stage has but the fuel that it burns.
  inert: List<Grams>,
  fuels: List<Grams>,
  flight: Flight,
  passes: Size,
}

// Returns the whole spacecraft's mass without any fuel or reserves.
pub fn Sizing.dry_mass(self) -> Int { @loads.sum() + @tanks.sum() + @system_margins.sum() }

// Returns the mass of the tanks that hold this fuel and reserve, before their growth allowance.
pub fn basic_tank(stage: Stage, fuel: Grams, reserve: Grams) -> Int {
  units.share(fuel + reserve, stage.tank_percent)
}

// `loads` has the mass of each stage's parts.
//
// The first pass flies the parts alone, and each later one adds what the last pass needed. That
// only grows, so this stops at the lightest masses that agree with their fuel, to the gram.
pub fn settle(stages: [Stage], route: Route, loads: [Grams]) -> Sizing {
  require stages.size == route.arrives.size, loads.size == stages.size
  claim terminates
  claim if succeeds { result.loads == loads and is_settled(stages, route, result) }
  claim if succeeds { is_lightest(stages, route, result) }
  claim if fails :runs_away { cannot_settle(stages, route, loads) }
  claim if fails :still_changing { keeps_changing(stages, route, loads, 10_000) }

  var inert = copy loads
  for passes in 1..max_passes + 1 {
    invariant is_inert_after(passes - 1, stages, route, loads, inert)
    invariant inert.size == stages.size and every other: Sizing {
      if is_settled(stages, route, other) and other.loads == loads {
        is_no_heavier(inert, other.inert)
      }
    }

    needed = one_pass(stages, route, loads, inert, passes) catch TooHeavy(_) {
      fail Unsettled.runs_away
    }

    if needed.inert == inert { return needed }
    inert = needed.inert
  }

  fail Unsettled.still_changing
}

// Returns the flight with these inert masses, and all that its fuel needs. That's sized afresh in
// each pass, so no allowance or margin compounds.
fn one_pass(stages: [Stage], route: Route, loads: [Grams], inert: [Grams], passes: Size) -> Sizing {
  require stages.size == route.arrives.size, loads.size == stages.size, inert.size == stages.size
  claim if succeeds { is_pass(stages, route, loads, inert, result) }
  claim every other: Sizing {
    if is_above(other, stages, route, loads, inert) {
      succeeds
        and result.flight.launch <= other.flight.launch
        and is_no_heavier(result.inert, other.inert)
    }
  }

  proof needs_no_more(stages, route, loads, inert)
  flown = flight.fly_backward(route, inert)
  proof burns_no_more(stages, route, loads, inert, flown)
  fuels = flight.fuel_by_stage(route, flown.legs)

  var tanks = List<Grams>(), system_margins = List<Grams>(), reserves = List<Grams>()
  var needed = List<Grams>()
  for at, stage in stages {
    reserve = in_range(units.share(fuels[at], stage.reserve_percent))
    basic = basic_tank(stage, fuels[at], reserve)
    tank = in_range(units.with_growth(basic, stage.tank_growth_percent))
    system_margin = in_range(units.share(loads[at] + tank, stage.system_margin_percent))

    reserves.push(reserve)
    tanks.push(tank)
    system_margins.push(system_margin)
    needed.push(in_range(loads[at] + tank + system_margin + reserve))
  }

  Sizing { loads, tanks, system_margins, reserves, inert: needed, fuels, flight: flown, passes }
}

// The masses that were flown are exactly those that the flight's fuel needs.
pub spec fn is_settled(stages: [Stage], route: Route, sized: Sizing) -> Bool {
  is_flight(route, sized.inert, sized.flight) and fits_fuel(stages, route.events, sized)
}

// No other masses that agree with their fuel give a lighter launch.
pub spec fn is_lightest(stages: [Stage], route: Route, sized: Sizing) -> Bool {
  every other: Sizing {
    if is_settled(stages, route, other) and other.loads == sized.loads {
      sized.flight.launch <= other.flight.launch
    }
  }
}

// No masses at all agree with their fuel, in a spacecraft of up to a trillion kilograms.
pub spec fn cannot_settle(stages: [Stage], route: Route, loads: [Grams]) -> Bool {
  every sized: Sizing {
    not (is_settled(stages, route, sized) and sized.loads == loads)
  }
}

// Starting from the parts alone, each of this many passes stays in range and needs other masses
// than it flew.
pub spec fn keeps_changing(stages: [Stage], route: Route, loads: [Grams], passes: Int) -> Bool {
  any inert: List<Grams> { is_inert_after(passes, stages, route, loads, inert) }
}

spec fn is_inert_after(
  passes: Int,
  stages: [Stage],
  route: Route,
  loads: [Grams],
  inert: [Grams],
) -> Bool {
  decreases passes

  if passes <= 0 { return inert == loads }

  any earlier: List<Grams> {
    is_inert_after(passes - 1, stages, route, loads, earlier)
      and earlier != inert
      and any needed: Sizing {
        is_pass(stages, route, loads, earlier, needed) and needed.inert == inert
      }
  }
}

// Flying with `inert` burns fuel that needs the masses in `needed`.
spec fn is_pass(
  stages: [Stage],
  route: Route,
  loads: [Grams],
  inert: [Grams],
  needed: Sizing,
) -> Bool {
  needed.loads == loads
    and is_flight(route, inert, needed.flight)
    and fits_fuel(stages, route.events, needed)
}

// Each stage holds the fuel of its own burns, and a share more in reserve. Its tanks are their
// share of both, grown once, and its system margin is a share of its parts and those tanks.
pub spec fn fits_fuel(stages: [Stage], events: [Event], sized: Sizing) -> Bool {
  sized.loads.size == stages.size
    and sized.tanks.size == stages.size
    and sized.system_margins.size == stages.size
    and sized.reserves.size == stages.size
    and sized.inert.size == stages.size
    and sized.fuels.size == stages.size
    and every at, stage in stages {
      (load, tank, fuel) = (sized.loads[at], sized.tanks[at], sized.fuels[at])
      (reserve, system_margin) = (sized.reserves[at], sized.system_margins[at])
      fuel == burned_by(events, sized.flight.legs, at, events.size)
        and reserve == exact_share(fuel, stage.reserve_percent)
        and tank == exact_tanks(stage, fuel + reserve)
        and system_margin == exact_share(load + tank, stage.system_margin_percent)
        and sized.inert[at] == load + tank + system_margin + reserve
    }
}

spec fn exact_tanks(stage: Stage, held: Int) -> Int {
  exact_growth(exact_share(held, stage.tank_percent), stage.tank_growth_percent)
}

// Counting the inert masses comes to the same as counting the four kinds of mass in them.
pub proof fn inert_adds_up(stages: [Stage], events: [Event], sized: Sizing) {
  require fits_fuel(stages, events, sized)
  claim sized.inert.sum()
    == sized.loads.sum() + sized.tanks.sum() + sized.system_margins.sum() + sized.reserves.sum()
  claim every at in 0..=events.size {
    aboard(events, sized.inert, at)
      == aboard(events, sized.loads, at)
        + aboard(events, sized.tanks, at)
        + aboard(events, sized.system_margins, at)
        + aboard(events, sized.reserves, at)
  } by {
    sums_add(
      events, sized.loads, sized.tanks, sized.system_margins, sized.reserves, sized.inert, at,
    )
  }
}

proof fn sums_add(
  events: [Event],
  a: [Grams],
  b: [Grams],
  c: [Grams],
  d: [Grams],
  total: [Grams],
  at: Int,
) {
  require a.size == total.size, b.size == total.size, c.size == total.size, d.size == total.size
  require every i, grams in total { grams == a[i] + b[i] + c[i] + d[i] }
  claim aboard(events, total, at)
    == aboard(events, a, at) + aboard(events, b, at) + aboard(events, c, at) + aboard(events, d, at)
  claim total.sum() == a.sum() + b.sum() + c.sum() + d.sum()

  if not total.is_empty() {
    last = total.size - 1
    sums_add(events, a[..last], b[..last], c[..last], d[..last], total[..last], at)
  }
}

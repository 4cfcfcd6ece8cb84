// One pass backward through the events, from arrival to launch. It takes each stage's mass as
// given, and sizing.stet repeats it until those masses agree with the fuel.
import ./design { Event }
import ./rocket { is_fuel_for }
import ./route { Route, is_dropped_before }
import ./units { Grams }

// A leg starts with an event, and lasts until the next. `shed` is what that event uses up: a burn's
// fuel, or the mass that a separation drops.
pub data Leg { mass_after: Grams, shed: Grams }

// There's a leg for each event.
pub data Flight { launch: Grams, legs: List<Leg> }

// A mass has passed `max_grams`.
pub data TooHeavy {}

pub fn in_range(grams: Int) -> Grams { Grams.of(grams) else fail TooHeavy {} }

pub fn Leg.mass_before(self) -> Int { @mass_after + @shed }

// `inert` has each stage's mass without the fuel that it burns. So that includes its reserve.
pub fn fly_backward(route: Route, inert: [Grams]) -> Flight {
  require inert.size == route.arrives.size
  claim if succeeds { is_flight(route, inert, result) }
  claim fails == (mass_needed(route, inert, 0) > units.max_grams)
  claim if succeeds { result.launch == mass_needed(route, inert, 0) }
  claim if succeeds {
    every at, leg in result.legs { leg.mass_after == mass_needed(route, inert, at + 1) }
  }

  proof launch_is_heaviest(route, inert, route.events.size)
  var mass = arrival_mass(route, inert)
  var legs = List.filled(route.events.size, Leg { mass_after: 0, shed: 0 })
  for at, event in reverse route.events {
    invariant mass == mass_before(route, inert, legs, at)

    // Each leg so far starts from the mass that the next one needs.
    invariant every i in at..legs.size { is_leg(route, inert, legs, i) }
    invariant mass == mass_needed(route, inert, at)
    invariant every i in at..legs.size { legs[i].mass_after == mass_needed(route, inert, i + 1) }

    proof launch_is_heaviest(route, inert, at)
    shed = match event.action {
      :burn(_) => rocket.fuel_needed(mass, route.rates[at]) else fail TooHeavy {}
      :separation => inert[event.stage]
    }

    legs[at] = Leg { mass_after: mass, shed }
    mass = in_range(mass + shed)
  }

  // The loop only links each leg to the next. This turns that chain into a total at every event.
  proof all_is_counted(route, inert, legs, 0)
  prove every at in 0..=legs.size {
    mass_before(route, inert, legs, at)
      == aboard(route.events, inert, at) + fuel_from(route.events, legs, at)
  }

  Flight { launch: mass, legs: legs }
}

fn arrival_mass(route: Route, inert: [Grams]) -> Grams {
  require inert.size == route.arrives.size
  claim if succeeds { result == aboard(route.events, inert, route.events.size) }
  claim if fails {
    aboard(route.events, inert, route.events.size) > units.max_grams
  }

  var mass: Grams = 0
  for stage, grams in inert {
    if route.arrives[stage] { mass = in_range(mass + grams) }
  }

  mass
}

// Returns the fuel that each stage has to hold.
pub fn fuel_by_stage(route: Route, legs: [Leg]) -> List<Grams> {
  require legs.size == route.events.size
  claim if succeeds { result.size == route.arrives.size }
  claim if succeeds {
    every stage, fuel in result { fuel == burned_by(route.events, legs, stage, legs.size) }
  }

  claim if fails { fuel_from(route.events, legs, 0) > units.max_grams }

  var fuels = List<Grams>.filled(route.arrives.size, 0)
  for at, event in route.events {
    if event.action is :burn(_) {
      fuels[event.stage] = in_range(fuels[event.stage] + legs[at].shed)
    }
  }

  fuels
}

// The mass after each event is that of the stages that haven't been dropped, and the fuel of the
// burns to come. The launch mass is all the stages and all the fuel.
pub spec fn is_flight(route: Route, inert: [Grams], flight: Flight) -> Bool {
  (events, legs) = (route.events, flight.legs)
  legs.size == events.size
    and inert.size == route.arrives.size
    and flight.launch == inert.sum() + fuel_from(events, legs, 0)
    and every at, leg in legs {
      leg.mass_after == aboard(events, inert, at + 1) + fuel_from(events, legs, at + 1)
        and sheds_right(route, inert, leg, at)
    }
}

// The mass that's needed after the first `at` events, however far out of range that is.
pub spec fn mass_needed(route: Route, inert: [Grams], at: Int) -> Int {
  decreases route.events.size - at
  claim result >= 0

  if at < 0 or at >= route.events.size or inert.size != route.arrives.size {
    return aboard(route.events, inert, route.events.size)
  }

  after = mass_needed(route, inert, at + 1)
  after + match route.events[at].action {
    :burn(_) => (after * route.rates[at]).ceil_div(rocket.rate_scale)
    :separation => inert[route.events[at].stage]
  }
}

// Adds up a mass for each stage, over those that are still there after the first `at` events.
pub spec fn aboard(events: [Event], masses: [Grams], at: Int) -> Int {
  claim result >= 0

  if masses.is_empty() { return 0 }
  last = masses.size - 1
  aboard(events, masses[..last], at)
    + if is_dropped_before(events, last, at) { 0 } else { masses[last] }
}

// The fuel of every burn from event `at` on.
pub spec fn fuel_from(events: [Event], legs: [Leg], at: Int) -> Int {
  decreases legs.size - at
  claim result >= 0

  if at < 0 or at >= legs.size or at >= events.size { return 0 }
  fuel_from(events, legs, at + 1) + if events[at].action is :burn(_) { legs[at].shed } else { 0 }
}

// The fuel that a stage burns in the first `count` events.
pub spec fn burned_by(events: [Event], legs: [Leg], stage: Int, count: Int) -> Int {
  decreases count
  claim result >= 0

  if count <= 0 or count > legs.size or count > events.size { return 0 }
  last = count - 1
  is_its_burn = events[last].action is :burn(_) and events[last].stage == stage
  burned_by(events, legs, stage, last) + if is_its_burn { legs[last].shed } else { 0 }
}

pub spec fn sheds_right(route: Route, inert: [Grams], leg: Leg, at: Int) -> Bool {
  0 <= at < route.events.size
    and inert.size == route.arrives.size
    and match route.events[at].action {
      :burn(_) => is_fuel_for(leg.shed, leg.mass_after, route.rates[at])
      :separation => leg.shed == inert[route.events[at].stage]
    }
}

// Past the last event, this is the mass at arrival.
spec fn mass_before(route: Route, inert: [Grams], legs: [Leg], at: Int) -> Int {
  if 0 <= at < legs.size {
    legs[at].mass_after + legs[at].shed
  } else {
    aboard(route.events, inert, route.events.size)
  }
}

spec fn is_leg(route: Route, inert: [Grams], legs: [Leg], at: Int) -> Bool {
  0 <= at < legs.size
    and legs[at].mass_after == mass_before(route, inert, legs, at + 1)
    and sheds_right(route, inert, legs[at], at)
}

// A stage is dropped only once, so adding it back at its separation counts it just once.
proof fn all_is_counted(route: Route, inert: [Grams], legs: [Leg], at: Int) {
  require legs.size == route.events.size, inert.size == route.arrives.size, 0 <= at <= legs.size
  require every i in 0..legs.size { is_leg(route, inert, legs, i) }
  decreases legs.size - at
  claim mass_before(route, inert, legs, at)
    == aboard(route.events, inert, at) + fuel_from(route.events, legs, at)

  if at < legs.size {
    all_is_counted(route, inert, legs, at + 1)
    one_event(route.events, inert, at)
  }
}

pub proof fn one_event(events: [Event], inert: [Grams], at: Int) {
  require 0 <= at < events.size, not is_dropped_before(events, events[at].stage, at)
  claim aboard(events, inert, at)
    == aboard(events, inert, at + 1)
      + if events[at].action is :separation and events[at].stage < inert.size {
        inert[events[at].stage]
      } else {
        0
      }

  if not inert.is_empty() { one_event(events, inert[..inert.size - 1], at) }
}

proof fn launch_is_heaviest(route: Route, inert: [Grams], at: Int) {
  require inert.size == route.arrives.size, 0 <= at <= route.events.size
  decreases at
  claim mass_needed(route, inert, at) <= mass_needed(route, inert, 0)

  if at > 0 { launch_is_heaviest(route, inert, at - 1) }
}

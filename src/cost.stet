// What one more kilogram on each stage adds to the launch mass.
//
// Fuel, tanks and margins are in proportion to what they carry, so a kilogram costs the same
// whatever else is aboard, and one pass backward gives every stage's cost. Settling a trial load
// wouldn't do, because near a stage's limit that takes millions of passes.
import big { Integer }
import ./design { Event, Stage }
import ./flight { Leg, aboard, burned_by, fuel_from }
import ./rocket { FuelRate, is_fuel_for, rate_scale }
import ./route { Route, is_dropped_before }
import ./sizing { Sizing, all_are_launched, exact_inert, is_settled, mass_at, over_an_event }
import ./units { Grams, Kilograms, exact_growth, exact_share, whole }

part proofs/prices, proofs/costs

pub const max_kilograms = 1_000_000

// Returns each stage's cost. It's none if it's over `max_kilograms`, or if no load there can
// settle.
pub fn of_a_kilogram(stages: [Stage], route: Route) -> List<Kilograms?> {
  require stages.size == route.arrives.size
  claim are_real(result, stages, route)

  prices = Prices.at_launch(stages, route)
  launch_price = prices.here.mul_int(whole)

  // A part's system margin has to be carried as far as the part is.
  costs = List.filled_by(stages.size, at => {
    in_kilograms(prices.stages[at].mul_int(load_rate(stages[at])), launch_price)
  })

  proof costs_are_real(costs, prices, stages, route)
  costs
}

// Rounds to the nearest gram.
fn in_kilograms(price: Integer, at_launch: Integer) -> Kilograms? {
  proved require price.value() >= 0 and at_launch.value() > 0
  claim is_cost(result, price.value(), at_launch.value())

  if price.is_zero() or price.compare(at_launch.mul_int(max_kilograms)) > 0 { return none }
  grams = price.mul_int(1000).div_rounded(at_launch, :half_up) else panic("its price is positive")
  Kilograms.units(grams.to_int() else panic("it's at most a million kilograms"))
}

// The price of carrying a gram from launch as far as `here`, and as far as each stage goes. Only
// their ratios mean anything, and at launch a gram costs a gram. A stage that can't carry any load
// has a price of 0.
type Prices { here: Integer, stages: List<Integer> }

fn Prices.at_launch(stages: [Stage], route: Route) -> Prices {
  require stages.size == route.arrives.size
  claim are_right(result, stages, route, 0)

  one = Integer.from_int(1)
  var prices = Prices { here: one, stages: List.filled(stages.size, one) }
  proof right_at_arrival(prices, stages, route)
  for at, event in reverse route.events {
    // The prices account for every settled flight, from here to its arrival.
    invariant are_right(prices, stages, route, at)

    spec after = prices
    match event.action {
      :separation => prices.stages[event.stage] = prices.here
      :burn(_) => prices.undo_burn(event.stage, route.rates[at], kept_rate(stages[event.stage]))
    }

    proof stay_right(after, prices, stages, route, at)
  }

  prices
}

// What a stage keeps aboard for each unit of fuel that it burns: the reserve, the tanks for both,
// and the tanks' growth and system margin. The scale is that of four percentages, so it's exact.
const kept_scale = 10_000_000_000_000_000

// The most is with every percentage at 1,000: a reserve of 10, and 11 units in tanks of 1,210 each.
type KeptRate = i128 where 0 <= it <= 13_320 * i128(kept_scale)

fn kept_rate(stage: Stage) -> KeptRate {
  reserve = i128(stage.reserve_percent.units)
  reserve * tank_scale + (whole + reserve) * tank_rate(stage)
}

// The tanks for each unit that they hold, with their growth and system margin, in trillionths.
const tank_scale = 1_000_000_000_000

// The most is 10 × 11 × 11: tanks of 1,000%, with 1,000% growth and a 1,000% system margin.
type TankRate = Int where 0 <= it <= 1210 * tank_scale

fn tank_rate(stage: Stage) -> TankRate {
  stage.tank_percent.units * (whole + stage.tank_growth_percent.units) * load_rate(stage)
}

// A unit of parts or tanks with its system margin, in ten-thousandths.
fn load_rate(stage: Stage) -> Int { whole + stage.system_margin_percent.units }

// A number has at least this many bits before it's divided, so that rounding it can't show.
const spare_bits = 192

// Moves `here` from just after a burn to just before it. To carry a gram through the burn, the gram
// and its fuel have to get this far, and what's kept for that fuel as far as its stage goes:
//
//     after = before × (1 + fuel) + the stage's price × fuel × kept
fn Prices.undo_burn(edit self, stage: Size, fuel: FuelRate, kept: KeptRate) {
  require stage < @stages.size
  claim undoes_burn(old self, self, stage, fuel, kept)

  for_kept = @stages[stage].mul_int(fuel).mul(Integer.from_i128(kept))
  var left = @here.mul_int(rate_scale).mul_int(kept_scale).sub(for_kept)

  // What's kept outweighs what's moved, or it's on a stage that can't carry it. Nothing can be
  // flown through this burn, but what's dropped before it may still have a price.
  if left.sign() <= 0 or (@stages[stage].is_zero() and fuel > 0 and kept > 0) {
    self = Prices {
      here: Integer.from_int(1),
      stages: List.filled(@stages.size, Integer.from_int(0)),
    }

    return
  }

  spec factor = if left.value() < 1 << spare_bits { 1 << spare_bits } else { 1 }
  if left.compare(Integer.from_int(1).shl(spare_bits)) < 0 {
    left = left.shl(spare_bits)
    @stages = @stages.map(price => price.shl(spare_bits))
  }

  @here = without_fuel(left, fuel)
  prove divides(old self, self, factor, stage, fuel, kept)
}

// Rounding up means that a burn is never taken for blocked when it isn't.
fn without_fuel(left: Integer, fuel: FuelRate) -> Integer {
  claim if left.value() >= 1 << spare_bits { is_price_before(result.value(), left.value(), fuel) }

  divisor = Integer.from_int(rate_scale + fuel).mul_int(kept_scale)
  left.div_rounded(divisor, :up) else panic("the divisor is positive")
}

// Rule 5 of NOTES.md. This compares the costs with every way that these stages and events can be
// loaded and settled, and says nothing of how they're worked out.
pub spec fn are_real(costs: [Kilograms?], stages: [Stage], route: Route) -> Bool {
  costs.size == stages.size
    and (every cost in costs {
      if cost is some(shown) { 1000 <= shown.units <= 1_000_000_000 }
    })
    and (every sized: Sizing {
      if is_settled(stages, route, sized) { are_too_high(costs, sized) }
    })
    and every before: Sizing {
      every after: Sizing {
        if is_settled(stages, route, before) and is_settled(stages, route, after) {
          are_gained(costs, stages, route.events, before, after)
        }
      }
    }
}

// A stage with no cost carries nothing, or else launches over a million times its load.
pub spec fn are_too_high(costs: [Kilograms?], sized: Sizing) -> Bool {
  costs.size == sized.loads.size and every stage, load in sized.loads {
    if costs[stage] is none { load == 0 or sized.flight.launch > 1_000_000 * load }
  }
}

// If one stage's load has grown and no cost is too high, the launch mass has gained what it costs.
pub spec fn are_gained(
  costs: [Kilograms?],
  stages: [Stage],
  events: [Event],
  before: Sizing,
  after: Sizing,
) -> Bool {
  before.loads.size == costs.size
    and after.loads.size == costs.size
    and every stage, cost in costs {
      if cost is some(shown)
          and not costs.has(none)
          and only_grows_at(before.loads, after.loads, stage) {
        is_gain(
          after.flight.launch - before.flight.launch,
          after.loads[stage] - before.loads[stage],
          shown,
          rounding_cost(costs, stages, events),
        )
      }
    }
}

pub spec fn only_grows_at(before: [Grams], after: [Grams], stage: Int) -> Bool {
  after.size == before.size and every at, load in before {
    if at == stage { after[at] >= load } else { after[at] == load }
  }
}

// Adding these grams gains their cost. That's give or take half a gram for each kilogram, since the
// cost is shown to the gram, and `slack` milligrams, however much is added.
pub spec fn is_gain(gained: Int, added: Int, cost: Kilograms, slack: Int) -> Bool {
  miss = 1000 * gained - cost.units * added
  -(added + 2 * slack) <= 2 * miss <= added + 2 * slack
}

// The most, in milligrams, that rounding can add to a launch mass.
pub spec fn rounding_cost(costs: [Kilograms?], stages: [Stage], events: [Event]) -> Int {
  if costs.is_empty() { return 0 }
  last = costs.size - 1
  rounding_cost(costs[..last], stages, events)
    + if costs[last] is some(cost) {
      (cost.units + 1) * rounding(stages, events, last, 0)
    } else {
      0
    }
}

// The most, in grams, that rounding can amount to on a stage, from event `at` on. Each of its burns
// rounds its fuel, for which more is kept, and its price.
pub spec fn rounding(stages: [Stage], events: [Event], stage: Int, at: Int) -> Int {
  decreases events.size - at
  claim result >= 12

  if stage < 0 or stage >= stages.size { return 12 }
  if at < 0 or at >= events.size { return inert_rounding(stages[stage]) }
  is_its_burn = events[at].action is :burn(_) and events[at].stage == stage
  rounding(stages, events, stage, at + 1)
    + if is_its_burn { 2 + Int(kept_rate(stages[stage])).ceil_div(kept_scale) } else { 0 }
}

// A stage's tanks are rounded twice, and a gram of them may grow to eleven, before their system
// margin. If there's such a margin, it's rounded too. So is a reserve, which needs tanks.
spec fn inert_rounding(stage: Stage) -> Int {
  claim result >= 12
  claim if stage.system_margin_percent == 0 and stage.reserve_percent == 0 { result == 12 }

  exact_growth(12, stage.system_margin_percent)
    + (if stage.system_margin_percent > 0 { 1 } else { 0 })
    + if stage.reserve_percent > 0 { 1 + tank_rate(stage).ceil_div(tank_scale) } else { 0 }
}

// What one more kilogram on each stage adds to the launch mass.
//
// Fuel and tanks are in proportion to what they carry, so a kilogram costs the same whatever else
// is aboard, and one pass backward gives every stage's cost. Settling a trial load wouldn't do,
// because near a stage's limit that takes millions of passes.
import big { Integer }
import ./design { Stage }
import ./rocket { FuelRate, rate_scale }
import ./route { Route }
import ./units { Kilograms }

pub const max_kilograms = 1_000_000

// Returns each stage's cost. It's none if it's over `max_kilograms`, or if no load there can
// settle.
pub fn of_a_kilogram(stages: [Stage], route: Route) -> List<Kilograms?> {
  require stages.size == route.arrives.size

  prices = Prices.at_launch(stages, route)
  prices.stages.map(price => in_kilograms(price, prices.here))
}

// Rounds to the nearest gram.
fn in_kilograms(price: Integer, at_launch: Integer) -> Kilograms? {
  if price.is_zero() or price.compare(at_launch.mul_int(max_kilograms)) > 0 { return none }
  grams = price.mul_int(1000).div_rounded(at_launch, :half_up) else panic("its price is positive")
  Kilograms.units(grams.to_int() else panic("it's at most a million kilograms"))
}

// The price of carrying a gram from launch as far as `here`, and as far as each stage goes. Only
// their ratios mean anything, and at launch a gram costs a gram. A stage that can't carry any load
// has a price of 0.
type Prices { here: Integer, stages: List<Integer> }

fn Prices.at_launch(stages: [Stage], route: Route) -> Prices {
  require stages.size == route.arrives.size

  one = Integer.from_int(1)
  var prices = Prices { here: one, stages: List.filled(stages.size, one) }
  for at, event in reverse route.events {
    match event.action {
      :separation => prices.stages[event.stage] = prices.here
      :burn(_) => prices.undo_burn(event.stage, route.rates[at], tank_rate(stages[event.stage]))
    }
  }

  prices
}

// The tanks that a stage needs for each unit of fuel, with their growth, in hundred-millionths.
const tank_scale = 100_000_000
type TankRate = Int where 0 <= it <= 110 * tank_scale

fn tank_rate(stage: Stage) -> TankRate {
  stage.tank_percent.units * (10_000 + stage.tank_growth_percent.units)
}

// A number has at least this many bits before it's divided, so that rounding it can't show.
const spare_bits = 192

// Moves `here` from just after a burn to just before it. To carry a gram through the burn, the gram
// and its fuel have to get this far, and the fuel's tanks have to go as far as their stage does:
//
//     after = before × (1 + fuel) + the stage's price × fuel × tanks
fn Prices.undo_burn(edit self, stage: Size, fuel: FuelRate, tanks: TankRate) {
  require stage < @stages.size

  for_tanks = @stages[stage].mul_int(fuel).mul_int(tanks)
  var left = @here.mul_int(rate_scale).mul_int(tank_scale).sub(for_tanks)

  // The tanks outweigh what they move, or they're on a stage that can't carry them. Nothing can be
  // flown through this burn, but what's dropped before it may still have a price.
  if left.sign() <= 0 or (@stages[stage].is_zero() and fuel > 0 and tanks > 0) {
    self = Prices {
      here: Integer.from_int(1),
      stages: List.filled(@stages.size, Integer.from_int(0)),
    }

    return
  }

  if left.shr(spare_bits).is_zero() {
    left = left.shl(spare_bits)
    @stages = @stages.map(price => price.shl(spare_bits))
  }

  divisor = Integer.from_int(rate_scale + fuel).mul_int(tank_scale)
  @here = left.div_rounded(divisor, :up) else panic("the divisor is positive")
}

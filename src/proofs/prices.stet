// Why the prices are right. At each event, the mass that's there, priced as far as that event,
// comes to the same as the stages' loads with their system margins, and what they keep for their
// earlier burns, priced as far as each stage goes. At launch there are no earlier burns, which
// leaves the launch mass and the loads.
//
// A name that ends in `_scaled` counts grams times `kept_scale`.
part of cost

spec fn values(prices: [Integer]) -> [Int] { prices.map(price => price.value()) }

spec fn priced(prices: [Int], masses: [Int]) -> Int {
  if prices.is_empty() or masses.size != prices.size { return 0 }
  last = prices.size - 1
  priced(prices[..last], masses[..last]) + prices[last] * masses[last]
}

// For each stage that's there after `at` events, its load with its system margin, and what it keeps
// for the fuel it has burned.
spec fn least_scaled(stages: [Stage], route: Route, sized: Sizing, at: Int) -> [Int] {
  claim result.size == stages.size

  range_list(0, stages.size).map(stage => least_of(stages, route, sized, at, stage))
}

spec fn least_of(stages: [Stage], route: Route, sized: Sizing, at: Int, stage: Int) -> Int {
  claim result >= 0

  if stage < 0 or stage >= stages.size or stage >= sized.loads.size { return 0 }
  if is_dropped_before(route.events, stage, at) { return 0 }
  burned = burned_by(route.events, sized.flight.legs, stage, at)
  inert_scaled(stages[stage], sized.loads[stage], burned)
}

// A stage's inert mass, if nothing were rounded.
spec fn inert_scaled(stage: Stage, load: Int, fuel: Int) -> Int {
  tank_scale * load_rate(stage) * load + kept_rate(stage) * fuel
}

// The same, with all that rounding can have added to the stage from there on.
spec fn most_scaled(stages: [Stage], route: Route, sized: Sizing, at: Int) -> [Int] {
  claim result.size == stages.size

  range_list(0, stages.size).map(stage => most_of(stages, route, sized, at, stage))
}

spec fn most_of(stages: [Stage], route: Route, sized: Sizing, at: Int, stage: Int) -> Int {
  if is_dropped_before(route.events, stage, at) { return 0 }
  least_of(stages, route, sized, at, stage) + kept_scale * rounding(stages, route.events, stage, at)
}

spec fn are_right(prices: Prices, stages: [Stage], route: Route, at: Int) -> Bool {
  (here, each_stage) = (prices.here.value(), values(prices.stages))
  prices.stages.size == stages.size and are_ordered(here, each_stage) and every sized: Sizing {
    if is_settled(stages, route, sized) { account_for(here, each_stage, stages, route, sized, at) }
  }
}

spec fn are_ordered(here: Int, prices: [Int]) -> Bool {
  here > 0 and every price in prices { price == 0 or price >= here }
}

// The prices account for this sizing's mass after `at` events.
spec fn account_for(
  here: Int,
  prices: [Int],
  stages: [Stage],
  route: Route,
  sized: Sizing,
  at: Int,
) -> Bool {
  opaque

  mass = kept_scale * here * mass_at(route, sized, at)
  prices.size == stages.size
    and priced(prices, least_scaled(stages, route, sized, at)) <= mass
    and (every stage, price in prices {
      price != 0 or least_of(stages, route, sized, at, stage) == 0
    })
    and if every stage, price in prices {
      price > 0 or is_dropped_before(route.events, stage, at)
    } {
      mass <= priced(prices, most_scaled(stages, route, sized, at))
    }
}

// What's left of the price after a burn, once what's kept for it has been paid for.
spec fn less_kept(here: Int, price: Int, fuel: Int, kept: Int) -> Int {
  here * rate_scale * kept_scale - price * fuel * kept
}

spec fn is_blocked(here: Int, price: Int, fuel: Int, kept: Int) -> Bool {
  less_kept(here, price, fuel, kept) <= 0 or (price == 0 and fuel > 0 and kept > 0)
}

// The price before a burn, rounded up, and so large that the rounding is less than a gram of mass.
spec fn is_price_before(before: Int, left: Int, fuel: Int) -> Bool {
  before >= units.max_grams
    and (before - 1) * (rate_scale + fuel) * kept_scale < left
    and left <= before * (rate_scale + fuel) * kept_scale
}

spec fn is_scaled(scaled: [Int], prices: [Int], factor: Int) -> Bool {
  scaled.size == prices.size and every i in 0..prices.size { scaled[i] == factor * prices[i] }
}

spec fn undoes_burn(after: Prices, before: Prices, stage: Int, fuel: Int, kept: Int) -> Bool {
  0 <= stage < after.stages.size
    and before.stages.size == after.stages.size
    and if is_blocked(after.here.value(), after.stages[stage].value(), fuel, kept) {
      before.here.value() == 1 and every price in before.stages { price.value() == 0 }
    } else {
      divides(after, before, 1, stage, fuel, kept)
        or divides(after, before, 1 << spare_bits, stage, fuel, kept)
    }
}

spec fn divides(
  after: Prices,
  before: Prices,
  factor: Int,
  stage: Int,
  fuel: Int,
  kept: Int,
) -> Bool {
  0 <= stage < after.stages.size
    and is_scaled(values(before.stages), values(after.stages), factor)
    and is_price_before(
      before.here.value(),
      factor * less_kept(after.here.value(), after.stages[stage].value(), fuel, kept),
      fuel,
    )
}

proof fn right_at_arrival(prices: Prices, stages: [Stage], route: Route) {
  require stages.size == route.arrives.size, prices.stages.size == stages.size
  require prices.here.value() == 1, every price in prices.stages { price.value() == 1 }
  claim are_right(prices, stages, route, route.events.size)

  prove every sized: Sizing {
    if is_settled(stages, route, sized) {
      account_for(1, values(prices.stages), stages, route, sized, route.events.size)
    }
  } by {
    at_arrival(values(prices.stages), stages, route, sized)
  }
}

proof fn stay_right(after: Prices, before: Prices, stages: [Stage], route: Route, at: Int) {
  require stages.size == route.arrives.size, 0 <= at < route.events.size
  require are_right(after, stages, route, at + 1)

  spec stage = route.events[at].stage

  require match route.events[at].action {
    :separation =>
      before.here == after.here and before.stages == after.stages.with_item_at(stage, after.here)
    :burn(_) => undoes_burn(after, before, stage, route.rates[at], kept_rate(stages[stage]))
  }

  claim are_right(before, stages, route, at)

  (here, later, earlier) = (after.here.value(), values(after.stages), values(before.stages))
  (fuel, kept) = (route.rates[at], kept_rate(stages[stage]))
  if route.events[at].action is :separation {
    prove every sized: Sizing {
      if is_settled(stages, route, sized) { account_for(here, earlier, stages, route, sized, at) }
    } by {
      over_a_separation(here, later, earlier, stages, route, sized, at)
    }
  } else if is_blocked(here, later[stage], fuel, kept) {
    prove every sized: Sizing {
      if is_settled(stages, route, sized) { account_for(1, earlier, stages, route, sized, at) }
    } by {
      over_a_blocked_burn(here, later, earlier, stages, route, sized, at)
    }
  } else {
    factor = if divides(after, before, 1, stage, fuel, kept) { 1 } else { 1 << spare_bits }
    prove is_price_before(
      before.here.value(),
      less_kept(factor * here, earlier[stage], fuel, kept),
      fuel,
    )

    prove every sized: Sizing {
      if is_settled(stages, route, sized) {
        account_for(before.here.value(), earlier, stages, route, sized, at)
      }
    } by {
      over_a_scaling(here, later, earlier, factor, stages, route, sized, at + 1)
      over_a_burn(factor * here, before.here.value(), earlier, stages, route, sized, at)
    }
  }
}

proof fn at_arrival(prices: [Int], stages: [Stage], route: Route, sized: Sizing) {
  require is_settled(stages, route, sized), stages.size == route.arrives.size
  require prices.size == stages.size, every price in prices { price == 1 }
  claim account_for(1, prices, stages, route, sized, route.events.size)

  end = route.events.size
  (least, most) = (least_scaled(stages, route, sized, end), most_scaled(stages, route, sized, end))
  prove every stage in 0..stages.size {
    inert = if is_dropped_before(route.events, stage, end) { 0 } else { sized.inert[stage] }
    least[stage] <= kept_scale * inert <= most[stage]
  } by {
    inert_fits(stages[stage], sized.loads[stage], sized.fuels[stage])
  }

  arrival_adds_up(prices, least, most, route.events, sized.inert)
}

proof fn arrival_adds_up(
  prices: [Int],
  least: [Int],
  most: [Int],
  events: [Event],
  inert: [Grams],
) {
  require least.size == prices.size, most.size == prices.size, inert.size == prices.size
  require every price in prices { price == 1 }
  require every stage in 0..prices.size {
    arrives = if is_dropped_before(events, stage, events.size) { 0 } else { inert[stage] }
    least[stage] <= kept_scale * arrives <= most[stage]
  }

  claim priced(prices, least)
    <= kept_scale * aboard(events, inert, events.size)
    <= priced(prices, most)

  if not prices.is_empty() {
    last = prices.size - 1
    arrival_adds_up(prices[..last], least[..last], most[..last], events, inert[..last])
  }
}

proof fn inert_fits(stage: Stage, load: Int, fuel: Int) {
  spec excess = kept_scale * exact_inert(stage, load, fuel) - inert_scaled(stage, load, fuel)
  claim 0 <= excess <= kept_scale * inert_rounding(stage)

  reserve = exact_share(fuel, stage.reserve_percent)
  basic = exact_share(fuel + reserve, stage.tank_percent)
  tanks = exact_growth(basic, stage.tank_growth_percent)
  margin = exact_share(load + tanks, stage.system_margin_percent)

  // What each rounding adds.
  growth = whole + stage.tank_growth_percent.units
  in_reserve = whole * reserve - fuel * stage.reserve_percent.units
  in_tanks = whole * whole * tanks - (fuel + reserve) * stage.tank_percent.units * growth
  in_margin = whole * margin - (load + tanks) * stage.system_margin_percent.units
  prove 0 <= in_tanks <= 12 * whole * whole
  prove excess
    == in_reserve * (tank_scale + tank_rate(stage))
      + whole * in_tanks * load_rate(stage)
      + tank_scale * in_margin
  mul_monotonic(in_tanks, 12 * whole * whole, load_rate(stage))
  mul_nonnegative(in_tanks, load_rate(stage))
  mul_monotonic(in_reserve, whole, tank_scale + tank_rate(stage))
}

proof fn over_a_separation(
  here: Int,
  after: [Int],
  before: [Int],
  stages: [Stage],
  route: Route,
  sized: Sizing,
  at: Int,
) {
  require is_settled(stages, route, sized), stages.size == route.arrives.size
  require 0 <= at < route.events.size, route.events[at].action is :separation
  require here > 0, after.size == stages.size, before.size == stages.size
  require every stage, price in before {
    price == if stage == route.events[at].stage { here } else { after[stage] }
  }

  require account_for(here, after, stages, route, sized, at + 1)
  claim account_for(here, before, stages, route, sized, at)

  stage = route.events[at].stage
  inert = sized.inert[stage]
  inert_fits(stages[stage], sized.loads[stage], sized.fuels[stage])
  over_an_event(stages, route, sized, at)
  no_later_burns(route, sized.flight.legs, at, route.events.size)
  (least, most) =
    (least_of(stages, route, sized, at, stage), most_of(stages, route, sized, at, stage))
  prove is_dropped_before(route.events, stage, at + 1)
  mul_monotonic(least, kept_scale * inert, here)
  mul_monotonic(kept_scale * inert, most, here)
  multiply_both_sides(mass_at(route, sized, at), mass_at(route, sized, at + 1) + inert, here)
  one_stage_differs(before, after, stages, route, sized, at)
}

proof fn no_later_burns(route: Route, legs: [Leg], at: Int, count: Int) {
  require legs.size == route.events.size, 0 <= at <= count <= legs.size, at < legs.size
  require route.events[at].action is :separation
  decreases count
  claim burned_by(route.events, legs, route.events[at].stage, count)
    == burned_by(route.events, legs, route.events[at].stage, at)

  if count > at { no_later_burns(route, legs, at, count - 1) }
}

// An event only changes the share of its own stage.
proof fn one_stage_differs(
  before: [Int],
  after: [Int],
  stages: [Stage],
  route: Route,
  sized: Sizing,
  at: Int,
) {
  require sized.flight.legs.size == route.events.size, stages.size == route.arrives.size
  require 0 <= at < route.events.size, before.size == stages.size, after.size == stages.size
  require every other, price in before { other == route.events[at].stage or price == after[other] }

  spec stage = route.events[at].stage
  claim every other in 0..stages.size {
    other == stage
      or (least_of(stages, route, sized, at, other) == least_of(stages, route, sized, at + 1, other)
        and most_of(stages, route, sized, at, other) == most_of(stages, route, sized, at + 1, other)
        and is_dropped_before(route.events, other, at)
          == is_dropped_before(route.events, other, at + 1))
  }

  claim priced(before, least_scaled(stages, route, sized, at))
        - before[stage] * least_of(stages, route, sized, at, stage)
      == priced(after, least_scaled(stages, route, sized, at + 1))
        - after[stage] * least_of(stages, route, sized, at + 1, stage) by {
    one_term_differs(
      before,
      least_scaled(stages, route, sized, at),
      after,
      least_scaled(stages, route, sized, at + 1),
      stage,
    )
  }

  claim priced(before, most_scaled(stages, route, sized, at))
        - before[stage] * most_of(stages, route, sized, at, stage)
      == priced(after, most_scaled(stages, route, sized, at + 1))
        - after[stage] * most_of(stages, route, sized, at + 1, stage) by {
    one_term_differs(
      before,
      most_scaled(stages, route, sized, at),
      after,
      most_scaled(stages, route, sized, at + 1),
      stage,
    )
  }
}

proof fn one_term_differs(
  prices: [Int],
  masses: [Int],
  others: [Int],
  other_masses: [Int],
  at: Int,
) {
  require masses.size == prices.size, others.size == prices.size, other_masses.size == prices.size
  require every i in 0..prices.size {
    i == at or (prices[i] == others[i] and masses[i] == other_masses[i])
  }

  claim priced(prices, masses) - priced(others, other_masses)
    == if 0 <= at < prices.size {
      prices[at] * masses[at] - others[at] * other_masses[at]
    } else {
      0
    }

  if not prices.is_empty() {
    last = prices.size - 1
    one_term_differs(prices[..last], masses[..last], others[..last], other_masses[..last], at)
  }
}

// Going back over a burn takes what's kept for it off its stage's share, and adds its rounding.
proof fn shares_before_a_burn(
  prices: [Int],
  stages: [Stage],
  route: Route,
  sized: Sizing,
  at: Int,
) {
  require is_settled(stages, route, sized),
    stages.size == route.arrives.size,
    prices.size == stages.size
  require 0 <= at < route.events.size, route.events[at].action is :burn(_)

  spec stage = route.events[at].stage
  spec kept = kept_rate(stages[stage])
  spec fuel = sized.flight.legs[at].shed
  claim every other in 0..stages.size {
    is_dropped_before(route.events, other, at) == is_dropped_before(route.events, other, at + 1)
      and least_of(stages, route, sized, at, other) <= least_of(stages, route, sized, at + 1, other)
  }

  claim least_of(stages, route, sized, at + 1, stage) >= kept * fuel
  claim priced(prices, least_scaled(stages, route, sized, at))
    == priced(prices, least_scaled(stages, route, sized, at + 1)) - prices[stage] * kept * fuel
  claim if prices[stage] >= 0 {
    priced(prices, most_scaled(stages, route, sized, at))
      >= priced(prices, most_scaled(stages, route, sized, at + 1))
        - prices[stage] * kept * fuel
        + prices[stage] * (2 * kept_scale + kept)
  }

  one_stage_differs(prices, prices, stages, route, sized, at)
  if prices[stage] >= 0 {
    prove rounding(stages, route.events, stage, at) * kept_scale
      >= rounding(stages, route.events, stage, at + 1) * kept_scale + 2 * kept_scale + kept
  }
}

proof fn over_a_burn(
  after: Int,
  before: Int,
  prices: [Int],
  stages: [Stage],
  route: Route,
  sized: Sizing,
  at: Int,
) {
  require is_settled(stages, route, sized),
    stages.size == route.arrives.size,
    prices.size == stages.size
  require 0 <= at < route.events.size, route.events[at].action is :burn(_)
  require are_ordered(after, prices), account_for(after, prices, stages, route, sized, at + 1)
  require is_price_before(
    before,
    less_kept(
      after,
      prices[route.events[at].stage],
      route.rates[at],
      kept_rate(stages[route.events[at].stage]),
    ),
    route.rates[at],
  )
  claim account_for(before, prices, stages, route, sized, at)

  (stage, leg) = (route.events[at].stage, sized.flight.legs[at])
  over_an_event(stages, route, sized, at)
  shares_before_a_burn(prices, stages, route, sized, at)
  earlier_is_cheaper(after, before, prices[stage], route.rates[at], kept_rate(stages[stage]))
  burn_adds_up(
    after,
    before,
    prices[stage],
    route.rates[at],
    kept_rate(stages[stage]),
    leg.mass_after,
    leg.shed,
  )
}

proof fn earlier_is_cheaper(after: Int, before: Int, price: Int, rate: Int, kept: Int) {
  require price >= 0, rate >= 0, kept >= 0
  require is_price_before(before, less_kept(after, price, rate, kept), rate)
  claim before <= after
}

proof fn burn_adds_up(
  after: Int,
  before: Int,
  price: Int,
  rate: Int,
  kept: Int,
  mass: Int,
  fuel: Int,
) {
  require price >= 0, rate >= 0, kept >= 0, mass >= 0, fuel >= 0, mass + fuel <= units.max_grams
  require is_price_before(before, less_kept(after, price, rate, kept), rate),
    is_fuel_for(fuel, mass, rate)

  spec excess =
    kept_scale * before * (mass + fuel) - kept_scale * after * mass + price * kept * fuel
  claim excess >= 0
  claim if price >= before { excess <= price * (2 * kept_scale + kept) }

  extra_fuel = fuel * rate_scale - mass * rate
  extra_price = before * (rate_scale + rate) * kept_scale - less_kept(after, price, rate, kept)
  fuel_price = kept_scale * before + price * kept
  prove excess * rate_scale == extra_price * mass + extra_fuel * fuel_price
  mul_nonnegative(price, kept)
  product_grows(extra_fuel, fuel_price, rate_scale, fuel_price)
}

// Nothing is flown through a burn that's blocked.
proof fn over_a_blocked_burn(
  here: Int,
  prices: [Int],
  zeros: [Int],
  stages: [Stage],
  route: Route,
  sized: Sizing,
  at: Int,
) {
  require is_settled(stages, route, sized),
    stages.size == route.arrives.size,
    prices.size == stages.size
  require 0 <= at < route.events.size, route.events[at].action is :burn(_)
  require are_ordered(here, prices), account_for(here, prices, stages, route, sized, at + 1)
  require is_blocked(
    here,
    prices[route.events[at].stage],
    route.rates[at],
    kept_rate(stages[route.events[at].stage]),
  )
  require zeros.size == stages.size, every price in zeros { price == 0 }
  claim account_for(1, zeros, stages, route, sized, at)

  (stage, leg) = (route.events[at].stage, sized.flight.legs[at])
  least = least_scaled(stages, route, sized, at)
  shares_before_a_burn(prices, stages, route, sized, at)
  blocked_adds_up(
    here,
    prices[stage],
    route.rates[at],
    kept_rate(stages[stage]),
    leg.mass_after,
    leg.shed,
  )
  prove priced(prices, least) <= 0
  prove every other in 0..stages.size { least_of(stages, route, sized, at, other) == 0 } by {
    has_each_term(prices, least, other)
    if prices[other] > 0 { mul_monotonic(1, prices[other], least[other]) }
  }

  scaled_prices(zeros, zeros, 0, least)
}

proof fn blocked_adds_up(here: Int, price: Int, rate: Int, kept: Int, mass: Int, fuel: Int) {
  require here > 0, price >= 0, rate >= 0, kept >= 0, mass >= 0, fuel >= 0
  require is_blocked(here, price, rate, kept), is_fuel_for(fuel, mass, rate)
  claim if price > 0 or kept * fuel <= 0 { kept_scale * here * mass <= price * kept * fuel }

  if less_kept(here, price, rate, kept) <= 0 {
    mul_monotonic(less_kept(here, price, rate, kept), 0, mass)
  }
}

proof fn has_each_term(prices: [Int], masses: [Int], at: Int) {
  require masses.size == prices.size,
    every i in 0..prices.size { prices[i] >= 0 and masses[i] >= 0 }
  claim priced(prices, masses) >= if 0 <= at < prices.size { prices[at] * masses[at] } else { 0 }

  if not prices.is_empty() {
    last = prices.size - 1
    has_each_term(prices[..last], masses[..last], at)
  }
}

proof fn scaled_prices(prices: [Int], scaled: [Int], factor: Int, masses: [Int]) {
  require is_scaled(scaled, prices, factor), masses.size == prices.size
  claim priced(scaled, masses) == factor * priced(prices, masses)

  if not prices.is_empty() {
    last = prices.size - 1
    scaled_prices(prices[..last], scaled[..last], factor, masses[..last])
  }
}

// Only the prices' ratios matter.
proof fn over_a_scaling(
  here: Int,
  prices: [Int],
  scaled: [Int],
  factor: Int,
  stages: [Stage],
  route: Route,
  sized: Sizing,
  at: Int,
) {
  require factor == 1 or factor == 1 << spare_bits
  require is_scaled(scaled, prices, factor), account_for(here, prices, stages, route, sized, at)
  claim account_for(factor * here, scaled, stages, route, sized, at)

  scaled_prices(prices, scaled, factor, most_scaled(stages, route, sized, at))
}

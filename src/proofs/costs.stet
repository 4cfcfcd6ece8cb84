// Why the costs are real. The prices pin each launch mass between the priced loads, and the same
// with their rounding. So two launch masses differ by the price of what was added.
part of cost

spec fn is_cost(cost: Kilograms?, price: Int, at_launch: Int) -> Bool {
  match cost {
    none => price == 0 or price > max_kilograms * at_launch
    some(shown) => 0 < price <= max_kilograms * at_launch
      and -at_launch < 2 * (shown.units * at_launch - 1000 * price) <= at_launch
  }
}

spec fn are_costs(costs: [Kilograms?], prices: [Int], at_launch: Int) -> Bool {
  at_launch > 0
    and costs.size == prices.size
    and every stage, price in prices { price >= 0 and is_cost(costs[stage], price, at_launch) }
}

// The price of a gram of parts on each stage, with its system margin, in ten-thousandths.
spec fn load_prices(prices: [Int], stages: [Stage]) -> [Int] {
  claim result.size == prices.size

  range_list(0, prices.size)
    .map(at => if at < stages.size { prices[at] * load_rate(stages[at]) } else { 0 })
}

spec fn in_grams(loads: [Grams]) -> [Int] { loads.map(load => Int(load)) }

spec fn roundings(stages: [Stage], events: [Event]) -> [Int] {
  claim result.size == stages.size

  range_list(0, stages.size).map(stage => rounding(stages, events, stage, 0))
}

proof fn costs_are_real(costs: [Kilograms?], prices: Prices, stages: [Stage], route: Route) {
  require stages.size == route.arrives.size, are_right(prices, stages, route, 0)
  require are_costs(costs, load_prices(values(prices.stages), stages), whole * prices.here.value())
  claim are_real(costs, stages, route)

  (here, each_stage) = (whole * prices.here.value(), load_prices(values(prices.stages), stages))
  prove every sized: Sizing {
    if is_settled(stages, route, sized) {
      pins_launch(here, each_stage, roundings(stages, route.events), sized)
    }
  } by {
    at_launch(prices.here.value(), values(prices.stages), stages, route, sized)
  }

  prove every sized: Sizing {
    if is_settled(stages, route, sized) { are_too_high(costs, sized) }
  } by {
    none_is_too_high(costs, here, each_stage, sized)
  }

  prove every before: Sizing {
    every after: Sizing {
      if is_settled(stages, route, before) and is_settled(stages, route, after) {
        are_gained(costs, stages, route.events, before, after)
      }
    }
  } by {
    each_is_gained(costs, here, each_stage, stages, route.events, before, after)
  }
}

spec fn pins_launch(here: Int, prices: [Int], slack: [Int], sized: Sizing) -> Bool {
  loads = priced(prices, in_grams(sized.loads))
  sized.loads.size == prices.size
    and loads <= here * sized.flight.launch
    and (every stage, price in prices { price != 0 or sized.loads[stage] == 0 })
    and if every price in prices { price > 0 } {
      here * sized.flight.launch <= loads + priced(prices, slack)
    }
}

proof fn at_launch(here: Int, prices: [Int], stages: [Stage], route: Route, sized: Sizing) {
  require is_settled(stages, route, sized), account_for(here, prices, stages, route, sized, 0)
  require every price in prices { price >= 0 }
  claim pins_launch(
    whole * here,
    load_prices(prices, stages),
    roundings(stages, route.events),
    sized,
  )

  multiply_both_sides(mass_at(route, sized, 0), sized.flight.launch, here)
  prove every stage in 0..stages.size {
    least_of(stages, route, sized, 0, stage)
      == tank_scale * load_rate(stages[stage]) * sized.loads[stage]
  }

  in_whole_grams(
    stages,
    prices,
    load_prices(prices, stages),
    in_grams(sized.loads),
    roundings(stages, route.events),
    least_scaled(stages, route, sized, 0),
    most_scaled(stages, route, sized, 0),
  )
}

proof fn in_whole_grams(
  stages: [Stage],
  prices: [Int],
  of_loads: [Int],
  loads: [Int],
  slack: [Int],
  least: [Int],
  most: [Int],
) {
  require stages.size == prices.size, of_loads.size == prices.size, loads.size == prices.size
  require slack.size == prices.size, least.size == prices.size, most.size == prices.size
  require every i, price in prices {
    price >= 0
      and slack[i] >= 0
      and of_loads[i] == price * load_rate(stages[i])
      and least[i] == tank_scale * load_rate(stages[i]) * loads[i]
      and most[i] == least[i] + kept_scale * slack[i]
  }

  claim priced(prices, least) == tank_scale * priced(of_loads, loads)
  claim priced(prices, most) <= tank_scale * (priced(of_loads, loads) + priced(of_loads, slack))

  if not prices.is_empty() {
    last = prices.size - 1
    in_whole_grams(
      stages[..last],
      prices[..last],
      of_loads[..last],
      loads[..last],
      slack[..last],
      least[..last],
      most[..last],
    )
    mul_nonnegative(prices[last], slack[last])
  }
}

proof fn none_is_too_high(costs: [Kilograms?], here: Int, prices: [Int], sized: Sizing) {
  require are_costs(costs, prices, here), sized.loads.size == prices.size
  require priced(prices, in_grams(sized.loads)) <= here * sized.flight.launch
  require every stage, price in prices { price != 0 or sized.loads[stage] == 0 }
  claim are_too_high(costs, sized)
}

proof fn each_is_gained(
  costs: [Kilograms?],
  here: Int,
  prices: [Int],
  stages: [Stage],
  events: [Event],
  before: Sizing,
  after: Sizing,
) {
  require are_costs(costs, prices, here), stages.size == prices.size
  require pins_launch(here, prices, roundings(stages, events), before)
  require pins_launch(here, prices, roundings(stages, events), after)
  claim are_gained(costs, stages, events, before, after)

  if not costs.has(none) {
    rounding_is_priced(costs, here, prices, roundings(stages, events), stages, events)
    slack = rounding_cost(costs, stages, events)
    gained = after.flight.launch - before.flight.launch
    prove every stage, cost in costs {
      if cost is some(shown) and only_grows_at(before.loads, after.loads, stage) {
        is_gain(gained, after.loads[stage] - before.loads[stage], shown, slack)
      }
    } by {
      one_term_differs(prices, in_grams(after.loads), prices, in_grams(before.loads), stage)
      if cost is some(shown) {
        gain_adds_up(
          shown,
          prices[stage],
          here,
          gained,
          after.loads[stage] - before.loads[stage],
          slack,
        )
      }
    }
  }
}

proof fn gain_adds_up(cost: Kilograms, price: Int, here: Int, gained: Int, added: Int, slack: Int) {
  require here > 0, added >= 0, is_cost(cost, price, here)
  require -(here * slack) <= 1000 * (here * gained - price * added) <= here * slack
  claim is_gain(gained, added, cost, slack)

  (error, miss) = (2 * (cost.units * here - 1000 * price), 1000 * gained - cost.units * added)
  mul_monotonic(-here, error, added)
}

proof fn rounding_is_priced(
  costs: [Kilograms?],
  here: Int,
  prices: [Int],
  slack: [Int],
  stages: [Stage],
  events: [Event],
) {
  require are_costs(costs, prices, here), every cost in costs { cost is not none }
  require slack.size == prices.size,
    every stage, grams in slack { grams == rounding(stages, events, stage, 0) }
  claim 1000 * priced(prices, slack) <= here * rounding_cost(costs, stages, events)

  if not prices.is_empty() {
    last = prices.size - 1
    rounding_is_priced(costs[..last], here, prices[..last], slack[..last], stages, events)
  }
}

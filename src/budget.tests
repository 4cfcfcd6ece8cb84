import ./design { Event, Part, Stage }
import ./units
import ./samples {
  DrawnDesign, Position, burn, design_of, part, separation, stage, tug, uranus, uranus_with_margins,
}

fn budget_of(design: Design) -> Budget {
  :settled(budget) = work_out(design) else panic("it was flagged")
  budget
}

fn explanation(design: Design) -> Text {
  :flagged(flag) = work_out(design) else panic("it settled")
  flag.explain(design)
}

test "the launch margin is what the launcher has left, and may be negative" {
  parts = [part(0, 100, 30), part(0, 50)]
  expect budget_of(design_of([stage()], parts, [], 200)).launch_margin == 20_000
  expect budget_of(design_of([stage()], parts, [], 180)).launch_margin == 0
  expect budget_of(design_of([stage()], parts, [], 179.999)).launch_margin == -1
  expect budget_of(design_of([stage()], parts, [])).launch_margin is none
}

test "a kilogram costs less on a stage that's dropped sooner" {
  events = [separation(2), burn(0, 1000), separation(1), burn(0, 1000)]
  budget = budget_of(design_of([stage(), stage(), stage()], [part(0, 500)], events))
  expect budget.costs == [1.974, 1.405, 1]
}

test "a kilogram's cost includes the larger tanks" {
  expect budget_of(design_of([stage(10)], [part(0, 5)], [burn(0, 1000)])).costs == [1.464]
}

test "an empty stage that couldn't carry anything has no cost" {
  expect budget_of(design_of([stage(10)], [], [burn(0, 8000)])).costs == [none]
}

test "a cost of over a million kilograms isn't given" {
  events = [burn(0, 21_000), burn(0, 21_000)]
  expect budget_of(design_of([stage()], [part(0, 1)], events)).costs == [none]
}

test "a design that's near its limit has its cost" {
  budget = budget_of(design_of([stage(10)], [part(0, 100)], [burn(0, 7049)]))
  expect budget.costs == [5252.410]

  // The last 0.1 m/s below the limit of 7,054.6 takes the cost past a million kilograms.
  expect budget_of(design_of([stage(10)], [], [burn(0, 7054.5)])).costs[0] is not none
  expect budget_of(design_of([stage(10)], [], [burn(0, 7054.6)])).costs == [none]
}

test "a stage that can't carry anything only spoils the cost of what it has to push" {
  (stages, hopeless) = ([stage(10), stage(10)], burn(0, 8000))
  apart = [burn(1, 1000), separation(1), hopeless]
  expect budget_of(design_of(stages, [part(1, 5)], apart)).costs == [none, 1.464]
  expect budget_of(design_of(stages, [], [burn(0, 1)] + apart)).costs == [none, none]
}

test "a cost stays exact beside one that's astronomical" {
  events = [burn(1, 1000), separation(1)] + List.filled(100, burn(0, 40_000))
  expect budget_of(design_of([stage(), stage(10)], [part(1, 5)], events)).costs == [none, 1.464]
}

test "a flag says what's wrong" {
  parts = [part(0, 100)]
  expect explanation(design_of([stage(10)], parts, [burn(0, 8000)])).contains("past a trillion")
  expect explanation(design_of([stage(10)], parts, [burn(0, 7054)])).contains("10,000 passes")
  expect explanation(design_of([stage()], parts, [separation(0), burn(0, 1)]))
    == "Step 2, Burn, needs Stage, which has already been dropped."
  expect explanation(design_of([stage()], parts, [burn(0, 90_000)]))
    == "Step 1, Burn, needs over 1,000,000 kg of fuel for each kg it moves."
}

test "parts that add up to too much are flagged" {
  parts = List.filled(100, part(0, 1_000_000_000, 1000))
  expect work_out(design_of([stage()], parts, [])) == :flagged(:unsettled(:runs_away))
}

// The claims take this limit from the code.
test "a trillion kilograms settle, and a gram more is flagged" {
  parts = List.filled(100, part(0, 1_000_000_000, 900))
  expect work_out(design_of([stage()], parts, [])).launch() == 1_000_000_000_000_000
  expect explanation(design_of([stage()], parts + [part(0, 0.001)], [])).contains("past a trillion")
}

test "a burn with a speed margin is flown as if it were that much larger" {
  expect work_out(tug()).launch() == 1_464_084

  sized = budget_of(tug(margin: 5)).sizing
  expect sized.fuels == [448_114] and sized.tanks == [44_812] and sized.flight.launch == 1_492_926
  expect work_out(tug(margin: 5)) == work_out(tug(1050))
}

test "a burn is judged too large with its speed margin" {
  parts = [part(0, 1)]
  expect work_out(design_of([stage()], parts, [burn(0, 40_000)])) is :settled(_)
  expect explanation(design_of([stage()], parts, [burn(0, 40_000, margin: 5)]))
    == "Step 1, Burn, needs over 1,000,000 kg of fuel for each kg it moves."
}

test "a file with no margins has the figures that it had before there were any" {
  budget = budget_of(uranus())
  expect budget.sizing.flight.launch == 3_881_360 and budget.sizing.passes == 7
  expect budget.costs == [3.465, 2.068, 1.769]
  expect budget.sizing.reserves == [0, 0, 0] and budget.sizing.system_margins == [0, 0, 0]
}

test "a reserve has tanks, and is still aboard after the burn" {
  budget = budget_of(tug(reserve: 3))
  sized = budget.sizing
  expect sized.fuels == [427_851] and sized.reserves == [12_836] and sized.tanks == [44_069]
  expect sized.flight.legs[0].mass_after == 1_056_905 and sized.flight.launch == 1_484_756
  expect budget.costs == [1.485]
}

test "a system margin is taken after growth, and a stage that burns nothing has no reserve" {
  budget = budget_of(design_of([stage(reserve: 3, system_margin: 20)], [part(0, 100, 20)], []))
  sized = budget.sizing
  expect sized.loads == [120_000] and sized.system_margins == [24_000] and sized.reserves == [0]
  expect sized.flight.launch == 144_000 and budget.costs == [1.2]
}

test "a reserve and a system margin are rounded up once for the stage" {
  (parts, burns) = (List.filled(5, part(0, 0.001)), List.filled(5, burn(0, 1)))
  sized = budget_of(design_of([stage(reserve: 1, system_margin: 1)], parts, burns)).sizing
  expect sized.fuels == [5] and sized.reserves == [1] and sized.system_margins == [1]
}

test "with ordinary margins, the example has under 5 kg to spare" {
  budget = budget_of(uranus_with_margins())
  (sized, legs) = (budget.sizing, budget.sizing.flight.legs)
  expect sized.flight.launch == 5_195_358 and budget.launch_margin == 4642
  expect legs[1].shed == 379_829 and legs[3].shed == 394_740 and legs[5].mass_after == 1_185_599
  expect sized.loads == [851_540, 328_950, 141_750]
  expect sized.tanks == [107_973, 0, 200_031]
  expect sized.system_margins == [191_903, 65_790, 17_090]
  expect sized.fuels == [1_139_429, 0, 2_095_761]
  expect sized.reserves == [34_183, 0, 20_958]
  expect budget.costs == [4.779, 2.603, 1.902]
}

test "with those margins, 10 kg more on the probe is too much" {
  var design = uranus_with_margins()
  design.insert_part(0, part(1, 10))
  expect work_out(design).launch() == 5_221_400 and budget_of(design).launch_margin == -21_400
}

test "a reserve can keep a design from settling, even with weightless tanks" {
  expect work_out(tug(6000)).launch() == 23_194_983
  expect work_out(tug(6000, reserve: 3)).launch() == 69_414_729
  expect work_out(tug(6000, reserve: 5)) is :flagged(:unsettled(_))

  (stages, events) = ([stage(reserve: 20)], [burn(0, 6000)])
  expect work_out(design_of(stages, [part(0, 1)], events)) is :flagged(:unsettled(_))
  expect budget_of(design_of(stages, [], events)).costs == [none]
}

test "a system margin counts toward the limits on mass and on cost" {
  stages = [stage(system_margin: 100)]
  parts = List.filled(50, part(0, 1_000_000_000, 900))
  expect work_out(design_of(stages, parts, [])).launch() == 1_000_000_000_000_000
  expect explanation(design_of(stages, parts + [part(0, 0.001)], [])).contains("past a trillion")

  expect budget_of(design_of([stage()], [], [burn(0, 40_000)])).costs != [none]
  expect budget_of(design_of(stages, [], [burn(0, 40_000)])).costs == [none]
}

// A model, from the spec's words. It has no backward pass and no repeating: each burn gives a
// linear equation in all the burns' fuel, and those are solved together, in floats.

fn has_left(design: Design, on: Size, at: Size) -> Bool {
  design.events[..at].any(event => event.action is :separation and event.stage == on)
}

fn plus(percent: units.Percent) -> F64 { 1 + F64(percent) / 100 }

// Returns the tanks that hold a gram, with their growth and their system margin.
fn model_tanks(of: Stage) -> F64 {
  F64(of.tank_percent) / 100 * plus(of.tank_growth_percent) * plus(of.system_margin_percent)
}

// Returns the launch mass in grams, or none if no amount of fuel is enough. `slack` is added
// wherever the program may round, and `tank_scale` makes every tank and reserve heavier.
fn model_launch(design: Design, slack: F64 = 0, tank_scale: F64 = 1) -> F64? {
  // What a stage keeps aboard for each gram that it burns.
  kept_ratios = design.stages.map(each_stage => {
    reserve = F64(each_stage.reserve_percent) / 100
    (reserve + (1 + reserve) * model_tanks(each_stage)) * tank_scale
  })

  // The mass just before event `at` that doesn't depend on the fuel.
  fixed = List.filled_by(design.events.size + 1, at => {
    var grams = 0.0
    for item in design.parts {
      if has_left(design, item.stage, at) { continue }
      grown = F64(item.basic_kg) * 1000 * plus(item.growth_percent) + slack
      grams += grown * plus(design.stages[item.stage].system_margin_percent)
    }

    for on, item in design.stages {
      if has_left(design, on, at) { continue }
      grams += slack * (1 + plus(item.tank_growth_percent)) * plus(item.system_margin_percent)
      if item.system_margin_percent > 0 { grams += slack }
      if item.reserve_percent > 0 { grams += slack * (1 + model_tanks(item)) }
    }

    grams
  })

  var equations = List<List<F64>>()
  for at, event in design.events {
    ratio = match event.action {
      :burn(firing) => {
        speed = F64(firing.delta_v_m_s) * plus(firing.margin_percent)
        (speed / F64(firing.isp_s) / 9.80665).exp() - 1 + slack * 1e-12
      }
      :separation => 0.0
    }

    var row = List.filled_by(design.events.size, other => {
      owner = design.events[other].stage
      kept = if has_left(design, owner, at) { 0.0 } else { kept_ratios[owner] }
      -ratio * (kept + if other > at { 1.0 } else { 0.0 })
    })

    row[at] += 1
    row.push(if event.action is :burn(_) { ratio * fixed[at] + slack } else { 0.0 })
    equations.push(row)
  }

  var launch = fixed[0]
  for at, fuel in try solve(equations) {
    launch += fuel * (1 + kept_ratios[design.events[at].stage])
  }

  launch
}

// Gauss-Jordan elimination. These equations have a positive answer just when every pivot is
// positive.
fn solve(take rows: List<List<F64>>) -> List<F64>? {
  for at in 0..rows.size {
    if rows[at][at] <= 0 { return none }
    pivot_row = rows[at].map(x => x / rows[at][at])
    for edit row in rows {
      factor = row[at]
      for column, x in pivot_row { row[column] -= factor * x }
    }

    rows[at] = pivot_row
  }

  rows.map(row => row[rows.size])
}

// Floats have rounding of their own.
const float_error = 1e-9

fn expect_the_models_launch(design: Design) {
  if work_out(design).launch() is some(launch) {
    exact = model_launch(design)
    if exact is some(least) { expect F64(launch) >= least * (1 - float_error) }
    if model_launch(design, slack: 1) is some(most) {
      expect F64(launch) <= most * (1 + float_error)
    }

    // Without an exact answer, it can only have settled because some stage carries nothing at all.
    if exact is none { expect budget_of(design).costs.any(cost => cost is none) }
  } else {
    // Tanks within 0.5% of running away may need more passes than are allowed.
    nearby = model_launch(design, slack: 1, tank_scale: 1.005)
    expect (nearby else F64.infinity()) > F64(units.max_grams)
  }
}

test "the launch mass is the model's, rounded up, and only a hopeless design is flagged" (
  drawn: DrawnDesign,
) {
  expect_the_models_launch(drawn.design())
}

// Few generated designs are like this one.
test "a design that the model can't solve still settles if its hopeless stage carries nothing" {
  design = design_of([stage(), stage(10)], [part(0, 1)], [separation(0), burn(1, 8000)])
  expect model_launch(design) is none and work_out(design).launch() == 1000
  expect_the_models_launch(design)
}

// Returns the model's launch mass for each kilogram on a stage, with nothing else aboard.
fn model_cost(design: Design, on: Size, slack: F64 = 0) -> F64? {
  // A stage's tanks and reserve only matter if it has to push the load, or those of one that does.
  var heavier = Set.of([on])
  for _ in design.stages {
    for at, event in design.events {
      if event.action is :burn(firing)
          and firing.delta_v_m_s > 0
          and (design.stages[event.stage].tank_percent > 0
            or design.stages[event.stage].reserve_percent > 0)
          and heavier.any(other => not has_left(design, other, at)) {
        heavier.add(event.stage)
      }
    }
  }

  stages = List.filled_by(design.stages.size, at => {
    if heavier.has(at) { design.stages[at] } else { stage() }
  })

  (try model_launch(design_of(stages, [part(on, 1_000_000_000)], design.events), slack)) / 1e12
}

// A cost is shown to the nearest gram.
fn expect_the_models_cost(design: Design, on: Size) {
  least = (model_cost(design, on) else F64.infinity()) * (1 - float_error)
  most = (model_cost(design, on, slack: 1) else F64.infinity()) * (1 + float_error)
  match budget_of(design).costs[on] {
    some(shown) => expect least - 0.0005 <= F64(shown) <= most + 0.0005 and shown <= 1_000_000
    none => expect most > 1_000_000
  }
}

// With no parts, any design settles, however much a kilogram would cost.
fn emptied(design: Design) -> Design { design_of(design.stages, [], design.events) }

test "a kilogram costs what the model's launch mass gains by it" (drawn: DrawnDesign) {
  design = drawn.design()
  for on in 0..3 {
    expect_the_models_cost(emptied(design), on)
    if work_out(design) is :settled(_) { expect_the_models_cost(design, on) }
  }
}

test "the cost is the model's all the way up to a design's limit" (
  drawn: DrawnDesign,
  by: Position,
  on: Position,
) {
  // This searches for the largest first burn that leaves the stage a cost, and checks each try.
  design = drawn.design()
  var low = 0, high = 400_000
  while high - low > 1 {
    middle = (low + high) / 2
    tried = design_of(design.stages, [], [burn(by, units.Tenths.units(middle))] + design.events)
    expect_the_models_cost(tried, on)
    if budget_of(tried).costs[on] is none { high = middle } else { low = middle }
  }
}

test "the launch mass and the cost are the model's with each percentage at either end" {
  ends: [units.Percent; 3] = [0, 0.01, 1000]
  stages = [stage(each(ends), each(ends), each(ends), each(ends))]
  design = design_of(stages, [part(0, 1000)], [burn(0, 0.1, 3000, each(ends))])
  launch = F64(budget_of(design).sizing.flight.launch)
  expect model_launch(design) is some(least) and launch >= least * (1 - float_error)
  expect model_launch(design, slack: 1) is some(most) and launch <= most * (1 + float_error)
  expect_the_models_cost(design, 0)
}

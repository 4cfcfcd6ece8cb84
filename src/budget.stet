// What a design comes to: its launch mass and launch margin and the cost of a kilogram, or a flag.
import ./cost
import ./design { Design, Event, Part }
import ./flight { TooHeavy, aboard, fuel_from, in_range }
import ./rocket { is_fuel_for }
import ./route { Problem, Route, are_possible, is_dropped_before, is_first_problem }
import ./sizing { Sizing, Unsettled, is_settled }
import ./units { Grams, Kilograms, exact_growth }

pub data Budget {
  sizing: Sizing,
  // The launcher's capacity less the launch mass, in grams. It's none if there's no capacity.
  launch_margin: Int?,
  // For each stage, the launch mass that one more kilogram there would add. It's none if that's
  // over a million kilograms, or the stage couldn't settle with any load.
  costs: List<Kilograms?>,
}

pub type Flag = impossible(Problem) | unsettled(Unsettled)

// A flagged design has no masses, so nothing can show one by mistake.
pub type Outcome = settled(Budget) | flagged(Flag)

// What the screen and the statement say in place of a launch mass, and in place of a cost.
pub const flagged_heading = "FLAGGED: no launch mass is claimed"
pub const too_high = "too high"

pub fn work_out(design: Design) -> Outcome {
  claim terminates
  claim never panics except ["deep recursion"]  // Big numbers are divided by halves.
  claim if result is :settled(budget) { follows_the_rules(design, budget) }

  // No burn is short of fuel, or takes it from a stage that has gone.
  claim if result is :settled(budget) {
    every at, leg in budget.sizing.flight.legs {
      if design.events[at].action is :burn(burn) {
        not is_dropped_before(design.events, design.events[at].stage, at)
          and rocket.fuel_rate(burn) is some(rate)
          and is_fuel_for(leg.shed, leg.mass_after, rate)
      }
    }
  }

  // No reserve is short, and no tank is too small for its fuel and its reserve together.
  claim if result is :settled(budget) {
    every at, stage in design.stages {
      (fuel, reserve) = (budget.sizing.fuels[at], budget.sizing.reserves[at])
      10_000 * reserve >= fuel * stage.reserve_percent.units
        and 10_000 * budget.sizing.tanks[at] >= (fuel + reserve) * stage.tank_percent.units
    }
  }

  // A stage that's dropped leaves nothing behind, and takes nothing of another's.
  claim if result is :settled(budget) {
    every at, leg in budget.sizing.flight.legs {
      (sized, stage) = (budget.sizing, design.events[at].stage)
      if design.events[at].action is :separation {
        leg.shed
          == load_of(design.parts, stage)
            + sized.tanks[stage]
            + sized.system_margins[stage]
            + sized.reserves[stage]
      }
    }
  }

  claim if result is :settled(budget) {
    match (design.capacity_kg, budget.launch_margin) {
      (some(capacity), some(left)) => budget.sizing.flight.launch + left == capacity.units
      (none, none) => true
      else => false
    }
  }

  // The stages are no heavier than they have to be, and the costs are what more load would add.
  claim if result is :settled(budget) {
    Route.of(design) returns route
      and is_settled(design.stages, route, budget.sizing)
      and sizing.is_lightest(design.stages, route, budget.sizing)
      and cost.are_real(budget.costs, design.stages, route)
  }

  // A sequence is called impossible just when it is, and for its first fault.
  claim (result is not :flagged(:impossible(_))) == are_possible(design.events, design.events.size)
  claim if result is :flagged(:impossible(problem)) { is_first_problem(design.events, problem) }

  // A design is only said to run away if no tanks and fuel could carry its parts.
  claim if result is :flagged(:unsettled(:runs_away)) {
    Route.of(design) returns route and every sized: Sizing {
      not (is_settled(design.stages, route, sized) and are_loads(design.parts, sized.loads))
    }
  }

  // It's only said to be still changing if it is, after all of 10,000 passes.
  claim if result is :flagged(:unsettled(:still_changing)) {
    Route.of(design) returns route and any loads: List<Grams> {
      loads.size == design.stages.size
        and are_loads(design.parts, loads)
        and sizing.keeps_changing(design.stages, route, loads, 10_000)
    }
  }

  route = Route.of(design) catch problem { return :flagged(:impossible(problem)) }
  loads = loads_by_stage(design) catch TooHeavy(_) { return :flagged(:unsettled(:runs_away)) }
  sized = sizing.settle(design.stages, route, loads) catch why { return :flagged(:unsettled(why)) }

  proof parts_are_counted(design, sized.loads)
  proof sizing.inert_adds_up(design.stages, design.events, sized)

  launch_margin = design.capacity_kg.map(capacity => capacity.units - sized.flight.launch)
  :settled(Budget { sizing: sized, launch_margin, costs: cost.of_a_kilogram(design.stages, route) })
}

// This is the one place where parts' allowances enter the launch mass.
fn loads_by_stage(design: Design) -> List<Grams> {
  claim if succeeds {
    result.size == design.stages.size and are_loads(design.parts, result)
  }

  claim if fails {
    any stage in 0..design.stages.size { load_of(design.parts, stage) > units.max_grams }
  }

  var loads = List<Grams>.filled(design.stages.size, 0)
  for at, part in design.parts {
    prove load_of(design.parts[..at], part.stage) + grown_once(part)
      <= load_of(design.parts, part.stage)
    loads[part.stage] = in_range(loads[part.stage] + part.grown())
  }

  loads
}

pub fn Outcome.launch(self) -> Grams? {
  :settled(budget) = self else return none
  budget.sizing.flight.launch
}

// Says what's wrong, and what to try. `design` is the one that was flagged.
pub fn Flag.explain(self, design: Design) -> Text {
  match self {
    :impossible(:stage_is_gone(at)) => {
      event = design.events[at]
      stage = design.stages[event.stage]
      "Step {at + 1}, {event.name}, needs {stage.name}, which has already been dropped."
    }
    :impossible(:burn_too_large(at)) => {
      ratio = rocket.max_fuel_ratio.with_commas()
      "Step {at + 1}, {design.events[at].name}, needs over {ratio} kg of fuel for each kg it moves."
    }
    :unsettled(:runs_away) =>
      "Tanks and fuel don't settle: the mass grows past a trillion kg. {settling_advice}"
    :unsettled(:still_changing) =>
      "Tanks and fuel don't settle in {sizing.max_passes.with_commas()} passes. {settling_advice}"
  }
}

const settling_advice = "Try lighter tanks, a higher Isp, less speed change or another stage."

// Rule 5 of NOTES.md, as the designer meets it: a new part, in any row, moves the launch mass by
// its mass with growth times the cost that was shown for its stage.
pub proof fn a_part_adds_its_cost(before: Design, after: Design, row: Size) {
  require after.stages == before.stages, after.events == before.events
  require row < after.parts.size, after.parts.without(row) == before.parts
  claim if work_out(before) returns :settled(was)
      and work_out(after) returns :settled(now)
      and not was.costs.has(none) {
    was.costs[after.parts[row].stage] is some(shown)
      and cost.is_gain(
        now.sizing.flight.launch - was.sizing.flight.launch,
        grown_once(after.parts[row]),
        shown,
        cost.rounding_cost(was.costs, before.stages, before.events),
      )
  }

  if work_out(before) returns :settled(was)
      and work_out(after) returns :settled(now)
      and Route.of(before) returns route {
    added = after.parts[row]
    prove is_settled(before.stages, route, now.sizing)
    prove cost.are_gained(was.costs, before.stages, before.events, was.sizing, now.sizing)
    prove every stage, load in now.sizing.loads {
      load == was.sizing.loads[stage] + if stage == added.stage { grown_once(added) } else { 0 }
    }
  }
}

// Rules 1 to 4 of NOTES.md, in terms of the parts as they were entered.
spec fn follows_the_rules(design: Design, budget: Budget) -> Bool {
  (events, sized) = (design.events, budget.sizing)
  (launch, legs) = (sized.flight.launch, sized.flight.legs)
  legs.size == events.size
    and launch
      == design.parts.sum(part => grown_once(part))
        + sized.tanks.sum()
        + sized.system_margins.sum()
        + fuel_from(events, legs, 0)
        + sized.reserves.sum()
    and are_loads(design.parts, sized.loads)
    and sizing.fits_fuel(design.stages, events, sized)
    and every at, leg in legs {
      leg.mass_after
        == parts_aboard(design.parts, events, at + 1)
          + aboard(events, sized.tanks, at + 1)
          + aboard(events, sized.system_margins, at + 1)
          + fuel_from(events, legs, at + 1)
          + aboard(events, sized.reserves, at + 1)
    }
}

spec fn grown_once(part: Part) -> Int { exact_growth(part.basic_kg.units, part.growth_percent) }

// The parts that haven't been dropped in the first `at` events.
spec fn parts_aboard(parts: [Part], events: [Event], at: Int) -> Int {
  parts.sum(part => if is_dropped_before(events, part.stage, at) { 0 } else { grown_once(part) })
}

spec fn load_of(parts: [Part], stage: Int) -> Int {
  parts.sum(part => if part.stage == stage { grown_once(part) } else { 0 })
}

spec fn are_loads(parts: [Part], loads: [Grams]) -> Bool {
  every stage, load in loads { load == load_of(parts, stage) }
}

// Counting stage by stage comes to the same as counting part by part.
proof fn parts_are_counted(design: Design, loads: [Grams]) {
  require loads.size == design.stages.size, are_loads(design.parts, loads)
  claim loads.sum() == design.parts.sum(part => grown_once(part))
  claim every at in 0..=design.events.size {
    aboard(design.events, loads, at) == parts_aboard(design.parts, design.events, at)
  }

  first_stages_are_counted(design.parts, design.events, loads, 0)
}

proof fn first_stages_are_counted(parts: [Part], events: [Event], loads: [Grams], at: Int) {
  require are_loads(parts, loads)
  claim aboard(events, loads, at) == parts.sum(part => {
    if part.stage < loads.size and not is_dropped_before(events, part.stage, at) {
      grown_once(part)
    } else {
      0
    }
  })

  if not loads.is_empty() {
    first_stages_are_counted(parts, events, loads[..loads.size - 1], at)
  }
}

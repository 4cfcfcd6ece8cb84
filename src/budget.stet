// What a design comes to: its launch mass, its margin and the cost of a kilogram, or else a flag.
import ./design { Design }
import ./flight { TooHeavy, in_range }
import ./rocket
import ./route { Problem, Route }
import ./sizing { Sizing, Unsettled }
import ./units { Grams, Kilograms }

pub data Budget {
  sizing: Sizing,
  // The launcher's capacity less the launch mass, in grams. It's none if there's no capacity.
  margin: Int?,
  // For each stage, the launch mass that one more kilogram there would add. It's none if the design
  // wouldn't settle with more.
  costs: List<Kilograms?>,
}

pub type Flag = impossible(Problem) | unsettled(Unsettled)

// A flagged design has no masses, so nothing can show one by mistake.
pub type Outcome = settled(Budget) | flagged(Flag)

pub fn work_out(design: Design) -> Outcome {
  route = Route.of(design) catch problem { return :flagged(:impossible(problem)) }
  loads = loads_by_stage(design) catch TooHeavy(_) { return :flagged(:unsettled(:runs_away)) }
  sized = sizing.settle(design.stages, route, loads) catch why { return :flagged(:unsettled(why)) }

  margin = design.capacity_kg.map(capacity => capacity.units - sized.flight.launch)
  costs = List.filled_by(design.stages.size, stage => kilogram_cost(design, route, stage))
  :settled(Budget { sizing: sized, margin, costs })
}

// This is the one place where parts' allowances enter the launch mass.
fn loads_by_stage(design: Design) -> List<Grams> {
  var loads = List<Grams>.filled(design.stages.size, 0)
  for part in design.parts {
    loads[part.stage] = in_range(loads[part.stage] + part.grown())
  }

  loads
}

const trial_kilograms = 1_000_000

// Fuel and tanks are in proportion to what they carry, so a kilogram costs the same whatever else
// is aboard. This flies a large load alone and divides, so that rounding to grams doesn't show.
fn kilogram_cost(design: Design, route: Route, stage: Size) -> Kilograms? {
  require stage < design.stages.size, route.arrives.size == design.stages.size

  var loads = List<Grams>.filled(design.stages.size, 0)
  loads[stage] = trial_kilograms * 1000
  trial = sizing.settle(design.stages, route, loads) catch _ { return none }
  Kilograms.units(trial.flight.launch).div(trial_kilograms, :half_up)
}

pub fn Outcome.launch(self) -> Grams? {
  :settled(budget) = self else return none
  budget.sizing.flight.launch
}

// Says what's wrong, and what to try. `design` is the one that was flagged.
pub fn Flag.explain(self, design: Design) -> Text {
  match self {
    :impossible(:stage_is_gone(at)) => {
      event = design.events[at]
      stage = design.stages[event.stage]
      "Step {at + 1}, {event.name}, needs {stage.name}, which has already been dropped."
    }
    :impossible(:burn_too_large(at)) => {
      ratio = rocket.max_fuel_ratio.with_commas()
      "Step {at + 1}, {design.events[at].name}, needs over {ratio} kg of fuel for each kg it moves."
    }
    :unsettled(:runs_away) =>
      "Tanks and fuel don't settle: the mass grows past a trillion kg. {settling_advice}"
    :unsettled(:still_changing) =>
      "Tanks and fuel don't settle in {sizing.max_passes.with_commas()} passes. {settling_advice}"
  }
}

const settling_advice = "Try lighter tanks, a higher Isp, less speed change or another stage."

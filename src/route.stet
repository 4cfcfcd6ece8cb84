// A design's events, once they're known to be possible in that order.
import ./design { Design, Event }
import ./rocket { FuelRate }

// Each case holds the position of the event that's at fault.
pub type Problem = stage_is_gone(Size) | burn_too_large(Size)

pub type Route {
  pub readonly events: List<Event>,
  // One for each event. A separation's is 0.
  pub readonly rates: List<FuelRate>,
  // For each stage, whether it's still aboard at the end.
  pub readonly arrives: List<Bool>,
}
  claim @rates.size == @events.size
  claim every event in @events { event.stage < @arrives.size }
  claim every at, event in @events { not is_dropped_before(@events, event.stage, at) }
  claim every stage, arrives in @arrives {
    arrives == not is_dropped_before(@events, stage, @events.size)
  }

// The stage has separated in one of the first `at` events.
pub spec fn is_dropped_before(events: [Event], stage: Int, at: Int) -> Bool {
  any i, event in events {
    i < at and event.action is :separation and event.stage == stage
  }
}

// Each of the first `count` events has its stage aboard, and no burn among them is out of range.
pub spec fn are_possible(events: [Event], count: Int) -> Bool {
  every at, event in events {
    if at < count {
      not is_dropped_before(events, event.stage, at) and not is_too_large(event)
    }
  }
}

spec fn is_too_large(event: Event) -> Bool {
  event.action is :burn(burn) and rocket.fuel_rate(burn) is none
}

// The event that's named has that very fault, and no earlier one has any.
pub spec fn is_first_problem(events: [Event], problem: Problem) -> Bool {
  match problem {
    :stage_is_gone(at) => at < events.size
      and are_possible(events, at)
      and is_dropped_before(events, events[at].stage, at)
    :burn_too_large(at) => at < events.size
      and are_possible(events, at)
      and is_too_large(events[at])
      and not is_dropped_before(events, events[at].stage, at)
  }
}

// Fails if a stage burns or separates after it has been dropped.
pub fn Route.of(design: Design) -> Route {
  claim if succeeds {
    result.events == design.events and result.arrives.size == design.stages.size
  }

  claim if succeeds {
    every at, event in design.events {
      if event.action is :burn(burn) { rocket.fuel_rate(burn) == some(result.rates[at]) }
    }
  }

  claim succeeds == are_possible(design.events, design.events.size)
  claim if fails problem { is_first_problem(design.events, problem) }

  var aboard = List.filled(design.stages.size, true), rates = List<FuelRate>()
  for at, event in design.events {
    invariant aboard.size == design.stages.size and rates.size == at
    invariant every stage, is_aboard in aboard {
      is_aboard == not is_dropped_before(design.events, stage, at)
    }

    if not aboard[event.stage] { fail Problem.stage_is_gone(at) }

    match event.action {
      :burn(burn) => rates.push(rocket.fuel_rate(burn) else fail Problem.burn_too_large(at))
      :separation => {
        aboard[event.stage] = false
        rates.push(0)
      }
    }
  }

  Route { events: design.events, rates, arrives: aboard }
}

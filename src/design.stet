// A spacecraft as its designer enters it. Nothing that's worked out is stored here.
import json { Json }
import ./units { Impulse, Mass, Percent, Speed }

pub type Name = Text where not it.is_blank(), "can't be blank"

// A stage is everything that separates together.
pub data Stage {
  name: Name,
  // Its tanks weigh this much of its fuel and its reserve, before their own growth allowance.
  tank_percent: Percent = 0,
  tank_growth_percent: Percent = 0,
  // It carries this much more fuel than it burns.
  reserve_percent: Percent = 0,
  // This is taken on its parts and its tanks, after their growth allowances.
  system_margin_percent: Percent = 0,
}

// Returns a stage as it starts out, in a new design or a new row.
pub fn Stage.new(take name: Name) -> Stage { Stage { name, tank_percent: 10 } }

// `stage` is a position in the design's stages.
pub data Part { name: Name, stage: Size, basic_kg: Mass = 0, growth_percent: Percent = 0 }

// It's flown at its speed change plus `margin_percent` of that.
pub data Burn { delta_v_m_s: Speed, isp_s: Impulse, margin_percent: Percent = 0 }

// A burn takes its fuel from the event's stage, and a separation drops that stage.
pub type Action = burn(Burn) | separation

// The screen and the statement call this a step, and the list of them the sequence.
pub data Event { name: Name, stage: Size, action: Action }

// The events are in the order that they're flown.
pub type Design {
  // The most that the launcher can lift, if that has been entered.
  pub readonly capacity_kg: Mass? = none,
  pub readonly stages: List<Stage>,
  pub readonly parts: List<Part> = [],
  pub readonly events: List<Event> = [],
}
  claim @stages.size > 0, "a design needs a stage"
  claim every part in @parts { part.stage < @stages.size }, "a part's stage doesn't exist"
  claim every event in @events { event.stage < @stages.size }, "an event's stage doesn't exist"

pub Design is Json { is_saved = true }

pub fn Design.new() -> Design { Design { stages: [Stage.new("Spacecraft")] } }

// An unknown field is refused, because the next save would drop it.
pub fn Design.from_json(bytes: [u8]) -> Design { json.decode_saved<Design>(bytes) }

pub fn Design.to_json(self) -> Text { json.pretty(json.encode(self)) + "\n" }

// Returns the part's mass with its growth allowance, in grams.
pub fn Part.grown(self) -> Int { units.with_growth(@basic_kg.units, @growth_percent) }

pub fn Design.has_stage_named(self, name: Str) -> Bool { @stages.any(stage => stage.name == name) }

pub fn Design.set_capacity(edit self, capacity_kg: Mass?) { @capacity_kg = capacity_kg }

pub fn Design.set_stage(edit self, at: Size, take stage: Stage) {
  require at < @stages.size

  @stages[at] = stage
}

pub fn Design.set_part(edit self, at: Size, take part: Part) {
  require at < @parts.size, part.stage < @stages.size

  @parts[at] = part
}

pub fn Design.set_event(edit self, at: Size, take event: Event) {
  require at < @events.size, event.stage < @stages.size

  @events[at] = event
}

pub fn Design.push_stage(edit self, take stage: Stage) { @stages.push(stage) }

pub fn Design.insert_part(edit self, at: Size, take part: Part) {
  require at <= @parts.size, part.stage < @stages.size

  @parts.insert(at, part)
}

pub fn Design.insert_event(edit self, at: Size, take event: Event) {
  require at <= @events.size, event.stage < @stages.size

  @events.insert(at, event)
}

pub fn Design.remove_part(edit self, at: Size) {
  require at < @parts.size

  @parts.remove(at)
}

pub fn Design.remove_event(edit self, at: Size) {
  require at < @events.size

  @events.remove(at)
}

pub type StageNeeded = only_stage | in_use

// Parts and events are never removed along with their stage, so they have to be moved first.
pub fn Design.remove_stage(edit self, at: Size) {
  require at < @stages.size
  claim if succeeds { has_same_stages(self, old self) } else { self == old self }
  claim succeeds == ((old @stages).size > 1 and not is_in_use(old self, at))
  claim if succeeds {
    @stages == (old @stages).without(at)
      and is_renumbered(self, old self, stage => if stage > at { stage - 1 } else { stage })
  }

  if @stages.size == 1 { fail StageNeeded.only_stage }
  if @parts.any(part => part.stage == at) or @events.any(event => event.stage == at) {
    fail StageNeeded.in_use
  }

  @stages.remove(at)
  for edit part in @parts {
    if part.stage > at { part.stage -= 1 }
  }

  for edit event in @events {
    if event.stage > at { event.stage -= 1 }
  }
}

pub fn Design.swap_stages(edit self, a: Size, b: Size) {
  require a < @stages.size, b < @stages.size
  claim has_same_stages(self, old self)
  claim @stages == (old @stages).with_item_at(a, (old @stages)[b]).with_item_at(b, (old @stages)[a])
  claim is_renumbered(self, old self, stage => if stage == a or stage == b {
    a + b - stage
  } else {
    stage
  })

  @stages.swap(a, b)
  for edit part in @parts { part.stage = swapped(part.stage, a, b) }
  for edit event in @events { event.stage = swapped(event.stage, a, b) }
}

fn swapped(at: Size, a: Size, b: Size) -> Size {
  if at == a { b } else if at == b { a } else { at }
}

pub fn Design.swap_parts(edit self, a: Size, b: Size) {
  require a < @parts.size, b < @parts.size

  @parts.swap(a, b)
}

pub fn Design.swap_events(edit self, a: Size, b: Size) {
  require a < @events.size, b < @events.size

  @events.swap(a, b)
}

spec fn is_in_use(design: Design, stage: Int) -> Bool {
  (any part in design.parts { part.stage == stage })
    or any event in design.events { event.stage == stage }
}

// Every part and event has followed its own stage to its `new_position`, and is otherwise as it
// was.
spec fn is_renumbered(now: Design, was: Design, new_position: fn(Int) -> Int) -> Bool {
  now.capacity_kg == was.capacity_kg
    and now.parts.size == was.parts.size
    and now.events.size == was.events.size
    and (every i, part in was.parts {
      now.parts[i].stage == new_position(part.stage)
        and Part { ..now.parts[i], stage: part.stage } == part
    })
    and (every i, event in was.events {
      now.events[i].stage == new_position(event.stage)
        and Event { ..now.events[i], stage: event.stage } == event
    })
}

// Every part's and event's stage looks as it did. This can't tell two that look alike apart, but it
// would show a `new_position` that's wrong.
spec fn has_same_stages(now: Design, was: Design) -> Bool {
  now.parts.size == was.parts.size
    and now.events.size == was.events.size
    and (every i, part in now.parts { now.stages[part.stage] == was.stages[was.parts[i].stage] })
    and (every i, event in now.events {
      now.stages[event.stage] == was.stages[was.events[i].stage]
    })
}

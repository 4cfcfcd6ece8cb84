// Short ways to write a design in a test.
import json { Json }
import ./design { Burn, Design, Event, Part, Stage }
import ./units { Impulse, Mass, Percent, Speed }

data Fields { capacity_kg: Mass?, stages: List<Stage>, parts: List<Part>, events: List<Event> }
Fields is Json

pub fn design_of(
  stages: List<Stage>,
  parts: List<Part>,
  events: List<Event>,
  capacity_kg: Mass? = none,
) -> Design {
  Design.from_json(json.encode(Fields { capacity_kg, stages, parts, events })) catch e {
    panic("{e}")
  }
}

pub fn stage(tank_percent: Percent = 0, tank_growth_percent: Percent = 0) -> Stage {
  Stage { name: "Stage", tank_percent, tank_growth_percent }
}

pub fn part(on: Size, basic_kg: Mass, growth_percent: Percent = 0) -> Part {
  Part { name: "Part", stage: on, basic_kg, growth_percent }
}

pub fn burn(by: Size, delta_v_m_s: Speed, isp_s: Impulse = 300) -> Event {
  Event { name: "Burn", stage: by, action: :burn(Burn { delta_v_m_s, isp_s }) }
}

pub fn separation(of: Size) -> Event { Event { name: "Drop", stage: of, action: :separation } }

const uranus_json: [u8] = embed "../examples/uranus.json"

// An orbiter, a probe and a kick stage.
pub fn uranus() -> Design {
  Design.from_json(uranus_json) catch e { panic("{e}") }
}

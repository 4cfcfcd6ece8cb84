// Short ways to write a design in a test.
import json { Json }
import ./design { Burn, Design, Event, Part, Stage }
import ./units { Impulse, Kilograms, Mass, Percent, Speed }

data Fields { capacity_kg: Mass?, stages: List<Stage>, parts: List<Part>, events: List<Event> }
Fields is Json

pub fn design_of(
  stages: List<Stage>,
  parts: List<Part>,
  events: List<Event>,
  capacity_kg: Mass? = none,
) -> Design {
  Design.from_json(json.encode(Fields { capacity_kg, stages, parts, events })) catch e {
    panic("{e}")
  }
}

pub fn stage(
  tank_percent: Percent = 0,
  tank_growth_percent: Percent = 0,
  reserve: Percent = 0,
  system_margin: Percent = 0,
) -> Stage {
  Stage {
    name: "Stage",
    tank_percent,
    tank_growth_percent,
    reserve_percent: reserve,
    system_margin_percent: system_margin,
  }
}

pub fn part(on: Size, basic_kg: Mass, growth_percent: Percent = 0) -> Part {
  Part { name: "Part", stage: on, basic_kg, growth_percent }
}

pub fn burn(by: Size, delta_v_m_s: Speed, isp_s: Impulse = 300, margin: Percent = 0) -> Event {
  firing = Burn { delta_v_m_s, isp_s, margin_percent: margin }
  Event { name: "Burn", stage: by, action: :burn(firing) }
}

pub fn separation(of: Size) -> Event { Event { name: "Drop", stage: of, action: :separation } }

// This has no margins in it, like any file from before there were any.
pub const uranus_json: [u8] = embed "../examples/uranus.json"

// An orbiter, a probe and a kick stage.
pub fn uranus() -> Design {
  Design.from_json(uranus_json) catch e { panic("{e}") }
}

// The same, with the margins that a design review would ask for.
pub fn uranus_with_margins() -> Design {
  var design = uranus()
  for (at, margin) in [(0, 2), (2, 5), (4, 5), (5, 25)] {
    var event = copy design.events[at]
    if edit event.action is :burn(firing) { firing.margin_percent = units.Percentage(margin) }
    design.set_event(at, event)
  }

  design.set_stage(0, Stage { ..design.stages[0], reserve_percent: 3, system_margin_percent: 20 })
  design.set_stage(1, Stage { ..design.stages[1], system_margin_percent: 20 })
  design.set_stage(2, Stage { ..design.stages[2], reserve_percent: 1, system_margin_percent: 5 })
  design
}

// One stage, named Tug, that pushes 1,000 kg through one burn.
pub fn tug(delta_v_m_s: Speed = 1000, margin: Percent = 0, reserve: Percent = 0) -> Design {
  only_stage = Stage { ..stage(10, reserve: reserve), name: "Tug" }
  design_of([only_stage], [part(0, 1000)], [burn(0, delta_v_m_s, margin: margin)])
}

// A speed margin for each step, and a reserve and a system margin for each stage.
pub data Margins { speeds: [u8; 8], reserves: [u8; 3], systems: [u8; 3] }

// That's up to 33.15%, and uses both decimals.
fn drawn_margin(drawn: u8?) -> Percent { units.Percentage.units(Int(drawn else 0) * 13) }

pub type Position = Int where 0 <= it <= 2
pub type DrawnEvent = burns(Position, u16, u8) | drops(Position)

// A generated design of three stages, with speed changes of up to 6,553.5 m/s and tanks of up to
// 25.5%.
pub data DrawnDesign {
  tanks: [(u8, u8); 3],
  parts: List<(Position, u32, u8)>,
  events: List<DrawnEvent>,
  margins: Margins?,
}

// Events that need a stage that's gone are left out, since route.tests has those.
pub fn DrawnDesign.design(self) -> Design {
  var events = List<Event>(), gone = Set<Int>()
  for at, item in @events.first_items(8) {
    match item {
      :burns(by, speed, impulse) => if not gone.has(by) {
        margin = drawn_margin(@margins.map(all => all.speeds[at]))
        events.push(burn(by, units.Tenths.units(speed), units.Tenths(200 + Int(impulse)), margin))
      }
      :drops(of) => if not gone.has(of) {
        gone.add(of)
        events.push(separation(of))
      }
    }
  }

  stages = List.filled_by(
    3,
    at => stage(
      units.Percentage.units(Int(@tanks[at].0) * 10),
      units.Percentage(@tanks[at].1),
      drawn_margin(@margins.map(all => all.reserves[at])),
      drawn_margin(@margins.map(all => all.systems[at])),
    ),
  )

  design_of(
    stages,
    [part(0, 1)] + @parts.map(((on, grams, growth)) => {
      part(on, Kilograms.units(grams), units.Percentage(growth))
    }),
    events,
  )
}

// A drawn design that's small enough for one screen, and in which each row has its own name. Its
// last step may be impossible.
pub data Sketch { drawn: DrawnDesign, last_drop: Position?, capacity_kg: Mass? }

pub fn Sketch.design(self) -> Design {
  plain = DrawnDesign { ..@drawn, parts: @drawn.parts.first_items(8) }.design()
  var events = copy plain.events
  if @last_drop is some(of) { events.push(separation(of)) }

  design_of(
    List.filled_by(3, at => Stage { ..plain.stages[at], name: "Stage{letter(at)}" }),
    List.filled_by(plain.parts.size, at => Part { ..plain.parts[at], name: "Part{letter(at)}" }),
    List.filled_by(events.size, at => Event { ..events[at], name: "Step{letter(at)}" }),
    @capacity_kg,
  )
}

fn letter(at: Int) -> Char { Char(u8(65 + at)) }

// Writes a count of tenths, hundredths or thousandths, without the program's own formatting.
pub fn written(count: Int, places: Int) -> Text {
  one = 10.pow(places)
  "{if count < 0 { "-" } else { "" }}{count.abs() / one}.{(count.abs() % one).zero_pad(places)}"
}

// A part's grams with its allowance, from the spec's words.
pub fn grown_grams(item: Part) -> Int {
  (item.basic_kg.units * (10_000 + item.growth_percent.units)).ceil_div(10_000)
}

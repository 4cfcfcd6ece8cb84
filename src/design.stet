// A spacecraft as its designer enters it. Nothing that's worked out is stored here.
import json { Json }
import ./units { Impulse, Mass, Percent, Speed }

pub type Name = Text where not it.is_blank(), "can't be blank"

// A stage is everything that separates together. Its tanks weigh `tank_percent` of the fuel that it
// burns, before their own growth allowance.
pub data Stage { name: Name, tank_percent: Percent = 0, tank_growth_percent: Percent = 0 }

// `stage` is a position in the design's stages.
pub data Part { name: Name, stage: Size, basic_kg: Mass = 0, growth_percent: Percent = 0 }

pub data Burn { delta_v_m_s: Speed, isp_s: Impulse }

// A burn takes its fuel from the event's stage, and a separation drops that stage.
pub type Action = burn(Burn) | separation
pub data Event { name: Name, stage: Size, action: Action }

// The events are in the order that they're flown.
pub type Design {
  // The most that the launcher can lift, if that has been entered.
  pub readonly capacity_kg: Mass? = none,
  pub readonly stages: List<Stage>,
  pub readonly parts: List<Part> = [],
  pub readonly events: List<Event> = [],
}
  claim @stages.size > 0, "a design needs a stage"
  claim every part in @parts { part.stage < @stages.size }, "a part's stage doesn't exist"
  claim every event in @events { event.stage < @stages.size }, "an event's stage doesn't exist"

pub Design is Json { is_saved = true }

pub fn Design.new() -> Design {
  Design { stages: [Stage { name: "Spacecraft", tank_percent: 10 }] }
}

// An unknown field is refused, because the next save would drop it.
pub fn Design.from_json(bytes: [u8]) -> Design { json.decode_saved<Design>(bytes) }

// Returns the part's mass with its growth allowance, in grams.
pub fn Part.grown(self) -> Int { units.with_growth(@basic_kg.units, @growth_percent) }

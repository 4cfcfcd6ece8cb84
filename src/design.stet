// A spacecraft as its designer enters it. Nothing that's worked out is stored here.
import json { Json }
import ./units { Mass, Percent }

pub type Name = Text where not it.is_blank(), "can't be blank"

// A stage is everything that separates together. Its tanks weigh `tank_percent` of the fuel that it
// burns, before their own growth allowance.
pub data Stage { name: Name, tank_percent: Percent = 0, tank_growth_percent: Percent = 0 }

// `stage` is a position in the design's stages.
pub data Part { name: Name, stage: Size, basic_kg: Mass = 0, growth_percent: Percent = 0 }

pub type Design { pub readonly stages: List<Stage>, pub readonly parts: List<Part> = [] }
  claim @stages.size > 0, "a design needs a stage"
  claim every part in @parts { part.stage < @stages.size }, "a part's stage doesn't exist"

pub Design is Json { is_saved = true }

pub fn Design.new() -> Design {
  Design { stages: [Stage { name: "Spacecraft", tank_percent: 10 }] }
}

// An unknown field is refused, because the next save would drop it.
pub fn Design.from_json(bytes: [u8]) -> Design { json.decode_saved<Design>(bytes) }

// Returns the part's mass with its growth allowance, in grams.
pub fn Part.grown(self) -> Int { units.with_growth(@basic_kg.units, @growth_percent) }

// The worksheet's three tables, as text.
import unicode
import ./budget { Budget, Outcome, too_high }
import ./design { Burn, Design }
import ./units { kilograms }

pub table Sheet | title: Str {
  stages        | "Stages"
  parts         | "Parts"
  events        | "Sequence"
}

// A name or a number is typed, and the stage of a part or an event is chosen from a list.
pub type Kind = name | chosen_stage | number

// A column that the designer fills in.
pub table Field | title: Str  | kind: Kind    | question: Str {
  stage_name    | "Stage"     | :name         | "Name"
  tank          | "Tank %"    | :number       | "Tank mass as % of its fuel and reserve"
  tank_growth   | "Growth %"  | :number       | "Tanks' growth allowance in %"
  reserve       | "Reserve %" | :number       | "Reserve fuel in %"
  system_margin | "System %"  | :number       | "System margin in %"
  part_name     | "Part"      | :name         | "Name"
  part_stage    | "Stage"     | :chosen_stage | "Stage"
  basic_mass    | "Basic kg"  | :number       | "Mass before growth in kg"
  growth        | "Growth %"  | :number       | "Growth allowance in %"
  event_name    | "Step"      | :name         | "Name"
  event_stage   | "Stage"     | :chosen_stage | "Stage"
  delta_v       | "Δv m/s"    | :number       | "Speed change in m/s"
  isp           | "Isp s"     | :number       | "Specific impulse in s"
  speed_margin  | "+Δv %"     | :number       | "Speed margin in %"
}

// These are the three margins that the designer enters. The launch margin is worked out, and is
// always called by its full name in the code.
pub fn Field.is_margin(self) -> Bool { self is :reserve | :system_margin | :speed_margin }

pub fn Field.shows_stage_name(self) -> Bool { self == :stage_name or @kind == :chosen_stage }

// Returns true if typing this on one of the field's cells starts a new value.
pub fn Field.can_start_with(self, key: Char) -> Bool {
  match @kind {
    :name => unicode.is_letter(key) or unicode.is_digit(key)
    :chosen_stage => false
    // If a minus or a comma were ignored, the digits after it would be taken for the number.
    :number => key is '0'..='9' | '.' | ',' | '-' | '+'
  }
}

// A column that's worked out.
pub table Figure      | title: Str {
  stage_parts         | "Parts kg"
  stage_tanks         | "Tanks kg"
  stage_fuel          | "Fuel kg"
  stage_reserve       | "Reserve kg"
  stage_system_margin | "System kg"
  cost                | "+1 kg costs"
  grown_mass          | "With growth kg"
  shed                | "Sheds kg"
  mass_after          | "Leaves kg"
}

// What stands in for a figure that a flagged design doesn't have.
pub const no_figure = "—"

// The cursor moves through these in order.
pub fn Sheet.fields(self) -> List<Field> {
  match self {
    :stages => [:stage_name, :tank, :tank_growth, :reserve, :system_margin]
    :parts => [:part_name, :part_stage, :basic_mass, :growth]
    :events => [:event_name, :event_stage, :delta_v, :isp, :speed_margin]
  }
}

// The columns that are drawn together. The fields come first.
pub data Page { fields: List<Field>, figures: List<Figure> }

// The stages have too many columns for one page, so the cursor's field chooses between two.
pub fn Sheet.page(self, at_cursor: Field) -> Page {
  match self {
    :stages if at_cursor.is_margin() => Page {
      fields: [:stage_name, :reserve, :system_margin],
      figures: [:stage_reserve, :stage_system_margin, :cost],
    }
    :stages => Page {
      fields: [:stage_name, :tank, :tank_growth],
      figures: [:stage_parts, :stage_tanks, :stage_fuel, :cost],
    }
    :parts => Page { fields: @fields(), figures: [:grown_mass] }
    :events => Page { fields: @fields(), figures: [:shed, :mass_after] }
  }
}

pub fn Sheet.row_count(self, design: Design) -> Size {
  match self {
    :stages => design.stages.size
    :parts => design.parts.size
    :events => design.events.size
  }
}

// Returns the position of the stage that a part or an event is on.
pub fn Sheet.stage_of(self, design: Design, row: Size) -> Size {
  match self {
    :parts => design.parts[row].stage
    :events => design.events[row].stage
    :stages => panic("a stage isn't on a stage")
  }
}

pub fn Field.shown(self, design: Design, row: Size) -> Text {
  match self {
    :stage_name => design.stages[row].name
    :tank => brief(design.stages[row].tank_percent)
    :tank_growth => brief(design.stages[row].tank_growth_percent)
    :reserve => brief(design.stages[row].reserve_percent)
    :system_margin => brief(design.stages[row].system_margin_percent)
    :part_name => design.parts[row].name
    :part_stage => design.stages[design.parts[row].stage].name
    :basic_mass => kilograms(design.parts[row].basic_kg.units)
    :growth => brief(design.parts[row].growth_percent)
    :event_name => design.events[row].name
    :event_stage => design.stages[design.events[row].stage].name
    :delta_v => if burn_at(design, row) is some(burn) { brief(burn.delta_v_m_s) } else { "drop" }
    :isp => if burn_at(design, row) is some(burn) { brief(burn.isp_s) } else { "" }
    :speed_margin => if burn_at(design, row) is some(burn) {
      brief(burn.margin_percent)
    } else {
      ""
    }
  }
}

// `outcome` is the design's.
pub fn Figure.shown(self, design: Design, outcome: Outcome, row: Size) -> Text {
  match (self, outcome) {
    (:grown_mass, _) => kilograms(design.parts[row].grown())
    (_, :flagged(_)) => no_figure
    (:stage_parts, :settled(budget)) => kilograms(budget.sizing.loads[row])
    (:stage_tanks, :settled(budget)) => kilograms(budget.sizing.tanks[row])
    (:stage_fuel, :settled(budget)) => kilograms(budget.sizing.fuels[row])
    (:stage_reserve, :settled(budget)) => kilograms(budget.sizing.reserves[row])
    (:stage_system_margin, :settled(budget)) => kilograms(budget.sizing.system_margins[row])
    (:cost, :settled(budget)) => cost_text(budget, row)
    (:shed, :settled(budget)) => kilograms(budget.sizing.flight.legs[row].shed)
    (:mass_after, :settled(budget)) => kilograms(budget.sizing.flight.legs[row].mass_after)
  }
}

fn cost_text(budget: Budget, stage: Size) -> Text {
  if budget.costs[stage] is some(cost) { "{kilograms(cost.units)} kg" } else { too_high }
}

pub fn burn_at(design: Design, row: Size) -> Burn? {
  if design.events[row].action is :burn(burn) { burn } else { none }
}

fn brief<D: Decimal>(number: D) -> Text { number.text().without_trailing_zeros().with_commas() }

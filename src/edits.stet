// The changes that a designer can make to a sheet.
import ./design { Burn, Design, Event, Name, Part, Stage }
import ./sheets { Field, Sheet }
import ./sizing
import ./units { Impulse, Kilograms, Mass, Percent, Percentage, Speed, Tenths, exact_growth }
import ./worksheet { Worksheet }

// An edit that's refused changes nothing.
pub data Refusal { message: Text }

pub const not_a_burn = "A separation has no Δv, Isp or speed margin."

pub type NewRow = stage | part | burn | separation

pub table sheet_of(kind: NewRow) -> Sheet {
  :stage               => :stages
  :part                => :parts
  :burn or :separation => :events
}

// Adds a row below the row `near`, which lends it its stage, and returns the new row's position.
// A new stage goes at the end.
pub fn add_row(edit design: Design, kind: NewRow, near: Size) -> Size {
  claim repeats_no_new_name(design, old design)

  at = min(near + 1, sheet_of(kind).row_count(design))
  match kind {
    :stage => {
      design.push_stage(Stage.new(stock_stage_name(design)))
      return design.stages.size - 1
    }
    :part =>
      design.insert_part(at, Part { name: "Part", stage: design.parts.get(near)?.stage else 0 })
    :burn => {
      stage = design.events.get(near)?.stage else 0
      burn = Burn { delta_v_m_s: 0, isp_s: likely_isp(design, stage) }
      design.insert_event(at, Event { name: "Burn", stage, action: :burn(burn) })
    }
    :separation => {
      stage = design.events.get(near)?.stage else design.stages.size - 1
      design.insert_event(at, Event { name: "Separation", stage, action: :separation })
    }
  }

  at
}

// Its number starts at the new stage's position, and goes up until the name is free.
fn stock_stage_name(design: Design) -> Name {
  var number = design.stages.size + 1
  loop {
    // allow(slow-guard): the name is a few bytes long
    stock: Name = "Stage {number}"
    if not design.has_stage_named(stock) { return stock }
    number += 1
  }
}

// That's the Isp of the stage's first burn, or else one that's typical of storable fuel.
fn likely_isp(design: Design, stage: Size) -> Impulse {
  for event in design.events {
    if event.stage == stage and event.action is :burn(burn) { return burn.isp_s }
  }

  320
}

pub fn remove_row(edit design: Design, sheet: Sheet, row: Size) {
  match sheet {
    :parts => design.remove_part(row)
    :events => design.remove_event(row)
    :stages => design.remove_stage(row) catch why {
      fail Refusal {
        message: match why {
          :only_stage => "A design needs at least one stage."
          :in_use => "Move or delete this stage's parts and steps first."
        },
      }
    }
  }
}

pub fn swap_rows(edit design: Design, sheet: Sheet, a: Size, b: Size) {
  match sheet {
    :stages => design.swap_stages(a, b)
    :parts => design.swap_parts(a, b)
    :events => design.swap_events(a, b)
  }
}

// Puts a part or an event on another stage.
pub fn assign_stage(edit design: Design, sheet: Sheet, row: Size, stage: Size) {
  match sheet {
    :parts => design.set_part(row, Part { ..design.parts[row], stage })
    :events => design.set_event(row, Event { ..design.events[row], stage })
    :stages => panic("a stage isn't on a stage")
  }
}

// Returns the worksheet's design, with the tanks of the stage at `at` turned into a part.
pub fn with_fixed_tanks(worksheet: Worksheet, at: Size) -> Design {
  require at < worksheet.design.stages.size
  claim if succeeds { has_only_fixed_tanks(result, worksheet.design, at) }

  // With its growth, the part weighs just what the tanks did, so no allowance is lost or doubled.
  claim if succeeds {
    worksheet.outcome is :settled(figures)
      and result.parts.last() is some(added)
      and exact_growth(added.basic_kg.units, added.growth_percent) == figures.sizing.tanks[at]
  }

  // Tanks that weigh anything can be fixed, up to what a part of a billion kg would grow to.
  claim succeeds
    == (worksheet.outcome is :settled(figures)
      and 0 < figures.sizing.tanks[at]
      and figures.sizing.tanks[at]
        <= exact_growth(1_000_000_000_000, worksheet.design.stages[at].tank_growth_percent))

  :settled(budget) = worksheet.outcome
    else fail Refusal { message: "A flagged design has no tank sizes." }

  // The part takes over the tanks' growth allowance, so it starts from their mass without it.
  stage = worksheet.design.stages[at]
  basic = sizing.basic_tank(stage, budget.sizing.fuels[at], budget.sizing.reserves[at])
  if basic == 0 { fail Refusal { message: "This stage has no tanks to fix." } }
  basic_kg = Mass.of(Kilograms.units(basic))
    else fail Refusal { message: "These tanks are too heavy for one part." }

  tanks = Part {
    name: "Fixed tanks",
    stage: at,
    basic_kg,
    growth_percent: stage.tank_growth_percent,
  }

  var design = copy worksheet.design
  design.insert_part(design.parts.size, tanks)
  design.set_stage(at, Stage { ..stage, tank_percent: 0, tank_growth_percent: 0 })
  design
}

// Rule 8 of NOTES.md: all that differs is the stage's two cells, and one more part at the end.
pub spec fn has_only_fixed_tanks(now: Design, was: Design, at: Size) -> Bool {
  (some(stage), some(added)) = (was.stages.get(at), now.parts.last()) else return false
  now.capacity_kg == was.capacity_kg
    and now.events == was.events
    and now.stages
      == was.stages.with_item_at(at, Stage { ..stage, tank_percent: 0, tank_growth_percent: 0 })
    and now.parts == was.parts + [added]
    and added.name == "Fixed tanks"
    and added.stage == at
    and added.growth_percent == stage.tank_growth_percent
}

// Puts what was typed in a cell.
pub fn enter(edit design: Design, field: Field, row: Size, typed: Str) {
  claim repeats_no_new_name(design, old design)

  match field {
    :stage_name =>
      design.set_stage(row, Stage { ..design.stages[row], name: stage_name(design, row, typed) })
    :tank => design.set_stage(row, Stage { ..design.stages[row], tank_percent: percent(typed) })
    :tank_growth =>
      design.set_stage(row, Stage { ..design.stages[row], tank_growth_percent: percent(typed) })
    :reserve =>
      design.set_stage(row, Stage { ..design.stages[row], reserve_percent: percent(typed) })
    :system_margin =>
      design.set_stage(row, Stage { ..design.stages[row], system_margin_percent: percent(typed) })
    :part_name => design.set_part(row, Part { ..design.parts[row], name: name(typed) })
    :basic_mass => design.set_part(row, Part { ..design.parts[row], basic_kg: mass(typed) })
    :growth => design.set_part(row, Part { ..design.parts[row], growth_percent: percent(typed) })
    :event_name => design.set_event(row, Event { ..design.events[row], name: name(typed) })
    :delta_v =>
      set_burn(edit design, row, Burn { ..burn_in(design, row), delta_v_m_s: speed(typed) })
    :isp => set_burn(edit design, row, Burn { ..burn_in(design, row), isp_s: impulse(typed) })
    :speed_margin =>
      set_burn(edit design, row, Burn { ..burn_in(design, row), margin_percent: percent(typed) })
    :part_stage | :event_stage => panic("a stage is chosen, and not typed")
  }
}

// Any two stages that share a name both had it before, as they may in a file.
spec fn repeats_no_new_name(now: Design, was: Design) -> Bool {
  every i, a in now.stages {
    every j, b in now.stages {
      if i != j and a.name == b.name { i < was.stages.size and was.stages[i].name == a.name }
    }
  }
}

// A blank clears it.
pub fn enter_capacity(edit design: Design, typed: Str) {
  design.set_capacity(if typed.is_blank() { none } else { mass(typed) })
}

fn burn_in(design: Design, row: Size) -> Burn {
  sheets.burn_at(design, row) else fail Refusal { message: not_a_burn }
}

fn set_burn(edit design: Design, row: Size, burn: Burn) {
  design.set_event(row, Event { ..design.events[row], action: :burn(burn) })
}

fn name(typed: Str) -> Name {
  Name.of(typed.trim()) else fail Refusal { message: "A name can't be blank." }
}

fn stage_name(design: Design, row: Size, typed: Str) -> Name {
  (current, wanted) = (design.stages[row].name, name(typed))
  if not design.has_stage_named(wanted) { return wanted }

  // A file may repeat a name, or have spaces around one. Accepting that as it is changes nothing.
  if current == wanted or current == typed { return current }
  fail Refusal { message: "Another stage has that name." }
}

fn mass(typed: Str) -> Mass {
  if number<Kilograms>(typed) is some(value) and Mass.of(value) is some(valid) { return valid }
  fail Refusal { message: "Enter 0 to 1,000,000,000 kg, with up to 3 decimals." }
}

fn percent(typed: Str) -> Percent {
  if number<Percentage>(typed) is some(value) and Percent.of(value) is some(valid) { return valid }
  fail Refusal { message: "Enter 0 to 1,000 percent, with up to 2 decimals." }
}

fn speed(typed: Str) -> Speed {
  if number<Tenths>(typed) is some(value) and Speed.of(value) is some(valid) { return valid }
  fail Refusal { message: "Enter 0 to 1,000,000 m/s, with up to 1 decimal." }
}

fn impulse(typed: Str) -> Impulse {
  if number<Tenths>(typed) is some(value) and Impulse.of(value) is some(valid) { return valid }
  fail Refusal { message: "Enter 1 to 1,000,000 s, with up to 1 decimal." }
}

// Commas may only separate thousands, so that 1,5 and 0,500 aren't taken for 15 and 500.
fn number<D: Decimal>(typed: Str) -> D? {
  text = typed.trim()
  digits = text.replace(",", "")
  starts_with_zero = text.trim_prefix("+").trim_prefix("-").starts_with("0")
  if text != digits and (text != digits.with_commas() or starts_with_zero) { return none }
  D.read(digits)
}

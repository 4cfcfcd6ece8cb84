// The mass statement: a CSV file of several tables, with a blank line between them.
import csv
import ./budget { Budget, flagged_heading, too_high }
import ./design { Design, Stage }
import ./sizing { Sizing }
import ./units { Kilograms, Percent }
import ./worksheet { Worksheet }

type Rows = List<List<Text>>

// Without the byte-order mark, Excel garbles names that aren't ASCII.
const byte_order_mark = "\u{feff}"

// An export knows an earlier statement by this, including one from an earlier version.
const first_word = "Status"

// `is_empty_or_statement` needs no more of a file than this.
pub const opening_size = byte_order_mark.size + first_word.size

pub fn is_empty_or_statement(contents: [u8]) -> Bool {
  text = contents.strip_prefix(byte_order_mark) else contents
  text.is_empty() or text.starts_with(first_word)
}

// A flagged design's statement has the flag and the parts, and nothing that depends on fuel.
pub fn to_csv(worksheet: Worksheet, design_file_name: Str) -> Text {
  design = worksheet.design
  tables: List<Rows> = match worksheet.outcome {
    :settled(budget) => [
      first_table("Settled", totals(design, budget), design_file_name),
      items(design, budget.sizing),
      stages(design, budget),
      sequence(design, budget.sizing),
    ]
    :flagged(flag) => [
      first_table(flagged_heading, [["Reason", flag.explain(design)]], design_file_name),
      items(design, none),
    ]
  }

  var writer = csv.Writer.for_people(',')
  var blocks = List<Text>()
  for rows in tables {
    for row in rows { writer.write_row(row) }
    blocks.push(writer.take_text())
  }

  byte_order_mark + blocks.join("\r\n")
}

fn first_table(status: Str, details: Rows, design_file_name: Str) -> Rows {
  top: Rows = [[first_word, status]]
  top + details + [["Design file", design_file_name]]
}

fn totals(design: Design, budget: Budget) -> Rows {
  var rows: Rows = [["Launch mass kg", kg(budget.sizing.flight.launch)]]
  if design.capacity_kg is some(capacity) { rows.push(["Launch capacity kg", capacity.text()]) }
  if budget.launch_margin is some(grams) { rows.push(["Launch margin kg", kg(grams)]) }
  rows.push(["Dry mass kg", kg(budget.sizing.dry_mass())])
  rows
}

// With a sizing, the last column adds up to the launch mass.
fn items(design: Design, sized: Sizing?) -> Rows {
  var rows: Rows = [["Stage", "Item", "Basic kg", "Growth %", "Growth kg", "With growth kg"]]
  for at, stage in design.stages {
    for part in design.parts {
      if part.stage != at { continue }
      rows.push(item(stage.name, part.name, part.basic_kg.units, part.growth_percent, part.grown()))
    }

    if sized is some(masses) { rows += sized_items(stage, masses, at) }
  }

  rows
}

// Returns the items that were worked out for the stage, whose position is `at`.
fn sized_items(stage: Stage, sized: Sizing, at: Size) -> Rows {
  (fuel, reserve) = (sized.fuels[at], sized.reserves[at])
  var rows: Rows = []
  if fuel > 0 {
    tank = sizing.basic_tank(stage, fuel, reserve)
    rows.push(item(stage.name, "Tanks", tank, stage.tank_growth_percent, sized.tanks[at]))
  }

  others = [("System margin", sized.system_margins[at]), ("Fuel", fuel), ("Reserve fuel", reserve)]
  for (name, grams) in others {
    if grams > 0 { rows.push(item(stage.name, name, grams, 0, grams)) }
  }

  rows
}

fn item(stage: Str, name: Str, basic: Int, allowance: Percent, grown: Int) -> List<Text> {
  [stage, name, kg(basic), allowance.text(), kg(grown - basic), kg(grown)]
}

fn stages(design: Design, budget: Budget) -> Rows {
  var rows: Rows = [
    [
      "Stage",
      "Tank %",
      "Parts kg",
      "Tanks kg",
      "Fuel kg",
      "Total kg",
      "Launch kg for 1 kg more",
      "Reserve %",
      "Reserve kg",
      "System margin %",
      "System margin kg",
    ],
  ]
  sized = budget.sizing
  for at, stage in design.stages {
    (load, tank, fuel) = (sized.loads[at], sized.tanks[at], sized.fuels[at])
    cost = if budget.costs[at] is some(known) { known.text() } else { too_high }
    total = kg(sized.inert[at] + fuel)
    rows.push([
      stage.name,
      stage.tank_percent.text(),
      kg(load),
      kg(tank),
      kg(fuel),
      total,
      cost,
      stage.reserve_percent.text(),
      kg(sized.reserves[at]),
      stage.system_margin_percent.text(),
      kg(sized.system_margins[at]),
    ])
  }

  rows
}

fn sequence(design: Design, sized: Sizing) -> Rows {
  var rows: Rows = [
    [
      "Step", "Stage", "Delta-v m/s", "Isp s", "Before kg", "Fuel kg", "Dropped kg", "After kg",
      "Delta-v margin %",
    ],
  ]
  for at, event in design.events {
    leg = sized.flight.legs[at]
    (name, stage) = (event.name, design.stages[event.stage].name)
    (before, shed, after) = (kg(leg.mass_before()), kg(leg.shed), kg(leg.mass_after))
    rows.push(match event.action {
      :burn(burn) => [
        name,
        stage,
        burn.delta_v_m_s.text(),
        burn.isp_s.text(),
        before,
        shed,
        "",
        after,
        burn.margin_percent.text(),
      ]
      :separation => [name, stage, "", "", before, "", shed, after, ""]
    })
  }

  rows
}

// There are no commas, so that any spreadsheet reads it as a number.
fn kg(grams: Int) -> Text { Kilograms.units(grams).text() }

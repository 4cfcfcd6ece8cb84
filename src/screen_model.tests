// What the screen should say about a design. It shares none of the program's formatting.
import ./budget
import ./design { Design }
import ./samples { grown_grams, written }
import ./screen { squeezed }

// What a table should have in it: each column's heading, and its cell in each row.
pub type Columns = List<(Text, List<Text>)>

pub fn kg(grams: Int) -> Text { written(grams, 3).with_commas() }

fn short(count: Int, places: Int) -> Text {
  written(count, places).without_trailing_zeros().with_commas()
}

pub fn figures_of(design: Design) -> budget.Budget? {
  if budget.work_out(design) is :settled(figures) { figures } else { none }
}

pub fn stage_columns(design: Design, figures: budget.Budget?) -> Columns {
  unknown = List<Text>.filled(design.stages.size, "—")
  costs =
    figures.map(known => known.costs.map(cost => cost.map(x => "{kg(x.units)} kg") else "too high"))
  [
    ("Stage", design.stages.map(row => row.name)),
    ("Tank %", design.stages.map(row => short(row.tank_percent.units, 2))),
    ("Growth %", design.stages.map(row => short(row.tank_growth_percent.units, 2))),
    ("Parts kg", figures.map(known => known.sizing.loads.map(x => kg(x))) else unknown),
    ("Tanks kg", figures.map(known => known.sizing.tanks.map(x => kg(x))) else unknown),
    ("Fuel kg", figures.map(known => known.sizing.fuels.map(x => kg(x))) else unknown),
    ("+1 kg costs", costs else unknown),
  ]
}

pub fn margin_columns(design: Design, figures: budget.Budget?) -> Columns {
  unknown = List<Text>.filled(design.stages.size, "—")
  usual = stage_columns(design, figures)
  [
    usual[0],
    ("Reserve %", design.stages.map(row => short(row.reserve_percent.units, 2))),
    ("System %", design.stages.map(row => short(row.system_margin_percent.units, 2))),
    ("Reserve kg", figures.map(known => known.sizing.reserves.map(x => kg(x))) else unknown),
    ("System kg", figures.map(known => known.sizing.system_margins.map(x => kg(x))) else unknown),
    usual[usual.size - 1],
  ]
}

pub fn part_columns(design: Design) -> Columns {
  [
    ("Part", design.parts.map(row => row.name)),
    ("Stage", design.parts.map(row => design.stages[row.stage].name)),
    ("Basic kg", design.parts.map(row => kg(row.basic_kg.units))),
    ("Growth %", design.parts.map(row => short(row.growth_percent.units, 2))),
    ("With growth kg", design.parts.map(row => kg(grown_grams(row)))),
  ]
}

pub fn step_columns(design: Design, figures: budget.Budget?) -> Columns {
  (events, legs) = (design.events, figures?.sizing.flight.legs)
  unknown = List<Text>.filled(events.size, "—")
  [
    ("Step", List.filled_by(events.size, at => "{at + 1}. {events[at].name}")),
    ("Stage", events.map(row => design.stages[row.stage].name)),
    (
      "Δv m/s",
      events.map(row => if row.action is :burn(firing) {
        short(firing.delta_v_m_s.units, 1)
      } else {
        "drop"
      }),
    ),
    (
      "Isp s",
      events.map(row => if row.action is :burn(firing) {
        short(firing.isp_s.units, 1)
      } else {
        ""
      }),
    ),
    (
      "+Δv %",
      events.map(row => if row.action is :burn(firing) {
        short(firing.margin_percent.units, 2)
      } else {
        ""
      }),
    ),
    ("Sheds kg", legs.map(known => known.map(leg => kg(leg.shed))) else unknown),
    ("Leaves kg", legs.map(known => known.map(leg => kg(leg.mass_after))) else unknown),
  ]
}

// Returns the headings, and then each row.
pub fn lines_for(columns: Columns) -> List<Text> {
  rows = List.filled_by(
    columns[0].1.size,
    row => squeezed(columns.map(column => column.1[row]).join(" ")),
  )
  [columns.map(column => column.0).join(" ")] + rows
}

pub fn expect_the_summary(text: Str, design: Design) {
  (first, second) = (text.lines()[0].trim(), text.lines()[1].trim())
  figures = figures_of(design) else {
    expect first == "FLAGGED: no launch mass is claimed"
    expect not ["Launch mass", "Margin", "OVER", "That added", "That took"].any(
      x => text.contains(x)
    )
    return
  }

  launch = figures.sizing.flight.launch
  expect first.starts_with("Launch mass {kg(launch)} kg ")
  capacity = design.capacity_kg?.units else {
    expect second.starts_with("No margin yet")
    return
  }

  // The percentage is rounded toward the worse figure.
  hundredths = (i128(capacity - launch) * 10_000).floor_div(max(capacity, 1)).abs()
  percent = if capacity > 0 and Int.of(hundredths) is some(count) {
    ", {written(count, 2)}%"
  } else {
    ""
  }

  verdict = if launch > capacity { "OVER by" } else { "Margin" }
  expect second.starts_with(
    "{verdict} {kg((capacity - launch).abs())} kg{percent} of {kg(capacity)} kg"
  )
}

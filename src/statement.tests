import ./design { Part }
import ./samples {
  Sketch, burn, design_of, grown_grams, part, separation, stage, tug, uranus, uranus_with_margins,
  written,
}

fn lines_of(take design: Design) -> List<Text> {
  to_csv(Worksheet.new(design), "a.json").trim_prefix("\u{feff}").lines().map(line => copy line)
}

test "a statement has the totals, the items, the stages and the sequence" {
  parts = [part(1, 200, 10), part(0, 800, 25)]
  design = design_of([stage(10, 50), stage()], parts, [separation(1), burn(0, 1000)], 1700)
  expect lines_of(design) == [
    "Status,Settled",
    "Launch mass kg,1715.635",
    "Launch capacity kg,1700.000",
    `"Launch margin kg","-15.635"`,  // The CSV writer quotes a row with a cell that starts with -.
    "Dry mass kg,1284.649",
    "Design file,a.json",
    "",
    "Stage,Item,Basic kg,Growth %,Growth kg,With growth kg",
    "Stage,Part,800.000,25.00,200.000,1000.000",
    "Stage,Tanks,43.099,50.00,21.550,64.649",
    "Stage,Fuel,430.986,0.00,0.000,430.986",
    "Stage,Part,200.000,10.00,20.000,220.000",
    "",
    "Stage,Tank %,Parts kg,Tanks kg,Fuel kg,Total kg,Launch kg for 1 kg more,"
      + "Reserve %,Reserve kg,System margin %,System margin kg",
    "Stage,10.00,1000.000,64.649,430.986,1495.635,1.496,0.00,0.000,0.00,0.000",
    "Stage,0.00,220.000,0.000,0.000,220.000,1.000,0.00,0.000,0.00,0.000",
    "",
    "Step,Stage,Delta-v m/s,Isp s,Before kg,Fuel kg,Dropped kg,After kg,Delta-v margin %",
    "Drop,Stage,,,1715.635,,220.000,1495.635,",
    "Burn,Stage,1000.0,300.0,1495.635,430.986,,1064.649,0.00",
  ]
}

test "the items add up to the launch mass" {
  (design, launch): (Design, Kilograms) =
    each((uranus(), 3881.36), (uranus_with_margins(), 5195.358))
  items = lines_of(design).split_where(line => line.is_empty())[1]
  total = items[1..].sum(line => Kilograms.read(line.cut_last(',').1 else "") else panic("{line}"))
  expect total == launch
}

test "a flagged design's statement claims no launch mass" {
  lines = lines_of(design_of([stage(10)], [part(0, 100, 5)], [burn(0, 8000)], 5000))
  expect lines[0] == "Status,FLAGGED: no launch mass is claimed"
  expect lines[1].starts_with(`Reason,"Tanks and fuel don't settle`)
  expect lines[2..] == [
    "Design file,a.json",
    "",
    "Stage,Item,Basic kg,Growth %,Growth kg,With growth kg",
    "Stage,Part,100.000,5.00,5.000,105.000",
  ]
}

test "with no margins, a statement has a dry mass, and no item for a margin" {
  lines = lines_of(uranus())
  expect lines[4..7] == ["Dry mass kg,1541.376", "Design file,a.json", ""]
  expect not lines.any(line => line.contains(",System margin,") or line.contains(",Reserve fuel,"))
}

test "a statement has each margin, and an item for each one that weighs anything" {
  tables = lines_of(uranus_with_margins()).split_where(line => line.is_empty())
  expect tables[0][3..] == ["Launch margin kg,4.642", "Dry mass kg,1905.027", "Design file,a.json"]
  expect tables[1][8..16] == [
    "Orbiter,Tanks,93.889,15.00,14.084,107.973",
    "Orbiter,System margin,191.903,0.00,0.000,191.903",
    "Orbiter,Fuel,1139.429,0.00,0.000,1139.429",
    "Orbiter,Reserve fuel,34.183,0.00,0.000,34.183",
    "Probe,Descent module,121.000,20.00,24.200,145.200",
    "Probe,Heat shield,147.000,25.00,36.750,183.750",
    "Probe,System margin,65.790,0.00,0.000,65.790",
    "Kick stage,Motor and adapter,135.000,5.00,6.750,141.750",
  ]

  expect tables[2][1]
    == "Orbiter,8.00,851.540,107.973,1139.429,2325.028,4.779,3.00,34.183,20.00,191.903"
  expect tables[3][1..].map(line => line.cut_last(',').1)
    == ["2.00", "", "5.00", "", "5.00", "25.00"]
}

test "a flagged design's statement says nothing of its margins" {
  var design = tug(6000, reserve: 5)
  design.set_stage(0, Stage { ..design.stages[0], system_margin_percent: each(0, 20) })
  lines = lines_of(design)
  expect lines[0].contains("FLAGGED") and lines == lines_of(tug(8000))
}

test "a name can't break a row, or run as a formula" {
  parts = [Part { name: `Dish, 3"`, stage: 0 }, Part { name: "=1+1", stage: 0 }]
  lines = lines_of(design_of([stage()], parts, []))
  expect lines.any(line => line.starts_with(`Stage,"Dish, 3""",`))
  expect lines.any(line => line.contains("'=1+1"))
}

test "a cost that's too high says so" {
  expect lines_of(design_of([stage(10)], [], [burn(0, 8000)]))
    .has("Stage,10.00,0.000,0.000,0.000,0.000,too high,0.00,0.000,0.00,0.000")
}

// Returns each table's rows, with their cells joined by spaces.
fn tables_of(design: Design) -> List<List<Text>> {
  blocks = lines_of(design).split_where(line => line.is_empty())
  blocks.map(lines => lines.map(line => line.replace(`"`, "").replace(",", " ")))
}

fn item_row(on: Str, name: Str, basic: Int, allowance: Percent, grown: Int) -> Text {
  masses = "{written(grown - basic, 3)} {written(grown, 3)}"
  "{on} {name} {written(basic, 3)} {written(allowance.units, 2)} {masses}"
}

fn part_rows(design: Design, on: Size) -> List<Text> {
  design.parts.filter(item => item.stage == on).map(item => {
    item_row(
      design.stages[on].name,
      item.name,
      item.basic_kg.units,
      item.growth_percent,
      grown_grams(item),
    )
  })
}

test "every figure in a statement is the design's" (sketch: Sketch) {
  design = sketch.design()
  tables = tables_of(design)
  :settled(figures) = budget.work_out(design) else {
    expect tables.size == 2 and tables[0][0].contains("FLAGGED")
    expect tables[0][2..] == ["Design file a.json"]
    expect tables[1][1..] == part_rows(design, 0) + part_rows(design, 1) + part_rows(design, 2)
    return
  }

  sized = figures.sizing
  var top: List<Text> = ["Status Settled", "Launch mass kg {written(sized.flight.launch, 3)}"]
  if design.capacity_kg is some(capacity) {
    top.push("Launch capacity kg {written(capacity.units, 3)}")
    top.push("Launch margin kg {written(capacity.units - sized.flight.launch, 3)}")
  }

  dry = sized.flight.launch - sized.fuels.sum() - sized.reserves.sum()
  top.push("Dry mass kg {written(dry, 3)}")
  top.push("Design file a.json")

  var item_rows = List<Text>(), stage_rows = List<Text>()
  for at, on in design.stages {
    (load, tanks, fuel) = (sized.loads[at], sized.tanks[at], sized.fuels[at])
    (reserve, system) = (sized.reserves[at], sized.system_margins[at])
    item_rows += part_rows(design, at)
    basic = ((fuel + reserve) * on.tank_percent.units).ceil_div(10_000)
    if fuel > 0 {
      item_rows.push(item_row(on.name, "Tanks", basic, on.tank_growth_percent, tanks))
    }

    if system > 0 {
      item_rows.push(item_row(on.name, "System margin", system, 0, system))
    }

    if fuel > 0 { item_rows.push(item_row(on.name, "Fuel", fuel, 0, fuel)) }
    if reserve > 0 {
      item_rows.push(item_row(on.name, "Reserve fuel", reserve, 0, reserve))
    }

    total = load + tanks + system + fuel + reserve
    masses = [load, tanks, fuel, total].map(grams => written(grams, 3)).join(" ")
    cost = figures.costs[at].map(known => written(known.units, 3)) else "too high"
    margins = "{written(on.reserve_percent.units, 2)} {written(reserve, 3)} "
      + "{written(on.system_margin_percent.units, 2)} {written(system, 3)}"
    stage_rows.push("{on.name} {written(on.tank_percent.units, 2)} {masses} {cost} {margins}")
  }

  var step_rows = List<Text>(), before = sized.flight.launch
  for at, event in design.events {
    after = sized.flight.legs[at].mass_after
    (start, shed) = (written(before, 3), written(before - after, 3))
    middle = match event.action {
      :burn(firing) =>
        "{written(firing.delta_v_m_s.units, 1)} {written(firing.isp_s.units, 1)} {start} {shed} "
      :separation => "  {start}  {shed}"
    }

    margin = if event.action is :burn(firing) {
      written(firing.margin_percent.units, 2)
    } else {
      ""
    }

    on = design.stages[event.stage].name
    step_rows.push("{event.name} {on} {middle} {written(after, 3)} {margin}")
    before = after
  }

  expect tables.size == 4 and tables[0] == top
  expect tables[1][1..] == item_rows
  expect tables[2][1..] == stage_rows
  expect tables[3][1..] == step_rows
}

fn grams_in(cell: Str) -> Int {
  (Kilograms.read(cell) else panic("{cell} isn't a mass")).units
}

// This reads nothing but the statement, as somebody who built the spacecraft from it would.
test "a spacecraft that's built from its statement makes every burn" (sketch: Sketch) {
  [top, item_rows, _, step_rows] = tables_of(sketch.design()) else return

  // A reserve counts as inert, so no burn may draw on it.
  var inert = Map<Text, Int>(), fuel = Map<Text, Int>()
  for row in item_rows[1..] {
    cells = row.split(' ').list()
    edit masses = if cells[1] == "Fuel" { fuel } else { inert }
    masses.get_or_insert(cells[0], 0) += grams_in(cells[cells.size - 1])
  }

  var mass = inert.values().sum() + fuel.values().sum()
  expect top[1] == "Launch mass kg {written(mass, 3)}"
  for row in step_rows[1..] {
    [_, on, speed, impulse, _, burned, _, _, margin] = row.split(' ').list() else panic("{row}")
    if speed.to_float() is some(delta_v) and impulse.to_float() is some(isp) {
      after = mass - grams_in(burned)
      flown = delta_v * (1 + (margin.to_float() else panic("{row}")) / 100)
      expect F64(mass) >= F64(after) * (flown / isp / 9.80665).exp() * (1 - 1e-14)
      fuel.get_or_insert(on, 0) -= grams_in(burned)
      mass = after
    } else {
      expect (fuel.get(on) else 0) == 0
      mass -= inert.swap_remove(on) else 0
    }
  }

  expect mass == inert.values().sum() and fuel.values().all(left => left == 0)
}

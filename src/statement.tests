import ./design { Part }
import ./samples { burn, design_of, part, separation, stage, uranus }

fn lines_of(take design: Design) -> List<Text> {
  to_csv(Worksheet.new(design)).trim_prefix("\u{feff}").lines().map(line => copy line)
}

test "a statement has the totals, the items, the stages and the sequence" {
  parts = [part(1, 200, 10), part(0, 800, 25)]
  design = design_of([stage(10, 50), stage()], parts, [separation(1), burn(0, 1000)], 1700)
  expect lines_of(design) == [
    "Status,Settled",
    "Launch mass kg,1715.635",
    "Launch capacity kg,1700.000",
    `"Launch margin kg","-15.635"`,  // The CSV writer quotes a row with a cell that starts with -.
    "",
    "Stage,Item,Basic kg,Growth %,Growth kg,With growth kg",
    "Stage,Part,800.000,25.00,200.000,1000.000",
    "Stage,Tanks,43.099,50.00,21.550,64.649",
    "Stage,Fuel,430.986,0.00,0.000,430.986",
    "Stage,Part,200.000,10.00,20.000,220.000",
    "",
    "Stage,Tank %,Parts kg,Tanks kg,Fuel kg,Total kg,Launch kg for 1 kg more",
    "Stage,10.00,1000.000,64.649,430.986,1495.635,1.496",
    "Stage,0.00,220.000,0.000,0.000,220.000,1.000",
    "",
    "Step,Stage,Delta-v m/s,Isp s,Before kg,Fuel kg,Dropped kg,After kg",
    "Drop,Stage,,,1715.635,,220.000,1495.635",
    "Burn,Stage,1000.0,300.0,1495.635,430.986,,1064.649",
  ]
}

test "the items add up to the launch mass" {
  items = lines_of(uranus()).split_where(line => line.is_empty())[1]
  total = items[1..].sum(line => Kilograms.read(line.cut_last(',').1 else "") else panic("{line}"))
  expect total == 3881.36
}

test "a flagged design's statement claims no launch mass" {
  lines = lines_of(design_of([stage(10)], [part(0, 100, 5)], [burn(0, 8000)], 5000))
  expect lines[0] == "Status,FLAGGED: no launch mass is claimed"
  expect lines[1].starts_with(`Reason,"Tanks and fuel don't settle`)
  expect lines[2..] == [
    "",
    "Stage,Item,Basic kg,Growth %,Growth kg,With growth kg",
    "Stage,Part,100.000,5.00,5.000,105.000",
  ]
}

test "a name can't break a row, or run as a formula" {
  parts = [Part { name: `Dish, 3"`, stage: 0 }, Part { name: "=1+1", stage: 0 }]
  lines = lines_of(design_of([stage()], parts, []))
  expect lines.any(line => line.starts_with(`Stage,"Dish, 3""",`))
  expect lines.any(line => line.contains("'=1+1"))
}

import ./budget
import ./samples { Position, Sketch, burn, design_of, part, separation, stage, uranus }

// Types into the third row, which is a stage, a part and a burn, and returns what the cell shows.
fn shown_after(field: Field, typed: Str) -> Text {
  var design = uranus()
  enter(edit design, field, 2, typed)
  field.shown(design, 2)
}

test "a cell shows what was typed in it" {
  expect shown_after(each(:stage_name, :part_name, :event_name), " Star 48 ") == "Star 48"
  expect shown_after(each(:tank, :tank_growth, :growth, :delta_v, :isp), "12.50") == "12.5"
  expect shown_after(:basic_mass, each("1234.5", "1,234.5", " 1.2345e3 ")) == "1,234.500"
  expect shown_after(:basic_mass, "1000000000") == "1,000,000,000.000"
}

test "what doesn't fit a cell is refused" {
  field: Field = each(:tank, :tank_growth, :basic_mass, :growth, :delta_v, :isp)
  typed = each("", "abc", "-1", "1,5", "0,500", "1.0001", "1000000001", "1e99", "nan")
  expect shown_after(field, typed) fails Refusal { .. }
}

expect shown_after(:basic_mass, "+0,500") fails Refusal { .. }
expect shown_after(:isp, "0") fails Refusal { .. }
expect shown_after(:part_name, "  ") fails Refusal { .. }

test "a number with a comma is accepted just when the comma separates thousands" {
  (sign, fraction) = (each("", "+", "-"), each("", ".", ".5"))
  (high, low) = (each("", "0", "00", "01", "1", "120", "1200"), each("", "5", "50", "500", "5000"))
  taken = number<Kilograms>("{sign}{high},{low}{fraction}")
  if high is "1" | "120" and low == "500" {
    expect taken.map(value => F64(value)) == "{sign}{high}{low}{fraction}".to_float()
  } else {
    expect taken is none
  }
}

test "a separation takes no speed change" {
  var design = uranus()
  expect enter(edit design, each(:delta_v, :speed_margin), 1, "5") fails Refusal { .. }
  expect design == uranus()
}

test "a margin is 0 to 1,000 percent, to two decimals" {
  field = each(Field.all.filter(x => x.is_margin()))
  for typed in ["0", "0.01", "999.99", "1,000"] { expect shown_after(field, typed) == typed }
  expect shown_after(field, each("1,000.01", "0.001", "-1", "abc")) fails Refusal { .. }
}

test "a blank capacity clears it" {
  var design = uranus()
  enter_capacity(edit design, "4,000")
  expect design.capacity_kg == 4000
  enter_capacity(edit design, "")
  expect design.capacity_kg is none
}

test "a new row goes below the cursor, on the same stage" {
  var design = uranus()
  expect add_row(edit design, :part, 7) == 8 and design.parts[8].stage == 1
  expect add_row(edit design, :burn, 0) == 1 and design.events[1].stage == 2
  expect burn_in(design, 1).isp_s == 292

  var empty = Design.new()
  expect add_row(edit empty, each(:part, :burn, :separation), 0) == 0
}

test "reordering stages, and removing an unused one, leaves the launch mass alone" {
  var design = uranus()
  added = add_row(edit design, :stage, 0)
  place = each(0..added)
  swap_rows(edit design, :stages, added, place)
  remove_row(edit design, :stages, place)
  expect budget.work_out(design).launch() == budget.work_out(uranus()).launch()
}

test "a stage that's needed can't be removed" {
  var design = each(uranus(), Design.new())
  expect remove_row(edit design, :stages, 0) fails Refusal { .. }
}

test "fixed tanks keep their growth allowance, and it isn't applied twice" {
  design = with_fixed_tanks(Worksheet.new(uranus()), 0)
  tanks = Part { name: "Fixed tanks", stage: 0, basic_kg: 63.828, growth_percent: 15 }
  expect design.parts == uranus().parts + [tanks] and tanks.grown() == 73_403
  expect budget.work_out(design).launch() == 3_881_360
}

test "fixing tanks moves their mass to the stage's parts, and no other mass by a gram" (
  sketch: Sketch,
  first: Position,
) {
  var worksheet = Worksheet.new(sketch.design())
  for at in [first, (first + 1) % 3, (first + 2) % 3] {
    :settled(was) = worksheet.outcome else return
    if not (0 < was.sizing.tanks[at] <= 1_000_000_000_000) { continue }

    var expected = copy was.sizing
    expected.loads[at] += replace(edit expected.tanks[at], 0)

    worksheet = Worksheet.new(with_fixed_tanks(worksheet, at))
    :settled(now) = worksheet.outcome else panic("fixing tanks got the design flagged")
    expect now.sizing.passes <= expected.passes
    expect now.sizing == sizing.Sizing { ..expected, passes: now.sizing.passes }
  }
}

test "fixing tanks keeps the launch mass of a design that only just settles" {
  was = Worksheet.new(design_of([stage(10)], [part(0, 100)], [burn(0, 7049)]))
  expect was.outcome.launch() is not none
  expect budget.work_out(with_fixed_tanks(was, 0)).launch() == was.outcome.launch()
}

test "a stage that burns nothing has no tanks to fix, but a flag is named first" {
  (events, message) = each(
    ([burn(0, 0), separation(0)], "This stage has no tanks to fix."),
    ([separation(0), separation(0)], "A flagged design has no tank sizes."),
  )

  design = design_of([stage(each(0, 10), 5)], [part(0, 100)], events)
  expect with_fixed_tanks(Worksheet.new(design), 0) fails Refusal { message: said }
    and said == message
}

test "the limit on fixed tanks is that of any part, to the gram and before growth" {
  parts = [part(0, 1_000_000_000), part(0, 186_456_549.911)]
  var design = design_of([stage(10, 5)], parts, [burn(0, 5000)])
  tanks = copy with_fixed_tanks(Worksheet.new(design), 0).parts[2]
  expect tanks.basic_kg == 1_000_000_000 and tanks.growth_percent == 5

  design.insert_part(0, part(0, 0.001))
  expect with_fixed_tanks(Worksheet.new(design), 0) fails Refusal {
    message: "These tanks are too heavy for one part.",
  }
}

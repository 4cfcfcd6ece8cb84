import ./samples { burn, design_of, part, separation, stage }

test "a part's mass includes its allowance" {
  expect Part { name: "Camera", stage: 0, basic_kg: 12.5, growth_percent: 20 }.grown() == 15_000
}

test "a file that breaks a design's rules is refused" {
  text = each(
    `{"stages": []}`,
    `{"stages": [{"name": " "}]}`,
    `{"stages": [{"name": "Bus", "color": "red"}]}`,
    `{"stages": [{"name": "Bus"}], "parts": [{"name": "Dish", "stage": 1}]}`,
    `{"stages": [{"name": "Bus"}], "parts": [{"name": "Dish", "stage": 0, "basic_kg": -1}]}`,
    `{"stages": [{"name": "Bus"}], "events": [{"name": "Go", "stage": 1, "action": "separation"}]}`,
  )
  expect Design.from_json(text) fails json.Error { .. }
}

test "a design reads back as it was saved" (design: Design) {
  expect Design.from_json(design.to_json()) == design
}

test "a part and a step stay with their own stage, among stages that look alike" {
  stages = List.filled(4, stage())
  var design =
    design_of(stages, [part(1, 10), part(2, 20), part(3, 30)], [burn(3, 5), separation(1)])
  design.swap_stages(1, 2)
  design.remove_stage(0)
  expect design == design_of(
    List.filled(3, stage()),
    [part(1, 10), part(0, 20), part(2, 30)],
    [burn(2, 5), separation(1)],
  )
}

test "a part's mass includes its allowance" {
  expect Part { name: "Camera", stage: 0, basic_kg: 12.5, growth_percent: 20 }.grown() == 15_000
}

test "a file that breaks a design's rules is refused" {
  text = each(
    `{"stages": []}`,
    `{"stages": [{"name": " "}]}`,
    `{"stages": [{"name": "Bus", "color": "red"}]}`,
    `{"stages": [{"name": "Bus"}], "parts": [{"name": "Dish", "stage": 1}]}`,
    `{"stages": [{"name": "Bus"}], "parts": [{"name": "Dish", "stage": 0, "basic_kg": -1}]}`,
    `{"stages": [{"name": "Bus"}], "events": [{"name": "Go", "stage": 1, "action": "separation"}]}`,
  )
  expect Design.from_json(text) fails json.Error { .. }
}

test "a design reads back as it was saved" (design: Design) {
  expect Design.from_json(design.to_json()) == design
}

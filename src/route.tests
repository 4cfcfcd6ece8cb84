import ./samples { burn, design_of, separation, stage }

// The route of a design with two stages.
pub fn route_of(events: List<Event>) -> Route {
  Route.of(design_of([stage(), stage()], [], events))
}

test "a stage arrives unless it's dropped" {
  expect route_of([]).arrives == [true, true]
  expect route_of([burn(1, 100), separation(1), burn(0, 100)]).arrives == [true, false]
}

test "a stage that's gone can't burn, or be dropped again" {
  expect route_of([separation(1), each(burn(1, 100), separation(1))]) fails :stage_is_gone(1)
}

test "a burn that's out of range is named" {
  expect route_of([burn(0, 100), burn(0, 50_000)]) fails :burn_too_large(1)
}

import ./route { route_of }
import ./samples { burn, separation }

// At 300 s, a burn of 1,000 m/s takes 0.4048147 kg of fuel for each kilogram that's left.
const orbiter: Grams = 1_000_000
const probe: Grams = 300_000

test "with no events, everything that's launched arrives" {
  expect fly_backward(route_of([]), [orbiter, probe]) == Flight { launch: 1_300_000, legs: [] }
}

test "a probe that's dropped before a burn doesn't count in it" {
  flight = fly_backward(route_of([separation(1), burn(0, 1000)]), [orbiter, probe])
  expect flight.legs[1] == Leg { mass_after: orbiter, shed: 404_815 }
  expect flight.launch == 1_704_815
}

test "a probe that's dropped after a burn counts in it" {
  flight = fly_backward(route_of([burn(0, 1000), separation(1)]), [orbiter, probe])
  expect flight.legs[0] == Leg { mass_after: orbiter + probe, shed: 526_260 }
  expect flight.launch == 1_826_260
}

test "an earlier burn pushes the fuel of a later one, and each stage holds its own" {
  route = route_of([burn(1, 1000), separation(1), burn(0, 1000)])
  flight = fly_backward(route, [orbiter, probe])
  expect flight.legs[0].mass_after == 1_704_815
  expect fuel_by_stage(route, flight.legs) == [404_815, 690_135]
}

test "a mass that's out of range fails" {
  route = route_of(each([], [separation(1)], [separation(1), burn(0, 9000)]))
  expect fly_backward(route, [units.max_grams, 1]) fails TooHeavy {}
}

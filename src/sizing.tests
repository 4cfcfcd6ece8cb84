import ./design { Event }
import ./samples { burn, design_of, separation, stage }

fn sized(stages: List<Stage>, events: List<Event>, loads: [Grams]) -> Sizing {
  settle(stages, Route.of(design_of(stages, [], events)), loads)
}

test "weightless tanks settle in one pass" {
  result = sized([stage()], [burn(0, 1000)], [1_000_000])
  expect result.passes == 1 and result.flight.launch == 1_404_815
}

// With r = 0.4048147 and tanks of k for each kilogram of fuel, the fuel is 1,000 kg × r / (1 − k
// r).
test "one stage matches the closed form" {
  result = sized([stage(10)], [burn(0, 1000)], [1_000_000])
  expect result.fuels == [421_894] and result.tanks == [42_190]
  expect result.flight.launch == 1_464_084
}

test "a tank's allowance is applied once, however many passes it takes" {
  result = sized([stage(10, 50)], [burn(0, 1000)], [1_000_000])
  expect result.passes > 3
  expect result.fuels == [430_986] and result.tanks == [64_649]
}

test "a dropped stage takes its tanks with it" {
  result =
    sized([stage(), stage(10)], [burn(1, 1000), separation(1), burn(0, 1000)], [1_000_000, 0])
  expect result.tanks[1] > 0 and result.flight.legs[2].mass_after == 1_000_000
}

// Tanks of 10% at 300 s can't give more than 300 × 9.80665 × ln 11, which is 7,054.6 m/s.
test "a stage settles below its limit, and not above it" {
  expect sized([stage(10)], [burn(0, 7000)], [1_000_000]).passes > 500
  expect sized([stage(10)], [burn(0, 7054.6)], [1_000_000]) fails :still_changing
  expect sized([stage(10)], [burn(0, 7054.7)], [1]) fails :still_changing
  expect sized([stage(10)], [burn(0, 7100)], [1]) fails :runs_away
}

test "two stages settle where one can't" {
  expect sized([stage(10)], [burn(0, 4000), burn(0, 4000)], [1_000_000]) fails :runs_away

  staged = [burn(1, 4000), separation(1), burn(0, 4000)]
  expect sized([stage(10), stage(10)], staged, [1_000_000, 0]).flight.launch < 31_000_000
}

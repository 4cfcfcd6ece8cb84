fn fuel(mass_after: Grams, burn: Burn) -> Grams? { fuel_needed(mass_after, try fuel_rate(burn)) }

// 1,000 kg × (e^(1000 / (300 × 9.80665)) − 1) is 404.8146… kg.
expect fuel(1_000_000, Burn { delta_v_m_s: 1000, isp_s: 300 }) == 404_815
expect fuel(1_000_000, Burn { delta_v_m_s: 0, isp_s: 300 }) == 0
expect fuel(0, Burn { delta_v_m_s: 1000, isp_s: 300 }) == 0
expect fuel(1, Burn { delta_v_m_s: 0.1, isp_s: 1_000_000 }) == 1

test "an answer that's out of range is none" {
  expect fuel_rate(Burn { delta_v_m_s: 1_000_000, isp_s: 1 }) is none
  expect fuel_rate(Burn { delta_v_m_s: 140, isp_s: 1 }) is none
  expect fuel(units.max_grams, Burn { delta_v_m_s: 9000, isp_s: 300 }) is none
}

// e^x − 1 by its series, which shares nothing with the library's.
fn series(x: F64) -> F64 {
  var total = 0.0, term = 1.0
  for n in 1..100 {
    term *= x / F64(n)
    total += term
  }

  total
}

test "the rate is the rocket equation's, rounded up, unless that's over a million" (burn: Burn) {
  speed = F64(burn.delta_v_m_s) * (1 + F64(burn.margin_percent) / 100)
  ratio = series(min(speed / F64(burn.isp_s) / 9.80665, 20))
  (least, most) = (ratio * (1 - 1e-14), ratio * (1 + 1e-14))
  match fuel_rate(burn) {
    some(rate) => expect least * 1e12 <= F64(rate) <= most * 1e12 + 1 and least <= 1_000_000
    none => expect most > 1_000_000
  }
}

// 300 × 9.80665 × ln 1,000,001 is 40,645.17 m/s.
expect fuel_rate(Burn { delta_v_m_s: 40_645.1, isp_s: 300 }) is not none
expect fuel_rate(Burn { delta_v_m_s: 40_645.2, isp_s: 300 }) is none

test "a speed margin isn't rounded" {
  expect flown_speed(Burn { delta_v_m_s: 0.1, isp_s: 1, margin_percent: 0.01 }) == 0.10001
  expect flown_speed(Burn { delta_v_m_s: 1_000_000, isp_s: 1, margin_percent: 1000 }) == 11_000_000
}

test "with no margin, a burn is flown at its speed change, to the last bit" (speed: units.Speed) {
  expect F64(flown_speed(Burn { delta_v_m_s: speed, isp_s: 300 })) == F64(speed)
}

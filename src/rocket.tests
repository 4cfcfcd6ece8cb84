fn fuel(mass_after: Grams, burn: Burn) -> Grams? { fuel_needed(mass_after, try fuel_rate(burn)) }

// 1,000 kg × (e^(1000 / (300 × 9.80665)) − 1) is 404.8146… kg.
expect fuel(1_000_000, Burn { delta_v_m_s: 1000, isp_s: 300 }) == 404_815
expect fuel(1_000_000, Burn { delta_v_m_s: 0, isp_s: 300 }) == 0
expect fuel(0, Burn { delta_v_m_s: 1000, isp_s: 300 }) == 0
expect fuel(1, Burn { delta_v_m_s: 0.1, isp_s: 1_000_000 }) == 1

test "an answer that's out of range is none" {
  expect fuel_rate(Burn { delta_v_m_s: 1_000_000, isp_s: 1 }) is none
  expect fuel_rate(Burn { delta_v_m_s: 140, isp_s: 1 }) is none
  expect fuel(units.max_grams, Burn { delta_v_m_s: 9000, isp_s: 300 }) is none
}

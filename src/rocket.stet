// The rocket equation.
import ./design { Burn }
import ./units { Grams }

const standard_gravity = 9.80665  // meters a second squared

// The fuel that a burn takes for each unit of mass that's left after it, in trillionths.
pub const rate_scale = 1_000_000_000_000
pub const max_fuel_ratio = 1_000_000
pub type FuelRate = Int where 0 <= it <= max_fuel_ratio * rate_scale

// Meters a second, with enough places for any percentage of a speed change.
type ExactSpeed = Decimal(5)

// Returns the speed change with its margin. This is the one place where that's applied.
fn flown_speed(burn: Burn) -> ExactSpeed {
  ExactSpeed.units(burn.delta_v_m_s.units * (units.whole + burn.margin_percent.units))
}

// Returns none if the rate would be out of range. This is the only float arithmetic in a mass.
pub fn fuel_rate(burn: Burn) -> FuelRate? {
  exhaust_speed = F64(burn.isp_s) * standard_gravity
  ratio = (F64(flown_speed(burn)) / exhaust_speed).expm1()
  FuelRate.of(try (ratio * F64(rate_scale)).ceil().to_int())
}

// Returns the fuel for a burn that ends at this mass, or none if that's out of range.
pub fn fuel_needed(mass_after: Grams, rate: FuelRate) -> Grams? {
  claim if result is some(fuel) { is_fuel_for(fuel, mass_after, rate) }
  claim if result is none { mass_after * rate > units.max_grams * rate_scale }

  Grams.of((i128(mass_after) * rate + (rate_scale - 1)) / rate_scale)
}

// The fuel is enough, and a gram less wouldn't be.
pub spec fn is_fuel_for(fuel: Int, mass_after: Int, rate: Int) -> Bool {
  (fuel - 1) * rate_scale < mass_after * rate <= fuel * rate_scale
}

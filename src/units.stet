// The quantities that a designer enters. They're exact decimals, and their ranges are far beyond
// any real mission, and only there to keep the arithmetic in bounds.

pub type Kilograms = Decimal(3)
pub type Mass = Kilograms where 0 <= it <= 1_000_000_000

pub type Percentage = Decimal(2)
pub type Percent = Percentage where 0 <= it <= 1000

pub type Tenths = Decimal(1)
pub type Speed = Tenths where 0 <= it <= 1_000_000    // meters a second
pub type Impulse = Tenths where 1 <= it <= 1_000_000  // seconds

// A worked-out mass is a whole number of grams, and is always rounded up. So a statement adds up
// exactly, and rounding never leaves a burn short of fuel.
pub const max_grams = 1_000_000_000_000_000
pub type Grams = Int where 0 <= it <= max_grams

// The most that a percentage is taken of is a stage's tanks before growth. They may weigh 1,000% of
// its fuel and its reserve, and each of those may be `max_grams`.
const max_basic_grams = 20 * max_grams

// A Percent counts hundredths of one percent.
pub const whole = 10_000

// Returns that percentage of a mass, rounded up to a gram.
pub fn share(grams: Int, percent: Percent) -> Int {
  require 0 <= grams <= max_basic_grams
  claim result == exact_share(grams, percent)

  Int((i128(grams) * percent.units + (whole - 1)) / whole)
}

// Returns a basic mass with its growth allowance added.
pub fn with_growth(grams: Int, allowance: Percent) -> Int {
  require 0 <= grams <= max_basic_grams
  claim result == exact_growth(grams, allowance)

  grams + share(grams, allowance)
}

pub spec fn exact_share(grams: Int, percent: Percent) -> Int {
  claim (result - 1) * 10_000 < grams * percent.units <= result * 10_000

  (grams * percent.units).ceil_div(10_000)
}

pub spec fn exact_growth(grams: Int, allowance: Percent) -> Int {
  claim (result - 1) * 10_000 < grams * (10_000 + allowance.units) <= result * 10_000

  (grams * (10_000 + allowance.units)).ceil_div(10_000)
}

// Writes grams as kilograms, as in 1,234.500.
pub fn kilograms(grams: Int) -> Text { Kilograms.units(grams).text().with_commas() }

expect with_growth(100_000, 30) == 130_000
expect with_growth(100_000, 0) == 100_000
expect with_growth(1, 0.01) == 2
expect with_growth(0, 1000) == 0
expect kilograms(1_234_500) == "1,234.500"
expect kilograms(-1) == "-0.001"

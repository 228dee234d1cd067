// What a plan allows for beyond its survey: ground that's really higher, and trees that grow.
import json { Json }
import ./profile { Tenths, TreeHeight }

pub const max_error = 50
pub const max_growth = 5
pub const min_mature = 1
pub const max_mature = 500
pub const max_years = 100

pub type Hundredths = Decimal(2)

pub type SurveyError = Tenths where 0 <= it <= max_error
pub type Growth = Hundredths where 0 <= it <= max_growth
pub type MatureHeight = Tenths where min_mature <= it <= max_mature
pub type Years = Int where 0 <= it <= max_years

// `growth` is in meters a year, and `life` is how long the link has to last.
pub data Allowances is Json {
  error: SurveyError = 0,
  growth: Growth = 0,
  mature: MatureHeight = 30,
  life: Years = 20,
}

// The other two figures only limit the growth.
pub fn Allowances.are_in_use(self) -> Bool { @error > 0 or @growth > 0 }

pub spec fn Allowances.is_within(self, other: Allowances) -> Bool {
  @error <= other.error
    and @growth <= other.growth
    and @mature <= other.mature
    and @life <= other.life
}

// The millimeters that trees of this height gain by the end of the service life.
pub fn Allowances.gain(self, trees: TreeHeight) -> Int {
  if trees == 0 or trees >= @mature { return 0 }
  min(@growth.units * 10 * @life, (@mature.units - trees.units) * 100)
}

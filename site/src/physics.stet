// The three curves of a radio path: the beam, the earth's bulge and the Fresnel zone.
//
// Each is worked out in whole millimeters, at a place that's `from_a` meters from one end and
// `from_b` from the other. Whole numbers give the same answer from either end, which floats
// wouldn't, and each is rounded against the link, so rounding can never make one pass.
import ./k_factor { KFactor }

pub const max_path_km = 150
pub const max_path_meters = 1000 * max_path_km
const earth_radius_km = 6371
const light_meters_a_second = 299_792_458

pub type Meters = Int where 0 <= it <= max_path_meters

// Millimeters above sea level, with room for any ground and any mast on it.
pub type Level = Int where -1_000_000 <= it <= 10_000_000

pub const min_gigahertz = 0.1
pub const max_gigahertz = 100

pub type Gigahertz = Decimal(3)
pub type Frequency = Gigahertz where min_gigahertz <= it <= max_gigahertz

// The height of a straight line between two antennas, rounded down.
pub fn beam_level(a: Level, b: Level, from_a: Meters, from_b: Meters) -> Int {
  require from_a + from_b > 0
  spec length = from_a + from_b
  claim result * length <= a * from_b + b * from_a < (result + 1) * length

  (a * from_b + b * from_a).floor_div(from_a + from_b)
}

// How far the earth rises above a straight line between the ends: d₁d₂ / 2kR, rounded up.
pub fn bulge(from_a: Meters, from_b: Meters, k: KFactor) -> Int {
  // There are a thousand millimeters to a meter.
  spec diameter = 2 * k.numerator() * 6_371_000
  claim (result - 1) * diameter < from_a * from_b * k.denominator() * 1000 <= result * diameter
  claim 0 <= result <= 10_000_000

  (from_a * from_b * k.denominator()).ceil_div(2 * k.numerator() * earth_radius_km)
}

// The radius of the first Fresnel zone: the square root of λd₁d₂ / (d₁ + d₂), rounded up.
pub fn zone_radius(from_a: Meters, from_b: Meters, frequency: Frequency) -> Int {
  require from_a + from_b > 0

  // The million hertz in a frequency's unit cancel the million square millimeters in a square
  // meter.
  spec divisor = frequency.units * (from_a + from_b)
  claim result * result * divisor >= 299_792_458 * from_a * from_b
  claim result == 0 or (result - 1) * (result - 1) * divisor < 299_792_458 * from_a * from_b
  claim 0 <= result <= 4_000_000_000

  square = (light_meters_a_second * from_a * from_b).ceil_div(frequency.units * (from_a + from_b))
  root = square.isqrt()
  if root * root < square { root + 1 } else { root }
}

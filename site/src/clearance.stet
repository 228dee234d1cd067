// Whether a link's beam clears the ground, and where it comes closest to failing.
import ./allowances { Allowances }
import ./link { Air, End, Link, Pair }
import ./mast { Height }
import ./physics { Level, Meters }
import ./profile { Point, Tenths }

pub fn millimeters(height: Tenths) -> Int { height.units * 100 }

pub fn antenna_level(link: Link, end: End, height: Height) -> Level {
  millimeters(link.foot(end).ground) + height * 1000
}

// How far a point is from end A, and from end B.
pub fn distances(link: Link, point: Point) -> (Meters, Meters) {
  require point.at <= link.profile.length

  (point.at.units, link.profile.length.units - point.at.units)
}

// How much room the beam has to have around it at a point, in millimeters.
pub fn room_needed(link: Link, point: Point, air: Air) -> Int {
  require point.at <= link.profile.length

  (from_a, from_b) = distances(link, point)
  (physics.zone_radius(from_a, from_b, link.frequency) * air.share).ceil_div(100)
}

// The millimeters to allow above a point's surveyed ground and trees. The survey's error is
// measured from the masts' feet, so they have none.
pub fn allowance(link: Link, point: Point) -> Int {
  is_foot = point.at == 0 or point.at == link.profile.length
  error = if is_foot { 0 } else { millimeters(link.allowances.error) }
  error + link.allowances.gain(point.trees)
}

// The lowest level at which the middle of the beam may cross a point.
pub fn level_needed(link: Link, point: Point, air: Air) -> Int {
  require point.at <= link.profile.length

  (from_a, from_b) = distances(link, point)
  top = millimeters(point.top()) + allowance(link, point)
  top + physics.bulge(from_a, from_b, air.k) + room_needed(link, point, air)
}

pub fn beam_level(link: Link, pair: Pair, point: Point) -> Int {
  require point.at <= link.profile.length

  (from_a, from_b) = distances(link, point)
  (a, b) = (antenna_level(link, :a, pair.a), antenna_level(link, :b, pair.b))
  physics.beam_level(a, b, from_a, from_b)
}

// The millimeters to spare at a point, which are negative if it's in the way.
pub fn margin(link: Link, pair: Pair, point: Point, air: Air) -> Int {
  require point.at <= link.profile.length

  beam_level(link, pair, point) - level_needed(link, point, air)
}

// The rule: every place clears in every air condition.
pub spec fn is_clear(link: Link, pair: Pair) -> Bool {
  every point in link.places() {
    every air in link.airs { margin(link, pair, point, air) >= 0 }
  }
}

// No margin grows as any of the four allowances is raised.
pub proof fn allowing_less_keeps_a_pass(link: Link, less: Allowances, pair: Pair) {
  require less.is_within(link.allowances) and is_clear(link, pair)

  spec eased = Link { ..link, allowances: less }
  claim is_clear(eased, pair)

  prove every point in link.places() { allowance(eased, point) <= allowance(link, point) }
}

// The margin at one of a link's places in one of its air conditions, each given by its position.
pub data Reading { point: Size, air: Size, margin: Int }

pub fn Reading.passes(self) -> Bool { @margin >= 0 }

// The point with the least margin in one air condition.
pub fn tightest(link: Link, pair: Pair, air: Size) -> Reading {
  require air < link.airs.size
  claim result.air == air and result.point < link.places().size
  claim result.margin == margin(link, pair, link.places()[result.point], link.airs[air])
  claim every point in link.places() { result.margin <= margin(link, pair, point, link.airs[air]) }

  points = link.places()
  var least = Reading { point: 0, air, margin: margin(link, pair, points[0], link.airs[air]) }
  for index, point in points {
    here = margin(link, pair, point, link.airs[air])
    if here < least.margin { least = Reading { point: index, air, margin: here } }
  }

  least
}

// The controlling obstacle, which has the least margin of any point in any air condition.
pub fn controlling(link: Link, pair: Pair) -> Reading {
  claim never panics
  claim result.passes() == is_clear(link, pair)
  claim result.air < link.airs.size and result.point < link.places().size
  claim result.margin == margin(link, pair, link.places()[result.point], link.airs[result.air])
  claim every point in link.places() {
    every air in link.airs { result.margin <= margin(link, pair, point, air) }
  }

  var least = tightest(link, pair, 0)
  for air in 1..link.airs.size {
    reading = tightest(link, pair, air)
    if reading.margin < least.margin { least = reading }
  }

  least
}

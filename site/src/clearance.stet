// Whether a link's beam clears the ground, and where it comes closest to failing.
import ./allowances { Allowances }
import ./link { Air, End, Link, Pair }
import ./mast { Height }
import ./physics { Level, Meters }
import ./places { Place }
import ./profile { Tenths }

pub fn millimeters(height: Tenths) -> Int { height.units * 100 }

pub fn antenna_level(link: Link, end: End, height: Height) -> Level {
  millimeters(link.foot(end).ground) + height * 1000
}

// How far a place is from end A, and from end B.
pub fn distances(link: Link, place: Place) -> (Meters, Meters) {
  require place.at <= link.profile.length

  (place.at.units, link.profile.length.units - place.at.units)
}

// How much room the beam has to have around it at a place, in millimeters.
pub fn room_needed(link: Link, place: Place, air: Air) -> Int {
  require place.at <= link.profile.length

  (from_a, from_b) = distances(link, place)
  (physics.zone_radius(from_a, from_b, link.frequency) * air.share).ceil_div(100)
}

// The millimeters to allow above a place's surveyed ground and trees. The survey's error is
// measured from the masts' feet, so they have none.
pub fn allowance(link: Link, place: Place) -> Int {
  is_foot = place.at == 0 or place.at == link.profile.length
  error = if is_foot { 0 } else { millimeters(link.allowances.error) }
  error + link.allowances.gain(place.trees)
}

// The lowest level at which the middle of the beam may cross a place.
pub fn level_needed(link: Link, place: Place, air: Air) -> Int {
  require place.at <= link.profile.length

  (from_a, from_b) = distances(link, place)
  top = millimeters(place.top()) + allowance(link, place)
  top + physics.bulge(from_a, from_b, air.k) + room_needed(link, place, air)
}

pub fn beam_level(link: Link, pair: Pair, place: Place) -> Int {
  require place.at <= link.profile.length

  (from_a, from_b) = distances(link, place)
  (a, b) = (antenna_level(link, :a, pair.a), antenna_level(link, :b, pair.b))
  physics.beam_level(a, b, from_a, from_b)
}

// The millimeters to spare at a place, which are negative if it's in the way.
pub fn margin(link: Link, pair: Pair, place: Place, air: Air) -> Int {
  require place.at <= link.profile.length

  beam_level(link, pair, place) - level_needed(link, place, air)
}

// The rule: every place clears in every air condition.
pub spec fn is_clear(link: Link, pair: Pair) -> Bool {
  every place in link.places() {
    every air in link.airs { margin(link, pair, place, air) >= 0 }
  }
}

// No margin grows as any of the four allowances is raised.
pub proof fn allowing_less_keeps_a_pass(link: Link, less: Allowances, pair: Pair) {
  require less.is_within(link.allowances) and is_clear(link, pair)

  spec eased = Link { ..link, allowances: less }
  claim is_clear(eased, pair)

  prove every place in link.places() { allowance(eased, place) <= allowance(link, place) }
}

// The margin at one of a link's places in one of its air conditions, each given by its position.
pub data Reading { place: Size, air: Size, margin: Int }

pub fn Reading.passes(self) -> Bool { @margin >= 0 }

// The place with the least margin in one air condition.
pub fn tightest(link: Link, pair: Pair, air: Size) -> Reading {
  require air < link.airs.size
  claim result.air == air and result.place < link.places().size
  claim result.margin == margin(link, pair, link.places()[result.place], link.airs[air])
  claim every place in link.places() { result.margin <= margin(link, pair, place, link.airs[air]) }

  places = link.places()
  var least = Reading { place: 0, air, margin: margin(link, pair, places[0], link.airs[air]) }
  for index, place in places {
    here = margin(link, pair, place, link.airs[air])
    if here < least.margin { least = Reading { place: index, air, margin: here } }
  }

  least
}

// The controlling obstacle, which has the least margin of any place in any air condition.
pub fn controlling(link: Link, pair: Pair) -> Reading {
  claim never panics
  claim result.passes() == is_clear(link, pair)
  claim result.air < link.airs.size and result.place < link.places().size
  claim result.margin == margin(link, pair, link.places()[result.place], link.airs[result.air])
  claim every place in link.places() {
    every air in link.airs { result.margin <= margin(link, pair, place, air) }
  }

  var least = tightest(link, pair, 0)
  for air in 1..link.airs.size {
    reading = tightest(link, pair, air)
    if reading.margin < least.margin { least = reading }
  }

  least
}

// What a planner can rely on about a verdict and a recommendation. These are only proofs, and none
// of them runs.
import json
import ./allowances { Allowances, Years }
import ./clearance { controlling, is_clear, margin }
import ./k_factor { KFactor }
import ./lifetime { first_failure }
import ./link { Air, Link, Pair }
import ./mast { Mast }
import ./physics { Meters }
import ./places { Place, bridges }
import ./profile { Profile }
import ./trade { cheapest, is_option }

// Swapping the two ends changes neither the verdict nor the margin.
pub proof fn swapping_keeps_the_verdict(link: Link, pair: Pair) {
  spec other = link.swapped()
  claim is_clear(other, pair.swapped()) == is_clear(link, pair)
  claim controlling(other, pair.swapped()).margin == controlling(link, pair).margin

  // Each place has the same margin as its mirror image, and each mirror image as its place.
  prove every place in link.places() { other.places().has(mirrored(place, link.profile)) } by {
    a_mirror_is_checked(link.profile, other.profile, place)
  }

  prove every place in other.places() { link.places().has(mirrored(place, link.profile)) } by {
    a_mirror_is_checked(other.profile, link.profile, place)
  }

  (here, there) = (controlling(link, pair), controlling(other, pair.swapped()))
  swapping_keeps_a_margin(link, pair, link.places()[here.place], link.airs[here.air])
  swapping_keeps_a_margin(
    link,
    pair,
    mirrored(other.places()[there.place], link.profile),
    link.airs[there.air],
  )
}

spec fn mirrored(place: Place, profile: Profile) -> Place {
  require place.at <= profile.length

  Place { ..place, at: profile.length - place.at }
}

// The same places are checked from either end.
proof fn a_mirror_is_checked(land: Profile, other: Profile, place: Place) {
  require other.length == land.length and other.points.size == land.points.size
  require every i, point in land.points {
    other.points[land.points.size - 1 - i] == mirrored(point, land)
  }

  require places.along(land).has(place)
  claim places.along(other).has(mirrored(place, land))

  size = land.points.size
  prove every i in 1..size {
    if bridges(place, land.points[i - 1], land.points[i], land.length) {
      bridges(
        mirrored(place, land),
        other.points[size - i - 1],
        other.points[size - i],
        land.length,
      )
    }
  }
}

proof fn swapping_keeps_a_margin(link: Link, pair: Pair, place: Place, air: Air) {
  require place.at <= link.profile.length
  claim margin(link.swapped(), pair.swapped(), mirrored(place, link.profile), air)
    == margin(link, pair, place, air)

  (near, far) = clearance.distances(link, place)
  (other, mirror) = (link.swapped(), mirrored(place, link.profile))
  prove clearance.distances(other, mirror) == (far, near)
  prove physics.bulge(far, near, air.k) == physics.bulge(near, far, air.k)
  prove clearance.room_needed(other, mirror, air) == clearance.room_needed(link, place, air)
  prove clearance.beam_level(other, pair.swapped(), mirror)
    == clearance.beam_level(link, pair, place)
}

// Nor does it change the first year of failure, or whether there is one.
pub proof fn swapping_keeps_the_first_failure(link: Link, pair: Pair) {
  spec other = link.swapped()
  claim first_failure(other, pair.swapped())?.year == first_failure(link, pair)?.year

  prove every year: Years {
    is_clear(other.in_year(year), pair.swapped()) == is_clear(link.in_year(year), pair)
  } by {
    swapping_keeps_the_verdict(link.in_year(year), pair)
  }
}

// The recommendation costs the same from either end, and there's one from both or from neither.
pub proof fn swapping_keeps_the_cost(link: Link) {
  spec other = link.swapped()
  claim (cheapest(link) is none) == (cheapest(other) is none)
  claim if cheapest(link) is some(here) and cheapest(other) is some(there) {
    link.cost(here) == other.cost(there)
  }

  if cheapest(link) is some(best) { swapping_keeps_the_verdict(link, best) }

  if cheapest(other) is some(best) { swapping_keeps_the_verdict(link, best.swapped()) }
}

// Rounding never passes a link that has something in its way.
pub proof fn a_pass_is_real(link: Link, pair: Pair) {
  require controlling(link, pair).passes()
  claim all_clear_by(link, pair, 0)

  prove every place in link.places() {
    every air in link.airs { clears_by(link, pair, place, air, full_rise(link, place)) }
  } by {
    rounding_adds_nothing(link, pair, place, air, full_rise(link, place))
  }
}

// A link that passes clears in every year of its service life, with any place's ground higher by
// any number of millimeters up to the survey's error.
pub proof fn a_pass_lasts(link: Link, pair: Pair, year: Years, higher: Int) {
  require controlling(link, pair).passes()
  require year <= link.allowances.life and higher <= 100 * link.allowances.error.units
  claim every place in link.places() {
    every air in link.airs {
      clears_by(link, pair, place, air, rise(link, place, year, higher))
    }
  } by {
    rounding_adds_nothing(link, pair, place, air, rise(link, place, year, higher))
  }
}

// A place's allowance is just how far it may have risen by the end of the service life. That goes
// for the link as it's judged in any other year too, and without allowances nothing rises.
pub proof fn the_allowance_is_right(link: Link, place: Place, year: Years) {
  require place.at <= link.profile.length
  claim clearance.allowance(link, place) == full_rise(link, place)
  claim clearance.allowance(link.in_year(year), place)
    == rise(link, place, year, 100 * link.allowances.error.units)
  claim clearance.allowance(link.without_allowances(), place) == 0
}

// Nor does it fail one that has 3 mm to spare.
pub proof fn a_failure_is_real(link: Link, pair: Pair) {
  require all_clear_by(link, pair, 3)
  claim controlling(link, pair).passes()

  prove every place in link.places() {
    every air in link.airs { margin(link, pair, place, air) >= 0 }
  } by {
    rounding_takes_little(link, pair, place, air, full_rise(link, place))
  }
}

// A margin is never more than the exact one, and is less than 4 mm below it.
pub proof fn a_margin_is_real(link: Link, pair: Pair, place: Place, air: Air) {
  require place.at <= link.profile.length

  spec found = margin(link, pair, place, air) + full_rise(link, place)
  claim clears_by(link, pair, place, air, found)
    and not clears_by(link, pair, place, air, found + 4)

  rounding_adds_nothing(link, pair, place, air, found)
  rounding_takes_little(link, pair, place, air, found + 1)
}

// How a k factor is written changes no margin, so 3/4, 6/8 and 0.75 are judged alike.
pub proof fn only_the_value_of_k_counts(
  link: Link,
  pair: Pair,
  place: Place,
  air: Air,
  k: KFactor,
) {
  spec other = Air { ..air, k }

  require place.at <= link.profile.length
  require exact_k(air).0 * exact_k(other).1 == exact_k(other).0 * exact_k(air).1

  claim margin(link, pair, place, other) == margin(link, pair, place, air)

  // Neither bulge is more than the other.
  (near, far) = clearance.distances(link, place)
  a_larger_k_bulges_less(near, far, air.k, k)
  a_larger_k_bulges_less(near, far, k, air.k)
}

proof fn a_larger_k_bulges_less(near: Meters, far: Meters, small: KFactor, large: KFactor) {
  require small.numerator() * large.denominator() <= large.numerator() * small.denominator()
  claim physics.bulge(near, far, large) <= physics.bulge(near, far, small)
}

// An air condition that's saved is read back the same, with a fraction's own two numbers.
pub proof fn a_saved_air_comes_back(air: Air) {
  claim json.try_decode<Air>(json.encode(air)) == air
}

// The recommended pair can be mounted, and clears by the exact formula.
pub proof fn the_recommendation_works(link: Link) {
  claim if cheapest(link) is some(best) {
    has_room(link.a, best.a) and has_room(link.b, best.b) and all_clear_by(link, best, 0)
  }

  if cheapest(link) is some(best) { a_pass_is_real(link, best) }
}

// It costs no more than any pair that can be mounted and has 3 mm to spare.
pub proof fn nothing_that_works_is_cheaper(link: Link, rival: Pair) {
  require has_room(link.a, rival.a) and has_room(link.b, rival.b) and all_clear_by(link, rival, 3)
  claim cheapest(link) is some(best) and dollars(link, best) <= dollars(link, rival)

  a_failure_is_real(link, rival)
}

// Raising any of the four allowances never makes it cheaper, or finds a pair where there was none.
pub proof fn allowing_more_is_never_cheaper(link: Link, more: Allowances) {
  spec less = link.allowances

  require less.error <= more.error and less.growth <= more.growth
  require less.mature <= more.mature and less.life <= more.life

  spec stricter = Link { ..link, allowances: more }
  claim if cheapest(stricter) is some(after) {
    cheapest(link) is some(before) and dollars(link, before) <= dollars(link, after)
  }

  if cheapest(stricter) is some(best) { clearance.allowing_less_keeps_a_pass(stricter, less, best) }
}

pub proof fn the_cost_is_right(link: Link, pair: Pair) {
  claim link.cost(pair) == dollars(link, pair)
}

// These two are written apart from `Link.can_mount` and `Link.cost`, which the search relies on.
spec fn has_room(mast: Mast, height: Int) -> Bool {
  1 <= height <= mast.height and not any span in mast.taken { span.from <= height <= span.to }
}

spec fn dollars(link: Link, pair: Pair) -> Int { link.a.price * pair.a + link.b.price * pair.b }

// Raising an antenna never fails a link. So if it fails from the tops of both masts, no pair
// passes.
pub proof fn raising_keeps_a_pass(link: Link, low: Pair, high: Pair) {
  require low.a <= high.a and low.b <= high.b and controlling(link, low).passes()
  claim controlling(link, high).passes()

  prove every place in link.places() {
    clearance.beam_level(link, low, place) <= clearance.beam_level(link, high, place)
  }
}

// The places include every point, and run from one mast to the other, no more than a hundredth of
// the path apart.
pub proof fn no_stretch_goes_unchecked(link: Link) {
  spec profile = link.profile
  spec places = link.places()
  claim every point in profile.points { places.has(point) }
  claim places[0].at == 0 and places[places.size - 1].at == profile.length
  claim every i in 1..places.size {
    0 < 100 * (places[i].at.units - places[i - 1].at.units) <= profile.length.units
  }

  // Nor are two further apart than either is from either mast, unless they're within 10 m.
  claim every i in 1..places.size {
    (near, far) = (places[i - 1].at.units, places[i].at.units)
    far - near <= 10 or (far - near <= near and far - near <= profile.length.units - far)
  }
}

spec fn all_clear_by(link: Link, pair: Pair, spare: Int) -> Bool {
  every place in link.places() {
    every air in link.airs {
      clears_by(link, pair, place, air, full_rise(link, place) + spare)
    }
  }
}

// How many millimeters above its survey a place's top is in a year, if the ground between the masts
// is `higher` by so many. This is written apart from the code too.
spec fn rise(link: Link, place: Place, year: Int, higher: Int) -> Int {
  (today, mature) = (100 * place.trees.units, 100 * link.allowances.mature.units)
  unchecked = today + year * 10 * link.allowances.growth.units
  grown = if today > 0 { max(today, min(unchecked, mature)) } else { 0 }
  ground = if 0 < place.at.units < link.profile.length.units { higher } else { 0 }
  ground + grown - today
}

spec fn full_rise(link: Link, place: Place) -> Int {
  rise(link, place, link.allowances.life, 100 * link.allowances.error.units)
}

// The margin that the code finds over the survey as it stands.
spec fn surveyed_margin(link: Link, pair: Pair, place: Place, air: Air) -> Int {
  require place.at <= link.profile.length

  margin(link, pair, place, air) + clearance.allowance(link, place)
}

// The physics with no rounding, written apart from the code. With `spare` millimeters taken off it,
// the gap under the beam is at least the air's share of √(λ · near · far / length). Both sides are
// squared, and nothing is divided.
spec fn clears_by(link: Link, pair: Pair, place: Place, air: Air, spare: Int) -> Bool {
  (length, near) = (link.profile.length.units, place.at.units)
  gap = 1000 * exact_gap(link, pair, place, air) - spare * parts_to_a_meter(link, air)
  parts = 1000 * parts_to_a_meter(link, air)
  hertz = link.frequency.units * 1_000_000
  gap >= 0
    and gap * gap * 100 * 100 * hertz * length
      >= air.share * air.share * 299_792_458 * near * (length - near) * parts * parts
}

// An air condition's k factor, as one whole number over another.
spec fn exact_k(air: Air) -> (Int, Int) {
  match air.k {
    :decimal(hundredths) => (hundredths.units, 100)
    :fraction(typed) => (typed.over, typed.under)
  }
}

// A unit that's small enough for the gap to be a whole number of them.
spec fn parts_to_a_meter(link: Link, air: Air) -> Int {
  10 * link.profile.length.units * (2 * exact_k(air).0 * 6_371_000)
}

// How far the middle of the beam is above a place. Elevations count tenths.
spec fn exact_gap(link: Link, pair: Pair, place: Place, air: Air) -> Int {
  points = link.profile.points
  (length, near) = (link.profile.length.units, place.at.units)
  far = length - near
  diameter = 2 * exact_k(air).0 * 6_371_000
  start = points[0].ground.units + 10 * pair.a
  end = points[points.size - 1].ground.units + 10 * pair.b
  beam = (start * far + end * near) * diameter
  obstacle = (place.ground.units + place.trees.units) * length * diameter
  bulge = exact_k(air).1 * near * far * 10 * length
  beam - obstacle - bulge
}

proof fn rounding_adds_nothing(link: Link, pair: Pair, place: Place, air: Air, spare: Int) {
  require place.at <= link.profile.length and surveyed_margin(link, pair, place, air) >= spare
  claim clears_by(link, pair, place, air, spare)

  (near, far) = clearance.distances(link, place)
  parts = parts_to_a_meter(link, air)
  room = clearance.room_needed(link, place, air)
  the_gap_is_close(link, pair, place, air)
  squares_keep_order(
    1000 * exact_gap(link, pair, place, air) - spare * parts,
    parts,
    room,
    physics.zone_radius(near, far, link.frequency),
    air.share,
    link.frequency.units * (near + far),
    299_792_458 * near * far,
  )
}

// The beam, the bulge, the radius and its share each lose less than a millimeter.
proof fn rounding_takes_little(link: Link, pair: Pair, place: Place, air: Air, spare: Int) {
  require place.at <= link.profile.length and surveyed_margin(link, pair, place, air) < spare
  claim not clears_by(link, pair, place, air, spare + 3)

  (near, far) = clearance.distances(link, place)
  parts = parts_to_a_meter(link, air)
  room = clearance.room_needed(link, place, air)
  the_gap_is_close(link, pair, place, air)
  squares_fall_short(
    1000 * exact_gap(link, pair, place, air) - (spare + 3) * parts,
    parts,
    room,
    physics.zone_radius(near, far, link.frequency),
    air.share,
    link.frequency.units * (near + far),
    299_792_458 * near * far,
  )
}

// The gap that the code finds is the exact one, or less than 2 mm below it.
proof fn the_gap_is_close(link: Link, pair: Pair, place: Place, air: Air) {
  require place.at <= link.profile.length

  spec found = surveyed_margin(link, pair, place, air) + clearance.room_needed(link, place, air)
  spec parts = parts_to_a_meter(link, air)
  claim found * parts <= 1000 * exact_gap(link, pair, place, air) < (found + 2) * parts

  (near, far) = clearance.distances(link, place)
  length = link.profile.length.units
  diameter = 2 * exact_k(air).0 * 6_371_000
  bulge = physics.bulge(near, far, air.k)
  beam = clearance.beam_level(link, pair, place)
  (a, b) = (clearance.antenna_level(link, :a, pair.a), clearance.antenna_level(link, :b, pair.b))
  scaling_keeps_order(beam * length, a * far + b * near, diameter)
  scaling_keeps_order(a * far + b * near + 1, (beam + 1) * length, diameter)
  scaling_keeps_order(near * far * exact_k(air).1 * 1000, bulge * diameter, length)
}

proof fn squares_keep_order(
  gap: Int,
  parts: Int,
  room: Int,
  radius: Int,
  share: Int,
  divisor: Int,
  square: Int,
) {
  require parts > 0 and radius >= 0 and share > 0 and divisor > 0
  require gap >= room * parts and 100 * room >= radius * share
  require radius * radius * divisor >= square
  claim gap >= 0 and gap * gap * 100 * 100 * divisor >= share * share * square * parts * parts

  (small, large) = (radius * share * parts, 100 * gap)
  prove 0 <= small <= large
  scaling_keeps_order(small * small, large * large, divisor)
}

proof fn squares_fall_short(
  gap: Int,
  parts: Int,
  room: Int,
  radius: Int,
  share: Int,
  divisor: Int,
  square: Int,
) {
  require parts > 0 and radius >= 0 and 0 < share <= 100 and divisor > 0
  require gap < (room - 2) * parts and 100 * (room - 1) < radius * share
  require radius == 0 or (radius - 1) * (radius - 1) * divisor < square
  claim gap < 0 or gap * gap * 100 * 100 * divisor < share * share * square * parts * parts

  (small, large) = (100 * gap, (radius - 1) * share * parts)
  scaling_keeps_order(100 * (room - 2), (radius - 1) * share, parts)
  if gap >= 0 {
    prove 0 <= small < large and radius > 0
    scaling_keeps_order(small * small, large * large, divisor)
  }
}

proof fn scaling_keeps_order(small: Int, large: Int, factor: Int) {
  require small <= large and factor >= 0
  claim small * factor <= large * factor
}

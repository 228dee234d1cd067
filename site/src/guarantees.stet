// What a planner can rely on about a verdict. These are only proofs, and none of them runs.
import ./clearance { controlling, is_clear, margin }
import ./link { Air, Link, Pair }
import ./physics
import ./profile { Point }
import ./trade { cheapest, is_option }

// Swapping the two ends changes neither the verdict nor the margin.
pub proof fn swapping_keeps_the_verdict(link: Link, pair: Pair) {
  spec other = link.swapped()
  claim is_clear(other, pair.swapped()) == is_clear(link, pair)
  claim controlling(other, pair.swapped()).margin == controlling(link, pair).margin

  // Each point has the same margin as its mirror image, and each mirror image as its point.
  points = link.profile.points
  mirrors = other.profile.points
  last = points.size - 1
  prove every i in 0..points.size {
    every air in link.airs {
      margin(other, pair.swapped(), mirrors[last - i], air) == margin(link, pair, points[i], air)
    }
  } by {
    swapping_keeps_a_margin(link, pair, i, air)
  }

  prove every i in 0..points.size {
    every air in link.airs {
      margin(other, pair.swapped(), mirrors[i], air) == margin(link, pair, points[last - i], air)
    }
  }
}

proof fn swapping_keeps_a_margin(link: Link, pair: Pair, i: Size, air: Air) {
  require i < link.profile.points.size

  spec other = link.swapped()
  spec point = link.profile.points[i]
  spec mirror = other.profile.points[link.profile.points.size - 1 - i]
  claim margin(other, pair.swapped(), mirror, air) == margin(link, pair, point, air)
}

// The recommendation costs the same from either end, and there's one from both or from neither.
pub proof fn swapping_keeps_the_cost(link: Link) {
  spec other = link.swapped()
  claim (cheapest(link) is none) == (cheapest(other) is none)
  claim if cheapest(link) is some(here) and cheapest(other) is some(there) {
    link.cost(here) == other.cost(there)
  }

  if cheapest(link) is some(best) { swapping_keeps_the_verdict(link, best) }

  if cheapest(other) is some(best) { swapping_keeps_the_verdict(link, best.swapped()) }
}

// Rounding never passes a link that has something in its way.
pub proof fn a_pass_is_real(link: Link, pair: Pair) {
  require controlling(link, pair).passes()
  claim every point in link.profile.points {
    every air in link.airs { truly_clears(link, pair, point, air) }
  } by {
    a_margin_is_real(link, pair, point, air)
  }
}

// The physics with no rounding, written apart from the code. The gap under the beam is at least the
// air's share of √(λ · near · far / length), with both sides squared and nothing divided.
spec fn truly_clears(link: Link, pair: Pair, point: Point, air: Air) -> Bool {
  (length, near) = (link.profile.length.units, point.at.units)
  gap = exact_gap(link, pair, point, air)
  parts = parts_to_a_meter(link, air)
  hertz = link.frequency.units * 1_000_000
  gap >= 0
    and gap * gap * 100 * 100 * hertz * length
      >= air.share * air.share * 299_792_458 * near * (length - near) * parts * parts
}

// A unit that's small enough for the gap to be a whole number of them.
spec fn parts_to_a_meter(link: Link, air: Air) -> Int {
  10 * link.profile.length.units * (2 * air.k.units * 6_371_000)
}

// How far the middle of the beam is above a point. Elevations count tenths, and k hundredths.
spec fn exact_gap(link: Link, pair: Pair, point: Point, air: Air) -> Int {
  points = link.profile.points
  (length, near) = (link.profile.length.units, point.at.units)
  far = length - near
  diameter = 2 * air.k.units * 6_371_000
  start = points[0].ground.units + 10 * pair.a
  end = points[points.size - 1].ground.units + 10 * pair.b
  beam = (start * far + end * near) * diameter
  obstacle = (point.ground.units + point.trees.units) * length * diameter
  bulge = 100 * near * far * 10 * length
  beam - obstacle - bulge
}

proof fn a_margin_is_real(link: Link, pair: Pair, point: Point, air: Air) {
  require point.at <= link.profile.length and margin(link, pair, point, air) >= 0
  claim truly_clears(link, pair, point, air)

  (near, far) = clearance.distances(link, point)
  room = clearance.room_needed(link, point, air)
  gap = exact_gap(link, pair, point, air)
  parts = parts_to_a_meter(link, air)
  radius = physics.zone_radius(near, far, link.frequency)
  the_gap_holds_the_room(link, pair, point, air)
  squares_keep_order(
    gap,
    parts,
    room,
    radius,
    air.share,
    link.frequency.units * (near + far),
    299_792_458 * near * far,
  )
}

proof fn the_gap_holds_the_room(link: Link, pair: Pair, point: Point, air: Air) {
  require point.at <= link.profile.length and margin(link, pair, point, air) >= 0
  claim 1000 * exact_gap(link, pair, point, air)
    >= clearance.room_needed(link, point, air) * parts_to_a_meter(link, air)

  (near, far) = clearance.distances(link, point)
  length = link.profile.length.units
  diameter = 2 * air.k.units * 6_371_000
  bulge = physics.bulge(near, far, air.k)
  needed =
    100 * (point.ground.units + point.trees.units) + bulge + clearance.room_needed(link, point, air)
  (a, b) = (clearance.antenna_level(link, :a, pair.a), clearance.antenna_level(link, :b, pair.b))
  scaling_keeps_order(needed, clearance.beam_level(link, pair, point), length)
  scaling_keeps_order(needed * length, a * far + b * near, diameter)
}

proof fn squares_keep_order(
  gap: Int,
  parts: Int,
  room: Int,
  radius: Int,
  share: Int,
  divisor: Int,
  square: Int,
) {
  require parts > 0 and radius >= 0 and share > 0 and divisor > 0
  require 1000 * gap >= room * parts and 100 * room >= radius * share
  require radius * radius * divisor >= square
  claim gap >= 0
    and gap * gap * 100 * 100 * 1_000_000 * divisor >= share * share * square * parts * parts

  (small, large) = (radius * share * parts, 100_000 * gap)
  prove 0 <= small <= large
  scaling_keeps_order(small * small, large * large, divisor)
}

proof fn scaling_keeps_order(small: Int, large: Int, factor: Int) {
  require small <= large and factor >= 0
  claim small * factor <= large * factor
}

import ./allowances { Allowances }
import ./physics { Frequency }
import ./profile { Kilometers, PathLength, Point }
import ./samples { Sketch, knoll, link_over, standard, thin, wood }

// At the knoll the bulge is 8.79 m in thin air and the zone's radius is 13.69 m.
test "the knoll controls, in the air that bends the beam least" {
  link = link_over(knoll)
  reading = controlling(link, Pair { a: 40, b: 20 })
  expect link.places()[reading.place].name == "Knoll"
  expect link.airs[reading.air] == thin
  expect reading.margin == 140_000 - 117_000 - 8786 - 13_689
}

test "a link that clears in one air condition but not in another fails" {
  pair = Pair { a: 38, b: 20 }
  expect controlling(link_over(knoll, airs: [standard]), pair).passes()
  expect not controlling(link_over(knoll, airs: each([standard, thin], [thin, standard])), pair)
    .passes()
}

test "a bare line of sight isn't enough" {
  pair = Pair { a: 30, b: 20 }
  sliver = Air { ..thin, share: 1 }
  expect controlling(link_over(knoll, airs: [sliver]), pair).passes()
  expect not controlling(link_over(knoll, airs: [thin]), pair).passes()
}

test "the earth's curve blocks a long path over flat water" {
  link = link_over([Point { at: 0, ground: 0 }, Point { at: 50, ground: 0 }], airs: [standard])
  reading = controlling(link, Pair { a: 60, b: 60 })
  expect link.places()[reading.place].at == 25
  expect reading.margin == 60_000 - 36_880 - 24_992
}

test "a point that just touches the zone clears" {
  link = link_over([
    Point { at: 0, ground: 100, trees: 20 },
    Point { at: 0.001, ground: 0 },
    Point { at: 1, ground: 100 },
  ])

  expect controlling(link, Pair { a: 20, b: 60 }) == Reading { place: 0, air: 0, margin: 0 }
  expect not controlling(link, Pair { a: 19, b: 60 }).passes()
}

fn textbook_k(air: Air) -> F64 {
  match air.k {
    :decimal(factor) => F64(factor)
    :fraction(fraction) => F64(fraction.over) / F64(fraction.under)
  }
}

// The textbook's formulas in floats and meters, which share no code with the page's.
fn textbook_margin(link: Link, pair: Pair, near: F64, top: F64, air: Air) -> F64 {
  length = F64(link.profile.length.units)
  far = length - near
  start = F64(link.profile.points[0].ground) + F64(pair.a)
  end = F64(link.profile.last().ground) + F64(pair.b)
  bulge = near * far / (2.0 * textbook_k(air) * 6_371_000.0)
  radius = (0.299792458 / F64(link.frequency) * near * far / length).sqrt()
  obstacle = top + bulge
  start + (end - start) * near / length - obstacle - radius * F64(air.share) / 100.0
}

// The top of a place at the end of the service life, with its trees grown a year at a time.
fn textbook_top(link: Link, place: Place) -> F64 {
  Allowances { error, growth, mature, life } = link.allowances
  var trees = F64(place.trees)
  for _ in 0..life {
    if 0.0 < trees < F64(mature) { trees = min(trees + F64(growth), F64(mature)) }
  }

  is_between_masts = 0 < place.at < link.profile.length
  F64(place.ground) + trees + if is_between_masts { F64(error) } else { 0.0 }
}

test "the margin is the textbook's, or up to 4 mm less" (
  sketch: Sketch,
  frequency: Frequency,
  first: Air,
  second: Air,
  pair: Pair,
  drawn: Allowances,
) {
  for allowances in [Allowances {}, drawn] {
    link = Link { ..link_over(sketch.points(), airs: [first, second]), frequency, allowances }
    var least = 1.0e9
    for place in link.places() {
      (near, top) = (F64(place.at.units), textbook_top(link, place))
      for air in link.airs {
        least = min(least, textbook_margin(link, pair, near, top, air))
      }
    }

    expect -0.001 <= least * 1000.0 - F64(controlling(link, pair).margin) <= 4.0
  }
}

test "trees grow, unrounded, until they're mature, and bare ground stays bare" {
  link = wood(allowances: Allowances { growth: 0.13, life: 18 })
  gains = [0, 1, 200, 290, 300, 450].map(tenths => {
    allowance(link, Point { at: 5, ground: 100, trees: Tenths.units(tenths) })
  })

  expect gains == [0, 2340, 2340, 1000, 0, 0]
}

test "a mast's foot has no survey error, though its trees grow" {
  link = wood(allowances: Allowances { error: 2, growth: 0.5 })
  found = [0, 1, 9999, 10_000].map(meters => {
    allowance(link, Point { at: Kilometers.units(meters), ground: 100, trees: 5 })
  })

  expect found == [10_000, 12_000, 12_000, 10_000]
}

test "an allowance comes off whole, whatever the share of the zone" (air: Air, pair: Pair) {
  link = wood(allowances: Allowances { error: 1, growth: 0.5 })
  trees = Point { at: 5, ground: 100, trees: 20 }
  expect margin(wood(), pair, trees, air) - margin(link, pair, trees, air) == 11_000
}

// The least margin at any whole meter, with the treetops on straight lines between the points.
fn walked_margin(link: Link, pair: Pair, air: Air) -> F64 {
  points = link.profile.points
  var least = 1.0e9
  for i in 1..points.size {
    (from, to) = (points[i - 1].at.units, points[i].at.units)
    (first, second) = (F64(points[i - 1].top()), F64(points[i].top()))
    for meters in from..=to {
      top = first + (second - first) * F64(meters - from) / F64(to - from)
      least = min(least, textbook_margin(link, pair, F64(meters), top, air))
    }
  }

  least
}

// How many meters the ground falls in a kilometer. The zone only cuts a slope that's gentle.
type Fall = Int where 0 <= it <= 300

// The limit is the one that README.md gives.
test "no meter of a slope is much tighter than the verdict says" (
  length: PathLength,
  fall: Fall,
  frequency: Frequency,
  air: Air,
  pair: Pair,
) {
  floor = Point {
    at: Kilometers.units(length.units / 2),
    ground: Tenths.units(max(90_000 - fall * length.units / 200, 0)),
  }

  slopes = [Point { at: 0, ground: 9000 }, floor, Point { at: length, ground: 9000 }]
  link = Link { ..link_over(slopes, airs: [air]), frequency }
  unseen = F64(controlling(link, pair).margin) / 1000.0 - walked_margin(link, pair, air)
  expect unseen <= 0.45 / F64(frequency).sqrt() + 0.05 / textbook_k(air)
}

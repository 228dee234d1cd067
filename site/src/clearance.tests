import ./physics { Frequency }
import ./samples { Sketch, knoll, link_over, standard, thin }

// At the knoll the bulge is 8.79 m in thin air and the zone's radius is 13.69 m.
test "the knoll controls, in the air that bends the beam least" {
  link = link_over(knoll)
  reading = controlling(link, Pair { a: 40, b: 20 })
  expect link.profile.points[reading.point].name == "Knoll"
  expect link.airs[reading.air] == thin
  expect reading.margin == 140_000 - 117_000 - 8786 - 13_689
}

test "a link that clears in one air condition but not in another fails" {
  pair = Pair { a: 38, b: 20 }
  expect controlling(link_over(knoll, airs: [standard]), pair).passes()
  expect not controlling(link_over(knoll, airs: each([standard, thin], [thin, standard])), pair)
    .passes()
}

test "a bare line of sight isn't enough" {
  pair = Pair { a: 30, b: 20 }
  sliver = Air { ..thin, share: 1 }
  expect controlling(link_over(knoll, airs: [sliver]), pair).passes()
  expect not controlling(link_over(knoll, airs: [thin]), pair).passes()
}

test "the earth's curve blocks a long path over flat water" {
  link = link_over([Point { at: 0, ground: 0 }, Point { at: 50, ground: 0 }], airs: [standard])
  reading = controlling(link, Pair { a: 60, b: 60 })
  expect link.profile.points[reading.point].at == 25
  expect reading.margin == 60_000 - 36_880 - 24_992
}

test "a point that just touches the zone clears" {
  link = link_over([
    Point { at: 0, ground: 100, trees: 20 },
    Point { at: 0.001, ground: 0 },
    Point { at: 1, ground: 100 },
  ])

  expect controlling(link, Pair { a: 20, b: 60 }) == Reading { point: 0, air: 0, margin: 0 }
  expect not controlling(link, Pair { a: 19, b: 60 }).passes()
}

// The textbook's formulas in floats and meters, which share no code with the page's.
fn textbook_margin(link: Link, pair: Pair, point: Point, air: Air) -> F64 {
  length = F64(link.profile.length) * 1000.0
  near = F64(point.at) * 1000.0
  far = length - near
  start = F64(link.profile.points[0].ground) + F64(pair.a)
  end = F64(link.profile.last().ground) + F64(pair.b)
  bulge = near * far / (2.0 * F64(air.k) * 6_371_000.0)
  radius = (0.299792458 / F64(link.frequency) * near * far / length).sqrt()
  obstacle = F64(point.ground) + F64(point.trees) + bulge
  start + (end - start) * near / length - obstacle - radius * F64(air.share) / 100.0
}

test "the margin is the textbook's, or up to 4 mm less" (
  sketch: Sketch,
  frequency: Frequency,
  first: Air,
  second: Air,
  pair: Pair,
) {
  link = Link { ..link_over(sketch.points(), airs: [first, second]), frequency }
  var least = 1.0e9
  for point in link.profile.points {
    for air in link.airs { least = min(least, textbook_margin(link, pair, point, air)) }
  }

  expect -0.001 <= least * 1000.0 - F64(controlling(link, pair).margin) <= 4.0
}

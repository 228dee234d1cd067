import ./allowances { Allowances }
import ./samples { knoll, link_over, standard, thin }

const pair = Pair { a: 30, b: 20 }

// How many meters one spot is drawn above another.
fn rise(scene: Scene, from: Spot, to: Spot) -> F64 { scene.up.value(to.y) - scene.up.value(from.y) }

test "the gap that's drawn is the margin that's judged" (air: Air, heights: Pair) {
  link = link_over(knoll, airs: [air])
  scene = Scene(link, 800.0, 400.0)
  for point in link.profile.points {
    drawn = rise(scene, scene.top(point), scene.section(link, heights, air, point.at.units).limit)
    expect (drawn * 1000.0 - F64(clearance.margin(link, heights, point, air))).abs() <= 1.0
  }
}

test "so is the gap above an allowance" (allowances: Allowances, air: Air, heights: Pair) {
  link = Link { ..link_over(knoll, airs: [air]), allowances }
  scene = Scene(link, 800.0, 400.0)
  for place in link.places() {
    limit = scene.section(link, heights, air, place.at.units).limit
    drawn = rise(scene, scene.judged_top(link, place), limit)
    expect (drawn * 1000.0 - F64(clearance.margin(link, heights, place, air))).abs() <= 1.0
  }
}

// 10 km from each end the earth rises 7.85 m, which looks like 5.90 m in standard air and 11.71 m
// in thin air.
test "the beam arches in standard air, and sags in thin air" {
  link = link_over(knoll)
  scene = Scene(link, 800.0, 400.0)
  straight = Spot { x: 0.0, y: scene.up.pixel(135.0) }
  expect (rise(scene, straight, scene.section(link, pair, standard, 10_000).middle) - 1.95).abs()
    < 0.01
  expect (rise(scene, straight, scene.section(link, pair, thin, 10_000).middle) + 3.87).abs() < 0.01
}

test "the ground and both masts are inside the picture" (sketch: samples.Sketch) {
  link = link_over(sketch.points())
  scene = Scene(link, 800.0, 400.0)
  tops = End.all.map(end => scene.on_mast(link, end, 60.0))
  for spot in tops
      + link.profile.points.flat_map(point => [scene.ground(point), scene.top(point)]) {
    expect 0.0 < spot.x < 800.0 and 0.0 < spot.y < scene.up.start
  }
}

test "every place's allowance is drawn, inside the picture" (
  sketch: samples.Sketch,
  allowances: Allowances,
) {
  link = Link { ..link_over(sketch.points()), allowances }
  scene = Scene(link, 800.0, 400.0)
  path = scene.allowance(link)
  for place in link.places().filter(it => clearance.allowance(link, it) > 0) {
    top = scene.judged_top(link, place)
    expect 0.0 < top.y and path.contains(top.text()) and path.contains(scene.top(place).text())
  }
}

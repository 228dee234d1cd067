import ./profile { Elevation, Point }
import ./samples { knoll, profile_of }

test "a margin is rounded against the link" {
  expect [-101, -1, 0, 99, 2599].map(margin)
    == ["0.2 m short", "0.1 m short", "0.0 m to spare", "0.0 m to spare", "2.5 m to spare"]
}

test "figures are written plainly" {
  expect kilometers(7.6) == "7.6 km" and kilometers(20) == "20 km" and kilometers(0) == "0 km"
  expect meters(13_689) == "13.7 m" and meters(-2349) == "-2.3 m"
  expect dollars(15_300) == "$15,300"
}

test "an obstacle is named after a landmark, if one is near" {
  profile = profile_of(knoll)
  expect obstacle(profile, knoll[2]) == "Trees on Knoll"
  expect obstacle(profile, Point { ..knoll[2], trees: 0 }) == "Knoll"
  expect obstacle(profile, Point { at: 6, ground: 0 }) == "Ground near Knoll"
  expect obstacle(profile, Point { at: 3.999, ground: 0, trees: 3 }) == "Trees"
}

test "low ground in the middle of a long path is put down to the earth's curve" {
  lake = profile_of([Point { at: 0, ground: 5 }, Point { at: 50, ground: 9 }])
  expect obstacle(lake, Point { at: 25, ground: 5 }) == "The earth's curve"
  expect obstacle(lake, Point { at: 25, ground: 6 }) == "Ground"
  expect obstacle(lake, Point { at: 1, ground: 5 }) == "Ground"
}

test "a hill between two higher masts isn't put down to the earth's curve" {
  hill = Point { at: 15, ground: 495 }
  valleys = profile_of([
    Point { at: 0, ground: 500 },
    Point { at: 10, ground: 100 },
    hill,
    Point { at: 20, ground: 100 },
    Point { at: 30, ground: 500 },
  ])

  expect obstacle(valleys, hill) == "Ground"
}

type LongPath = Int where 20 <= it <= 150

test "the earth's curve is only named where it lifts a point more than the land does" (
  length: LongPath,
  grounds: [Elevation; 5],
) {
  profile = profile_of(List.filled_by(5, i => Point {
    at: Kilometers.units(length * 250 * i),
    ground: grounds[i],
  }))

  for point in profile.points {
    curve = F64(point.at) * F64(profile.length - point.at) * 1000.0 / (2.0 * 6371.0)
    expect obstacle(profile, point) != "The earth's curve"
      or profile.points.all(other => F64(point.ground - other.ground) < curve)
  }
}

import fields
import json
import ./report { Line }
import ./samples { Sketch, Thousandths, profile_of }

fn bare(at: Distance, ground: Elevation) -> Point { Point { at, ground } }

// What the table says of a figure that's out of a column's range.
fn refusal(field: Str, figure: Int) -> Text {
  typed = Map.of([field], name => (Text(name), "{figure}"))
  found = fields.inspect<Line>(typed).first_where(it => it.name == field)
  "{found?.problem else panic("the figure is refused")}"
}

test "the messages of the ground's and the trees' types give their ranges" {
  expect refusal("ground", max_ground + 1) == "Enter from {min_ground} to {max_ground} m."
  expect refusal("trees", max_trees + 1) == "Enter from 0 to {max_trees} m."
}

test "a long stretch is filled in along a straight line" {
  profile = profile_of([bare(0, 100), Point { at: 10, ground: 200, trees: 20 }])
  expect profile.length == 10 and profile.points.size == 101
  expect profile.points[25] == Point { at: 2.5, ground: 125, trees: 5 }
}

test "a filled point is rounded up, so that it's never below the surveyed line" {
  profile = profile_of([bare(0, -0.1), Point { at: 10, ground: 0.1, trees: 0.1 }])
  expect profile.points[1] == Point { at: 0.1, ground: 0, trees: 0.1 }
  expect profile.points[50] == Point { at: 5, ground: 0, trees: 0.1 }
  expect profile.points[51] == Point { at: 5.1, ground: 0.1, trees: 0.1 }
}

test "points that are out of order, repeated or too few make no profile" {
  expect Profile.through([]) is none
  expect Profile.through([bare(0, 5)]) is none
  expect Profile.through([bare(1, 5), bare(9, 5)]) is none
  expect Profile.through([bare(0, 5), bare(0.199, 5)]) is none
  expect Profile.through([bare(0, 5), bare(4, 5), bare(4, 6), bare(9, 5)]) is none
  expect Profile.through([bare(0, 5), bare(6, 5), bare(4, 5), bare(9, 5)]) is none
}

test "every surveyed point is kept" (sketch: Sketch) {
  profile = profile_of(sketch.points())
  expect sketch.points().all(point => profile.points.has(point))
}

test "a survey from the other end gives the same ground" (sketch: Sketch) {
  backward =
    sketch.points().reversed().map(point => Point { ..point, at: sketch.length - point.at })
  expect profile_of(backward) == profile_of(sketch.points()).reversed()
}

test "saved text can't bring in a profile with a gap" {
  sparse = `{"length":9,"points":[{"at":0,"ground":1},{"at":9,"ground":1}]}`
  expect json.try_decode<Profile>(sparse) is none

  filled = profile_of([bare(0, 1), bare(9, 1)])
  expect json.try_decode<Profile>(json.encode(filled)) == filled
}

test "the nearest point is found on either side" {
  profile = profile_of([bare(0, 0), bare(10, 0)])
  expect [0, 49, 51, 9951, 20_000].map(meters => Int(profile.nearest(meters)))
    == [0, 0, 1, 100, 100]
}

test "stretching keeps the ends and the highest point" (sketch: Sketch, length: PathLength) {
  before = profile_of(sketch.points())
  after = before.stretched(length)
  expect after.first() == before.first() and after.last() == Point { ..before.last(), at: length }

  highest = after.points.map(point => point.top()).max() else panic("a profile has points")
  expect before.points.all(point => point.top() <= highest)
}

test "of points that are squeezed together, the highest stays" {
  profile = profile_of([bare(0, 0), bare(50.01, 7), bare(50.02, 9), bare(50.03, 8), bare(100, 0)])
  expect profile.stretched(1).points.has(bare(0.5, 9))
}

test "it's the treetops that count when points are squeezed together" {
  wood = Point { at: each(50.01, 50.03), ground: 2, trees: 20, name: "Wood" }
  around = [bare(0, 0), bare(50.02, 9), wood, bare(100, 0)].sorted_by(point => point.at)
  expect profile_of(around).stretched(1).points.has(Point { ..wood, at: 0.5 })
}

test "a point that's squeezed toward a mast doesn't take the place of its foot" {
  cliffs = [
    bare(0, 1), bare(0.001, 80), bare(0.002, 0), bare(149.998, 0), bare(149.999, 70), bare(150, 2),
  ]
  points = profile_of(cliffs).stretched(0.2).points
  expect points[..2] == [bare(0, 1), bare(0.001, 80)]
  expect points[points.size - 2..] == [bare(0.199, 70), bare(0.2, 2)]
}

test "doubling the length doubles each distance, and changes nothing else" (sketch: Sketch) {
  before = profile_of(Sketch { ..sketch, length: min(sketch.length, 75) }.points())
  expect before.stretched(before.length * 2).points
    == before.points.map(point => Point { ..point, at: point.at * 2 })
}

test "a point is put between its neighbors, or in place of another" {
  var profile = profile_of([bare(0, 0), bare(10, 0)])
  for point in [bare(0.15, 7), bare(0.2, 8), bare(0, 9)] { profile.put(point) }
  expect profile.points[..5]
    == [bare(0, 9), bare(0.1, 0), bare(0.15, 7), bare(0.2, 8), bare(0.3, 0)]
}

// The trees at a meter, in tenths, as one whole number over another.
fn trees_at(profile: Profile, meters: Int) -> (Int, Int) {
  next = max(profile.points.partition_point(point => point.at.units < meters), 1)
  (from, to) = (profile.points[next - 1], profile.points[next])
  (done, rest) = (meters - from.at.units, to.at.units - meters)
  (from.trees.units * rest + to.trees.units * done, done + rest)
}

test "a point that's set with a blank for its trees lowers no trees anywhere" (
  sketch: Sketch,
  place: Thousandths,
  ground: Elevation,
) {
  before = profile_of(sketch.points())
  var after = copy before
  after.put(before.entered(Kilometers.units(before.length.units * place / 1000), ground, none, ""))
  for point in before.checked().points + after.checked().points {
    (was, now) = (trees_at(before, point.at.units), trees_at(after, point.at.units))
    expect now.0 * was.1 >= was.0 * now.1
  }
}

// A filled point's ground and trees are each rounded up, which is where the 0.1 m comes from.
test "stretching puts no point more than 0.1 m above the old ones around it" (
  sketch: Sketch,
  length: PathLength,
) {
  before = profile_of(sketch.points())
  (from, to) = (before.length.units, length.units)
  for point in before.stretched(length).points {
    expect before.points.any(other => {
      is_near = (other.at.units * to - point.at.units * from).abs() <= from * (to / least_steps + 3)
      is_near and point.top() <= other.top() + 0.1
    })
  }
}

test "the places beside a mast keep to the straight lines as the points change" {
  var profile = profile_of([bare(0, 100), bare(10, 100)])
  profile.set_point(1, Point { at: 0.1, ground: 90, trees: 20 })
  expect profile.checked().points[1..7].map(it => "{it.at} {it.ground} {it.trees}") == [
    "0.010 99.0 2.0", "0.020 98.0 4.0", "0.030 97.0 6.0", "0.050 95.0 10.0", "0.100 90.0 20.0",
    "0.200 100.0 0.0",
  ]
}

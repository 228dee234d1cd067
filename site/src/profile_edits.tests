import ./samples { Sketch, Thousandths, bare, profile_of }
import ./places

test "stretching keeps the ends and the highest point" (sketch: Sketch, length: PathLength) {
  before = profile_of(sketch.points())
  after = stretched(before, length)
  expect after.first() == before.first() and after.last() == Point { ..before.last(), at: length }

  highest = after.points.map(point => point.top()).max() else panic("a profile has points")
  expect before.points.all(point => point.top() <= highest)
}

test "of points that are squeezed together, the highest stays" {
  profile = profile_of([bare(0, 0), bare(50.01, 7), bare(50.02, 9), bare(50.03, 8), bare(100, 0)])
  expect stretched(profile, 1).points.has(bare(0.5, 9))
}

test "it's the treetops that count when points are squeezed together" {
  wood = Point { at: each(50.01, 50.03), ground: 2, trees: 20, name: "Wood" }
  around = [bare(0, 0), bare(50.02, 9), wood, bare(100, 0)].sorted_by(point => point.at)
  expect stretched(profile_of(around), 1).points.has(Point { ..wood, at: 0.5 })
}

test "a point that's squeezed toward a mast doesn't take the place of its foot" {
  cliffs = [
    bare(0, 1), bare(0.001, 80), bare(0.002, 0), bare(149.998, 0), bare(149.999, 70), bare(150, 2),
  ]
  points = stretched(profile_of(cliffs), 0.2).points
  expect points[..2] == [bare(0, 1), bare(0.001, 80)]
  expect points[points.size - 2..] == [bare(0.199, 70), bare(0.2, 2)]
}

test "doubling the length doubles each distance, and changes nothing else" (sketch: Sketch) {
  before = profile_of(Sketch { ..sketch, length: min(sketch.length, 75) }.points())
  expect stretched(before, before.length * 2).points
    == before.points.map(point => Point { ..point, at: point.at * 2 })
}

test "a point is put between its neighbors, or in place of another" {
  var profile = profile_of([bare(0, 0), bare(10, 0)])
  for point in [bare(0.15, 7), bare(0.2, 8), bare(0, 9)] { put(edit profile, point) }
  expect profile.points[..5]
    == [bare(0, 9), bare(0.1, 0), bare(0.15, 7), bare(0.2, 8), bare(0.3, 0)]
}

// The trees at a meter, in tenths, as one whole number over another.
fn trees_at(profile: Profile, meters: Int) -> (Int, Int) {
  next = max(profile.points.partition_point(point => point.at.units < meters), 1)
  (from, to) = (profile.points[next - 1], profile.points[next])
  (done, rest) = (meters - from.at.units, to.at.units - meters)
  (from.trees.units * rest + to.trees.units * done, done + rest)
}

test "a point that's set with a blank for its trees lowers no trees anywhere" (
  sketch: Sketch,
  along: Thousandths,
  ground: Elevation,
) {
  before = profile_of(sketch.points())
  var after = copy before
  put(
    edit after,
    entered(before, Kilometers.units(before.length.units * along / 1000), ground, none, ""),
  )
  for point in places.along(before) + places.along(after) {
    (was, now) = (trees_at(before, point.at.units), trees_at(after, point.at.units))
    expect now.0 * was.1 >= was.0 * now.1
  }
}

// A filled point's ground and trees are each rounded up, which is where the 0.1 m comes from.
test "stretching puts no point more than 0.1 m above the old ones around it" (
  sketch: Sketch,
  length: PathLength,
) {
  before = profile_of(sketch.points())
  (from, to) = (before.length.units, length.units)
  for point in stretched(before, length).points {
    expect before.points.any(other => {
      is_near =
        (other.at.units * to - point.at.units * from).abs() <= from * (to / profile.least_steps + 3)
      is_near and point.top() <= other.top() + 0.1
    })
  }
}

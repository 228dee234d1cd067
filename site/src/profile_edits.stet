// The edits that move a profile's points, or add one.
import ./filling { is_filling, is_on_line, point_along }
import ./profile { Distance, Elevation, Kilometers, PathLength, Point, Profile, TreeHeight }

// The same shape over another length. Of points that land on the same meter, the highest is kept.
pub fn stretched(land: Profile, length: PathLength) -> Profile {
  claim never panics
  claim result.length == length
  claim result.first() == land.first() and result.last() == Point { ..land.last(), at: length }
  claim every point in land.points {
    any kept in result.points { stands_for(kept, length, point, land.length) }
  }

  var points: List<Point> = [land.first()]
  for i in 1..land.points.size - 1 {
    invariant points.size >= 1 and points[0] == land.first()
    invariant every j in 1..points.size { points[j - 1].at < points[j].at }
    invariant points[points.size - 1].at <= moved(land.points[i - 1].at, land.length, length)
    invariant every point in land.points[..i] {
      any kept in points { stands_for(kept, length, point, land.length) }
    }

    point = land.points[i]
    at = moved(point.at, land.length, length)
    proof moving_keeps_order(land.points[i - 1].at, point.at, land.length, length)
    if points[points.size - 1].at == at {
      if points[points.size - 1].top() >= point.top() { continue }
      _ = points.pop()
    }

    points.push(Point { ..point, at })
  }

  points.push(Point { ..land.last(), at: length })
  prove stands_for(points[points.size - 1], length, land.last(), land.length)

  Profile.through(points) else panic("stretching keeps the points in order")
}

// Where a point between the masts goes when the path is stretched. It's never onto a mast.
fn moved(at: Distance, old_length: PathLength, length: PathLength) -> Distance {
  require at <= old_length
  claim 0 < result < length
  claim if 0 < at < old_length {
    (result.units * old_length.units - at.units * length.units).abs() < old_length.units
  }

  scaled = at.mul_div(length.units, old_length.units, :half_even) else panic("it's on the path")
  Kilometers.units(scaled.units.clamp(1, length.units - 1))
}

proof fn moving_keeps_order(
  near: Distance,
  far: Distance,
  old_length: PathLength,
  length: PathLength,
) {
  require near < far <= old_length
  claim moved(near, old_length, length) <= moved(far, old_length, length)
}

// Whether a point on a stretched path is within a meter of an old point's place, and has treetops
// at least as high.
spec fn stands_for(kept: Point, length: PathLength, point: Point, old_length: PathLength) -> Bool {
  kept.ground.units + kept.trees.units >= point.ground.units + point.trees.units
    and (kept.at.units * old_length.units - point.at.units * length.units).abs() < old_length.units
}

// Adds a point, in place of any that's at the same distance.
pub fn put(edit land: Profile, take point: Point) {
  require point.at <= land.length
  claim never panics
  claim land.length == old land.length and land.points.has(point)
  claim every other in old land.points { other.at == point.at or land.points.has(other) }
  claim every other in land.points { other == point or (old land.points).has(other) }

  var points = land.points
  index = points.partition_point(other => other.at < point.at)
  if points[index].at == point.at { points[index] = point } else { points.insert(index, point) }
  land = Profile.through(points) else panic("the points are still in order")
}

// The point that Set point puts, with the figures that the planner has entered. She may leave the
// last two blank.
pub fn entered(
  land: Profile,
  at: Distance,
  ground: Elevation,
  trees: TreeHeight?,
  name: Str,
) -> Point {
  require at <= land.length
  claim result.at == at and result.ground == ground
  claim if trees is some(height) { result.trees == height }
  claim name.is_empty() or result.name == name

  // A blank never fells trees or erases a name, and doesn't make any up.
  claim if trees is none {
    every i in 1..land.points.size {
      (from, to) = (land.points[i - 1], land.points[i])
      (done, rest) = (at.units - from.at.units, to.at.units - at.units)
      if done >= 0 and rest >= 0 {
        is_on_line(result.trees.units, from.trees.units, to.trees.units, done, rest)
      }
    }
  }

  claim if name.is_empty() {
    (any point in land.points { point.at == at and point.name == result.name })
      or (result.name == "" and every point in land.points { point.at != at })
  }

  there = point_at(land, at)
  Point {
    at,
    ground,
    trees: trees else there.trees,
    name: if name.is_empty() { there.name } else { name },
  }
}

// The point at a distance, or else a new one on the straight lines between its neighbors.
fn point_at(land: Profile, at: Distance) -> Point {
  require at <= land.length
  claim never panics
  claim result.at == at
  claim land.points.has(result)
    or (result.name == "" and every point in land.points { point.at != at })
  claim every i in 1..land.points.size {
    if land.points[i - 1].at <= at <= land.points[i].at {
      result == land.points[i - 1]
        or result == land.points[i]
        or is_filling(result, land.points[i - 1], land.points[i])
    }
  }

  prove every later in 0..land.points.size {
    every earlier in 0..later { land.points[earlier].at < land.points[later].at }
  }

  next = land.points.partition_point(point => point.at < at)
  if land.points[next].at == at { return land.points[next] }
  point_along(land.points[next - 1], land.points[next], (at - land.points[next - 1].at).units)
}

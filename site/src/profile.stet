// The ground between the two masts, as a row of points from end A to end B.
import json { Json }
import ./physics { Meters, max_path_km }

// No two neighboring points are further apart than the path's length divided by this. Otherwise a
// long, flat stretch would hide the earth's bulge.
pub const least_steps = 100

pub const min_path_km = 0.2

pub type Kilometers = Decimal(3)
pub type Distance = Kilometers where 0 <= it <= max_path_km
pub type PathLength = Kilometers where min_path_km <= it <= max_path_km

pub const min_ground = -500
pub const max_ground = 9000
pub const max_trees = 500

pub type Tenths = Decimal(1)

// The table under Points shows these two messages when it refuses a figure. A message can't name a
// constant, so a test holds them to the ones above.
pub type Elevation = Tenths where min_ground <= it <= max_ground, "Enter from -500 to 9000 m."
pub type TreeHeight = Tenths where 0 <= it <= max_trees, "Enter from 0 to 500 m."

pub data Point is Json { at: Distance, ground: Elevation, trees: TreeHeight = 0, name: Text = "" }

// The elevation of the treetops, or of the ground where it's bare.
pub fn Point.top(self) -> Tenths { @ground + @trees }

pub type Profile { pub readonly length: PathLength, pub readonly points: List<Point> }
  claim @points.size >= 2 and @points[0].at == 0 and @points[@points.size - 1].at == @length
  claim every point in @points { point.at <= @length }
  claim every i in 1..@points.size { is_step(@points[i - 1], @points[i], @length) }

pub Profile is Json

fn is_step(from: Point, to: Point, length: PathLength) -> Bool {
  0 < to.at.units - from.at.units <= length.units / least_steps
}

// Takes surveyed points, which have to be in order from 0 km, and adds points on the straight line
// between any two that are far apart.
pub fn Profile.through(surveyed: [Point]) -> Profile? {
  claim never panics
  claim (result is not none) == is_survey(surveyed)
  claim if result is some(made) { made.length == surveyed[surveyed.size - 1].at }

  // No point is lost, and none is made up.
  claim if result is some(made) {
    every point in surveyed { made.points.has(point) }
  }

  claim if result is some(made) {
    every point in made.points {
      surveyed.has(point)
        or any i in 1..surveyed.size { is_filling(point, surveyed[i - 1], surveyed[i]) }
    }
  }

  // Points that leave no long gap are taken as they are.
  claim if result is some(made)
      and every i in 1..surveyed.size { is_step(surveyed[i - 1], surveyed[i], made.length) } {
    made.points == surveyed
  }

  length = try PathLength.of((try surveyed.last()).at)
  if surveyed[0].at != 0 { return none }
  var points: List<Point> = [surveyed[0]]
  for i in 1..surveyed.size {
    if surveyed[i].at <= surveyed[i - 1].at { return none }
    points.extend(points_between(surveyed[i - 1], surveyed[i], length.units / least_steps))
    points.push(surveyed[i])
  }

  Profile { length, points }
}

spec fn is_survey(points: [Point]) -> Bool {
  points.size >= 2
    and points[0].at == 0
    and points[points.size - 1].at >= 0.2
    and every i in 1..points.size { points[i - 1].at < points[i].at }
}

// Whether a point is between two others, with its ground and its trees on the straight lines.
spec fn is_filling(point: Point, from: Point, to: Point) -> Bool {
  (done, rest) = (point.at.units - from.at.units, to.at.units - point.at.units)
  done > 0
    and rest > 0
    and point.name == ""
    and is_on_line(point.ground.units, from.ground.units, to.ground.units, done, rest)
    and is_on_line(point.trees.units, from.trees.units, to.trees.units, done, rest)
}

// A height is never below the line, where it could hide an obstacle, nor a whole tenth above it.
spec fn is_on_line(tenths: Int, first: Int, second: Int, done: Int, rest: Int) -> Bool {
  (tenths - 1) * (done + rest) < first * rest + second * done <= tenths * (done + rest)
}

fn points_between(from: Point, to: Point, longest_step: Meters) -> List<Point> {
  require from.at < to.at and longest_step >= 2
  claim every point in result { is_filling(point, from, to) }
  claim if to.at.units - from.at.units <= longest_step { result.is_empty() }
  claim 0 < (result.first() else to).at.units - from.at.units <= longest_step
  claim 0 < to.at.units - (result.last() else from).at.units <= longest_step
  claim every i in 1..result.size {
    0 < result[i].at.units - result[i - 1].at.units <= longest_step
  }

  gap = (to.at - from.at).units
  var steps = gap.ceil_div(longest_step)

  // With an odd number of steps, no point falls on a half meter. So the same places are chosen
  // whichever end the survey starts from.
  if gap % steps != 0 and steps % 2 == 0 { steps += 1 }

  List.filled_by(steps - 1, i => point_along(from, to, (2 * gap * (i + 1) + steps) / (2 * steps)))
}

pub fn point_along(from: Point, to: Point, meters: Int) -> Point {
  require 0 < meters < to.at.units - from.at.units
  claim result.at.units == from.at.units + meters and is_filling(result, from, to)

  rest = (to.at - from.at).units - meters
  Point {
    at: from.at + Kilometers.units(meters),
    ground: blend(from.ground, to.ground, meters, rest),
    trees: blend(from.trees, to.trees, meters, rest),
  }
}

// The height on a straight line, `done` meters after `first` and `rest` before `second`.
fn blend(first: Elevation, second: Elevation, done: Meters, rest: Meters) -> Tenths {
  require done + rest > 0
  claim is_on_line(result.units, first.units, second.units, done, rest)
  claim min(first, second) <= result <= max(first, second)

  Tenths.units((first.units * rest + second.units * done).ceil_div(done + rest))
}

// The same ground, with a point at each place where a link is judged. Near a mast that takes more
// than the profile's own. They're never saved, so they keep to the straight lines after any edit.
pub fn Profile.checked(self) -> Profile {
  claim never panics
  claim result.length == @length
  claim every i in 1..result.points.size {
    is_close(result.points[i - 1], result.points[i], @length)
  }

  // It has every point, and the only others are those that bridge a gap.
  claim every place: Point {
    result.points.has(place)
      == (@points.has(place)
        or any i in 1..@points.size { bridges(place, @points[i - 1], @points[i], @length) })
  }

  var places: List<Point> = [@first()]
  for i in 1..@points.size {
    invariant i <= places.size <= @points[i - 1].at.units + 1
      and places[0] == @first()
      and places[places.size - 1] == @points[i - 1]
    invariant every j in 1..places.size {
      is_step(places[j - 1], places[j], @length) and is_close(places[j - 1], places[j], @length)
    }

    invariant every place: Point {
      places.has(place)
        == (@points[..i].has(place)
          or any j in 1..i { bridges(place, @points[j - 1], @points[j], @length) })
    }

    places.extend(places_between(@points[i - 1], @points[i], @length))
    places.push(@points[i])
  }

  Profile { length: @length, points: places }
}

// The zone widens fastest beside a mast, so places have to be closer together there.
fn is_close(from: Point, to: Point, length: PathLength) -> Bool {
  to.at.units - from.at.units <= max(10, min(from.at.units, length.units - to.at.units))
}

// Round distances from a mast, in meters, each no more than twice the one before. The last is a
// hundredth of the longest path, past which the points are close enough by themselves.
const rungs = [10, 20, 30, 50, 100, 200, 300, 500, 1000, 1500]

fn is_rung(at: Int, length: PathLength) -> Bool { rungs.has(at) or rungs.has(length.units - at) }

// Whether a place is on the straight lines across a gap that's too wide, at a rung from either
// mast.
pub spec fn bridges(place: Point, from: Point, to: Point, length: PathLength) -> Bool {
  not is_close(from, to, length) and is_rung(place.at.units, length) and is_filling(place, from, to)
}

fn places_between(from: Point, to: Point, length: PathLength) -> List<Point> {
  require is_step(from, to, length) and to.at <= length
  claim never panics
  claim result.size < to.at.units - from.at.units
  claim every place: Point { result.has(place) == bridges(place, from, to, length) }
  claim is_close(from, result.first() else to, length)
  claim is_close(result.last() else from, to, length)
  claim every i in 1..result.size {
    result[i - 1].at < result[i].at and is_close(result[i - 1], result[i], length)
  }

  var places = List<Point>()
  if is_close(from, to, length) { return places }
  for at in from.at.units + 1..to.at.units {
    invariant every place: Point {
      places.has(place) == (place.at.units < at and bridges(place, from, to, length))
    }

    invariant has_no_rung((places.last() else from).at.units, at, length)

    if is_rung(at, length) { places.push(point_along(from, to, at - from.at.units)) }
  }

  places
}

spec fn has_no_rung(from: Int, to: Int, length: PathLength) -> Bool {
  every rung in rungs { not from < rung < to and not from < length.units - rung < to }
}

pub fn Profile.first(self) -> Point { @points[0] }
pub fn Profile.last(self) -> Point { @points[@points.size - 1] }

// The same ground, seen from the other end.
pub fn Profile.reversed(self) -> Profile {
  claim result.length == @length and result.points.size == @points.size
  claim every i, point in @points {
    result.points[@points.size - 1 - i] == Point { ..point, at: @length - point.at }
  }

  points = @points.reversed().map(point => Point { ..point, at: @length - point.at })
  Profile { length: @length, points }
}

// The same shape over another length. Of points that land on the same meter, the highest is kept.
pub fn Profile.stretched(self, length: PathLength) -> Profile {
  claim never panics
  claim result.length == length
  claim result.first() == @first() and result.last() == Point { ..@last(), at: length }
  claim every point in @points {
    any kept in result.points { stands_for(kept, length, point, @length) }
  }

  var points: List<Point> = [@first()]
  for i in 1..@points.size - 1 {
    invariant points.size >= 1 and points[0] == @first()
    invariant every j in 1..points.size { points[j - 1].at < points[j].at }
    invariant points[points.size - 1].at <= moved(@points[i - 1].at, @length, length)
    invariant every point in @points[..i] {
      any kept in points { stands_for(kept, length, point, @length) }
    }

    point = @points[i]
    at = moved(point.at, @length, length)
    proof moving_keeps_order(@points[i - 1].at, point.at, @length, length)
    if points[points.size - 1].at == at {
      if points[points.size - 1].top() >= point.top() { continue }
      _ = points.pop()
    }

    points.push(Point { ..point, at })
  }

  points.push(Point { ..@last(), at: length })
  prove stands_for(points[points.size - 1], length, @last(), @length)

  Profile.through(points) else panic("stretching keeps the points in order")
}

// Where a point between the masts goes when the path is stretched. It's never onto a mast.
fn moved(at: Distance, old_length: PathLength, length: PathLength) -> Distance {
  require at <= old_length
  claim 0 < result < length
  claim if 0 < at < old_length {
    (result.units * old_length.units - at.units * length.units).abs() < old_length.units
  }

  scaled = at.mul_div(length.units, old_length.units, :half_even) else panic("it's on the path")
  Kilometers.units(scaled.units.clamp(1, length.units - 1))
}

proof fn moving_keeps_order(
  near: Distance,
  far: Distance,
  old_length: PathLength,
  length: PathLength,
) {
  require near < far <= old_length
  claim moved(near, old_length, length) <= moved(far, old_length, length)
}

// Whether a point on a stretched path is within a meter of an old point's place, and has treetops
// at least as high.
spec fn stands_for(kept: Point, length: PathLength, point: Point, old_length: PathLength) -> Bool {
  kept.ground.units + kept.trees.units >= point.ground.units + point.trees.units
    and (kept.at.units * old_length.units - point.at.units * length.units).abs() < old_length.units
}

// The position of the point that's nearest to a place on the path.
pub fn Profile.nearest(self, meters: Meters) -> Size {
  claim result < @points.size
  claim every point in @points {
    (@points[result].at.units - meters).abs() <= (point.at.units - meters).abs()
  }

  after = min(@points.partition_point(point => point.at.units < meters), @points.size - 1)
  if after == 0 { return 0 }
  is_nearer = meters - @points[after - 1].at.units <= @points[after].at.units - meters
  if is_nearer { after - 1 } else { after }
}

pub fn Profile.has_point_at(self, at: Distance) -> Bool { @points[@nearest(at.units)].at == at }

// Changes what's at a point, which stays where it is.
pub fn Profile.set_point(edit self, index: Size, take point: Point) {
  require index < @points.size
  claim @length == old @length and @points.size == old @points.size
  claim every i, before in old @points {
    @points[i] == if i == index { Point { ..point, at: before.at } } else { before }
  }

  @points[index] = Point { ..point, at: @points[index].at }
}

// Adds a point, in place of any that's at the same distance.
pub fn Profile.put(edit self, take point: Point) {
  require point.at <= @length
  claim never panics
  claim @length == old @length and @points.has(point)
  claim every other in old @points { other.at == point.at or @points.has(other) }
  claim every other in @points { other == point or (old @points).has(other) }

  var points = @points
  index = points.partition_point(other => other.at < point.at)
  if points[index].at == point.at { points[index] = point } else { points.insert(index, point) }
  self = Profile.through(points) else panic("the points are still in order")
}

// A point with the figures that the planner has entered for it. She may leave the last two blank.
pub fn Profile.entered(
  self,
  at: Distance,
  ground: Elevation,
  trees: TreeHeight?,
  name: Str,
) -> Point {
  require at <= @length
  claim result.at == at and result.ground == ground
  claim if trees is some(height) { result.trees == height }
  claim name.is_empty() or result.name == name

  // A blank never fells trees or erases a name, and doesn't make any up.
  claim if trees is none {
    every i in 1..@points.size {
      (from, to) = (@points[i - 1], @points[i])
      (done, rest) = (at.units - from.at.units, to.at.units - at.units)
      if done >= 0 and rest >= 0 {
        is_on_line(result.trees.units, from.trees.units, to.trees.units, done, rest)
      }
    }
  }

  claim if name.is_empty() {
    (any point in @points { point.at == at and point.name == result.name })
      or (result.name == "" and every point in @points { point.at != at })
  }

  there = @point_at(at)
  Point {
    at,
    ground,
    trees: trees else there.trees,
    name: if name.is_empty() { there.name } else { name },
  }
}

// The point at a distance, or else the place there on the straight lines between its neighbors.
fn Profile.point_at(self, at: Distance) -> Point {
  require at <= @length
  claim never panics
  claim result.at == at
  claim @points.has(result) or (result.name == "" and every point in @points { point.at != at })
  claim every i in 1..@points.size {
    if @points[i - 1].at <= at <= @points[i].at {
      result == @points[i - 1]
        or result == @points[i]
        or is_filling(result, @points[i - 1], @points[i])
    }
  }

  prove every later in 0..@points.size {
    every earlier in 0..later { @points[earlier].at < @points[later].at }
  }

  next = @points.partition_point(point => point.at < at)
  if @points[next].at == at { return @points[next] }
  point_along(@points[next - 1], @points[next], (at - @points[next - 1].at).units)
}

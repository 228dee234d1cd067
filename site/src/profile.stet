// The ground between the two masts, as a row of points from end A to end B.
import json { Json }
import ./filling { is_filling, points_between }
import ./physics { Meters, max_path_km }

// No two neighboring points are further apart than the path's length divided by this. Otherwise a
// long, flat stretch would hide the earth's bulge.
pub const least_steps = 100

pub const min_path_km = 0.2

pub type Kilometers = Decimal(3)
pub type Distance = Kilometers where 0 <= it <= max_path_km
pub type PathLength = Kilometers where min_path_km <= it <= max_path_km

pub const min_ground = -500
pub const max_ground = 9000
pub const max_trees = 500

pub type Tenths = Decimal(1)

// The table under Points shows these two messages when it refuses a figure. A message can't name a
// constant, so a test holds them to the ones above.
pub type Elevation = Tenths where min_ground <= it <= max_ground, "Enter from -500 to 9000 m."
pub type TreeHeight = Tenths where 0 <= it <= max_trees, "Enter from 0 to 500 m."

pub data Point is Json { at: Distance, ground: Elevation, trees: TreeHeight = 0, name: Text = "" }

// The elevation of the treetops, or of the ground where it's bare.
pub fn Point.top(self) -> Tenths { @ground + @trees }

pub type Profile { pub readonly length: PathLength, pub readonly points: List<Point> }
  claim @points.size >= 2 and @points[0].at == 0 and @points[@points.size - 1].at == @length
  claim every point in @points { point.at <= @length }
  claim every i in 1..@points.size { is_step(@points[i - 1], @points[i], @length) }

pub Profile is Json

pub fn is_step(from: Point, to: Point, length: PathLength) -> Bool {
  0 < to.at.units - from.at.units <= length.units / least_steps
}

// Takes surveyed points, which have to be in order from 0 km, and adds points on the straight line
// between any two that are far apart.
pub fn Profile.through(surveyed: [Point]) -> Profile? {
  claim never panics
  claim (result is not none) == is_survey(surveyed)
  claim if result is some(made) { made.length == surveyed[surveyed.size - 1].at }

  // No point is lost, and none is made up.
  claim if result is some(made) {
    every point in surveyed { made.points.has(point) }
  }

  claim if result is some(made) {
    every point in made.points {
      surveyed.has(point)
        or any i in 1..surveyed.size { is_filling(point, surveyed[i - 1], surveyed[i]) }
    }
  }

  // Points that leave no long gap are taken as they are.
  claim if result is some(made)
      and every i in 1..surveyed.size { is_step(surveyed[i - 1], surveyed[i], made.length) } {
    made.points == surveyed
  }

  length = try PathLength.of((try surveyed.last()).at)
  if surveyed[0].at != 0 { return none }
  var points: List<Point> = [surveyed[0]]
  for i in 1..surveyed.size {
    if surveyed[i].at <= surveyed[i - 1].at { return none }
    points.extend(points_between(surveyed[i - 1], surveyed[i], length.units / least_steps))
    points.push(surveyed[i])
  }

  Profile { length, points }
}

spec fn is_survey(points: [Point]) -> Bool {
  points.size >= 2
    and points[0].at == 0
    and points[points.size - 1].at >= 0.2
    and every i in 1..points.size { points[i - 1].at < points[i].at }
}

pub fn Profile.first(self) -> Point { @points[0] }
pub fn Profile.last(self) -> Point { @points[@points.size - 1] }

// The same ground, seen from the other end.
pub fn Profile.reversed(self) -> Profile {
  claim result.length == @length and result.points.size == @points.size
  claim every i, point in @points {
    result.points[@points.size - 1 - i] == Point { ..point, at: @length - point.at }
  }

  points = @points.reversed().map(point => Point { ..point, at: @length - point.at })
  Profile { length: @length, points }
}

// The position of the point that's nearest to a distance from end A.
pub fn Profile.nearest(self, meters: Meters) -> Size {
  claim result < @points.size
  claim every point in @points {
    (@points[result].at.units - meters).abs() <= (point.at.units - meters).abs()
  }

  nearest_of(@points, meters)
}

// The same, for any list that's in order, as a link's places are too.
pub fn nearest_of(points: [Point], meters: Meters) -> Size {
  require not points.is_empty()
  claim result < points.size
  claim if every i in 1..points.size { points[i - 1].at < points[i].at } {
    every point in points {
      (points[result].at.units - meters).abs() <= (point.at.units - meters).abs()
    }
  }

  after = min(points.partition_point(point => point.at.units < meters), points.size - 1)
  if after == 0 { return 0 }
  is_nearer = meters - points[after - 1].at.units <= points[after].at.units - meters
  if is_nearer { after - 1 } else { after }
}

pub fn Profile.has_point_at(self, at: Distance) -> Bool { @points[@nearest(at.units)].at == at }

// Changes what's at a point, which stays where it is.
pub fn Profile.overwrite(edit self, index: Size, take point: Point) {
  require index < @points.size
  claim @length == old @length and @points.size == old @points.size
  claim every i, before in old @points {
    @points[i] == if i == index { Point { ..point, at: before.at } } else { before }
  }

  @points[index] = Point { ..point, at: @points[index].at }
}

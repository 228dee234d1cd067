// Fills the gap between two points, along the straight lines of their ground and their trees.
import ./physics { Meters }
import ./profile { Kilometers, Point, Tenths, max_ground, max_trees, min_ground }

// Whether a point is between two others, with its ground and its trees on the straight lines.
pub spec fn is_filling(point: Point, from: Point, to: Point) -> Bool {
  (done, rest) = (point.at.units - from.at.units, to.at.units - point.at.units)
  done > 0
    and rest > 0
    and point.name == ""
    and is_on_line(point.ground.units, from.ground.units, to.ground.units, done, rest)
    and is_on_line(point.trees.units, from.trees.units, to.trees.units, done, rest)
}

// A height is never below the line, where it could hide an obstacle, nor a whole tenth above it.
pub spec fn is_on_line(tenths: Int, first: Int, second: Int, done: Int, rest: Int) -> Bool {
  (tenths - 1) * (done + rest) < first * rest + second * done <= tenths * (done + rest)
}

pub fn points_between(from: Point, to: Point, longest_step: Meters) -> List<Point> {
  require from.at < to.at and longest_step >= 2
  claim every point in result { is_filling(point, from, to) }
  claim if to.at.units - from.at.units <= longest_step { result.is_empty() }
  claim 0 < (result.first() else to).at.units - from.at.units <= longest_step
  claim 0 < to.at.units - (result.last() else from).at.units <= longest_step
  claim every i in 1..result.size {
    0 < result[i].at.units - result[i - 1].at.units <= longest_step
  }

  gap = (to.at - from.at).units
  var steps = gap.ceil_div(longest_step)

  // With an odd number of steps, no point falls on a half meter. So the same places are chosen
  // whichever end the survey starts from.
  if gap % steps != 0 and steps % 2 == 0 { steps += 1 }

  List.filled_by(steps - 1, i => point_along(from, to, (2 * gap * (i + 1) + steps) / (2 * steps)))
}

pub fn point_along(from: Point, to: Point, meters: Int) -> Point {
  require 0 < meters < to.at.units - from.at.units
  claim result.at.units == from.at.units + meters and is_filling(result, from, to)

  rest = (to.at - from.at).units - meters
  Point {
    at: from.at + Kilometers.units(meters),
    ground: blend(from.ground, to.ground, meters, rest),
    trees: blend(from.trees, to.trees, meters, rest),
  }
}

// The ground's elevation, or the trees' height.
type GroundOrTrees = Tenths where min(min_ground, 0) <= it <= max(max_ground, max_trees)

// The height on a straight line, `done` meters after `first` and `rest` before `second`.
fn blend(first: GroundOrTrees, second: GroundOrTrees, done: Meters, rest: Meters) -> Tenths {
  require done + rest > 0
  claim is_on_line(result.units, first.units, second.units, done, rest)
  claim min(first, second) <= result <= max(first, second)

  Tenths.units((first.units * rest + second.units * done).ceil_div(done + rest))
}

// Puts a survey's points on whole meters, in the same way from either end.
import ./filling { point_along }
import ./physics { max_path_km }
import ./profile { Distance, Elevation, Kilometers, PathLength, Point, Tenths, TreeHeight }

// Kilometers to the nanometer, which is as fine as a float is at 150 km.
pub type Exact = Decimal(12)

// Any distance whose nearest meter is on the longest path.
pub type ExactDistance = Exact where 0 <= it < Exact(max_path_km) + 0.0005

type ToMicrometers = Decimal(9)

// A point as its file has it, at a distance from the first.
pub data Surveyed { at: ExactDistance, ground: Elevation, trees: TreeHeight, name: Text }

pub fn nearest_meter(at: ExactDistance) -> Distance {
  Kilometers.from_decimal(at, :half_up) else panic("it's on the longest path")
}

// Whether two distances are on the same meter, whichever end they're counted from.
pub fn are_crowded(near: ExactDistance, far: ExactDistance, end: ExactDistance) -> Bool {
  require near <= far <= end

  nearest_meter(near) == nearest_meter(far)
    and nearest_meter(end - near) == nearest_meter(end - far)
}

// The points have to be in order from 0 km. It's none if the path is too short.
pub fn points_of(surveyed: [Surveyed]) -> List<Point>? {
  end = (try surveyed.last()).at
  length = try PathLength.of(nearest_meter(end))
  var landed = List<Point>()
  for it in surveyed {
    (low, high) = meters_for(it.at, end, length)
    if low < high {
      landed.push(Point { at: low, ground: it.ground, trees: it.trees })
    }

    landed.push(Point { at: high, ground: it.ground, trees: it.trees, name: it.name })
  }

  merged(with_slopes_held(landed))
}

// The meters that a point is kept at, once a path that ends at `end` is stretched to `length`. It's
// measured from each mast, which gives the same meter twice unless it's half way between two.
fn meters_for(at: ExactDistance, end: ExactDistance, length: PathLength) -> (Distance, Distance) {
  require at <= end and nearest_meter(end) == length
  claim never panics
  claim result.0 <= result.1 <= min(result.0 + 0.001, length)
  claim is_near(result.0, at, end, length) and is_near(result.1, at, end, length)

  (length - meter_from_mast(end - at, end, length), meter_from_mast(at, end, length))
}

// Whether a meter is within half a meter and a micrometer of a point's place on the stretched path,
// or is the first from a mast that the point is closer to. Only a foot is ever at a mast.
spec fn is_near(
  meter: Kilometers,
  at: ExactDistance,
  end: ExactDistance,
  length: PathLength,
) -> Bool {
  off = meter.units * end.units - at.units * length.units
  (meter == 0) == (at == 0)
    and (meter == length) == (at == end)
    and (1_000_000 * off.abs() <= 500_001 * end.units
      or (meter == 0.001 and off > 0)
      or (meter == length - 0.001 and off < 0))
}

// From the other end, a point is kept at the same places.
pub proof fn either_end_gives_the_same_meters(
  at: ExactDistance,
  end: ExactDistance,
  length: PathLength,
) {
  require at <= end and nearest_meter(end) == length

  spec here = meters_for(at, end, length)
  claim meters_for(end - at, end, length) == (length - here.1, length - here.0)
}

// A point that's between the masts stays so, since the ground at a foot carries the antenna.
fn meter_from_mast(at: ExactDistance, end: ExactDistance, length: PathLength) -> Distance {
  require at <= end and nearest_meter(end) == length
  claim is_near(result, at, end, length)

  // Half way goes up, so the measures from the two masts together cover the path.
  claim 2 * (at.units * length.units - result.units * end.units) < end.units
    or result == length - 0.001

  // Going by the micrometer keeps a float's last digits from deciding what's half way.
  stretched = ToMicrometers.units(length.units * 1_000_000).mul_div(at.units, end.units, :half_up)
    else panic("it's on the path")
  meter = Kilometers.from_decimal(stretched, :half_up) else panic("it's on the path")
  prove ((meter.units * 1_000_000 - stretched.units) * end.units).abs() <= 500_000 * end.units
  if 0 < at < end { meter.clamp(0.001, length - 0.001) } else { meter }
}

// Points that share a meter are about to be raised to the highest of them. A point on the next
// meter keeps that from lifting the whole line to a distant neighbor.
fn with_slopes_held(points: [Point]) -> List<Point> {
  var held: List<Point> = [points[0]]
  for i in 1..points.size {
    (from, to) = (points[i - 1], points[i])
    gap = (to.at - from.at).units
    if gap > 1 and points.get(i - 2)?.at == from.at { held.push(point_along(from, to, 1)) }
    if gap > 1 and points.get(i + 1)?.at == to.at { held.push(point_along(from, to, gap - 1)) }
    held.push(to)
  }

  held
}

fn merged(points: [Point]) -> List<Point> {
  var kept = List<Point>(), start = 0
  for i, point in points {
    if points.get(i + 1)?.at == point.at { continue }
    kept.push(highest(points[start..i + 1]))
    start = i + 1
  }

  kept
}

// One point for several, with the highest ground and the highest treetops of any.
fn highest(points: [Point]) -> Point {
  require not points.is_empty()
  claim result.at == points[0].at
  claim every point in points {
    result.ground >= point.ground
      and result.top() >= point.top()
      and (point.trees == 0 or result.trees > 0)
  }

  claim any point in points { result.ground == point.ground }
  claim any point in points { result.top() <= point.top() + 0.1 }

  ground = points.map(it => it.ground).max() else panic("there's a point")
  top = points.map(it => it.top()).max() else panic("there's a point")

  // Trees that are below another point's ground may still grow past it.
  least_trees: Tenths = if points.any(it => it.trees > 0) { 0.1 } else { 0 }
  names = points.map(it => it.name).filter(name => not name.is_empty())
  Point { at: points[0].at, ground, trees: max(top - ground, least_trees), name: names.join(", ") }
}

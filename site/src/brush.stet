// The ways to shape a profile by hand.
import math
import ./physics { Meters }
import ./profile {
  Elevation, Point, Profile, Tenths, TreeHeight, max_ground, max_trees, min_ground,
}
import ./scale { whole }

// What the pointer is on in the side view. `elevation` is in meters above sea level.
pub data Aim { at: Meters, elevation: F64 }

pub type Layer = ground | trees

// A hill's slopes reach this share of the path to each side.
const hill_reach = 0.11

// Raises a smooth hill, or digs a hollow if `rise` is negative. The trees go with the ground.
pub fn pull_hill(edit land: Profile, center: Meters, rise: F64) {
  reach = F64(land.length.units) * hill_reach
  for index, point in copy land.points {
    away = F64(point.at.units - center).abs() / reach
    if away >= 1.0 { continue }
    lift = rise * (1.0 + (math.pi * away).cos()) / 2.0
    land.overwrite(index, Point { ..point, ground: ground_near(F64(point.ground) + lift) })
  }
}

// Brings the ground or the treetops to a straight line, so that a quick stroke misses no point.
pub fn draw_line(edit land: Profile, layer: Layer, from: Aim, to: Aim) {
  for index in land.nearest(min(from.at, to.at))..=land.nearest(max(from.at, to.at)) {
    var point = copy land.points[index]
    elevation = elevation_between(from, to, point.at.units)
    match layer {
      :ground => point.ground = ground_near(elevation)
      :trees => point.trees = trees_near(elevation - F64(point.ground))
    }

    land.overwrite(index, point)
  }
}

fn elevation_between(from: Aim, to: Aim, at: Meters) -> F64 {
  if from.at == to.at { return to.elevation }
  along = (F64(at - from.at) / F64(to.at - from.at)).clamp(0.0, 1.0)
  from.elevation + (to.elevation - from.elevation) * along
}

fn ground_near(meters: F64) -> Elevation { tenths_near(meters).clamp(min_ground, max_ground) }

fn trees_near(meters: F64) -> TreeHeight { tenths_near(meters).clamp(0, max_trees) }

fn tenths_near(meters: F64) -> Tenths { Tenths.units(whole(meters * 10.0)) }

// Profiles for the other tests to use.
import ./profile { Elevation, Kilometers, PathLength, Point, Profile, TreeHeight }

pub fn profile_of(points: [Point]) -> Profile {
  Profile.through(points) else panic("these points make a profile")
}

pub type Thousandths = Int where 0 <= it <= 1000
pub data Bump { place: Thousandths, ground: Elevation, trees: TreeHeight }

// A generated profile, since generated points would seldom be in order.
pub data Sketch { length: PathLength, bumps: List<Bump> }

pub fn Sketch.points(self) -> List<Point> {
  var by_meter = Map<Int, Point>()
  ends = [Bump { place: 0, ground: 0, trees: 0 }, Bump { place: 1000, ground: 0, trees: 0 }]
  for bump in ends + @bumps {
    meters = @length.units * bump.place / 1000
    by_meter[meters] = Point {
      at: Kilometers.units(meters),
      ground: bump.ground,
      trees: bump.trees,
    }
  }

  by_meter.values().sorted_by(point => point.at)
}

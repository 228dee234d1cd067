// Profiles and links for the other tests to use.
import ./allowances { Allowances }
import ./k_factor { Fraction, KFactor, Term }
import ./link { Air, Link }
import ./mast { Mast }
import ./profile { Distance, Elevation, Kilometers, PathLength, Point, Profile, TreeHeight }

pub fn bare(at: Distance, ground: Elevation) -> Point { Point { at, ground } }

pub fn profile_of(points: [Point]) -> Profile {
  Profile.through(points) else panic("these points make a profile")
}

// A survey's text, from its lines with spaces between them. A third cell is the trees, and a fourth
// is the name.
pub fn survey_of(lines: Str) -> Text {
  cells = lines.words().list()[0].split(',').list().size
  headings = ["distance_km", "ground_m", "trees_m", "name"][..cells]
  "{headings.join(",")}\n{lines.replace(" ", "\n")}\n"
}

// 50 km of open water.
pub const lake = survey_of("0,0 50,0")

pub type Thousandths = Int where 0 <= it <= 1000
pub data Bump { along: Thousandths, ground: Elevation, trees: TreeHeight }

// A generated profile, since generated points would seldom be in order.
pub data Sketch { length: PathLength, bumps: List<Bump> }

pub fn Sketch.points(self) -> List<Point> {
  var by_meter = Map<Int, Point>()
  ends = [Bump { along: 0, ground: 0, trees: 0 }, Bump { along: 1000, ground: 0, trees: 0 }]
  for bump in ends + @bumps {
    meters = @length.units * bump.along / 1000
    by_meter[meters] = Point {
      at: Kilometers.units(meters),
      ground: bump.ground,
      trees: bump.trees,
    }
  }

  by_meter.values().sorted_by(point => point.at)
}

pub fn fraction(over: Term, under: Term) -> KFactor { :fraction(Fraction { over, under }) }

pub const standard = Air { name: "Standard", k: :decimal(1.33) }
pub const thin = Air { name: "Sub-refractive", k: :decimal(0.67) }

// A 6 GHz link between two empty 60 m masts.
pub fn link_over(points: [Point], airs: List<Air> = [standard, thin]) -> Link {
  Link {
    profile: profile_of(points),
    frequency: 6,
    airs,
    a: Mast { name: "West", height: 60, price: 100 },
    b: Mast { name: "East", height: 60, price: 300 },
  }
}

// 20 km, with a wooded knoll 5 km from end A.
pub const knoll: List<Point> = [
  Point { at: 0, ground: 100 },
  Point { at: 4.9, ground: 50 },
  Point { at: 5, ground: 105, trees: 12, name: "Knoll" },
  Point { at: 5.1, ground: 50 },
  Point { at: 20, ground: 120 },
]

// 50 km at 2.4 GHz, falling evenly from 500 m at each mast to the sea in the middle.
pub fn valley() -> Link {
  slopes = [
    Point { at: 0, ground: 500 },
    Point { at: 25, ground: 0 },
    Point { at: 50, ground: 500 },
  ]
  var link = link_over(slopes, airs: [standard])
  (link.frequency, link.b.price) = (2.4, 100)
  link
}

// 10 km of level ground at 100 m, with trees of 20 m half way. From 35 m at both ends, the beam has
// 2.353 m to spare over them.
pub fn wood(allowances: Allowances = Allowances {}) -> Link {
  points = [
    Point { at: 0, ground: 100 },
    Point { at: 4.9, ground: 100 },
    Point { at: 5, ground: 100, trees: 20 },
    Point { at: 5.1, ground: 100 },
    Point { at: 10, ground: 100 },
  ]

  var link = link_over(points, airs: [standard])
  (link.b.price, link.allowances) = (100, allowances)
  link
}

// That link, written out as the page saved it before it had allowances, or with `more` fields.
pub fn old_wood(more: Str = "") -> Text {
  points = List.filled_by(101, i => {
    trees = if i == 50 { 20 } else { 0 }
    "\{\"at\":{i / 10}.{i % 10}00,\"ground\":100.0,\"trees\":{trees}.0,\"name\":\"\"}"
  })

  `{"link":{"profile":{"length":10.000,"points":[`
    + points.join(",")
    + `]},"frequency":6.000,"airs":[{"name":"Standard","k":1.33,"share":100}],`
    + `"a":{"name":"West","height":60,"price":100,"taken":[]},`
    + `"b":{"name":"East","height":60,"price":100,"taken":[]}`
    + more
    + `},"heights":{"a":35,"b":35}}`
}

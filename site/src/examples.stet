// Made-up links to start from. Each has a different kind of trouble.
import ./link { Air, Link, Pair }
import ./mast { Mast, Span }
import ./plan { Plan }
import ./profile { Kilometers, PathLength, Point, Profile, Tenths }

pub table Example | title: Str {
  ridges          | "Two ridges, 24 km"
  flats           | "Salt flats, 48 km"
  forest          | "Forest hop, 3.6 km"
  blank           | "Level ground, 12 km"
}

pub fn Example.plan(self) -> Plan {
  match self {
    :ridges => Plan(ridges(), Pair { a: 30, b: 28 })
    :flats => Plan(flats(), Pair { a: 50, b: 45 })
    :forest => Plan(forest(), Pair { a: 22, b: 21 })
    :blank => Plan(blank(), Pair { a: 25, b: 25 })
  }
}

pub fn is_untouched(plan: Plan) -> Bool { Example.all.any(example => example.plan() == plan) }

const usual_airs: List<Air> = [
  Air { name: "Standard", k: :decimal(1.33) },
  Air { name: "Sub-refractive", k: :decimal(0.67) },
  Air { name: "Super-refractive", k: :decimal(3) },
]

fn ridges() -> Link {
  hills = [
    Hill { at: 0.0, width: 2.6, rise: 62.0 },
    Hill { at: 7.6, width: 2.5, rise: 56.0, trees: 14.0, name: "Miller's Ridge" },
    Hill { at: 12.8, width: 1.3, rise: 14.0, trees: 9.0 },
    Hill { at: 17.4, width: 2.0, rise: 61.0, name: "Crow Hill" },
    Hill { at: 24.0, width: 2.4, rise: 54.0 },
  ]

  Link {
    profile: landscape(24, base: 120.0, roughness: 1.6, hills: hills),
    frequency: 6,
    airs: usual_airs,
    a: Mast { name: "Ashby", height: 70, price: 180, taken: [Span { from: 44, to: 50 }] },
    b: Mast { name: "Brook End", height: 60, price: 240, taken: [Span { from: 17, to: 22 }] },
  }
}

fn flats() -> Link {
  hills = [
    Hill { at: 0.0, width: 3.4, rise: 42.0 },
    Hill { at: 33.2, width: 1.2, rise: 7.0, name: "Gull Dune" },
    Hill { at: 48.0, width: 4.0, rise: 30.0 },
  ]

  Link {
    profile: landscape(48, base: 610.0, roughness: 0.2, hills: hills),
    frequency: 7.5,
    airs: usual_airs,
    a: Mast { name: "North Bluff", height: 90, price: 260, taken: [Span { from: 70, to: 78 }] },
    b: Mast { name: "Pump Station", height: 90, price: 200 },
  }
}

fn forest() -> Link {
  hills = [
    Hill { at: 0.0, width: 0.5, rise: 9.0 },
    Hill { at: 1.05, width: 0.42, rise: 6.0, trees: 21.0, name: "Old Pines" },
    Hill { at: 2.55, width: 0.36, rise: 10.0, trees: 15.0, name: "Birch Wood" },
    Hill { at: 3.6, width: 0.4, rise: 11.0 },
  ]

  Link {
    profile: landscape(3.6, base: 42.0, roughness: 0.4, hills: hills),
    frequency: 18,
    airs: usual_airs,
    a: Mast { name: "School", height: 36, price: 90, taken: [Span { from: 30, to: 33 }] },
    b: Mast { name: "Water Tower", height: 32, price: 140, taken: [Span { from: 14, to: 19 }] },
  }
}

fn blank() -> Link {
  Link {
    profile: landscape(12, base: 100.0, roughness: 0.0, hills: []),
    frequency: 11,
    airs: usual_airs,
    a: Mast { name: "West", height: 60, price: 100 },
    b: Mast { name: "East", height: 60, price: 100 },
  }
}

// A bell-shaped hill, with any trees on its upper slopes. `at` and `width` are in kilometers.
data Hill { at: F64, width: F64, rise: F64, trees: F64 = 0.0, name: Text = "" }

fn Hill.fullness(self, kilometers: F64) -> F64 {
  widths = (kilometers - @at) / @width
  (-widths * widths).exp()
}

const steps = 120

fn landscape(length: PathLength, base: F64, roughness: F64, hills: [Hill]) -> Profile {
  var points = List.filled_by(steps + 1, step => {
    at = Kilometers.units(length.units * step / steps)
    ripple = (F64(step) * 0.47).sin() + 0.5 * (F64(step) * 1.13).sin()
    ground = base + roughness * ripple + hills.sum(hill => hill.rise * hill.fullness(F64(at)))
    wooded = hills.filter(hill => hill.fullness(F64(at)) > 0.4)
    trees = wooded.sum(hill => hill.trees * (0.8 + 0.2 * hill.fullness(F64(at)) + 0.06 * ripple))
    Point { at, ground: tenths(ground), trees: tenths(trees) }
  })

  for hill in hills {
    points[(hill.at / F64(length) * F64(steps)).round().to_int_clamped(0, steps)].name = hill.name
  }

  Profile.through(points) else panic("an example's points are in order")
}

fn tenths(meters: F64) -> Tenths {
  Tenths.from_float(meters, :half_even) else panic("an example's heights are small")
}

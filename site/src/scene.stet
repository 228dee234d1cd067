// Where things go in the side view of the path.
//
// The ground is drawn on the real earth's curve, so it stays still, and the beam bends by as much
// as each air condition differs from that. The gap between them is the one that's judged.
import math
import ./brush { Aim }
import ./clearance
import ./link { Air, End, Link, Pair }
import ./physics { Meters }
import ./places { Place }
import ./profile { Point }
import ./scale { Scale, Spot, outline, whole }

// `across` maps meters from end A, and `up` maps meters above the straight line between the ends'
// sea levels.
pub data Scene { width: F64, height: F64, length: Meters, across: Scale, up: Scale }

pub fn Scene.new(link: Link, width: F64, height: F64) -> Scene {
  length = link.profile.length.units
  (low, high) = vertical_range(link)
  inset = if width < 600.0 { 0.0 } else { 22.0 }
  Scene {
    width,
    height,
    length,
    across: Scale { low: 0.0, high: F64(length), start: 56.0 + inset, end: width - 24.0 - inset },
    up: Scale { low, high, start: height - 28.0, end: 0.0 },
  }
}

// This has room for any antenna heights, so the picture keeps still while one is dragged.
fn vertical_range(link: Link) -> (F64, F64) {
  length = link.profile.length.units
  tops = End.all.map(end => F64(link.foot(end).ground) + F64(link.mast(end).height))
  widest = F64(physics.zone_radius(length / 2, length / 2, link.frequency)) / 1000.0
  var low = 1.0e9, high = max(max(tops[0], tops[1]), (tops[0] + tops[1]) / 2.0 + widest)
  for place in link.places() {
    low = min(low, F64(place.ground))
    high = max(high, judged_elevation(link, place) + curve(length, place.at.units))
  }

  span = max(high - low, 20.0)
  (low - span * 0.12, low + span * 1.16)
}

fn judged_elevation(link: Link, place: Place) -> F64 {
  F64(place.top()) + F64(clearance.allowance(link, place)) / 1000.0
}

fn curve(length: Meters, at: Meters) -> F64 {
  F64(physics.bulge(at, length - at, :decimal(1))) / 1000.0
}

// Where an elevation is drawn, `at` meters from end A.
pub fn Scene.spot(self, at: Meters, elevation: F64) -> Spot {
  Spot { x: @across.pixel(F64(at)), y: @up.pixel(elevation + curve(@length, at)) }
}

pub fn Scene.ground(self, point: Point) -> Spot { @spot(point.at.units, F64(point.ground)) }
pub fn Scene.top(self, point: Point) -> Spot { @spot(point.at.units, F64(point.top())) }

// The top of a place's allowance, which is what the beam has to clear.
pub fn Scene.judged_top(self, link: Link, place: Place) -> Spot {
  @spot(place.at.units, judged_elevation(link, place))
}

pub fn Scene.on_mast(self, link: Link, end: End, height: F64) -> Spot {
  foot = link.foot(end)
  @spot(foot.at.units, F64(foot.ground) + height)
}

// A line of one elevation, which follows the earth's curve.
pub fn Scene.contour(self, elevation: Int) -> List<Spot> {
  List.filled_by(41, step => @spot(@length * step / 40, F64(elevation)))
}

// Carries a line along the ground out to both sides, and closes it along the bottom.
pub fn Scene.solid(self, surface: [Spot]) -> List<Spot> {
  (first, last, floor) = (surface[0], surface[surface.size - 1], @up.start)
  var spots: List<Spot> = [Spot { x: -2.0, y: floor }, Spot { x: -2.0, y: first.y }]
  spots.extend(surface)
  spots.extend([Spot { x: @width + 2.0, y: last.y }, Spot { x: @width + 2.0, y: floor }])
  spots
}

// An SVG path with a tree at each wooded point, whose tip is at the trees' height.
pub fn Scene.forest(self, points: [Point]) -> Text {
  var path = ""
  for point in points {
    if point.trees == 0 { continue }
    (foot, tip) = (@ground(point), @top(point))
    spread = ((foot.y - tip.y) / 4.0).clamp(2.5, 7.0)
    left = Spot { x: foot.x - spread, y: foot.y + 3.0 }
    right = Spot { x: foot.x + spread, y: foot.y + 3.0 }
    path.add("M{left.text()}L{tip.text()}L{right.text()}Z")
  }

  path
}

// An SVG path with a band over each stretch that has an allowance, standing on today's treetops.
pub fn Scene.allowance(self, link: Link) -> Text {
  places = link.places()
  var path = "", start = 0
  for i, place in places {
    if clearance.allowance(link, place) > 0 and i < places.size - 1 { continue }
    stretch = places[start..i + 1]
    start = i
    if stretch.all(it => clearance.allowance(link, it) == 0) { continue }
    upper = stretch.map(it => @judged_top(link, it))
    path.add("M{outline(upper + stretch.reversed().map(it => @top(it)))}Z")
  }

  path
}

// The middle of the beam at one distance, the edges of its zone, and the edge that has to be clear.
pub data Section { middle: Spot, upper: Spot, lower: Spot, limit: Spot }

pub fn Scene.section(self, link: Link, pair: Pair, air: Air, at: Meters) -> Section {
  rest = @length - at
  (a, b) = (clearance.antenna_level(link, :a, pair.a), clearance.antenna_level(link, :b, pair.b))
  middle = F64(physics.beam_level(a, b, at, rest) - physics.bulge(at, rest, air.k)) / 1000.0
  radius = F64(physics.zone_radius(at, rest, link.frequency)) / 1000.0
  Section {
    middle: @spot(at, middle),
    upper: @spot(at, middle + radius),
    lower: @spot(at, middle - radius),
    limit: @spot(at, middle - radius * F64(air.share) / 100.0),
  }
}

const beam_steps = 72

// The sections crowd toward the ends, where the oval turns most sharply.
pub fn Scene.beam(self, link: Link, pair: Pair, air: Air) -> List<Section> {
  List.filled_by(beam_steps + 1, step => {
    along = (1.0 - (math.pi * F64(step) / F64(beam_steps)).cos()) / 2.0
    @section(link, pair, air, whole(along * F64(@length)))
  })
}

// What's under a spot, or under the nearest one that's on the path and in the picture.
pub fn Scene.aim(self, spot: Spot) -> Aim {
  at = whole(@across.value(spot.x)).clamp(0, @length)
  Aim { at, elevation: @up.value(spot.y).clamp(@up.low, @up.high) - curve(@length, at) }
}

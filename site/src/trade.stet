// The trade between the two antennas' heights, and the cheapest pair that passes.
import ./clearance { antenna_level, is_clear }
import ./link { Link, Pair }
import ./mast { Height, max_height }
import ./physics { Level, Meters }
import ./places { Place }

// A place that the beam has to pass at or above a level, whatever the air is doing.
data Hurdle { from_a: Meters, from_b: Meters, level: Int }
  where -5_000_000_000 <= level <= 5_000_000_000

fn hurdle_at(link: Link, place: Place) -> Hurdle {
  require place.at <= link.profile.length
  claim (result.from_a, result.from_b) == clearance.distances(link, place)
  claim every air in link.airs { clearance.level_needed(link, place, air) <= result.level }
  claim any air in link.airs { clearance.level_needed(link, place, air) == result.level }

  (from_a, from_b) = clearance.distances(link, place)
  var level = clearance.level_needed(link, place, link.airs[0])
  for air in link.airs { level = max(level, clearance.level_needed(link, place, air)) }
  Hurdle { from_a, from_b, level }
}

// A height that's above the top of any mast, for when no height will do.
const out_of_reach = max_height + 1

spec fn is_jumped(hurdle: Hurdle, a: Int, b: Int) -> Bool {
  a * hurdle.from_b + b * hurdle.from_a >= hurdle.level * (hurdle.from_a + hurdle.from_b)
}

// The least height above `foot_b` from which a beam to the level `a` gets over the hurdle.
fn Hurdle.least_height(self, a: Level, foot_b: Level) -> Int {
  claim every height: Height {
    is_jumped(self, a, foot_b + height * 1000) == (height >= result)
  }

  lacking = @level * (@from_a + @from_b) - a * @from_b - foot_b * @from_a
  if @from_a > 0 { return lacking.ceil_div(@from_a * 1000) }

  // At mast A's own foot, the other antenna is no help.
  if lacking <= 0 { 1 } else { out_of_reach }
}

// For each height on mast A from 1 m up, the least height at B that passes. It may be above the top
// of mast B.
pub fn least_heights(link: Link) -> List<Int> {
  claim result.size == link.a.height
  claim every pair: Pair {
    if pair.a <= link.a.height { is_clear(link, pair) == (pair.b >= result[pair.a - 1]) }
  }

  hurdles = hurdles_of(link)
  foot_b = clearance.millimeters(link.foot(:b).ground)
  var heights = List<Int>()
  for a in 1..=link.a.height {
    invariant heights.size == a - 1
    invariant every pair: Pair {
      if pair.a < a { is_clear(link, pair) == (pair.b >= heights[pair.a - 1]) }
    }

    heights.push(least_over(hurdles, antenna_level(link, :a, a), foot_b))
  }

  heights
}

fn hurdles_of(link: Link) -> List<Hurdle> {
  claim every pair: Pair {
    is_clear(link, pair) == every hurdle in result {
      is_jumped(hurdle, antenna_level(link, :a, pair.a), antenna_level(link, :b, pair.b))
    }
  } by {
    prove every i, place in link.places() {
      is_jumped(result[i], antenna_level(link, :a, pair.a), antenna_level(link, :b, pair.b))
        == every air in link.airs { clearance.margin(link, pair, place, air) >= 0 }
    } by {
      jumping_is_clearing(link, pair, place)
    }
  }

  link.places().map(place => hurdle_at(link, place))
}

proof fn jumping_is_clearing(link: Link, pair: Pair, place: Place) {
  require place.at <= link.profile.length

  spec hurdle = hurdle_at(link, place)
  spec is_over = is_jumped(hurdle, antenna_level(link, :a, pair.a), antenna_level(link, :b, pair.b))
  claim is_over == every air in link.airs { clearance.margin(link, pair, place, air) >= 0 }

  prove is_over == (clearance.beam_level(link, pair, place) >= hurdle.level)
}

fn least_over(hurdles: [Hurdle], a: Level, foot_b: Level) -> Int {
  claim every height: Height {
    (every hurdle in hurdles { is_jumped(hurdle, a, foot_b + height * 1000) }) == (height >= result)
  }

  var least = 1
  for hurdle in hurdles { least = max(least, hurdle.least_height(a, foot_b)) }
  least
}

pub spec fn is_option(link: Link, pair: Pair) -> Bool {
  link.can_mount(pair) and is_clear(link, pair)
}

// The pair to recommend. Of two that cost the same, it's the one whose higher antenna is lower.
pub fn cheapest(link: Link) -> Pair? {
  claim never panics
  claim if result is some(best) { is_option(link, best) }
  claim every pair: Pair {
    if is_option(link, pair) { result is some(best) and link.cost(best) <= link.cost(pair) }
  }

  claim every pair: Pair {
    if is_option(link, pair) and result is some(best) and link.cost(best) == link.cost(pair) {
      max(best.a, best.b) <= max(pair.a, pair.b)
    }
  }

  var best: Pair? = none
  for below, least in least_heights(link) {
    // The best so far is an option, and beats any other whose A has been tried.
    invariant if best is some(found) { is_option(link, found) }
    invariant every option: Pair {
      if option.a <= below and is_option(link, option) {
        best is some(found) and rank(link, found) <= rank(link, option)
      }
    }

    if not link.a.is_free(below + 1) { continue }
    b = link.b.lowest_free(least) else continue
    pair = Pair { a: below + 1, b }
    if best is some(other) and rank(link, other) <= rank(link, pair) { continue }
    best = pair
  }

  best
}

fn rank(link: Link, pair: Pair) -> (Int, Int) { (link.cost(pair), max(pair.a, pair.b)) }

// A link with its antennas in place. This is what's saved, and what Undo goes back through.
import json { Json }
import ./link { End, Link, Pair }
import ./trade

pub type Plan { pub readonly link: Link, pub readonly heights: Pair }
  claim @heights.a <= @link.a.height and @heights.b <= @link.b.height

pub Plan is Json

// An antenna that would be above its mast comes down to the top.
pub fn Plan.new(take link: Link, heights: Pair) -> Plan {
  claim result.link == link
  claim result.heights.a == if heights.a > link.a.height { link.a.height } else { heights.a }
  claim result.heights.b == if heights.b > link.b.height { link.b.height } else { heights.b }

  fitted = Pair { a: min(heights.a, link.a.height), b: min(heights.b, link.b.height) }
  Plan { link, heights: fitted }
}

pub fn Plan.change_link(edit self, make_change: fn(edit Link)) {
  claim self == Plan(@link, old @heights)

  var link = copy @link
  make_change(edit link)
  self = Plan(link, @heights)
}

// Moves an antenna as near to a height as its mast allows.
pub fn Plan.move_antenna(edit self, end: End, height: Int) {
  claim @link == old @link
  claim if end == :a { @heights.b == old @heights.b } else { @heights.a == old @heights.a }
  claim every other in 1..=@link.mast(end).height {
    (@heights.at(end) - height).abs() <= (other - height).abs()
  }

  match end {
    :a => @heights.a = height.clamp(1, @link.a.height)
    :b => @heights.b = height.clamp(1, @link.b.height)
  }
}

// Does nothing if no pair passes.
pub fn Plan.move_to_cheapest(edit self) {
  claim @link == old @link and @heights == (trade.cheapest(@link) else old @heights)

  if trade.cheapest(@link) is some(best) { @heights = best }
}

pub fn Plan.swapped(self) -> Plan {
  claim result.link == @link.swapped() and result.heights == @heights.swapped()

  Plan { link: @link.swapped(), heights: @heights.swapped() }
}

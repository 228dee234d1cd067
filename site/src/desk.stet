// The plan that's being worked on, and what follows from it.
import ./clearance
import ./examples { Example }
import ./trade

pub var plan = Example.ridges.plan()

pub live link = @plan.link
pub live heights = @plan.heights
pub live verdict = clearance.controlling(@link, @heights)
pub live cheapest = trade.cheapest(@link)

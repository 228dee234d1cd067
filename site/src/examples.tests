import ./clearance
import ./trade

test "each example can be solved, and all but the blank one need it" {
  example = each(Example.ridges, Example.flats, Example.forest, Example.blank)
  plan = example.plan()
  expect trade.cheapest(plan.link) is not none
  expect clearance.controlling(plan.link, plan.heights).passes() == (example == :blank)
}

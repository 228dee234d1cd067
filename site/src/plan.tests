import ./mast { Mast }
import ./samples { knoll, link_over }

test "an antenna stays on its mast" {
  var plan = Plan(link_over(knoll), Pair { a: 30, b: 30 })
  plan.move_antenna(:a, 900)
  plan.move_antenna(:b, -7)
  expect plan.heights == Pair { a: 60, b: 1 }

  shortened = Link { ..plan.link, a: Mast { ..plan.link.a, height: 45 } }
  expect Plan(shortened, plan.heights).heights == Pair { a: 45, b: 1 }
}

test "swapping twice gives the same plan" {
  plan = Plan(link_over(knoll), Pair { a: 30, b: 12 })
  expect plan.swapped() != plan and plan.swapped().swapped() == plan
}

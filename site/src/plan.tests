import ./mast { Mast }
import ./samples { knoll, link_over }

test "an antenna stays on its mast" {
  var plan = Plan(link_over(knoll), Pair { a: 30, b: 30 })
  plan.move_antenna(:a, 900)
  plan.move_antenna(:b, -7)
  expect plan.heights == Pair { a: 60, b: 1 }

  shortened = Link { ..plan.link, a: Mast { ..plan.link.a, height: 45 } }
  expect Plan(shortened, plan.heights).heights == Pair { a: 45, b: 1 }
}

test "swapping twice gives the same plan" {
  plan = Plan(link_over(knoll), Pair { a: 30, b: 12 })
  expect plan.swapped() != plan and plan.swapped().swapped() == plan
}

test "a file can't bring in a plan that breaks a rule" {
  var link = link_over(knoll)
  link.b.taken = [mast.Span { from: 7, to: 9 }]
  plan = Plan(link, Pair { a: 30, b: 12 })
  text = json.encode(plan)
  expect json.try_decode<Plan>(text) == plan

  for (sound, broken) in [
    (`"heights":{"a":30,`, `"heights":{"a":61,`),
    (`"b":12}`, `"b":61}`),
    (`"b":12}`, `"b":12.5}`),
    (`"b":12}`, `"b":0}`),
    (`"from":7`, `"from":10`),
    (`"price":300`, `"price":-300`),
    (`"share":100`, `"share":0`),
    (`"error":0.0`, `"error":-0.1`),
    (`"growth":0.00`, `"growth":0.333`),
    (`"mature":30.0`, `"mature":0.9`),
    (`"life":20`, `"life":101`),
    (`"length":20.000`, `"length":21.000`),
    (`"at":5.000`, `"at":5.100`),
  ] {
    expect text.contains(sound) and json.try_decode<Plan>(text.replace(sound, broken)) is none
  }
}

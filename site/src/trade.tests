import ./allowances { Allowances }
import ./mast { Mast, Price, Span }
import ./samples { knoll, link_over, wood }
import ./profile { Point }

// The beam has to cross the knoll at 139.475 m. That's a quarter of the way along, so 3a + b has to
// be 138 or more. The slope below mast B needs 123.5 m at 19.6 km, which keeps b at 3 or 4.
test "a meter at the near mast is worth three at the far one" {
  least = least_heights(link_over(knoll))
  expect [least[25], least[39], least[40], least[59]] == [60, 18, 15, 3]
}

test "the cheapest pair follows the prices" {
  var link = link_over(knoll)
  expect cheapest(link) == Pair { a: 45, b: 4 }
  link.a.price = 1000
  expect cheapest(link) == Pair { a: 26, b: 60 }
}

test "taken positions are stepped around, even if that lowers an antenna" {
  var link = link_over(knoll)
  link.a.taken = [Span { from: 45, to: 58 }]
  link.b.taken = [Span { from: 1, to: 4 }]
  expect cheapest(link) == Pair { a: 44, b: 6 }
}

test "of pairs that cost the same, the one with the lower top antenna wins" {
  var link = link_over(knoll)
  (link.a.price, link.b.price) = (300, 100)
  expect cheapest(link) == Pair { a: 35, b: 33 }
}

test "there's no pair if the masts are too short, or full" {
  link = link_over(knoll)
  expect cheapest(Link { ..link, a: Mast { ..link.a, height: 25 } }) is none
  expect cheapest(Link { ..link, b: Mast { ..link.b, taken: [Span { from: 1, to: 60 }] } }) is none
}

test "the cheapest pair clears the grown trees and the survey's error" {
  expect cheapest(wood()) == Pair { a: 33, b: 33 }
  expect cheapest(wood(allowances: Allowances { growth: 0.5 })) == Pair { a: 43, b: 43 }
  expect cheapest(wood(allowances: Allowances { error: 1, growth: 0.5 })) == Pair { a: 44, b: 44 }
}

type Low = Int where 1 <= it <= 16
data SmallMast { height: Low, price: Price, taken: List<Low> }

fn SmallMast.mast(self) -> Mast {
  Mast {
    name: "",
    height: @height,
    price: @price,
    taken: @taken.map(at => Span { from: at, to: at }),
  }
}

test "it costs what the best of all pairs does, from either end" (
  a: SmallMast,
  b: SmallMast,
  hill: Low,
) {
  ground = [
    Point { at: 0, ground: 10 },
    Point { at: 0.7, ground: profile.Tenths(hill) },
    Point { at: 2, ground: 8 },
  ]

  link = Link { ..link_over(ground), a: a.mast(), b: b.mast() }
  var costs = List<Int>()
  for at_a in 1..=a.height {
    for at_b in 1..=b.height {
      if a.taken.has(at_a) or b.taken.has(at_b) { continue }
      if not clearance.controlling(link, Pair { a: at_a, b: at_b }).passes() { continue }
      costs.push(at_a * a.price + at_b * b.price)
    }
  }

  for side in [link, link.swapped()] {
    expect cheapest(side).map(pair => side.cost(pair)) == costs.min()
  }
}

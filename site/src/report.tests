import ./link { Air, Pair }
import ./samples { knoll, link_over, standard, thin }

// The beam crosses the knoll 15.5 m above the trees. Standard air needs 4.43 m for the bulge and
// 13.69 m for the zone. Thin air needs 8.79 m for the bulge, and 4.11 m for 30% of the zone.
test "a point is shown in its worst air condition, which needn't have the lowest k" {
  lenient = Air { ..thin, share: 30 }
  link = link_over(knoll, airs: each([standard, lenient], [lenient, standard]))
  expect lines(Plan(link, Pair { a: 30, b: 20 })).filter(it => it.margin < 0) == [
    Line {
      at: 5,
      name: "Knoll",
      ground: 105,
      trees: 12,
      margin: -2.7,
      air: "Standard",
      allowance: 0,
    },
  ]
}

// Near a mast the zone is wider than the bulge is high, and half way along 50 km it's the reverse.
test "the worst air condition can change along the path" {
  lake = [Point { at: 0, ground: 0 }, Point { at: 50, ground: 0 }]
  link = link_over(lake, airs: [standard, Air { ..thin, share: 30 }])
  all = lines(Plan(link, Pair { a: 60, b: 60 }))
  expect all.filter(it => it.at.units is 500 | 25_000 | 49_500).map(it => it.air)
    == ["Standard", "Sub-refractive", "Standard"]
}

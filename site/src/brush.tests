import ./samples { profile_of }

// It has a point every 100 m.
fn level() -> Profile {
  profile_of([Point { at: 0, ground: 100, trees: 5 }, Point { at: 10, ground: 100, trees: 5 }])
}

test "a hill is highest in its middle, and fades out to each side" {
  var land = level()
  pull_hill(edit land, 5000, 20.0)
  expect [39, 45, 50, 55, 61].map(i => "{land.points[i].ground}")
    == ["100.0", "111.4", "120.0", "111.4", "100.0"]
  expect land.points.all(point => point.trees == 5)
}

test "a stroke sets every point that it crosses, in either direction" {
  var land = level()
  (left, right) = (Aim { at: 1000, elevation: 110.0 }, Aim { at: 1400, elevation: 90.0 })
  (from, to) = each((left, right), (right, left))
  draw_line(edit land, :ground, from, to)
  expect land.points[9..16].map(it => it.ground.units / 10) == [100, 110, 105, 100, 95, 90, 100]
  expect land.points.all(point => point.trees == 5)
}

test "a stroke of treetops leaves the ground, and fells the trees where it's below that" {
  var land = level()
  draw_line(
    edit land,
    :trees,
    Aim { at: 1000, elevation: 120.0 },
    Aim { at: 1300, elevation: 90.0 },
  )
  expect land.points[9..15].map(it => it.trees.units / 10) == [5, 20, 10, 0, 0, 5]
  expect land.points.all(point => point.ground == 100)
}

test "the ground stops at its limits" {
  var land = level()
  pull_hill(edit land, 0, 1.0e7)
  pull_hill(edit land, 10_000, -1.0e7)
  expect land.first().ground == 9000 and land.last().ground == -500
}

import fields
import json
import ./report { Line }
import ./samples { Sketch, bare, profile_of }

// What the table says of a figure that's out of a column's range.
fn refusal(field: Str, figure: Int) -> Text {
  typed = Map.of([field], name => (Text(name), "{figure}"))
  found = fields.inspect<Line>(typed).first_where(it => it.name == field)
  "{found?.problem else panic("the figure is refused")}"
}

test "the messages of the ground's and the trees' types give their ranges" {
  expect refusal("ground", max_ground + 1) == "Enter from {min_ground} to {max_ground} m."
  expect refusal("trees", max_trees + 1) == "Enter from 0 to {max_trees} m."
}

test "a long stretch is filled in along a straight line" {
  profile = profile_of([bare(0, 100), Point { at: 10, ground: 200, trees: 20 }])
  expect profile.length == 10 and profile.points.size == 101
  expect profile.points[25] == Point { at: 2.5, ground: 125, trees: 5 }
}

test "a filled point is rounded up, so that it's never below the surveyed line" {
  profile = profile_of([bare(0, -0.1), Point { at: 10, ground: 0.1, trees: 0.1 }])
  expect profile.points[1] == Point { at: 0.1, ground: 0, trees: 0.1 }
  expect profile.points[50] == Point { at: 5, ground: 0, trees: 0.1 }
  expect profile.points[51] == Point { at: 5.1, ground: 0.1, trees: 0.1 }
}

test "points that are out of order, repeated or too few make no profile" {
  expect Profile.through([]) is none
  expect Profile.through([bare(0, 5)]) is none
  expect Profile.through([bare(1, 5), bare(9, 5)]) is none
  expect Profile.through([bare(0, 5), bare(0.199, 5)]) is none
  expect Profile.through([bare(0, 5), bare(4, 5), bare(4, 6), bare(9, 5)]) is none
  expect Profile.through([bare(0, 5), bare(6, 5), bare(4, 5), bare(9, 5)]) is none
}

test "every surveyed point is kept" (sketch: Sketch) {
  profile = profile_of(sketch.points())
  expect sketch.points().all(point => profile.points.has(point))
}

test "a survey from the other end gives the same ground" (sketch: Sketch) {
  backward =
    sketch.points().reversed().map(point => Point { ..point, at: sketch.length - point.at })
  expect profile_of(backward) == profile_of(sketch.points()).reversed()
}

test "saved text can't bring in a profile with a gap" {
  sparse = `{"length":9,"points":[{"at":0,"ground":1},{"at":9,"ground":1}]}`
  expect json.try_decode<Profile>(sparse) is none

  filled = profile_of([bare(0, 1), bare(9, 1)])
  expect json.try_decode<Profile>(json.encode(filled)) == filled
}

test "the nearest point is found on either side" {
  profile = profile_of([bare(0, 0), bare(10, 0)])
  expect [0, 49, 51, 9951, 20_000].map(meters => Int(profile.nearest(meters)))
    == [0, 0, 1, 100, 100]
}

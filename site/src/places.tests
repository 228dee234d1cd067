import ./samples { bare, profile_of }

test "the places beside a mast keep to the straight lines as the points change" {
  var profile = profile_of([bare(0, 100), bare(10, 100)])
  profile.overwrite(1, Point { at: 0.1, ground: 90, trees: 20 })
  expect along(profile)[1..7].map(it => "{it.at} {it.ground} {it.trees}") == [
    "0.010 99.0 2.0", "0.020 98.0 4.0", "0.030 97.0 6.0", "0.050 95.0 10.0", "0.100 90.0 20.0",
    "0.200 100.0 0.0",
  ]
}

import ./samples { knoll, link_over, standard, thin }

const fog = Air { name: "Ground fog", k: 0.5 }

fn airs_without(index: Size) -> List<Air> {
  var link = link_over(knoll, airs: [standard, thin, fog])
  link.remove_air(index)
  link.airs
}

test "the air condition that's asked for is removed, and no other" {
  expect airs_without(0) == [thin, fog]
  expect airs_without(1) == [standard, fog]
  expect airs_without(2) == [standard, thin]
  expect airs_without(3) == [standard, thin, fog]
}

test "the only air condition stays, and a seventh pushes none out" {
  var link = link_over(knoll, airs: [thin])
  link.remove_air(0)
  for _ in 0..6 { link.add_air(standard) }
  expect link.airs == [thin, standard, standard, standard, standard, standard]
}

test "a change goes to the air condition that's asked for" {
  var link = link_over(knoll, airs: [standard, thin, fog])
  for index in [1, 3] { link.change_air(index, Air { ..thin, share: 60 }) }
  expect link.airs == [standard, Air { ..thin, share: 60 }, fog]
}

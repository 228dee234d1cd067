import ./samples { fraction, knoll, link_over, standard, thin }

const fog = Air { name: "Ground fog", k: :decimal(0.5) }

fn airs_without(index: Size) -> List<Air> {
  var link = link_over(knoll, airs: [standard, thin, fog])
  link.remove_air(index)
  link.airs
}

test "the air condition that's asked for is removed, and no other" {
  expect airs_without(0) == [thin, fog]
  expect airs_without(1) == [standard, fog]
  expect airs_without(2) == [standard, thin]
  expect airs_without(3) == [standard, thin, fog]
}

test "the only air condition stays, and a seventh pushes none out" {
  var link = link_over(knoll, airs: [thin])
  link.remove_air(0)
  for _ in 0..6 { link.add_air(standard) }
  expect link.airs == [thin, standard, standard, standard, standard, standard]
}

test "a change goes to the air condition that's asked for" {
  var link = link_over(knoll, airs: [standard, thin, fog])
  for index in [1, 3] { link.change_air(index, Air { ..thin, share: 60 }) }
  expect link.airs == [standard, Air { ..thin, share: 60 }, fog]
}

test "a decimal k factor is saved as it always was, and a fraction with its own two numbers" {
  expect json.encode(fog) == `{"name":"Ground fog","k":0.50,"share":100}`
  expect json.encode(Air { ..fog, k: fraction(8, 6) })
    == `{"name":"Ground fog","k_fraction":{"over":8,"under":6},"share":100}`
}

test "every k factor that could be saved before there were fractions is read as it was" {
  for hundredths in 20..=10_000 {
    saved = `{"name":"Dawn","k":` + "{hundredths / 100}.{(hundredths % 100).zero_pad(2)}" + `}`
    k = json.decode_strict<Air>(saved).k
    expect k is :decimal(factor) and factor.units == hundredths
  }
}

test "a saved air condition has to have one k factor, in range" {
  for k in [
    `"share":50`,
    `"k":0.19`,
    `"k":1.33,"k_fraction":{"over":4,"under":3}`,
    `"k_fraction":{"over":1,"under":6}`,
    `"k_fraction":{"over":101,"under":1}`,
    `"k_fraction":{"over":4,"under":0}`,
    `"k_fraction":{"over":1000,"under":750}`,
  ] {
    expect json.try_decode<Air>(`{"name":"Dawn",` + k + `}`) is none
  }
}

import ./samples { fraction }

test "the beam runs straight from one antenna to the other" {
  expect beam_level(100_000, 200_000, 0, 8000) == 100_000
  expect beam_level(100_000, 200_000, 2000, 6000) == 125_000
  expect beam_level(100_000, 200_000, 8000, 0) == 200_000
}

test "the beam's level is rounded down below sea level too" {
  expect beam_level(-1000, 0, 2000, 1000) == -334
}

// The handbooks give the bulge in meters as d₁d₂ / 12.74k, with the distances in kilometers.
test "the bulge matches the handbook formula" {
  expect bulge(25_000, 25_000, :decimal(1)) == 49_051
  expect bulge(25_000, 25_000, :decimal(1.33)) == 36_880
  expect bulge(10_000, 30_000, :decimal(0.67)) == 35_141
  expect bulge(0, 30_000, :decimal(0.67)) == 0
}

test "a fraction's bulge is that of its exact value, and not of the nearest decimal" {
  expect bulge(25_000, 25_000, each(fraction(4, 3), fraction(8, 6))) == 36_788
  expect bulge(10_000, 30_000, fraction(2, 3)) == 35_317
  expect bulge(75_000, 75_000, each(fraction(1, 5), fraction(199, 995), :decimal(0.2))) == 2_207_268
}

// They give the radius in meters as 17.31 √(d₁d₂ / fD), in kilometers and gigahertz.
test "the zone's radius matches the handbook formula" {
  expect zone_radius(5000, 5000, 2.4) == 17_672
  expect zone_radius(10_000, 30_000, 6) == 19_359
  expect zone_radius(0, 30_000, 6) == 0
}

test "the radius is within a millimeter of a float's" (a: Meters, b: Meters, frequency: Frequency) {
  if a + b == 0 { return }
  wavelength = 0.299792458 / F64(frequency)
  radius = (wavelength * F64(a) * F64(b) / F64(a + b)).sqrt() * 1000.0
  expect -0.001 <= F64(zone_radius(a, b, frequency)) - radius <= 1.001
}

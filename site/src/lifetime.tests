import ./allowances { Allowances, Growth, MatureHeight }
import ./profile { Tenths }
import ./samples { standard, thin, wood }
import ./profile_edits

fn year_of(allowances: Allowances) -> Int? {
  first_failure(wood(allowances: allowances), Pair { a: 35, b: 35 })?.year
}

// There's 2.353 m to spare over the trees today.
test "the first failure counts the survey's error, and not the service life" {
  life = each(0, 4, 100)
  expect year_of(Allowances { growth: 0.5, life }) == 5
  expect year_of(Allowances { error: 1, growth: 0.5, life }) == 3
  expect year_of(Allowances { error: 3, growth: 0.5, life }) == 0
  expect year_of(Allowances { growth: 0.5, mature: 22, life }) is none
}

// After the error, the trees have 0.994 m to grow into at 6.05 GHz, and 1.003 m at 6.06 GHz.
test "year 100 is the last that's looked at" {
  link = wood(allowances: Allowances { error: 1.4, growth: 0.01 })
  pair = Pair { a: 35, b: 35 }
  expect first_failure(Link { ..link, frequency: 6.05 }, pair)?.year == 100
  expect first_failure(Link { ..link, frequency: 6.06 }, pair) is none
}

type Slight = Tenths where 0 <= it <= 5
type Middling = Int where 30 <= it <= 60

test "it's the year that trying each in turn finds, from either end" (
  error: Slight,
  growth: Growth,
  mature: MatureHeight,
  a: Middling,
  b: Middling,
) {
  var link = wood(allowances: Allowances { error, growth, mature })
  link.airs = [standard, thin]
  profile_edits.put(edit link.profile, profile.Point { at: 1, ground: 110, trees: 0.1 })
  pair = Pair { a, b }

  var expected: Failure? = none
  for year in 0..=100 {
    link.allowances.life = year
    obstacle = controlling(link, pair)
    if obstacle.passes() { continue }
    expected = Failure { year, obstacle }
    break
  }

  link.allowances.life = 20
  expect first_failure(link, pair) == expected
  expect first_failure(link.swapped(), pair.swapped())?.year == expected?.year
}

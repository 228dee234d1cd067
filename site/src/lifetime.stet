// How long a pair of heights lasts as the trees grow.
import ./allowances { Years, max_years }
import ./clearance { Reading, controlling, is_clear }
import ./link { Link, Pair }

// A year in which a link fails, with that year's controlling obstacle. Today is year 0.
pub data Failure { year: Years, obstacle: Reading }

// This counts the survey's error, and looks past the service life. It's none if the link still
// passes in year 100.
pub fn first_failure(link: Link, pair: Pair) -> Failure? {
  claim never panics
  claim every year: Years {
    is_clear(link.in_year(year), pair) == (result is none or year < (result?.year else 0))
  }

  claim if result is some(first) {
    first.obstacle == controlling(link.in_year(first.year), pair)
  }

  // Trees never shrink, so the years that pass all come before those that fail.
  var first: Failure? = none, low = 0, high = max_years + 1
  while low < high {
    year = (low + high) / 2
    obstacle = controlling(link.in_year(year), pair)
    if obstacle.passes() {
      low = year + 1
    } else {
      (first, high) = (Failure { year, obstacle }, year)
    }
  }

  first
}

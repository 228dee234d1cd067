// How long a pair of heights lasts as the trees grow.
import ./allowances { Years, max_years }
import ./clearance { Reading, controlling, is_clear }
import ./link { Link, Pair }

// A year in which a link fails, with that year's controlling obstacle. Today is year 0.
pub data Failure { year: Years, obstacle: Reading }

// This counts the survey's error, and looks past the service life. It's none if the link still
// passes in year 100.
pub fn first_failure(link: Link, pair: Pair) -> Failure? {
  claim never panics
  claim every year: Years {
    is_clear(link.in_year(year), pair) == (year < (result?.year else max_years + 1))
  }

  claim if result is some(first) {
    first.obstacle == controlling(link.in_year(first.year), pair)
  }

  // Trees never shrink, so the years that pass all come before those that fail.
  var first: Failure? = none, low = 0, high = max_years + 1
  while low < high {
    invariant 0 <= low <= high <= max_years + 1 and high == (first?.year else max_years + 1)
    invariant every other: Years {
      if other < low { is_clear(link.in_year(other), pair) }
    }

    invariant every other: Years {
      if other >= high { not is_clear(link.in_year(other), pair) }
    }

    year = (low + high) / 2
    obstacle = controlling(link.in_year(year), pair)
    proof years_keep_order(link, pair, year)
    if obstacle.passes() {
      low = year + 1
    } else {
      (first, high) = (Failure { year, obstacle }, year)
    }
  }

  first
}

proof fn years_keep_order(link: Link, pair: Pair, year: Years) {
  spec passes = is_clear(link.in_year(year), pair)
  claim every other: Years {
    if (passes and other <= year) or (not passes and other >= year) {
      is_clear(link.in_year(other), pair) == passes
    }
  } by {
    (early, late) = (link.in_year(min(year, other)), link.in_year(max(year, other)))
    if is_clear(late, pair) {
      clearance.allowing_less_keeps_a_pass(late, early.allowances, pair)
    }
  }
}

// The year that a reader has chosen to look at.
import calls

const max_years_ahead = 10

// The years kept and lost depend on `year` alone. `this_year` says how far the reading counts have
// to be moved to reach it.
pub data Horizon { this_year: Int, year: Int }

pub fn Horizon.today(this_year: Int) -> Horizon { Horizon { this_year, year: this_year } }

// With no year asked for, it's the current one.
pub fn Horizon.chosen(this_year: Int, asked: Int?) -> Horizon {
  claim succeeds == is_on_offer(this_year, asked)
  claim if succeeds { result == Horizon { this_year, year: asked else this_year } }

  (year, last) = (asked else this_year, this_year + max_years_ahead)
  if this_year <= year <= last { return Horizon { this_year, year } }
  fail calls.invalid("That year can't be shown. Choose one from {this_year} to {last}.")
}

pub fn Horizon.years_ahead(self) -> Int { @year - @this_year }

pub fn Horizon.is_later(self) -> Bool { @year > @this_year }

pub spec fn is_on_offer(this_year: Int, asked: Int?) -> Bool {
  asked is not some(year) or 0 <= year - this_year <= 10
}

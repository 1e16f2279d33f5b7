// The year that a reader has chosen to look at.
import error

const max_years_ahead = 10

// The years kept and lost depend on `year` alone. `this_year` says how far the reading counts have
// to be moved to reach it.
pub data Horizon { this_year: Int, year: Int }

pub fn Horizon.today(this_year: Int) -> Horizon { Horizon { this_year, year: this_year } }

pub fn Horizon.last_on_offer(self) -> Int { @this_year + max_years_ahead }

// With no year asked for, it's the current one.
pub fn Horizon.chosen(this_year: Int, asked: Int?) -> Horizon {
  claim succeeds == is_on_offer(this_year, asked)
  claim if succeeds { result == Horizon { this_year, year: asked else this_year } }

  (year, last) = (asked else this_year, Horizon.today(this_year).last_on_offer())
  if this_year <= year <= last { return Horizon { this_year, year } }
  fail error.bad_request("That year can't be shown. Choose one from {this_year} to {last}.")
}

// Reads an address's `year`. Whatever isn't a number is read as 0, so that it's refused like any
// other year that isn't on offer.
pub fn asked_in(text: Str) -> Int? {
  if text.is_empty() { none } else { text.to_int() else 0 }
}

pub fn Horizon.years_ahead(self) -> Int { @year - @this_year }

pub fn Horizon.is_later(self) -> Bool { @year > @this_year }

pub fn Horizon.when(self) -> Text {
  if @is_later() { "in {@year}" } else { "today" }
}

pub spec fn is_on_offer(this_year: Int, asked: Int?) -> Bool {
  asked is not some(year) or 0 <= year - this_year <= 10
}

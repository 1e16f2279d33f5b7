// How figures are written.
import ../../share/horizon { Horizon }
import ../../share/years
import ../../src/catalog { Extent }

pub fn dollars(amount: Int) -> Text { "${amount.with_commas()}" }

pub fn counted(count: Int, noun: Str) -> Text {
  "{count.with_commas()} {noun}{if count == 1 { "" } else { "s" }}"
}

pub fn reads_in(horizon: Horizon, count: Int) -> Text {
  counted(count, if horizon.is_later() { "estimated read" } else { "read" })
}

// This is for a column, where there's little room.
pub fn reads_lost_label(horizon: Horizon) -> Text {
  if horizon.is_later() { "Est. reads lost" } else { "Reads lost" }
}

pub fn reads_lost_heading(horizon: Horizon) -> Text {
  if horizon.is_later() { "Estimated reads lost" } else { "Reads lost each year" }
}

// A later year's lost years may have counts of their own, which its estimates don't use.
pub fn uncounted_warning(horizon: Horizon, journals: Int) -> Text {
  missing = if horizon.is_later() { "a count to base an estimate on" } else { "a reading count" }
  "More reading may be lost than this shows. In {counted(journals, "journal")}, none of the lost years has {missing}."
}

// A small loss is never rounded down to nothing.
pub fn percent(part: Int, whole: Int) -> Text {
  if part == 0 or whole == 0 { return "0%" }
  share = 100.0 * F64(part) / F64(whole)
  if share < 0.1 { "Under 0.1%" } else { "{share.to_fixed(1)}%" }
}

pub fn years_covered(extent: Extent) -> Text {
  span = years.describe(extent.first_year, extent.last_year)
  if extent.embargo is some(embargo) { "{span}, {embargo}-year embargo" } else { span }
}

expect counted(1, "read") == "1 read" and counted(1_200, "read") == "1,200 reads"
expect percent(0, 0) == "0%" and percent(1, 3) == "33.3%" and percent(1, 9_000) == "Under 0.1%"

// Choosing the year that a screen's figures are for.
import ../../share/horizon { Horizon, asked_in }

// `year` is the address's, which runs ahead of `horizon` while the server works out new figures.
// It's left blank for the current year, so that a saved link goes on meaning the present.
pub view YearPicker(horizon: Horizon, edit year: Text) {
  <label class="year-picker">
    "Year"
    <select
      value={asked_in(@year) else horizon.this_year}
      on.change={@year = if value == horizon.this_year { "" } else { "{value}" }}
    >
      for choice in horizon.this_year..=horizon.last_on_offer() {
        <option value="{choice}">"{choice}"</option>
      }
    </select>
  </label>
}

// Every link to a screen or a download that keeps the chosen year goes through this.
pub fn in_year(to: Href, horizon: Horizon) -> Href {
  if not horizon.is_later() { return to }
  separator = if to.contains("?") { "&" } else { "?" }
  Href.on_this_site("{to}{separator}year={horizon.year}") else panic("it's one of our addresses")
}

// Whether the figures that are showing are still another year's.
pub fn is_behind(horizon: Horizon, year: Str) -> Bool {
  horizon.year != (asked_in(year) else horizon.this_year)
}

pub view EstimateNotice(horizon: Horizon) {
  if horizon.is_later() {
    <p class="alert estimates">
      "Looking ahead to {horizon.year}, if the cancellations are made now and the other contracts are renewed unchanged. The reads are estimates, which assume that articles of each age are read as much as they are today."
    </p>
  }
}

test "a link keeps its own query, even with every contract of a full library ticked" {
  ticks = "123456-".repeat(2_500)
  later = Horizon { this_year: 2027, year: 2030 }
  expect "{in_year("/?cancel={ticks}", later)}" == "/?cancel={ticks}&year=2030"
}

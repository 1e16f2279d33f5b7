// Draws one journal's years: a bar for each year's reads, over a band that names each contract.
import ../../share/horizon { Horizon }
import ../../share/outcome { Outcome }
import ../../share/years
import ../../src/outlooks { Outlook, Stretch, Verdict }
import ./figures { reads_in }

// The years that a chart shows, from its left edge to its right, which is the chosen year.
pub data Axis { first: Int, horizon: Horizon }

pub table Zoom | label: Str  | year_count: Int? {
  whole        | "All years" | none
  thirty       | "Last 30"   | 30
  ten          | "Last 10"   | 10
}

pub view ZoomPicker(edit zoom: Zoom) {
  <div class="segmented end" role="group" aria-label="Years shown">
    for choice in Zoom.all {
      <button aria-pressed={choice == @zoom} on.click={@zoom = choice}>{choice.label}</button>
    }
  </div>
}

// For all of the rows' years, it starts at the beginning of a decade.
pub fn Axis.showing(zoom: Zoom, rows: [Outlook], horizon: Horizon) -> Axis {
  if zoom.year_count is some(count) { return Axis { first: horizon.year - count + 1, horizon } }
  earliest = rows.filter_map(row => row.stretches.first()?.first).min() else horizon.this_year
  Axis { first: earliest - earliest % 10, horizon }
}

fn Axis.share(self, year_count: Int) -> F64 {
  100.0 * F64(year_count) / F64(max(@horizon.year - @first + 1, 1))
}

pub fn explain(verdict: Verdict, horizon: Horizon) -> Text {
  match verdict.outcome {
    :subscribed => "Kept by {verdict.contract}"
    :owned => "Kept by permanent rights from {verdict.contract}"
    :lost => "Lost with {verdict.contract}"
    :not_held => verdict.outcome.label(horizon)
  }
}

pub view Legend(horizon: Horizon) {
  <ul class="legend" aria-label="Key">
    for outcome in Outcome.all {
      <li><span class="swatch {outcome.name}"></span>{outcome.label(horizon)}</li>
    }
    if horizon.is_later() {
      <li><span class="swatch to-come"></span>{not_begun(horizon)}</li>
      <li>"Bars estimate how much each year will be read in {horizon.year}"</li>
    } else {
      <li>"Bars show how much each year is read"</li>
    }
  </ul>
}

pub fn not_begun(horizon: Horizon) -> Text {
  "Not begun yet: {years.describe(horizon.this_year + 1, horizon.year)}"
}

// Shades the years that haven't begun, at the right of a strip or of its labels.
view YearsToCome(axis: Axis) {
  if axis.horizon.is_later() {
    <div class="to-come shade" style.width="{axis.share(axis.horizon.years_ahead())}%"></div>
  }
}

pub view AxisLabels(axis: Axis) {
  live last = axis.horizon.year
  live span = @last - axis.first
  live step = if @span > 120 { 50 } else if @span > 35 { 10 } else if @span > 12 { 5 } else { 2 }

  <div class="strip" aria-hidden="true">
    <div class="axis">
      <YearsToCome axis={axis}/>
      for year in axis.first..@last if year % @step == 0 {
        // A label this close to the end would run into "New".
        if year > axis.horizon.this_year and axis.share(@last - year + 1) < 10.0 { continue }
        <span style.left="{axis.share(year - axis.first)}%">"{year}"</span>
      }
    </div>
    <div class="next">"New"</div>
  </div>
}

pub view YearStrip(outlook: Outlook, axis: Axis) {
  live most = max(outlook.stretches.flat_map(it => copy it.reads).max() else 0, 1)

  <div class="strip">
    <div class="years">
      <YearsToCome axis={axis}/>
      for stretch in outlook.stretches if stretch.last >= axis.first {
        <Band stretch={stretch} axis={axis} most={@most}/>
      }
    </div>
    if outlook.new_issues is some(verdict) {
      summary = "New issues: {explain(verdict, axis.horizon)}"
      <div
        class="next band {verdict.outcome.name}"
        role="img"
        aria-label={summary}
        data-tip={summary}
      ></div>
    }
  </div>
}

view Band(stretch: Stretch, axis: Axis, most: Int) {
  live first = max(stretch.first, axis.first)
  live width = axis.share(stretch.last - @first + 1)
  live summary =
    "{years.describe(stretch.first, stretch.last)}: {explain(stretch.verdict, axis.horizon)}"

  <div
    class="stretch"
    class.slim={@width < 5.5}
    role="img"
    aria-label={@summary}
    data-tip="{@summary} ({reads_in(axis.horizon, stretch.reads.sum())})"
    style.left="{axis.share(@first - axis.first)}%"
    style.width="{@width}%"
  >
    <div class="bars {stretch.verdict.outcome.name}">
      for i, reads in stretch.reads if stretch.first + i >= axis.first key i {
        <i style.height="{(reads * 100).ceil_div(max(most, 1))}%"></i>
      }
    </div>
    <div class="band {stretch.verdict.outcome.name}">
      <span>
        {if stretch.verdict.outcome is :lost { "Lost" } else { stretch.verdict.contract }}
      </span>
    </div>
  </div>
}

// The same as a strip, in words.
pub view StretchList(outlook: Outlook, horizon: Horizon) {
  <ul class="list stretches">
    for stretch in outlook.stretches {
      <li>
        <span class="swatch {stretch.verdict.outcome.name}"></span>
        <div>
          <strong>{years.describe(stretch.first, stretch.last)}</strong>
          <small>{explain(stretch.verdict, horizon)}</small>
        </div>
        <span class="number">{reads_in(horizon, stretch.reads.sum())}</span>
      </li>
    }
    if outlook.new_issues is some(verdict) {
      <li>
        <span class="swatch {verdict.outcome.name}"></span>
        <div><strong>"New issues"</strong><small>{explain(verdict, horizon)}</small></div>
      </li>
    }
  </ul>
}

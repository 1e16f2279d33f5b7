// Draws one journal's years: a bar for each year's reads, over a band that names each contract.
import ../../share/years
import ../../src/outlooks { Outcome, Outlook, Stretch, Verdict }
import ./figures { counted }

// The years that a chart shows, from its left edge to its right.
pub data Axis { first: Int, last: Int }

// It starts at the beginning of a decade.
pub fn Axis.covering(rows: [Outlook], this_year: Int) -> Axis {
  earliest = rows.filter_map(row => row.stretches.first()?.first).min() else this_year
  Axis { first: earliest - earliest % 10, last: this_year }
}

fn Axis.share(self, year_count: Int) -> F64 {
  100.0 * F64(year_count) / F64(max(@last - @first + 1, 1))
}

pub fn explain(verdict: Verdict) -> Text {
  match verdict.outcome {
    :subscribed => "Kept by {verdict.contract}"
    :owned => "Kept by permanent rights from {verdict.contract}"
    :lost => "Lost with {verdict.contract}"
    :not_held => "Not held today"
  }
}

pub view Legend() {
  <ul class="legend" aria-label="Key">
    for outcome in Outcome.all {
      <li><span class="swatch {outcome.name}"></span>{outcome.label}</li>
    }
    <li>"Bars show how much each year is read"</li>
  </ul>
}

pub view AxisLabels(axis: Axis) {
  live span = axis.last - axis.first
  live step = if @span > 120 { 50 } else if @span > 35 { 10 } else if @span > 12 { 5 } else { 2 }

  <div class="strip" aria-hidden="true">
    <div class="axis">
      for year in axis.first..axis.last if year % @step == 0 {
        <span style.left="{axis.share(year - axis.first)}%">"{year}"</span>
      }
    </div>
    <div class="next">"New"</div>
  </div>
}

pub view YearStrip(outlook: Outlook, axis: Axis) {
  live most = max(outlook.stretches.flat_map(it => copy it.reads).max() else 0, 1)

  <div class="strip">
    <div class="years">
      for stretch in outlook.stretches if stretch.last >= axis.first {
        <Band stretch={stretch} axis={axis} most={@most}/>
      }
    </div>
    if outlook.new_issues is some(verdict) {
      summary = "New issues: {explain(verdict)}"
      <div
        class="next band {verdict.outcome.name}"
        role="img"
        aria-label={summary}
        data-tip={summary}
      ></div>
    }
  </div>
}

view Band(stretch: Stretch, axis: Axis, most: Int) {
  live first = max(stretch.first, axis.first)
  live width = axis.share(stretch.last - @first + 1)
  live summary = "{years.describe(stretch.first, stretch.last)}: {explain(stretch.verdict)}"

  <div
    class="stretch"
    class.slim={@width < 5.5}
    role="img"
    aria-label={@summary}
    data-tip="{@summary} ({counted(stretch.reads.sum(), "read")})"
    style.left="{axis.share(@first - axis.first)}%"
    style.width="{@width}%"
  >
    <div class="bars {stretch.verdict.outcome.name}">
      for i, reads in stretch.reads if stretch.first + i >= axis.first key i {
        <i style.height="{(reads * 100).ceil_div(max(most, 1))}%"></i>
      }
    </div>
    <div class="band {stretch.verdict.outcome.name}">
      <span>
        {if stretch.verdict.outcome is :lost { "Lost" } else { stretch.verdict.contract }}
      </span>
    </div>
  </div>
}

// The same as a strip, in words.
pub view StretchList(outlook: Outlook) {
  <ul class="list stretches">
    for stretch in outlook.stretches {
      <li>
        <span class="swatch {stretch.verdict.outcome.name}"></span>
        <div>
          <strong>{years.describe(stretch.first, stretch.last)}</strong>
          <small>{explain(stretch.verdict)}</small>
        </div>
        <span class="number">{counted(stretch.reads.sum(), "read")}</span>
      </li>
    }
    if outlook.new_issues is some(verdict) {
      <li>
        <span class="swatch {verdict.outcome.name}"></span>
        <div><strong>"New issues"</strong><small>{explain(verdict)}</small></div>
      </li>
    }
  </ul>
}

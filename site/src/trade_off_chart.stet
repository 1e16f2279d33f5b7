// Plots each proposal by what it saves and the reading that it loses.
import fields
import ../../share/horizon { Horizon }
import ../../src/comparison { Ranked, Summary }
import ../../src/ranking { Standing }
import ./chosen_year { in_year }
import ./figures { dollars, reads_in, reads_lost_heading }

// An axis that runs from 0 to `end`, with a label at each `step`.
data Scale { step: Int, end: Int }

// The steps are round numbers, and the largest value falls short of the end.
fn Scale.covering(largest: Int) -> Scale {
  var power = 1
  while power * 50 <= largest { power *= 10 }
  step = [power, 2 * power, 5 * power].first_where(it => it * 5 > largest) else (10 * power)
  Scale { step, end: (largest / step + 1) * step }
}

expect Scale.covering(0) == Scale { step: 1, end: 1 }
expect Scale.covering(10_000) == Scale { step: 5_000, end: 15_000 }
expect Scale.covering(376_000) == Scale { step: 100_000, end: 400_000 }

fn Scale.place(self, value: Int) -> F64 { 100.0 * F64(value) / F64(@end) }

fn Scale.marks(self) -> List<Int> { List.filled_by(@end / @step + 1, i => i * @step) }

// A proposal with the number that it has in the table. Its marker in the plot has that too, unless
// it's tied with another.
pub data Numbered { number: Int, summary: Summary, standing: Standing }

pub Numbered is fields.Fields

pub fn numbered(proposals: [Ranked]) -> List<Numbered> {
  List.filled_by(proposals.size, i => {
    Numbered { number: i + 1, summary: proposals[i].summary, standing: proposals[i].standing }
  })
}

pub view TradeOffChart(proposals: List<Numbered>, target: Int, horizon: Horizon) {
  live across =
    Scale.covering(max(target, proposals.map(it => it.summary.totals.savings).max() else 0))
  live up = Scale.covering(proposals.map(it => it.summary.totals.reads_lost).max() else 0)

  <figure>
    <figcaption>
      "{reads_lost_heading(horizon)} "
      if horizon.is_later() { "in {horizon.year} " }
      <span class="muted">"(lower is better)"</span>
    </figcaption>
    <div class="plot">
      if target > 0 {
        <div class="target" style.left="{@across.place(target)}%">
          "Meets the {dollars(target)} target"
        </div>
      }
      for mark in @up.marks() {
        <div class="level" style.bottom="{@up.place(mark)}%"><span>{mark.with_commas()}</span></div>
      }
      for mark in @across.marks() {
        <span class="amount" style.left="{@across.place(mark)}%">{dollars(mark)}</span>
      }
      for spot in spots(proposals) key spot.first.summary.id {
        <Point spot={spot} across={@across} up={@up} horizon={horizon}/>
      }
    </div>
    <p class="across">"Saved each year"</p>
  </figure>
}

// The proposals that have the same figures, and so the same standing.
data Spot { first: Numbered, titles: List<Text> = [] }

fn spots(proposals: [Numbered]) -> List<Spot> {
  var found = Map<(Int, Int), Spot>()
  for row in proposals {
    figures = (row.summary.totals.savings, row.summary.totals.reads_lost)
    found.get_or_insert(figures, Spot { first: row }).titles.push(row.summary.title)
  }

  found.values()
}

const max_named = 5

fn Spot.describe(self, horizon: Horizon) -> Text {
  (totals, count) = (@first.summary.totals, @titles.size)
  (savings, reads) = (dollars(totals.savings), reads_in(horizon, totals.reads_lost))
  if @titles is [title] { return "{title}: saves {savings}, loses {reads}" }
  named = @titles[..min(count, max_named)].map(title => "“{title}”").join(", ")
  rest = if count > max_named { " and {count - max_named} more" } else { "" }
  "{count} proposals each save {savings} and lose {reads}: {named}{rest}"
}

view Point(spot: Spot, across: Scale, up: Scale, horizon: Horizon) {
  live totals = spot.first.summary.totals
  live is_tied = spot.titles.size > 1
  live summary = spot.describe(horizon)

  <a
    class="point"
    class.tied={@is_tied}
    href={in_year("/proposals/{spot.first.summary.id}", horizon)}
    aria-label={@summary}
    data-tip={@summary}
    style.left="{across.place(@totals.savings)}%"
    style.bottom="{up.place(@totals.reads_lost)}%"
  >
    <Marker
      standing={spot.first.standing}
      label={if @is_tied { "×{spot.titles.size}" } else { "{spot.first.number}" }}
    />
  </a>
}

pub view Marker(standing: Standing, label: Str) {
  <span class="marker {standing.name}">{label}</span>
}

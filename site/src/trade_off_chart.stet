// Plots each proposal by what it saves and the reading that it loses.
import ../../share/horizon { Horizon }
import ../../src/comparison { Ranked }
import ../../src/ranking { Standing }
import ./chosen_year { in_year }
import ./figures { dollars, reads_in, reads_lost_heading }

// An axis that runs from 0 to `end`, with a label at each `step`.
data Scale { step: Int, end: Int }

// The steps are round numbers, and the largest value falls short of the end.
fn Scale.covering(largest: Int) -> Scale {
  var power = 1
  while power * 50 <= largest { power *= 10 }
  step = [power, 2 * power, 5 * power].first_where(it => it * 5 > largest) else (10 * power)
  Scale { step, end: (largest / step + 1) * step }
}

expect Scale.covering(0) == Scale { step: 1, end: 1 }
expect Scale.covering(10_000) == Scale { step: 5_000, end: 15_000 }
expect Scale.covering(376_000) == Scale { step: 100_000, end: 400_000 }

fn Scale.place(self, value: Int) -> F64 { 100.0 * F64(value) / F64(@end) }

fn Scale.marks(self) -> List<Int> { List.filled_by(@end / @step + 1, i => i * @step) }

pub view TradeOffChart(proposals: List<Ranked>, target: Int, horizon: Horizon) {
  live across =
    Scale.covering(max(target, proposals.map(it => it.summary.totals.savings).max() else 0))
  live up = Scale.covering(proposals.map(it => it.summary.totals.reads_lost).max() else 0)

  <figure>
    <figcaption>
      "{reads_lost_heading(horizon)} "
      if horizon.is_later() { "in {horizon.year} " }
      <span class="muted">"(lower is better)"</span>
    </figcaption>
    <div class="plot">
      if target > 0 {
        <div class="target" style.left="{@across.place(target)}%">
          "Meets the {dollars(target)} target"
        </div>
      }
      for mark in @up.marks() {
        <div class="level" style.bottom="{@up.place(mark)}%"><span>{mark.with_commas()}</span></div>
      }
      for mark in @across.marks() {
        <span class="amount" style.left="{@across.place(mark)}%">{dollars(mark)}</span>
      }
      for i, row in proposals key row.summary.id {
        <Point
          row={row}
          number={i + 1}
          shift={min(ties_before(proposals, i), max_abreast - 1)}
          across={@across}
          up={@up}
          horizon={horizon}
        />
      }
    </div>
    <p class="across">"Saved each year"</p>
  </figure>
}

// Proposals with the same figures are drawn side by side. Any more than this are piled on the last,
// or a crowd's would reach across to other savings.
const max_abreast = 5

fn ties_before(proposals: [Ranked], position: Size) -> Int {
  totals = proposals[position].summary.totals
  proposals[..position].count(it => {
    it.summary.totals.savings == totals.savings
      and it.summary.totals.reads_lost == totals.reads_lost
  })
}

view Point(row: Ranked, number: Int, shift: Int, across: Scale, up: Scale, horizon: Horizon) {
  live totals = row.summary.totals
  live summary = "{row.summary.title}: saves {dollars(@totals.savings)}, loses {reads_in(horizon, @totals.reads_lost)}"

  <a
    class="point"
    href={in_year("/proposals/{row.summary.id}", horizon)}
    aria-label={@summary}
    data-tip={@summary}
    style.left="{across.place(@totals.savings)}%"
    style.bottom="{up.place(@totals.reads_lost)}%"
    style.--shift={shift}
  >
    <Marker standing={row.standing} label="{number}"/>
  </a>
}

pub view Marker(standing: Standing, label: Str) {
  <span class="marker {standing.name}">{label}</span>
}

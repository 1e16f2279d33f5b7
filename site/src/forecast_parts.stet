// The contracts to tick, and the figures that sum up a forecast.
import ../../share/horizon { Horizon }
import ../../src/catalog { ContractId }
import ../../src/forecasts { Choice, Forecast }
import ../../src/library { Totals }
import ./figures { counted, dollars, percent, reads_in, reads_lost_heading, uncounted_warning }

pub view ContractTicks(
  choices: List<Choice>,
  horizon: Horizon,
  ticked: List<ContractId>,
  is_locked: Bool = false,
  on.tick: (ContractId, Bool),
) {
  <fieldset class="ticks">
    <legend>"Contracts to cancel"</legend>
    for choice in choices {
      is_ticked = ticked.has(choice.id)
      <label class.ticked={is_ticked}>
        <input
          type="checkbox"
          aria-label="Cancel {choice.name}"
          checked={is_ticked}
          disabled={is_locked}
          on.change={on.tick((choice.id, checked))}
        />
        <span class="name">{choice.name}</span>
        <span class="cost">{dollars(choice.cost)}</span>
        <small>{stake(choice.reads_at_stake, is_ticked, horizon)}</small>
      </label>
    }
  </fieldset>
}

fn stake(reads: Int, is_ticked: Bool, horizon: Horizon) -> Text {
  if reads == 0 { return "No recorded reads depend on it alone" }
  "{if is_ticked { "Keeping it restores" } else { "Canceling it loses" }} {reads_in(horizon, reads)}"
}

// Stays over the ticks where the headline comes after them. A screen reader hears the headline.
pub view Tally(forecast: Forecast) {
  live totals = forecast.totals

  <dl class="tally" aria-hidden="true">
    <div><dt>"Saved each year"</dt><dd>{dollars(@totals.savings)}</dd></div>
    <div>
      <dt>{reads_lost_heading(forecast.horizon)}</dt>
      <dd class.danger={@totals.reads_lost > 0}>{@totals.reads_lost.with_commas()}</dd>
    </div>
  </dl>
}

pub view Headline(forecast: Forecast) {
  live totals = forecast.totals

  <dl class="stats headline" aria-live="polite">
    <div>
      <dt>"Saved each year"</dt>
      <dd>{dollars(@totals.savings)}</dd>
      if forecast.target > 0 {
        <dd class.success={@totals.savings >= forecast.target}>
          <progress
            aria-label="Share of the target"
            value={@totals.savings}
            max={forecast.target}
          ></progress>
          {against_target(@totals.savings, forecast.target)}
        </dd>
      }
    </div>
    <div>
      <dt>{reads_lost_heading(forecast.horizon)}</dt>
      <dd class.danger={@totals.reads_lost > 0}>{@totals.reads_lost.with_commas()}</dd>
      share = percent(@totals.reads_lost, forecast.held_reads)
      if forecast.horizon.is_later() {
        <dd>
          "{share} of the {forecast.held_reads.with_commas()} held in {forecast.horizon.year}"
        </dd>
        <dd>"Reads lost today: {forecast.reads_lost_today.with_commas()}"</dd>
      } else {
        <dd>"{share} of today's reading"</dd>
      }
    </div>
    <div>
      <dt>"Journal years lost"</dt>
      <dd>{@totals.years_lost.with_commas()}</dd>
      <dd>"In {counted(@totals.journals_hit, "journal")}"</dd>
    </div>
    <div>
      <dt>"New issues stop for"</dt>
      <dd>{counted(@totals.journals_stopped, "journal")}</dd>
      <dd>"On top of the years lost"</dd>
    </div>
  </dl>
  <UncountedWarning totals={@totals} horizon={forecast.horizon}/>
}

pub view UncountedWarning(totals: Totals, horizon: Horizon) {
  if totals.journals_uncounted > 0 {
    <p class="alert warning">{uncounted_warning(horizon, totals.journals_uncounted)}</p>
  }
}

fn against_target(savings: Int, target: Int) -> Text {
  if savings >= target { return "Meets the {dollars(target)} target" }
  "{dollars(target - savings)} short of the target"
}

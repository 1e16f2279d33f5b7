// The ticks beside their forecast, as the planner and a proposal both show them.
import extra/data_table { Query }
import ../../src/catalog { ContractId }
import ../../src/forecasts { Forecast }
import ./chosen_year { EstimateNotice, YearPicker, is_behind }
import ./forecast_parts { ContractTicks, Headline, Tally }
import ./journal_chart { JournalChart }

// `ticked` and `year` run ahead of the forecast while the server works out a new one.
pub view Workbench(
  forecast: Forecast,
  ticked: List<ContractId>,
  query: Query,
  edit year: Text,
  is_locked: Bool = false,
  on.tick: (ContractId, Bool),
  on.query: Query,
) {
  <div
    class="workbench"
    class.stale={forecast.canceled != ticked or is_behind(forecast.horizon, @year)}
  >
    <div class="picker">
      <div class="over-ticks">
        <YearPicker horizon={forecast.horizon} year={edit @year}/>
        <Tally forecast={forecast}/>
      </div>
      <ContractTicks
        choices={forecast.choices}
        horizon={forecast.horizon}
        ticked={ticked}
        is_locked={is_locked}
        on.tick={on.tick(value)}
      />
    </div>
    <div class="stack">
      <EstimateNotice horizon={forecast.horizon}/>
      <Headline forecast={forecast}/>
      <JournalChart forecast={forecast} query={query} on.query={on.query(value)}/>
    </div>
  </div>
}

// The ticks that count. A contract may have ended or been deleted since it was ticked.
pub fn running(forecast: Forecast, ticked: [ContractId]) -> List<ContractId> {
  ticked.filter(id => forecast.choices.any(choice => choice.id == id))
}

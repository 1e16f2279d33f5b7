// The first screen, where anyone can try a cancellation. The ticks are only in the address.
import extra/data_table { Query }
import ../../share/horizon { asked_in }
import ../../share/ticks
import ../../src/account
import ../../src/catalog { ContractId }
import ../../src/forecasts
import ../../src/sample
import ./getting_started { GettingStarted, SampleNotice }
import ./layout { Shell }
import ./proposal_forms { NewProposalDialog }
import ./workbench { Workbench, running }

view PlannerScreen(
  edit cancel: Text = "",
  edit year: Text = "",
  edit search: Text = "",
  edit filter: Text = "",
  edit sort: Text = "",
  edit page: Int = 1,
  edit page_size: Int = 25,
) at "/" in Shell {
  live forecast = await Server.forecasts.trial(
    ticks.read(@cancel).map(id => ContractId(id)),
    Query { search: @search, filter: @filter, sort: @sort, page: @page, page_size: @page_size },
    asked_in(@year),
  )

  // The awaited call runs before the screen is drawn, so it can use the parameters, but not this.
  live query = Query {
    search: @search,
    filter: @filter,
    sort: @sort,
    page: @page,
    page_size: @page_size,
  }

  live contents = await Server.sample.contents()
  live is_librarian = await Server.account.is_librarian()
  live ticked = ticks.read(@cancel).map(id => ContractId(id))
  live counting = running(@forecast, @ticked)
  var is_saving = false

  <title>"What survives a cancellation?"</title>
  <main class="flow">
    <header>
      <hgroup>
        <h1>"What survives a cancellation?"</h1>
        <p>"Tick contracts to see what readers would lose. The real contracts don't change."</p>
      </hgroup>
      if not @ticked.is_empty() {
        <button class="ghost" on.click={@cancel = ""}>"Clear the ticks"</button>
      }
      if @contents is not :empty {
        <button class="primary" disabled={@counting.is_empty()} on.click={@is_saving = true}>
          "Save as a proposal"
        </button>
      }
    </header>
    if @contents is :sample { <SampleNotice is_librarian={@is_librarian}/> }
    if @contents is :empty {
      <GettingStarted is_librarian={@is_librarian}/>
    } else {
      <Workbench
        forecast={@forecast}
        ticked={@ticked}
        query={@query}
        year={edit @year}
        on.tick={@cancel = ticks.set(@cancel, Int(value.0), value.1)}
        on.query={(@search, @filter, @sort, @page, @page_size) = value.parts()}
      />
    }
    if @is_saving {
      <NewProposalDialog
        canceled={@counting}
        horizon={@forecast.horizon}
        on.close={@is_saving = false}
      />
    }
  </main>
}

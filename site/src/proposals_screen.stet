// All the proposals that someone may see, compared by savings and lost reading.
import icons { Icon }
import router
import extra/data_table
import ../../share/horizon { Horizon, asked_in }
import ../../src/comparison
import ./author_name { AuthorName }
import ./chosen_year { EstimateNotice, YearPicker, in_year, is_behind }
import ./figures { dollars, reads_lost_label, uncounted_warning }
import ./layout { Shell }
import ./trade_off_chart { Marker, Numbered, TradeOffChart, numbered }

view ProposalsScreen(edit year: Text = "") at "/proposals" in Shell {
  live overview = await Server.comparison.overview(asked_in(@year))
  live proposals = numbered(@overview.proposals)

  <title>"Proposals"</title>
  <main class="flow" class.behind={is_behind(@overview.horizon, @year)}>
    <header>
      <hgroup>
        <h1>"Proposals"</h1>
        <p>"What colleagues have shared, and all of your own, worked out on today's contracts."</p>
      </hgroup>
      <YearPicker horizon={@overview.horizon} year={edit @year}/>
      <a class="button primary" href={in_year("/", @overview.horizon)}>
        <Icon name={icons.plus}/>"Start a proposal"
      </a>
    </header>
    <EstimateNotice horizon={@overview.horizon}/>
    if @overview.proposals.is_empty() {
      <div class="empty">
        <Icon name={icons.scale}/>
        <h2>"No proposals yet"</h2>
        <p>"Tick some contracts in the planner, and save them as the first."</p>
      </div>
    } else {
      if @overview.shared_shown < @overview.shared_in_all {
        <p class="alert">
          "This shows {@overview.shared_shown} of {@overview.shared_in_all.with_commas()} proposals that other people have shared: those that were created last. Standings are judged among the ones that are shown. Links to the rest still work."
        </p>
      }
      <TradeOffChart proposals={@proposals} target={@overview.target} horizon={@overview.horizon}/>
      <ProposalTable proposals={@proposals} target={@overview.target} horizon={@overview.horizon}/>
    }
  </main>
}

view ProposalTable(proposals: List<Numbered>, target: Int, horizon: Horizon) {
  var is_only_mine = false
  live rows = proposals.filter(it => it.summary.is_mine or not @is_only_mine)
  live columns = [
    data_table.column("summary.title", "Proposal", cell_class: "wrap", also_shows: [
      "summary.cancels",
    ]),
    data_table.column("summary.author.name", "Author", cell_class: "author-cell", also_shows: [
      "summary.author.email",
    ]),
    data_table.column("summary.totals.savings", "Saved"),
    data_table.column("summary.totals.reads_lost", reads_lost_label(horizon)),
    data_table.column("summary.totals.years_lost", "Years lost"),
    data_table.column("summary.totals.journals_stopped", "Journals stopped"),
    data_table.column("standing", "Standing"),
  ]
  live table = data_table.table(
    @rows,
    row => row.summary.id,
    @columns,
    default_sort: "-summary.totals.savings",
    selectable: true,
  )

  <data_table.DataTable table={@table} label="Proposals" empty="You haven't saved a proposal yet.">
    view filters() {
      <label><input type="checkbox" checked={edit @is_only_mine}/>"Only mine"</label>
    }
    view buttons() {
      <button
        disabled={@table.selected.size != 2}
        on.click={compare(@table.selected_rows(), horizon)}
      >
        <Icon name={icons.columns_2}/>"Compare two"
      </button>
    }
    view cell(row, field) {
      totals = row.summary.totals
      match field {
        "summary.title" => <TitleCell row={row} horizon={horizon}/>
        "summary.author.name" => <div><AuthorName author={row.summary.author}/></div>
        "summary.totals.savings" => "{dollars(totals.savings)}"
        "summary.totals.reads_lost" => "{totals.reads_lost.with_commas()}"
        "summary.totals.years_lost" => "{totals.years_lost.with_commas()}"
        "standing" => <StandingBadge row={row} target={target} horizon={horizon}/>
        else => "{@table.cell_text(row, field)}"
      }
    }
  </data_table.DataTable>
}

fn compare(selected: [Numbered], horizon: Horizon) {
  [first, second] = selected else return
  router.push(in_year("/proposals/{first.summary.id}/against/{second.summary.id}", horizon))
}

view TitleCell(row: Numbered, horizon: Horizon) {
  <div class="proposal-cell">
    <Marker standing={row.standing} label="{row.number}"/>
    <div>
      <a href={in_year("/proposals/{row.summary.id}", horizon)}>{row.summary.title}</a>
      if not row.summary.is_shared { <span class="badge">"Draft"</span> }
      <small>
        {if row.summary.cancels.is_empty() { "Cancels nothing" } else { row.summary.cancels }}
      </small>
    </div>
  </div>
}

view StandingBadge(row: Numbered, target: Int, horizon: Horizon) {
  live shortfall = target - row.summary.totals.savings

  if row.standing is :gentlest {
    <span class="badge success">"Meets the target with least loss"</span>
  } else if @shortfall > 0 {
    <span class="badge warning">"{dollars(@shortfall)} short"</span>
  } else if target > 0 {
    <span class="badge">"Meets the target"</span>
  }
  if row.summary.totals.journals_uncounted > 0 {
    <span
      class="badge warning"
      tabindex="0"
      data-tip={uncounted_warning(horizon, row.summary.totals.journals_uncounted)}
    >
      "Counts missing"
    </span>
  }
  if row.standing is :outdone {
    <span
      class="badge"
      tabindex="0"
      data-tip="Another proposal is better on savings or reads, and no worse on the other."
    >
      "Outdone"
    </span>
  }
}

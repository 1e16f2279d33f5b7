// Two proposals next to each other, journal by journal.
import extra/data_table { Query }
import ../../share/horizon { Horizon, asked_in }
import ../../src/comparison { Summary }
import ../../src/side_by_side { Pair }
import ./author_name { AuthorName }
import ./chosen_year { EstimateNotice, YearPicker, in_year, is_behind }
import ./figures { dollars, reads_lost_label }
import ./forecast_parts { UncountedWarning }
import ./layout { Shell }
import ./year_strip { Axis, Legend, YearStrip, Zoom, ZoomPicker }
import ./years_table { YearsTable, years_column }

view SideBySideScreen(
  first: Text,
  second: Text,
  edit year: Text = "",
  edit search: Text = "",
  edit page: Int = 1,
  edit page_size: Int = 25,
) at "/proposals/{first}/against/{second}" in Shell {
  live pair = await Server.side_by_side.pair(
    first,
    second,
    Query { search: @search, page: @page, page_size: @page_size },
    asked_in(@year),
  )

  // The awaited call runs before the screen is drawn, so it can use the parameters, but not this.
  live query = Query { search: @search, page: @page, page_size: @page_size }

  <title>"Side by side"</title>
  <main class="flow" class.behind={is_behind(@pair.horizon, @year)}>
    <header>
      <h1>"Side by side"</h1>
      <YearPicker horizon={@pair.horizon} year={edit @year}/>
    </header>
    <EstimateNotice horizon={@pair.horizon}/>
    <div class="columns rivals">
      <SummaryCard letter="A" summary={@pair.first} horizon={@pair.horizon}/>
      <SummaryCard letter="B" summary={@pair.second} horizon={@pair.horizon}/>
    </div>
    <section>
      <h2>"Where they differ"</h2>
      <Differences
        pair={@pair}
        query={@query}
        on.query={(@search, @page, @page_size) = (value.search, value.page, value.page_size)}
      />
    </section>
  </main>
}

view SummaryCard(letter: Str, summary: Summary, horizon: Horizon) {
  <article class="card stack">
    <hgroup>
      <h2>
        "{letter}: " <a href={in_year("/proposals/{summary.id}", horizon)}>{summary.title}</a>
      </h2>
      <p>"By " <AuthorName author={summary.author}/></p>
      <p>"Cancels {if summary.cancels.is_empty() { "nothing" } else { summary.cancels }}."</p>
    </hgroup>
    <dl class="stats">
      <div><dt>"Saved"</dt><dd>{dollars(summary.totals.savings)}</dd></div>
      <div>
        <dt>{reads_lost_label(horizon)}</dt>
        <dd>{summary.totals.reads_lost.with_commas()}</dd>
      </div>
      <div><dt>"Years lost"</dt><dd>{summary.totals.years_lost.with_commas()}</dd></div>
      <div><dt>"Journals stopped"</dt><dd>{summary.totals.journals_stopped.with_commas()}</dd></div>
    </dl>
    <UncountedWarning totals={summary.totals} horizon={horizon}/>
  </article>
}

view Differences(pair: Pair, query: Query, on.query: Query) {
  var zoom = Zoom.whole
  live rows = pair.journals.rows
  live axis = Axis.showing(@zoom, @rows.map(row => copy row.first), pair.horizon)
  live columns = [
    data_table.column("title", "Journal", sortable: false, cell_class: "journal-cell"),
    years_column(),
    data_table.column("first.reads_lost", "{reads_lost_label(pair.horizon)} by A", sortable: false),
    data_table.column(
      "second.reads_lost",
      "{reads_lost_label(pair.horizon)} by B",
      sortable: false,
    ),
  ]
  live table = data_table.table(
    @rows,
    row => row.title,
    @columns,
    query,
    server_total: pair.journals.total,
    is_loading: pair.journals.query != query,
    on.query: on.query(value),
  )

  <div class="row"><data_table.Search table={@table}/><ZoomPicker zoom={edit @zoom}/></div>
  <div class="row"><Legend horizon={pair.horizon}/></div>
  <YearsTable
    table={@table}
    axis={@axis}
    label="Differences"
    empty="They lose exactly the same years."
    is_lettered={true}
  >
    view cell(row, field) {
      match field {
        "title" => <a href="/journals/{Int(row.first.id)}">{row.title}</a>
        "years" => {
          <div class="lettered">
            <b>"A"</b><YearStrip outlook={row.first} axis={@axis}/>
            <b>"B"</b><YearStrip outlook={row.second} axis={@axis}/>
          </div>
        }
        "first.reads_lost" => "{row.first.reads_lost.with_commas()}"
        else => "{row.second.reads_lost.with_commas()}"
      }
    }
  </YearsTable>
}

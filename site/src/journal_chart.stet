// The chart of years kept and lost, with a row for each journal.
import icons { Icon }
import extra/data_table { FilterOption, Query }
import widgets/dialog
import ../../share/horizon { Horizon }
import ../../share/ticks
import ../../src/catalog { JournalId }
import ../../src/forecasts { Forecast }
import ../../src/outlooks { Outlook }
import ./chosen_year { in_year }
import ./figures { reads_lost_label }
import ./year_strip { Axis, Legend, StretchList, YearStrip, Zoom, ZoomPicker, not_begun }
import ./years_table { YearsTable, years_column }

pub view JournalChart(forecast: Forecast, query: Query, on.query: Query) {
  var zoom = Zoom.whole
  var open_id: JournalId? = none
  live rows = forecast.journals.rows
  live axis = Axis.showing(@zoom, @rows, forecast.horizon)
  live subjects = forecast.subjects.map(it => FilterOption { value: it, label: it })
  live columns = [
    data_table.column("title", "Journal", cell_class: "journal-cell"),
    data_table.column("subject", "Subject", options: @subjects, hidden: true),
    years_column(),
    data_table.column("years_lost", "Years lost"),
    data_table.column("reads_lost", reads_lost_label(forecast.horizon)),
  ]
  live table = data_table.table(
    @rows,
    row => "{row.id}",
    @columns,
    query,
    default_sort: "-reads_lost",
    server_total: forecast.journals.total,
    is_loading: forecast.journals.query != query,
    own_filters: ["affected"],
    on.query: on.query(value),
  )

  <div class="row">
    <data_table.Search table={@table}/>
    <data_table.Filter table={@table} field="subject"/>
    <label>
      <input
        type="checkbox"
        checked={query.filter_value("affected") != ""}
        on.change={@table.show(
          query.with_filter_value("affected", if checked { "yes" } else { "" })
        )}
      />
      "Only those affected"
    </label>
    <ZoomPicker zoom={edit @zoom}/>
  </div>
  <Legend horizon={forecast.horizon}/>
  <YearsTable
    table={@table}
    axis={@axis}
    label="Years kept and lost"
    empty="No journals are listed yet."
  >
    view cell(row, field) {
      match field {
        "title" => {
          <button class="link" on.click={@open_id = row.id}>{row.title}</button>
          <small>{row.subject}</small>
        }
        "years" => <YearStrip outlook={row} axis={@axis}/>
        "years_lost" => "{row.years_lost.with_commas()}"
        else => "{row.reads_lost.with_commas()}"
      }
    }
  </YearsTable>
  <p>
    <a class="button" href={download_link(forecast)} download>
      <Icon name={icons.download}/>"Download every journal"
    </a>
  </p>
  if @rows.first_where(row => row.id == @open_id) is some(row) {
    <OutlookDialog outlook={row} horizon={forecast.horizon} on.close={@open_id = none}/>
  }
}

fn download_link(forecast: Forecast) -> Href {
  cancel = ticks.write(forecast.canceled.map(id => Int(id)))
  in_year("/forecast.csv?cancel={cancel}", forecast.horizon)
}

view OutlookDialog(outlook: Outlook, horizon: Horizon, on.close) {
  <dialog.Dialog aria-label={outlook.title} on.close={on.close()}>
    <div class="stack">
      <h2>{outlook.title}</h2>
      if horizon.is_later() {
        <p class="muted">"As it would be in {horizon.year}. {not_begun(horizon)}."</p>
      }
      <StretchList outlook={outlook} horizon={horizon}/>
      <div class="row">
        <a href="/journals/{Int(outlook.id)}">"Its contracts and reading counts"</a>
        <button class="end" autofocus on.click={on.close()}>"Close"</button>
      </div>
    </div>
  </dialog.Dialog>
}

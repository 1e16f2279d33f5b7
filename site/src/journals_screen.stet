// The list of journals.
import icons { Icon }
import extra/data_table { Query }
import ../../share/years
import ../../src/account
import ../../src/journals
import ./import_dialogs { ImportJournalsDialog }
import ./journal_forms { NewJournalDialog }
import ./layout { Shell }

view JournalsScreen(
  edit search: Text = "",
  edit filter: Text = "",
  edit sort: Text = "",
  edit page: Int = 1,
  edit page_size: Int = 25,
) at "/journals" in Shell {
  live found = await Server.journals.list(Query {
    search: @search,
    filter: @filter,
    sort: @sort,
    page: @page,
    page_size: @page_size,
  })

  // The awaited call runs before the screen is drawn, so it can use the parameters, but not this.
  live query = Query {
    search: @search,
    filter: @filter,
    sort: @sort,
    page: @page,
    page_size: @page_size,
  }

  live is_librarian = await Server.account.is_librarian()
  live columns = [
    data_table.column("title", "Journal", cell_class: "wrap"),
    data_table.column("subject", "Subject"),
    data_table.column("first_year", "Published"),
    data_table.column("reads", "Reads a year"),
  ]
  live table = data_table.table(
    @found.rows,
    journal => "{journal.id}",
    @columns,
    @query,
    default_sort: "title",
    server_total: @found.total,
    is_loading: @found.query != @query,
    on.query: (@search, @filter, @sort, @page, @page_size) = value.parts(),
  )
  var is_adding = false
  var is_importing = false

  <title>"Journals"</title>
  <main class="flow">
    <header>
      <hgroup>
        <h1>"Journals"</h1><p>"The titles that the library follows, and how much each is read."</p>
      </hgroup>
      if @is_librarian {
        <button on.click={@is_importing = true}>
          <Icon name={icons.upload}/>"Import a spreadsheet"
        </button>
        <button class="primary" on.click={@is_adding = true}>
          <Icon name={icons.plus}/>"Add a journal"
        </button>
      }
    </header>
    <data_table.DataTable table={@table} label="Journals" empty="No journals are listed yet.">
      view cell(journal, field) {
        match field {
          "title" => <a class="row-link" href="/journals/{Int(journal.id)}">{journal.title}</a>
          "first_year" => "{years.describe(journal.first_year, journal.last_year)}"
          "reads" => "{journal.reads.with_commas()}"
          else => "{@table.cell_text(journal, field)}"
        }
      }
    </data_table.DataTable>
    if @is_adding { <NewJournalDialog on.close={@is_adding = false}/> }
    if @is_importing { <ImportJournalsDialog on.close={@is_importing = false}/> }
  </main>
}

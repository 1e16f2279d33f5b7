// One journal, with its reading counts.
import calls
import icons { Icon }
import router
import extra/data_table { Query, ServerPage }
import extra/data_table/pagination { Pagination }
import widgets/dialog
import ../../share/years
import ../../src/account
import ../../src/catalog { JournalId }
import ../../src/journals { Provider }
import ./figures { years_covered }
import ./journal_forms { EditJournalDialog }
import ./layout { Shell }
import ./reading_counts { ReadingEditor, ReadingTable }

view JournalScreen(id: Int, edit page: Int = 1) at "/journals/{id}" in Shell {
  live journal = await Server.journals.one(JournalId(id))
  live providers = await Server.journals.providers(JournalId(id), Query { page: @page })
  live is_librarian = await Server.account.is_librarian()
  live masthead = @journal.masthead
  live decision = calls.deciding_on(@journal)
  var is_editing = false
  var is_counting = false

  action delete() {
    skip if running

    question = "Delete {@masthead.title}?"
    detail = "Its reading counts go with it."
    if await dialog.confirm(question, detail: detail, accept: "Delete", is_destructive: true) {
      await Server.journals.delete(@decision.seen)
      router.push("/journals")
    }
  }

  <title>{@masthead.title}</title>
  <main class="flow">
    <header>
      <hgroup>
        <h1>{@masthead.title}</h1>
        <p>
          if not @masthead.subject.is_blank() { "{@masthead.subject} · " }
          "Published {years.describe(@masthead.first_year, @masthead.last_year)}"
        </p>
      </hgroup>
      if @is_librarian {
        <button on.click={@is_editing = true}><Icon name={icons.pencil}/>"Edit"</button>
        <button class="ghost" on.click={delete()}>
          <Icon name={icons.trash}/>"Delete journal"
        </button>
      }
    </header>
    <Providers providers={@providers} on.page={@page = value}/>
    <section>
      <header>
        <hgroup>
          <h2>"Reading counts"</h2>
          <p>"Reads in twelve months, by the year in which the article came out."</p>
        </hgroup>
        if @is_librarian and not @is_counting {
          <button on.click={@is_counting = true}>"Edit the counts"</button>
        }
      </header>
      if @is_counting {
        <ReadingEditor id={@journal.id} reads={@journal.reads} on.close={@is_counting = false}/>
      } else {
        <ReadingTable reads={@journal.reads}/>
      }
    </section>
    if @is_editing {
      <EditJournalDialog id={@journal.id} masthead={@masthead} on.close={@is_editing = false}/>
    }
  </main>
}

view Providers(providers: ServerPage<Provider>, on.page: Int) {
  live page_count = providers.total.ceil_div(providers.query.limit())

  <section>
    <h2>"Covered by"</h2>
    if providers.total == 0 {
      <p class="muted">
        "No contract covers it yet. A librarian adds titles on a contract's page."
      </p>
    }
    <ul class="list providers">
      for provider in providers.rows {
        <li>
          <div>
            <a href="/contracts/{Int(provider.contract_id)}">{provider.name}</a>
            if provider.has_ended { <small>"Ended, so only its permanent rights count"</small> }
          </div>
          <span>{years_covered(provider.extent)}</span>
        </li>
      }
    </ul>
    if @page_count > 1 {
      <Pagination
        page={providers.query.page.clamp(1, @page_count)}
        page_count={@page_count}
        on.change={on.page(value)}
      />
    }
  </section>
}

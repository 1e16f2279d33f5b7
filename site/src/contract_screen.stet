// One contract.
import calls
import icons { Icon }
import router
import extra/data_table { Query }
import widgets/dialog
import ../../share/years
import ../../src/account
import ../../src/catalog { Contract, ContractId }
import ../../src/contracts
import ../../src/coverage
import ./contract_forms { EditContractDialog }
import ./covered_titles { CoveredTitles }
import ./figures { dollars }
import ./layout { Shell }

view ContractScreen(
  id: Int,
  edit search: Text = "",
  edit filter: Text = "",
  edit sort: Text = "",
  edit page: Int = 1,
  edit page_size: Int = 25,
) at "/contracts/{id}" in Shell {
  live listed = await Server.contracts.one(ContractId(id))
  live titles = await Server.coverage.list(ContractId(id), Query {
    search: @search,
    filter: @filter,
    sort: @sort,
    page: @page,
    page_size: @page_size,
  })

  // The awaited call runs before the screen is drawn, so it can use the parameters, but not this.
  live query = Query {
    search: @search,
    filter: @filter,
    sort: @sort,
    page: @page,
    page_size: @page_size,
  }

  live is_librarian = await Server.account.is_librarian()
  live contract = @listed.contract
  live decision = calls.deciding_on(@listed)
  var is_editing = false

  action delete() {
    skip if running

    question = "Delete {@contract.name}?"
    detail = "The planner will forget it, its titles and its permanent rights. If it has been canceled, edit it and mark it as ended instead."
    if await dialog.confirm(question, detail: detail, accept: "Delete", is_destructive: true) {
      await Server.contracts.delete(@decision.seen)
      router.push("/contracts")
    }
  }

  <title>{@contract.name}</title>
  <main class="flow">
    <header>
      <hgroup><h1>{@contract.name}</h1><p>{@contract.vendor}</p></hgroup>
      if @is_librarian {
        <button on.click={@is_editing = true}><Icon name={icons.pencil}/>"Edit"</button>
        <button class="ghost" on.click={delete()}>
          <Icon name={icons.trash}/>"Delete contract"
        </button>
      }
    </header>
    <Terms contract={@contract} title_count={@listed.title_count}/>
    <CoveredTitles
      contract_id={@listed.id}
      titles={@titles}
      query={@query}
      contract_has_rights={@contract.permanent is not none}
      may_edit={@is_librarian}
      on.query={(@search, @filter, @sort, @page, @page_size) = value.parts()}
    />
    if @is_editing {
      <EditContractDialog id={@listed.id} contract={@contract} on.close={@is_editing = false}/>
    }
  </main>
}

view Terms(contract: Contract, title_count: Int) {
  <dl class="stats">
    <div>
      <dt>"Cost a year"</dt>
      if contract.has_ended {
        <dd>"Ended"</dd>
        <dd>"Only its permanent rights still count"</dd>
      } else {
        <dd>{dollars(contract.cost)}</dd>
      }
    </div>
    <div>
      <dt>"Permanent rights"</dt>
      if contract.permanent is some(paid) {
        <dd>{years.describe(paid.first, paid.last)}</dd>
        <dd>"These years survive a cancellation"</dd>
      } else {
        <dd>"None"</dd>
        <dd>"All access ends with the contract"</dd>
      }
    </div>
    <div><dt>"Titles"</dt><dd>{title_count.with_commas()}</dd></div>
  </dl>
  if not contract.note.is_blank() { <p class="prose">{contract.note}</p> }
}

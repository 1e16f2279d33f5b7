// The list of contracts, and the savings target.
import fields
import icons { Icon }
import extra/data_table
import ../../share/years
import ../../src/account
import ../../src/contracts { ListedContract }
import ../../src/rights { Offer }
import ../../src/target
import ./contract_forms { NewContractDialog, TargetDialog }
import ./figures { dollars }
import ./layout { Shell }
import ./rights_dialog { AddYearDialog }

data Row {
  id: Int,
  name: Text,
  vendor: Text,
  has_ended: Bool,
  title_count: Int,
  rights: Text,
  cost: Int,
}

Row is fields.Fields

fn row_of(listed: ListedContract) -> Row {
  contract = listed.contract
  Row {
    id: Int(listed.id),
    name: contract.name,
    vendor: contract.vendor,
    has_ended: contract.has_ended,
    title_count: listed.title_count,
    rights: contract.permanent.map(paid => years.describe(paid.first, paid.last)) else "None",
    cost: if contract.has_ended { 0 } else { contract.cost },
  }
}

view ContractsScreen() at "/contracts" in Shell {
  live listed = await Server.contracts.list()
  live savings_target = await Server.target.get()
  live is_librarian = await Server.account.is_librarian()
  live rows = @listed.map(row_of)
  var is_adding = false
  var is_setting_target = false
  var offers: List<Offer>? = none  // as they were when the list was opened

  <title>"Contracts"</title>
  <main class="flow">
    <header>
      <hgroup>
        <h1>"Contracts"</h1>
        <p>"What the library pays for today, and what it owns for good."</p>
      </hgroup>
      if @is_librarian {
        <button on.click={@is_setting_target = true}>
          <Icon name={icons.target}/>"Set the target"
        </button>
        <button on.click={@offers = await Server.rights.offers()}>
          <Icon name={icons.calendar_plus}/>"Add a year of rights"
        </button>
        <button class="primary" on.click={@is_adding = true}>
          <Icon name={icons.plus}/>"Add a contract"
        </button>
      }
    </header>
    <dl class="stats">
      <div><dt>"Running contracts"</dt><dd>"{@rows.count(it => not it.has_ended)}"</dd></div>
      <div><dt>"Cost a year"</dt><dd>{dollars(@rows.sum(it => it.cost))}</dd></div>
      <div>
        <dt>"Savings target"</dt>
        <dd>
          {if @savings_target == 0 { "Not set" } else { dollars(@savings_target) }}
        </dd>
      </div>
    </dl>
    <ContractTable rows={@rows}/>
    if @is_adding { <NewContractDialog on.close={@is_adding = false}/> }
    if @offers is some(offers) {
      <AddYearDialog offers={offers} on.close={@offers = none}/>
    }
    if @is_setting_target {
      <TargetDialog amount={@savings_target} on.close={@is_setting_target = false}/>
    }
  </main>
}

view ContractTable(rows: List<Row>) {
  live columns = [
    data_table.column("name", "Contract", cell_class: "wrap"),
    data_table.column("vendor", "Vendor"),
    data_table.column("title_count", "Titles"),
    data_table.column("rights", "Permanent rights"),
    data_table.column("cost", "Cost a year"),
  ]
  live table = data_table.table(rows, row => "{row.id}", @columns, default_sort: "-cost")

  <data_table.DataTable table={@table} label="Contracts" empty="No contracts are recorded yet.">
    view cell(row, field) {
      match field {
        "name" => <a class="row-link" href="/contracts/{row.id}">{row.name}</a>
        "cost" if row.has_ended => <span class="badge">"Ended"</span>
        "cost" => "{dollars(row.cost)}"
        else => "{@table.cell_text(row, field)}"
      }
    }
  </data_table.DataTable>
}

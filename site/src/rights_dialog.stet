// The list in which a librarian adds a year to many contracts' permanent rights.
import fields
import extra/data_table
import widgets/dialog
import widgets/toasts
import ../../share/years
import ../../src/catalog { ContractId, PaidYears }
import ../../src/rights { Conflict, Obstacle, Offer, Tick }
import ./figures { counted }

data Row { id: ContractId, name: Text, before: Text, after: Text? }

Row is fields.Fields

fn row_of(offer: Offer) -> Row {
  Row { id: offer.id, name: offer.name, before: span(offer.paid), after: offer.extended.map(span) }
}

fn span(paid: PaidYears) -> Text { years.describe(paid.first, paid.last) }

// `offers` mustn't follow other people's changes. If it did, a second librarian's confirmation
// would add a second year.
pub view AddYearDialog(offers: List<Offer>, on.close) {
  var ticked = Set.of(offers.filter(it => it.extended is not none).map(it => it.id))
  var conflicts = List<Conflict>()

  fn confirm() {
    ticks = offers
      .filter(it => @ticked.has(it.id))
      .map(it => Tick { id: it.id, first: it.paid.first, last: it.paid.last })
    match await Server.rights.add_year(ticks) {
      :added(count) => {
        verb = if count == 1 { "was" } else { "were" }
        toasts.show("{counted(count, "contract")} {verb} changed.", kind: :success)
        await on.close()
      }
      :refused(found) => @conflicts = found
    }
  }

  // It's not a form, or Enter in the search box would confirm it.
  <dialog.Dialog class="add-year" aria-label="Add a year of rights" on.close={on.close()}>
    <h2 tabindex="-1" autofocus>"Add a year of rights"</h2>
    if offers.is_empty() {
      <p>"No running contract has permanent rights."</p>
      <footer><button on.click={on.close()}>"Close"</button></footer>
    } else {
      <p>"Untick the contracts that haven't been paid."</p>
      <OfferTable rows={offers.map(row_of)} ticked={edit @ticked}/>
      if not @conflicts.is_empty() { <Refusal conflicts={@conflicts} offers={offers}/> }
      <footer>
        <span role="status">
          "{@ticked.size.with_commas()} of {offers.size.with_commas()} ticked"
        </span>
        <button on.click={on.close()}>"Cancel"</button>
        <button class="primary" on.click={await confirm()}>"Confirm"</button>
      </footer>
    }
  </dialog.Dialog>
}

view OfferTable(rows: List<Row>, edit ticked: Set<ContractId>) {
  live columns = [
    data_table.column("name", "Contract", sortable: false, cell_class: "wrap"),
    data_table.column("before", "Rights now", sortable: false),
    data_table.column("after", "Will be", sortable: false),
  ]
  live table = data_table.table(rows, row => "{Int(row.id)}", @columns)

  // DataTable's toolbar would let someone hide the column of ticks.
  <div class="offers">
    <data_table.Search table={@table} label="Search this list"/>
    <data_table.Table table={@table} label="Contracts with permanent rights">
      view cell(row, field) {
        match field {
          "name" => <label>
            <input
              type="checkbox"
              checked={@ticked.has(row.id)}
              disabled={row.after is none}
              on.change={if checked { @ticked.add(row.id) } else { @ticked.swap_remove(row.id) }}
            />
            <span>{row.name}</span>
          </label>
          "before" => "{row.before}"
          else => "{will_be(row, @ticked.has(row.id))}"
        }
      }
    </data_table.Table>
    <data_table.Footer table={@table}/>
  </div>
}

fn will_be(row: Row, is_ticked: Bool) -> Text {
  after = row.after else return "Unchanged, since next year hasn't begun"
  if is_ticked { after } else { "Unchanged" }
}

const max_named = 10

view Refusal(conflicts: List<Conflict>, offers: List<Offer>) {
  <div class="alert danger" role="alert">
    <div>
      <p>"Nothing was saved. Close this list and open it again, or untick what's named here."</p>
      <ul>
        for conflict in conflicts[..min(conflicts.size, max_named)] {
          offer = offers.first_where(it => it.id == conflict.id) else panic("it was ticked here")
          <li>"{offer.name} {reason(conflict.obstacle)}."</li>
        }
        if conflicts.size > max_named {
          <li>"And {(conflicts.size - max_named).with_commas()} more."</li>
        }
      </ul>
    </div>
  </div>
}

table reason(obstacle: Obstacle) -> Str {
  :deleted => "has been deleted"
  :ended   => "has ended"
  :changed => "has changed, and no longer has the rights shown"
  :paid_up => "already has rights to this year"
}

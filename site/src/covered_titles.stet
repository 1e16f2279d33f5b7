// The titles that a contract covers, and the forms that change them.
import calls
import editing { Draft }
import icons { Icon }
import extra/data_table { Query, ServerPage }
import widgets/combobox
import widgets/dialog
import ../../src/catalog { ContractId, Extent }
import ../../src/coverage { CoveredTitle }
import ../../src/journals
import ./figures { years_covered }
import ./import_dialogs { ImportTitlesDialog }
import ./layout { Field, FormButtons }

pub view CoveredTitles(
  contract_id: ContractId,
  titles: ServerPage<CoveredTitle>,
  query: Query,
  contract_has_rights: Bool,
  may_edit: Bool,
  on.query: Query,
) {
  live columns = [
    data_table.column("title", "Journal", cell_class: "wrap"),
    data_table.column("extent.first_year", "Years covered"),
    data_table.column("extent.has_rights", "Permanent rights", hidden: not contract_has_rights),
    data_table.actions_column("Changes", width: 104),
  ]
  live table = data_table.table(
    titles.rows,
    line => "{line.id}",
    @columns,
    query,
    default_sort: "title",
    server_total: titles.total,
    is_loading: titles.query != query,
    on.query: on.query(value),
  )
  var is_adding = false
  var is_importing = false

  <section>
    <header>
      <h2>"Titles covered"</h2>
      if may_edit {
        <button on.click={@is_importing = true}>
          <Icon name={icons.upload}/>"Import a title list"
        </button>
        <button class="primary" on.click={@is_adding = true}>
          <Icon name={icons.plus}/>"Add a title"
        </button>
      }
    </header>
    <data_table.DataTable table={@table} label="Titles" empty="It doesn't cover any titles yet.">
      view cell(line, field) {
        match field {
          "title" => <a href="/journals/{Int(line.journal_id)}">{line.title}</a>
          "extent.first_year" => "{years_covered(line.extent)}"
          "extent.has_rights" => if line.extent.has_rights { "Apply" } else { "Don't apply" }
          else => if may_edit {
            <LineButtons line={line} contract_has_rights={contract_has_rights}/>
          }
        }
      }
    </data_table.DataTable>
    if @is_adding {
      <NewTitleDialog
        contract_id={contract_id}
        contract_has_rights={contract_has_rights}
        on.close={@is_adding = false}
      />
    }
    if @is_importing {
      <ImportTitlesDialog contract_id={contract_id} on.close={@is_importing = false}/>
    }
  </section>
}

view LineButtons(line: CoveredTitle, contract_has_rights: Bool) {
  live decision = calls.deciding_on(line)
  live name = "{line.title}, {years_covered(line.extent)}"
  var is_editing = false

  <div class="line-buttons">
    <button class="ghost icon small" aria-label="Edit {@name}" on.click={@is_editing = true}>
      <Icon name={icons.pencil}/>
    </button>
    <button
      class="ghost icon small"
      aria-label="Remove {@name}"
      on.click={
        question = "Remove {@name} from this contract?"
        if await dialog.confirm(question, accept: "Remove", is_destructive: true) {
          await Server.coverage.remove(@decision.seen)
        }
      }
    >
      <Icon name={icons.x}/>
    </button>
  </div>
  if @is_editing {
    <EditTitleDialog
      line={line}
      contract_has_rights={contract_has_rights}
      on.close={@is_editing = false}
    />
  }
}

view NewTitleDialog(contract_id: ContractId, contract_has_rights: Bool, on.close) {
  var draft = Draft<Extent>.blank()
  var search = ""
  live found = Server.journals.matching(@search)
  live options =
    @found?.offered.map(it => combobox.Option { value: "{Int(it.id)}", label: it.title })

  <dialog.Dialog aria-label="Add a title" on.close={on.close()}>
    <form
      edits={edit @draft}
      key={1}
      on.submit={
        answer_hidden_box(edit @draft, contract_has_rights)
        await Server.coverage.add(contract_id, form)
        await on.close()
      }
    >
      <h2>"Add a title"</h2>
      <div class="stack tight">
        // The count is above the field, since the choices cover what's below it.
        <div class="row">
          <label for="journal">"Journal"</label>
          <small class="muted end" role="status">
            if @found is some(found) and found.total > found.offered.size {
              "Showing {found.offered.size} of {found.total.with_commas()} matches"
            }
          </small>
        </div>
        <combobox.SearchableSelect
          id="journal"
          name="journal_id"
          placeholder="Search by title"
          options={@options}
          no_options="No such journal. Add it under Journals first."
          on.search={@search = value}
          required
        />
      </div>
      <ExtentFields extent={edit @draft} contract_has_rights={contract_has_rights}/>
      <FormButtons accept="Add" on.cancel={on.close()}/>
    </form>
  </dialog.Dialog>
}

view EditTitleDialog(line: CoveredTitle, contract_has_rights: Bool, on.close) {
  var draft = Draft.of(line.extent)

  <dialog.Dialog aria-label="Edit the years" on.close={on.close()}>
    <form
      edits={edit @draft}
      key={Int(line.id)}
      on.submit={
        answer_hidden_box(
          edit @draft,
          contract_has_rights,
          was_within_rights: line.extent.has_rights,
        )
        await Server.coverage.update(line.id, form)
        await on.close()
      }
    >
      <h2>{line.title}</h2>
      <ExtentFields extent={edit @draft} contract_has_rights={contract_has_rights}/>
      <FormButtons accept="Save" on.cancel={on.close()}/>
    </form>
  </dialog.Dialog>
}

view ExtentFields(edit extent: Draft<Extent>, contract_has_rights: Bool) {
  <div class="pair">
    <Field label="First year" inputmode="numeric" value={edit @extent.first_year} required/>
    <Field
      label="Last year"
      hint="Blank if it has no fixed end."
      inputmode="numeric"
      value={edit @extent.last_year}
    />
  </div>
  <Field
    label="Embargo"
    hint="How many of the newest years are withheld, from 1 to 20. Blank if none are. A title with an embargo has no permanent rights."
    inputmode="numeric"
    value={edit @extent.embargo}
  />
  if contract_has_rights {
    <label>
      <input type="checkbox" checked={edit @extent.has_rights}/>
      "The contract's permanent rights apply to these years"
    </label>
  }
}

// If the contract has no permanent rights, ExtentFields has no box for them. An embargo then says
// no for the librarian, whose row would otherwise be refused for a tick that they can't see. This
// waits until the form is sent, since a colleague may add or remove the rights while it's open.
fn answer_hidden_box(
  edit extent: Draft<Extent>,
  contract_has_rights: Bool,
  was_within_rights: Bool = true,
) {
  if contract_has_rights { return }
  extent.has_rights.set(was_within_rights and (extent.embargo.value() else 0) == 0)
}

// The dialogs that upload a spreadsheet.
import widgets/dialog
import widgets/toasts
import ../../src/catalog { ContractId }
import ../../src/journal_sheet
import ../../src/title_sheet
import ./figures { counted }
import ./layout { Field, FormButtons }

pub view ImportJournalsDialog(on.close) {
  <dialog.Dialog aria-label="Import journals" on.close={on.close()}>
    <form
      on.submit={
        imported = await Server.journal_sheet.upload(form)
        toasts.show(
          "Added {counted(imported.added, "journal")}, and updated {imported.updated}.",
          kind: :success,
        )
        await on.close()
      }
    >
      <h2>"Import journals"</h2>
      <p>
        "The columns are " <b>"Title, Subject, First year, Last year"</b>
        ", and then one for each year's reads, headed by that year. A title that's already listed is updated, and keeps whatever the file has no column for."
      </p>
      <p>
        "A blank clears that year's count. A 0 is a count, and says that nobody read that year. It's ignored for a year when the journal wasn't published, or that hasn't begun."
      </p>
      <p>
        <a href="/journals.csv" download>"Download the current list"</a> " to use as a template."
      </p>
      <Field label="CSV file" name="file" type="file" accept=".csv,.tsv,.txt" required/>
      <FormButtons accept="Import" on.cancel={on.close()}/>
    </form>
  </dialog.Dialog>
}

pub view ImportTitlesDialog(contract_id: ContractId, on.close) {
  <dialog.Dialog aria-label="Import a title list" on.close={on.close()}>
    <form
      on.submit={
        count = await Server.title_sheet.upload(contract_id, form)
        toasts.show("Imported the years of {counted(count, "title")}.", kind: :success)
        await on.close()
      }
    >
      <h2>"Import a title list"</h2>
      <p>
        "The columns are " <b>"Title, First year, Last year, Permanent rights, Embargo"</b>
        ". Leave the last year blank for a title that has no fixed end, and write “no” where the contract's permanent rights don't apply."
      </p>
      <p>
        "An embargo is how many of the newest years are withheld, from 1 to 20, and a title with one has no permanent rights. You can leave that column out, unless a title in the file has an embargo now."
      </p>
      <p>
        "A title in the file gets the file's years. The contract's other titles stay as they are."
      </p>
      <p>
        <a href="/contracts/{Int(contract_id)}/titles.csv" download>"Download the current list"</a>
        " to use as a template."
      </p>
      <Field label="CSV file" name="file" type="file" accept=".csv,.tsv,.txt" required/>
      <FormButtons accept="Import" on.cancel={on.close()}/>
    </form>
  </dialog.Dialog>
}

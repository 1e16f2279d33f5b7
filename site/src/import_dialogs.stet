// The dialogs that upload a spreadsheet.
import widgets/dialog
import widgets/toasts
import ../../src/journal_sheet
import ./figures { counted }
import ./layout { Field, FormButtons }

pub view ImportJournalsDialog(on.close) {
  <dialog.Dialog aria-label="Import journals" on.close={on.close()}>
    <form
      on.submit={
        imported = await Server.journal_sheet.upload(form)
        toasts.show(
          "Added {counted(imported.added, "journal")}, and updated {imported.updated}.",
          kind: :success,
        )
        await on.close()
      }
    >
      <h2>"Import journals"</h2>
      <p>
        "The columns are " <b>"Title, Subject, First year, Last year"</b>
        ", and then one for each year's reads, headed by that year. A title that's already listed is updated, and keeps whatever the file has no column for."
      </p>
      <p>
        <a href="/journals.csv" download>"Download the current list"</a> " to use as a template."
      </p>
      <Field label="CSV file" name="file" type="file" accept=".csv,.tsv,.txt" required/>
      <FormButtons accept="Import" on.cancel={on.close()}/>
    </form>
  </dialog.Dialog>
}

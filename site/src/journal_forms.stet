// The forms that add a journal and edit one.
import editing { Draft }
import router
import widgets/dialog
import ../../src/catalog { JournalId, Masthead }
import ../../src/journals
import ./layout { Field, FormButtons }

pub view NewJournalDialog(on.close) {
  var draft = Draft<Masthead>.blank()

  <dialog.Dialog aria-label="Add a journal" on.close={on.close()}>
    <form
      edits={edit @draft}
      key={1}
      on.submit={
        id = await Server.journals.add(form)
        router.push("/journals/{Int(id)}")
      }
    >
      <h2>"Add a journal"</h2>
      <MastheadFields masthead={edit @draft}/>
      <FormButtons accept="Add" on.cancel={on.close()}/>
    </form>
  </dialog.Dialog>
}

pub view EditJournalDialog(id: JournalId, masthead: Masthead, on.close) {
  var draft = Draft.of(masthead)

  <dialog.Dialog aria-label="Edit the journal" on.close={on.close()}>
    <form
      edits={edit @draft}
      key={Int(id)}
      on.submit={
        await Server.journals.update(id, form)
        await on.close()
      }
    >
      <h2>"Edit the journal"</h2>
      <MastheadFields masthead={edit @draft}/>
      <FormButtons accept="Save" on.cancel={on.close()}/>
    </form>
  </dialog.Dialog>
}

view MastheadFields(edit masthead: Draft<Masthead>) {
  <Field label="Title" value={edit @masthead.title} required autofocus/>
  <Field label="Subject" value={edit @masthead.subject}/>
  <div class="pair">
    <Field label="First year" inputmode="numeric" value={edit @masthead.first_year} required/>
    <Field
      label="Last year"
      hint="Blank if it's still published."
      inputmode="numeric"
      value={edit @masthead.last_year}
    />
  </div>
}

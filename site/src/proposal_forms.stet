// The forms that save a proposal and reword one.
import editing { Draft }
import router
import widgets/dialog
import ../../share/horizon { Horizon }
import ../../src/catalog { ContractId }
import ../../src/proposals
import ../../src/state { Pitch }
import ./chosen_year { in_year }
import ./layout { Field, FormButtons }

pub view NewProposalDialog(canceled: List<ContractId>, horizon: Horizon, on.close) {
  var draft = Draft<Pitch>.blank()

  <dialog.Dialog aria-label="Save as a proposal" on.close={on.close()}>
    <form
      edits={edit @draft}
      key={1}
      on.submit={
        id = await Server.proposals.create(canceled, form)
        router.push(in_year("/proposals/{id}", horizon))
      }
    >
      <h2>"Save as a proposal"</h2>
      <PitchFields pitch={edit @draft}/>
      <label><input type="checkbox" name="is_shared" checked/> "Share it with colleagues"</label>
      <p class="muted">
        "If you share it, colleagues will see your name and email address. If you don't, it's a draft that only you can see. Either way, only you can change it."
      </p>
      <FormButtons accept="Save" on.cancel={on.close()}/>
    </form>
  </dialog.Dialog>
}

pub view RewordDialog(id: Text, pitch: Pitch, on.close) {
  var draft = Draft.of(pitch)

  <dialog.Dialog aria-label="Edit the wording" on.close={on.close()}>
    <form
      edits={edit @draft}
      key={id}
      on.submit={
        await Server.proposals.reword(id, form)
        await on.close()
      }
    >
      <h2>"Edit the wording"</h2>
      <PitchFields pitch={edit @draft}/>
      <FormButtons accept="Save" on.cancel={on.close()}/>
    </form>
  </dialog.Dialog>
}

view PitchFields(edit pitch: Draft<Pitch>) {
  <Field label="Title" value={edit @pitch.title} required autofocus/>
  <div><label>"Your reasons" <textarea value={edit @pitch.reasons}></textarea></label></div>
}

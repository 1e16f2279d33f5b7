// The forms that add a contract, edit one, and set the savings target.
import editing { Draft }
import router
import widgets/dialog
import ../../src/catalog { Contract, ContractId, Dollars }
import ../../src/contracts
import ../../src/target
import ./layout { Field, FormButtons }

pub view NewContractDialog(on.close) {
  var draft = Draft<Contract>.blank()

  <dialog.Dialog aria-label="Add a contract" on.close={on.close()}>
    <form
      edits={edit @draft}
      key={1}
      on.submit={
        id = await Server.contracts.add(form)
        router.push("/contracts/{Int(id)}")
      }
    >
      <h2>"Add a contract"</h2>
      <ContractFields contract={edit @draft}/>
      <FormButtons accept="Add" on.cancel={on.close()}/>
    </form>
  </dialog.Dialog>
}

pub view EditContractDialog(id: ContractId, contract: Contract, on.close) {
  var draft = Draft.of(contract)

  <dialog.Dialog aria-label="Edit the contract" on.close={on.close()}>
    <form
      edits={edit @draft}
      key={Int(id)}
      on.submit={
        await Server.contracts.update(id, form)
        await on.close()
      }
    >
      <h2>"Edit the contract"</h2>
      <ContractFields contract={edit @draft}/>
      <FormButtons accept="Save" on.cancel={on.close()}/>
    </form>
  </dialog.Dialog>
}

view ContractFields(edit contract: Draft<Contract>) {
  <Field label="Name" value={edit @contract.name} required autofocus/>
  <div class="pair">
    <Field label="Vendor" value={edit @contract.vendor}/>
    <Field label="Dollars a year" inputmode="numeric" value={edit @contract.cost} required/>
  </div>
  <label>
    <input type="checkbox" checked={edit @contract.permanent}/>
    "It gives permanent rights to the years paid for"
  </label>
  if @contract.permanent.is_on() {
    <div class="pair">
      <Field
        label="First year paid for"
        inputmode="numeric"
        value={edit @contract.permanent.first}
      />
      <Field label="Last year paid for" inputmode="numeric" value={edit @contract.permanent.last}/>
    </div>
  }
  <label><input type="checkbox" checked={edit @contract.has_ended}/> "It has already ended"</label>
  <div><label>"Note" <textarea value={edit @contract.note}></textarea></label></div>
}

pub view TargetDialog(amount: Dollars, on.close) {
  var draft = Draft.of(amount)

  <dialog.Dialog aria-label="Savings target" on.close={on.close()}>
    <form
      edits={edit @draft}
      key={1}
      on.submit={
        await Server.target.set(form)
        await on.close()
      }
    >
      <h2>"Savings target"</h2>
      <Field
        label="Dollars to save each year"
        hint="Every proposal is measured against this. Enter 0 for no target."
        inputmode="numeric"
        value={edit @draft}
        required
        autofocus
      />
      <FormButtons accept="Save" on.cancel={on.close()}/>
    </form>
  </dialog.Dialog>
}

// What the planner shows before a library has its own data in it.
import icons { Icon }
import widgets/dialog
import ../../src/sample

pub view GettingStarted(is_librarian: Bool) {
  <div class="empty">
    <Icon name={icons.library_big}/>
    <h2>"The shelves are empty"</h2>
    if is_librarian {
      <p>"List your journals, and then record the contracts that cover them."</p>
      <div class="row">
        <a class="button primary" href="/journals">"List journals"</a>
        <button on.click={await Server.sample.load()}>"Load a sample library"</button>
      </div>
    } else {
      <p>
        "Once a librarian has recorded the journals and contracts, you can try cancellations here."
      </p>
    }
  </div>
}

pub view SampleNotice(is_librarian: Bool) {
  action remove() {
    skip if running

    detail = "Its journals and contracts go, with any changes that were made to them. What you've added yourself stays."
    if await dialog.confirm(
      "Remove the sample?",
      detail: detail,
      accept: "Remove",
      is_destructive: true,
    ) {
      await Server.sample.remove()
    }
  }

  <p class="alert">
    "This library has made-up sample data in it. "
    if is_librarian {
      <button class="link" on.click={remove()}>"Remove the sample"</button>
    }
  </p>
}

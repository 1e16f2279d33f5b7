// Proposals, through the page. The figures are worked out from the table in campus.tests.
import test_tabs { BrowserTab, css }
import server/scenarios { becomes_true, wait }
import ./account { joined }
import ./campus { small_campus }
import ./helpers { change_contract, propose }
import ./main { play }
import ./proposals

with scenarios, test_tabs

fn savings_and_loss(tab: BrowserTab) -> List<Text> { tab.texts(css(".headline dt + dd"))[..2] }

test "an author saves a draft, changes it, shares it and deletes it" {
  play(() => {
    _ = small_campus()
    tab = joined("ann").open_tab("/")
    expect tab.is_disabled("Save as a proposal")
    tab.click("Cancel Bundle")
    tab.click("Save as a proposal")
    tab.type("Title", "Drop it")
    tab.click("Share it with colleagues")
    tab.click("Save")
    expect tab.is_visible("Draft") and savings_and_loss(tab) == ["$9,000", "480"]
    reader = joined("bo").open_tab(tab.address())
    expect reader.is_visible("That proposal has been deleted, or isn't shared.")

    tab.click("Cancel Archive")
    tab.click("Edit the wording")
    tab.type("Your reasons", "We own the best years.")
    tab.click("Save")
    tab.click("Share")
    reader.reload()
    expect savings_and_loss(reader) == ["$10,000", "516"]
      and reader.is_visible("We own the best years.")

    tab.click("Delete proposal")
    tab.click("Delete")
    expect becomes_true(
      5s,
      () => reader.is_visible("That proposal has been deleted, or isn't shared."),
    )
  })
}

test "a colleague can't tick a proposal, but can save a variation as their own" {
  play(() => {
    (campus, ann) = (small_campus(), joined("ann"))
    id = propose(ann, "Drop it", [campus.bundle])
    tab = joined("bo").open_tab("/proposals/{id}")
    expect tab.is_disabled("Cancel Single") and not tab.is_visible("Edit the wording")
    tab.click("Try a variation")
    tab.click("Cancel Single")
    tab.click("Save as a proposal")
    tab.type("Title", "Drop both")
    tab.click("Save")
    expect tab.has_text(css(".byline"), "By bo") and savings_and_loss(tab) == ["$9,500", "3,480"]
    expect ann.send(Server.proposals.one(id)).saved.canceled == [campus.bundle]
  })
}

test "a tick shows at once, and goes back if it can't be saved" {
  play(() => {
    (_, ann) = (small_campus(), joined("ann"))
    tab = ann.open_tab("/proposals/{propose(ann, "Plan", [])}")
    tab.set_network(:offline)
    tab.click("Cancel Bundle")
    expect tab.is_checked("Cancel Bundle") and tab.count(css(".stale")) == 1
    wait(1m)
    expect not tab.is_checked("Cancel Bundle") and savings_and_loss(tab) == ["$0", "0"]
  })
}

test "a proposal says so when a contract that it ticks has ended" {
  play(() => {
    (campus, ann) = (small_campus(), joined("ann"))
    tab = ann.open_tab("/proposals/{propose(ann, "Plan", [campus.archive, campus.bundle])}")
    change_contract(campus.librarian, campus.bundle, contract => { contract.has_ended = true })
    notice = "These figures leave out 1 ticked contract that the library no longer pays for."
    expect becomes_true(5s, () => tab.is_visible(notice))
    expect savings_and_loss(tab) == ["$1,000", "36"]
    tab.click("Untick")
    expect not tab.is_visible(notice) and tab.is_checked("Cancel Archive")
  })
}

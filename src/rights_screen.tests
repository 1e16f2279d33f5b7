// Adding a year of rights on the Contracts screen, to the library in paying_campus.tests.
import test_tabs { BrowserTab, css }
import server/scenarios { TestClient, kill, start, wait }
import ./account { joined, signed_in }
import ./catalog { Contract }
import ./contracts
import ./helpers { change_contract }
import ./main { play }
import ./paying_campus { paying_campus, with_rights }
import ./people { invited }

with scenarios, test_tabs

fn open_list(librarian: TestClient) -> BrowserTab {
  tab = librarian.open_tab("/contracts")
  tab.click("Add a year of rights")
  tab
}

fn cells(tab: BrowserTab) -> List<Text> { tab.texts(css("dialog tbody td")) }

fn told(tab: BrowserTab) -> List<Text> { tab.texts(css("dialog .alert li")) }

// Society's, Publisher's, Gateway's and Former's, since the dearest come first.
fn rights_on_screen(tab: BrowserTab) -> List<Text> { tab.texts(css("tbody td:nth-child(4)")) }

test "closing the list changes nothing, and confirming it adds a year that outlasts a restart" {
  play(() => {
    campus = paying_campus()
    before = campus.contracts()
    tab = open_list(campus.librarian)
    expect cells(tab)
      == ["Publisher", "2022–2026", "2022–2027", "Society", "2022–2024", "2022–2025"]
    expect tab.is_checked("Publisher") and tab.is_checked("Society")
    tab.type("Search this list", "soc")
    tab.click("Society")
    if each(true, false) { tab.click("Cancel") } else { tab.press("escape") }
    expect campus.contracts() == before and tab.count(css("dialog")) == 0

    tab.click("Add a year of rights")
    expect tab.is_checked("Publisher") and tab.is_checked("Society")
    tab.click("Confirm")
    expect tab.is_visible("2 contracts were changed.") and tab.count(css("dialog")) == 0
    expect rights_on_screen(tab) == ["2022–2025", "2022–2027", "None", "2022–2023"]
    kill()
    start([])
    tab.reload()
    expect rights_on_screen(tab) == ["2022–2025", "2022–2027", "None", "2022–2023"]
  })
}

test "a contract that's unticked stays as it was" {
  play(() => {
    campus = paying_campus()
    tab = open_list(campus.librarian)
    tab.click("Publisher")
    tab.click("Society")
    tab.click("Confirm")
    expect tab.is_visible("0 contracts were changed.") and campus.last_years() == (2024, 2026)

    tab.click("Add a year of rights")
    tab.click("Publisher")
    expect cells(tab)[..3] == ["Publisher", "2022–2026", "Unchanged"]
    expect tab.is_visible("1 of 2 ticked")
    tab.click("Confirm")
    expect tab.is_visible("1 contract was changed.") and campus.last_years() == (2025, 2026)
  })
}

test "the second librarian to confirm is told what has changed, however often they press" {
  play(() => {
    (campus, (clerk, _)) = (paying_campus(), invited("clerk", :librarian))
    (first, second) = (open_list(campus.librarian), open_list(clerk))
    first.click("Publisher")
    second.click("Publisher")
    first.click("Confirm")
    wait(1m)  // The screen behind the second list has followed the change by now.
    for _ in 0..2 {
      second.click("Confirm")
      expect told(second) == ["Society has changed, and no longer has the rights shown."]
      expect campus.last_years() == (2025, 2026)
    }
  })
}

test "a contract that has ended or been deleted is named, and can then be unticked" {
  play(() => {
    (campus, (clerk, _)) = (paying_campus(), invited("clerk", :librarian))
    tab = open_list(clerk)
    is_deleted = each(true, false)
    if is_deleted {
      campus.delete_society()
    } else {
      change_contract(campus.librarian, campus.society, it => { it.has_ended = true })
    }

    wait(1m)
    tab.click("Confirm")
    expect told(tab)
      == [if is_deleted { "Society has been deleted." } else { "Society has ended." }]
    expect campus.last_years().1 == 2026
    tab.click("Society")
    tab.click("Confirm")
    expect tab.is_visible("1 contract was changed.") and campus.last_years().1 == 2027
  })
}

test "a cost that changes while the list is open stays, and doesn't stop the confirmation" {
  play(() => {
    (campus, (clerk, _)) = (paying_campus(), invited("clerk", :librarian))
    tab = open_list(clerk)
    change_contract(campus.librarian, campus.society, it => { it.cost = 7 })
    tab.click("Confirm")
    expect tab.is_visible("2 contracts were changed.") and campus.last_years() == (2025, 2027)
    expect campus.contracts()[0].contract.cost == 7
  })
}

test "a confirmation whose reply is lost adds one year, and says so" {
  play(() => {
    campus = paying_campus()
    tab = open_list(campus.librarian)
    tab.set_network(:lost_reply(1))
    tab.click("Confirm")
    tab.set_network(:ok)
    expect test_tabs.becomes_true(1m, () => tab.is_visible("2 contracts were changed."))
    expect campus.last_years() == (2025, 2027)
  })
}

test "a contract whose rights reach the current year is listed, and can't be ticked" {
  play(() => {
    campus = paying_campus()
    tab = open_list(campus.librarian)
    tab.click("Confirm")
    tab.click("Add a year of rights")
    expect cells(tab)[..3] == ["Publisher", "2022–2027", "Unchanged, since next year hasn't begun"]
    expect tab.is_disabled("Publisher") and not tab.is_checked("Publisher")
    tab.click("Confirm")
    expect tab.is_visible("1 contract was changed.") and campus.last_years() == (2026, 2027)
  })
}

test "ticks count on every page and whatever is searched for, and a long refusal is cut short" {
  play(() => {
    librarian = signed_in("admin")
    for n in 1..=30 {
      _ = librarian.send(Server.contracts.add(with_rights("Deal {n}", 2024)))
    }

    (tab, late) = (open_list(librarian), open_list(librarian))
    tab.click("Deal 2")
    tab.type("Search this list", "30")
    tab.press_in("Search this list", "enter")
    expect cells(tab) == ["Deal 30", "2022–2024", "2022–2025"]
    tab.click("Deal 30")
    tab.click("Confirm")
    expect tab.is_visible("28 contracts were changed.")
    left_out =
      librarian.send(Server.contracts.list()).filter(it => it.contract.permanent?.last == 2024)
    expect left_out.map(it => copy it.contract.name) == ["Deal 2", "Deal 30"]

    late.click("Confirm")
    expect told(late).size == 11 and told(late)[10] == "And 18 more."
    expect told(late)[1].starts_with("Deal 3 has changed")
  })
}

test "the list says so if it's empty, and faculty have no button for it" {
  play(() => {
    librarian = signed_in("admin")
    _ = librarian.send(Server.contracts.add(Contract { name: "Gateway", cost: 300 }))
    tab = open_list(librarian)
    expect tab.is_visible("No running contract has permanent rights.")
    expect not tab.is_visible("Confirm")
    tab.click("Close")
    expect not joined("ann").open_tab("/contracts").is_visible("Add a year of rights")
  })
}

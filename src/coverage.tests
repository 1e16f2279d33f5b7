import test_tabs { css, role }
import server/scenarios
import ./account { joined, signed_in }
import ./campus { small_campus }
import ./catalog { Contract, Masthead, PaidYears }
import ./contracts
import ./helpers { import_titles }
import ./journals
import ./main { play }

with scenarios

const bundle = Contract {
  name: "Bundle",
  cost: 9_000,
  permanent: PaidYears { first: 2010, last: 2026 },
}

const acta = Masthead { title: "Acta", first_year: 1990 }
const since_2000 = Extent { first_year: 2000 }

test "a librarian adds a title to a contract, edits its years and removes it" with test_tabs {
  play(() => {
    librarian = signed_in("admin")
    _ = librarian.send(Server.journals.add(acta))
    address = "/contracts/{librarian.send(Server.contracts.add(bundle))}"
    (desk, tab) = (librarian.open_tab(address), joined("ann").open_tab(address))
    desk.click("Add a title")
    desk.type(css("#journal"), "act")
    desk.click(role(:option, "Acta"))
    desk.type("First year", "1997")
    desk.click("Add")
    expect desk.texts(css("tbody td")) == ["Acta", "1997–present", "Apply", ""]

    desk.click("Edit Acta, 1997–present")
    desk.type("Last year", "1996")
    desk.click("Save")
    expect desk.is_visible("The last year can't come before the first.")
    desk.type("Last year", "2005")
    desk.click("The contract's permanent rights apply to these years")
    desk.click("Save")
    expect scenarios.becomes_true(5s, () => {
      tab.texts(css("tbody td")) == ["Acta", "1997–2005", "Don't apply", ""]
    })

    expect tab.count(css("tbody button")) == 0 and not tab.is_visible("Add a title")

    desk.click("Remove Acta, 1997–2005")
    desk.click("Remove")
    expect desk.is_visible("It doesn't cover any titles yet.")
  })
}

test "a covered journal can't be deleted until its contract is" {
  play(() => {
    librarian = signed_in("admin")
    journal = librarian.send(Server.journals.add(acta))
    contract = librarian.send(Server.contracts.add(bundle))
    adding = Server.coverage.add(contract, Int(journal), since_2000)
    librarian.send(adding)
    expect librarian.send(adding) fails e and e.message.contains("already covers")

    deleting = Server.journals.delete(Seen.of(librarian.send(Server.journals.one(journal))))
    expect librarian.send(deleting) fails e
      and e.message == "Bundle covers this journal. Remove it from that contract first."
    librarian.send(Server.contracts.delete(Seen.of(librarian.send(Server.contracts.one(contract)))))
    expect librarian.send(adding) fails e and e.message == "That contract isn't on record any more."
    librarian.send(deleting)
  })
}

test "a contract isn't deleted if it has gained a title since it was seen" {
  play(() => {
    librarian = signed_in("admin")
    journal = librarian.send(Server.journals.add(acta))
    contract = librarian.send(Server.contracts.add(bundle))
    seen = Seen.of(librarian.send(Server.contracts.one(contract)))
    librarian.send(Server.coverage.add(contract, Int(journal), since_2000))
    expect librarian.send(Server.contracts.delete(seen)) fails e and e.code == "changed_elsewhere"
  })
}

test "a journal's screen lists the contracts that cover it" with test_tabs {
  play(() => {
    tab = small_campus().librarian.open_tab("/journals")
    expect tab.texts(css("tbody td:last-child")) == ["635", "7", "3,000"]
    tab.click("Annals")
    expect tab.texts(css(".providers a")) == ["Archive", "Old deal"]
    expect tab.texts(css(".providers li > span")) == ["2021–2023", "1900–present"]
    expect tab.count(css(".providers small")) == 1
  })
}

test "a contract's titles and a journal's contracts come a page at a time" with test_tabs {
  play(() => {
    campus = small_campus()
    var list = "Title,First year,Last year,Permanent rights\nZoology,1990,,no\n"
    for year in 2001..=2030 { list.add("Acta,{year},{year},\n") }
    _ = import_titles(campus.librarian, campus.bundle, list)

    tab = campus.librarian.open_tab("/contracts/{campus.bundle}")
    years = css("tbody td:nth-child(2)")
    expect tab.texts(years) == List.filled_by(25, i => "{2001 + i}")
    tab.click("Next page")
    expect tab.texts(years) == ["2026", "2027", "2028", "2029", "2030", "1990–present"]
    tab.click("Years covered")
    expect tab.texts(years)[..2] == ["1990–present", "2001"]
    tab.click("Years covered")
    expect tab.texts(years)[..2] == ["2030", "2029"]
    tab.click("Permanent rights")
    expect tab.texts(years)[..2] == ["1990–present", "2001"]
    tab.type("Search", "ACTA 2028")
    expect tab.texts(years) == ["2028"]

    tab.visit("/journals/{campus.acta}")
    expect tab.count(css(".providers li")) == 25
    tab.click("Next page")
    expect tab.texts(css(".providers li > span")) == List.filled_by(6, i => "{2025 + i}")
  })
}

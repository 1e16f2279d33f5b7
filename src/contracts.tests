import test_tabs { css }
import server/scenarios
import ./account { joined, signed_in }
import ./catalog { PaidYears }
import ./main { play }
import ./target

with scenarios

const bundle = Contract { name: "Bundle", cost: 9_000 }

test "a librarian records a contract, and can't give it rights to next year" with test_tabs {
  play(() => {
    desk = signed_in("admin").open_tab("/contracts")
    expect desk.is_visible("No contracts are recorded yet.")
    desk.click("Add a contract")
    desk.type("Name", "Bundle")
    desk.type("Dollars a year", "9000")
    desk.click("It gives permanent rights to the years paid for")
    desk.type("First year paid for", "2010")
    desk.type("Last year paid for", "2028")
    desk.click("Add")
    expect desk.is_visible("Permanent rights are to years already paid for, and 2028 hasn't begun.")
    desk.type("Last year paid for", "2027")
    desk.click("Add")
    expect desk.texts(css(".stats dt + dd")) == ["$9,000", "2010–2027", "0"]

    desk.click("Edit")
    desk.click("It has already ended")
    desk.click("Save")
    expect desk.texts(css(".stats dt + dd")) == ["Ended", "2010–2027", "0"]
    desk.click("Delete contract")
    desk.click("Delete")
    expect desk.is_visible("No contracts are recorded yet.")
  })
}

test "the list adds up the running contracts, and shows the target" with test_tabs {
  play(() => {
    librarian = signed_in("admin")
    paid = PaidYears { first: 2001, last: 2015 }
    for contract in [
      Contract { name: "Single", vendor: "Society", cost: 450 },
      Contract { name: "Old deal", cost: 70_000, permanent: paid, has_ended: true },
      bundle,
    ] {
      _ = librarian.send(Server.contracts.add(contract))
    }

    desk = librarian.open_tab("/contracts")
    desk.click("Set the target")
    desk.type("Dollars to save each year", "2500")
    desk.click("Save")

    tab = joined("ann").open_tab("/contracts")
    expect tab.texts(css(".stats dd")) == ["2", "$9,450", "$2,500"]
    expect tab.texts(css("tbody td:first-child")) == ["Bundle", "Single", "Old deal"]
    expect tab.texts(css("tbody td:last-child")) == ["$9,000", "$450", "Ended"]
    expect not tab.is_visible("Add a contract") and not tab.is_visible("Set the target")
  })
}

test "a contract needs a name of its own, and its paid years in order" {
  play(() => {
    librarian = signed_in("admin")
    _ = librarian.send(Server.contracts.add(bundle))
    expect librarian.send(Server.contracts.add(Contract { ..bundle, name: "bundle " })) fails e
      and e.message == "Another contract has that name."
    backward = Contract { name: "Other", cost: 1, permanent: PaidYears { first: 2011, last: 2010 } }
    expect librarian.send(Server.contracts.add(backward)) fails e
      and e.message == "The last year can't come before the first."
  })
}

test "a screen that's out of date can't overwrite or delete a contract" {
  play(() => {
    librarian = signed_in("admin")
    id = librarian.send(Server.contracts.add(bundle))
    seen = librarian.send(Server.contracts.one(id))
    _ = librarian.send(Server.contracts.update(id, Edit.of(bundle, Contract { ..bundle, cost: 1 })))
    late = Edit.of(bundle, Contract { ..bundle, cost: 2 })
    expect librarian.send(Server.contracts.update(id, late)) fails e
      and e.code == "changed_elsewhere"
    expect librarian.send(Server.contracts.delete(Seen.of(seen))) fails e
      and e.code == "changed_elsewhere"
  })
}

test "faculty can't change a contract or the target" {
  play(() => {
    (ann, id) = (joined("ann"), signed_in("admin").send(Server.contracts.add(bundle)))
    seen = Seen.of(ann.send(Server.contracts.one(id)))
    ending = Edit.of(bundle, Contract { ..bundle, has_ended: true })
    expect ann.send(Server.contracts.update(id, ending)) fails e and e.kind is :forbidden
    expect ann.send(Server.contracts.delete(seen)) fails e and e.kind is :forbidden
    expect ann.send(Server.target.set(Edit.of(0, 5))) fails e and e.kind is :forbidden
  })
}

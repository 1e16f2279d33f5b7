// The figures here are worked out from the table in campus.tests.
import test_tabs { BrowserTab, css }
import server/scenarios { becomes_true, wait }
import ./account { joined, signed_in }
import ./campus { small_campus }
import ./catalog { Contract }
import ./contracts
import ./helpers { change_contract, propose }
import ./main { play }

with scenarios, test_tabs

fn column(tab: BrowserTab, number: Int) -> List<Text> {
  tab.texts(css("tbody td:nth-last-child({8 - number})"))
}

test "proposals are compared by savings and lost reading, without anyone else's drafts" {
  play(() => {
    tab = small_campus().add_proposals().open_tab("/proposals")
    expect tab.texts(css(".proposal-cell a"))
      == ["Everything", "Big two", "Spare the archive", "Small"]
    expect tab.texts(css(".proposal-cell small"))
      == ["Archive, Bundle, Single", "Archive, Bundle", "Bundle, Single", "Archive"]
    expect column(tab, 2) == ["bo", "ann", "ann", "bo"].map(name => "{name} {name}@example.com")
    expect column(tab, 3) == ["$10,500", "$10,000", "$9,500", "$1,000"]
    expect column(tab, 4) == ["3,516", "516", "3,480", "6"]
    expect column(tab, 5) == ["8", "6", "4", "2"]
    expect column(tab, 6) == ["2", "1", "2", "0"]
    expect tab.texts(css("td:last-child .badge")) == [
      "Meets the target",
      "Meets the target with least loss",
      "Meets the target",
      "Outdone",
      "$8,500 short",
    ]

    tab.click("Only mine")
    expect tab.texts(css(".proposal-cell a")) == ["Everything", "Small"]
    expect tab.texts(css(".proposal-cell .marker")) == ["1", "4"]
  })
}

test "someone with only a keyboard can find out what Outdone means" {
  play(() => {
    tab = small_campus().add_proposals().open_tab("/proposals")
    tab.press_in("Spare the archive", "tab")
    wait(1s)
    expect tab.texts(css("[role=tooltip]"))
      == ["Another proposal is better on savings or reads, and no worse on the other."]
  })
}

// A chart's stretches and new issues are left out, since a journal's title opens the same in words.
const mouse_only_tip = "[data-tip]:not(a, button, [tabindex='0'], .stretch, .next)"

test "the keyboard can reach every tooltip" {
  play(() => {
    campus = small_campus()
    librarian = campus.librarian
    campus.add_uncounted(campus.single)
    _ = campus.add_proposals()
    plan = propose(librarian, "Plan", [campus.single])
    for address in [
      "/?cancel={campus.single}",
      "/proposals",
      "/proposals/{plan}",
      "/proposals/{plan}/against/{plan}",
      "/journals",
      "/journals/{campus.acta}",
      "/contracts",
      "/contracts/{campus.bundle}",
    ] {
      expect librarian.open_tab(address).texts(css(mouse_only_tip)).is_empty()
    }
  })
}

test "the comparison starts empty, and follows new proposals and prices" {
  play(() => {
    (campus, ann) = (small_campus(), joined("ann"))
    tab = joined("bo").open_tab("/proposals")
    expect tab.is_visible("No proposals yet")
    _ = propose(ann, "Plan", [campus.single])
    change_contract(campus.librarian, campus.single, contract => { contract.cost = 750 })
    expect becomes_true(5s, () => column(tab, 3) == ["$750"])
    change_contract(campus.librarian, campus.single, contract => { contract.has_ended = true })
    expect becomes_true(5s, () => column(tab, 3) == ["$0"] and tab.is_visible("Cancels nothing"))
  })
}

test "a very long list of contracts is cut short in the table, and is whole side by side" {
  play(() => {
    librarian = signed_in("admin")
    names = List.filled_by(15, i => "Deal {i + 10}".pad_end(300, '.'))
    ids = names.map(name => librarian.send(Server.contracts.add(Contract { name, cost: 1 })))
    id = propose(librarian, "Everything", ids)
    tab = librarian.open_tab("/proposals")
    expect tab.texts(css(".proposal-cell small")) == ["{names[..13].join(", ")} and 2 more"]
    expect column(tab, 3) == ["$15"]
    tab.visit("/proposals/{id}/against/{id}")
    expect tab.has_text(css("article:first-child"), "Cancels {names.join(", ")}.")
  })
}

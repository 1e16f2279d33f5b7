// What each list's search looks in, and that an address keeps it. The journals are the sample's.
import test_tabs { BrowserTab, css }
import server/scenarios
import ./helpers { contract_named, propose, sample_librarian }
import ./main { play }

with scenarios, test_tabs

// Their subject is Medicine, which isn't in any of their titles.
const medical: List<Text> = [
  "Clinical Cardiology Practice",
  "Community Nursing",
  "Pediatric Infection",
]

fn titles(tab: BrowserTab) -> List<Text> { tab.texts(css("tbody td:first-child :is(a, button)")) }

fn found(tab: BrowserTab, typed: Str) -> List<Text> {
  tab.type("Search", typed)
  titles(tab)
}

test "the planner, Journals and Add a title search subjects, but a contract's titles don't" {
  play(() => {
    librarian = sample_librarian()
    for address in ["/", "/journals"] {
      expect found(librarian.open_tab(address), "medicine") == medical
    }

    tab = librarian.open_tab("/contracts/{contract_named(librarian, "Clinical Core")}")
    expect medical.all(title => titles(tab).has(title))
    expect found(tab, "medicine").is_empty()
    tab.click("Add a title")
    tab.type(css("#journal"), "medicine")
    expect tab.texts(css("dialog [role=option]")) == medical
  })
}

test "side by side searches only titles" {
  play(() => {
    librarian = sample_librarian()
    first = propose(librarian, "Meridian", [contract_named(librarian, "Meridian Complete")])
    second = propose(librarian, "Clinical", [contract_named(librarian, "Clinical Core")])
    tab = librarian.open_tab("/proposals/{first}/against/{second}")
    expect found(tab, "medicine").is_empty()
    expect found(tab, "cardiology") == ["Clinical Cardiology Practice"]
  })
}

test "on Journals, a reload keeps the search and the order" {
  play(() => {
    tab = sample_librarian().open_tab("/journals")
    tab.type("Search", "medicine")
    tab.click("Reads a year")
    expect tab.address().contains("sort=reads") and titles(tab) == medical.reversed()
    tab.reload()
    expect titles(tab) == medical.reversed()
  })
}

test "in the planner, a reload keeps the search, the order and the ticks" {
  play(() => {
    tab = sample_librarian().open_tab("/")
    tab.click("Cancel Clinical Core")
    tab.type("Search", "medicine")
    for _ in 0..2 { tab.click(css("th button", text: "Journal")) }
    expect tab.address().contains("sort=-title") and titles(tab) == medical.reversed()
    tab.reload()
    expect titles(tab) == medical.reversed() and tab.is_checked("Cancel Clinical Core")
  })
}

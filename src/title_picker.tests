// Finding a journal in "Add a title".
import test_tabs { BrowserTab, css, role }
import server/scenarios { TestClient }
import ./account { signed_in }
import ./catalog { Contract, ContractId, JournalId, Masthead }
import ./contracts
import ./journals
import ./main { play }

with scenarios, test_tabs

fn add_journal(librarian: TestClient, title: Str) -> JournalId {
  librarian.send(Server.journals.add(Masthead { title, subject: "General", first_year: 1990 }))
}

fn open_picker(librarian: TestClient) -> BrowserTab {
  id = librarian.send(Server.contracts.add(Contract { name: "Deal", cost: 1 }))
  tab = librarian.open_tab("/contracts/{id}")
  tab.click("Add a title")
  tab
}

fn choices_for(tab: BrowserTab, typed: Str) -> List<Text> {
  tab.type(css("#journal"), typed)
  tab.texts(role(:option))
}

fn says_there_are_more(tab: BrowserTab) -> Bool { tab.has_text(css("dialog"), "Showing 25 of") }

test "Science is the first choice for its whole title, though 25 other matches sort before it" {
  play(() => {
    librarian = signed_in("admin")
    _ = add_journal(librarian, "Science")
    for number in 1..=25 { _ = add_journal(librarian, "Journal of Science {number}") }
    tab = open_picker(librarian)
    expect choices_for(tab, "science ")[..2] == ["Science", "Journal of Science 1"]

    expect choices_for(tab, "Scien") == List.filled_by(25, i => "Journal of Science {i + 1}")
    expect tab.is_visible("Showing 25 of 26 matches. Type more, or the whole title.")
    expect choices_for(tab, "Journal").size == 25 and not says_there_are_more(tab)

    expect choices_for(tab, "Science")[0] == "Science" and says_there_are_more(tab)
    tab.type("First year", "1997")
    tab.click("Add")
    expect tab.texts(css("tbody td"))[..2] == ["Science", "1997–present"]
  })
}

// Finding a journal in "Add a title".
import random
import test_tabs { BrowserTab, css }
import unicode
import server/scenarios { TestClient }
import ./account { signed_in }
import ./catalog { Contract, JournalId }
import ./contracts
import ./helpers { add_journal }
import ./journals
import ./main { play }

with scenarios, test_tabs

fn open_picker(librarian: TestClient) -> BrowserTab {
  id = librarian.send(Server.contracts.add(Contract { name: "Deal", cost: 1 }))
  tab = librarian.open_tab("/contracts/{id}")
  tab.click("Add a title")
  tab
}

fn choices_for(tab: BrowserTab, typed: Str) -> List<Text> {
  tab.type(css("#journal"), typed)
  tab.texts(css("dialog [role=option]"))
}

fn says_there_are_more(tab: BrowserTab) -> Bool { tab.has_text(css("dialog"), "Showing 25 of") }

test "Science is the first choice for its whole title, though 25 other matches sort before it" {
  play(() => {
    librarian = signed_in("admin")
    _ = add_journal(librarian, "Science", 1990, subject: "General")
    for number in 1..=25 {
      _ = add_journal(librarian, "Journal of Science {number}", 1990, subject: "General")
    }

    tab = open_picker(librarian)
    expect choices_for(tab, "science ")[..2] == ["Science", "Journal of Science 1"]

    expect choices_for(tab, "Scien") == List.filled_by(25, i => "Journal of Science {i + 1}")
    expect tab.is_visible("Showing 25 of 26 matches")
    expect choices_for(tab, "Journal").size == 25 and not says_there_are_more(tab)

    expect choices_for(tab, "Science")[0] == "Science" and says_there_are_more(tab)
    tab.type("First year", "1997")
    tab.click("Add")
    expect tab.texts(css("tbody td"))[..2] == ["Science", "1997–present"]
  })
}

const words: List<Text> = ["Acta", "Cell", "Resume", "Résumé", "Science", "'90s", "Über"]
const spaces: List<Text> = ["", "", " ", "  ", "\u{a0}"]

fn any_of(choices: [Text], edit chance: random.Rng) -> Text { choices[chance.below(choices.size)] }

// Each journal's subject has every word, so whatever title is typed, they all match.
test "any journal can be added by typing its whole title, however many others match" {
  set_time_limit(5m)
  play(() => {
    (librarian, size) = (signed_in("admin"), each(25, 26, 40))
    var chance = random.new(size), listed = Map<Text, JournalId>()
    while listed.size < size {
      title = List.filled_by(1 + chance.below(3), _ => any_of(words, edit chance)).join(" ")
      if listed.has(title) { continue }
      saved = "{any_of(spaces, edit chance)}{title}{any_of(spaces, edit chance)}"
      listed[title] = add_journal(librarian, saved, 1990, subject: words.join(" "))
    }

    tab = open_picker(librarian)
    for title, id in listed {
      in_any_case = any_of([copy title, unicode.lower(title), unicode.upper(title)], edit chance)
      typed = "{any_of(spaces, edit chance)}{in_any_case}{any_of(spaces, edit chance)}"
      choices = choices_for(tab, typed)
      expect choices[0] == title and Set.of(choices).size == 25
      expect tab.has_text(css("dialog"), "Showing 25 of {size} matches") == (size > 25)
      expect says_there_are_more(tab) == (size > 25)

      tab.press("down")
      tab.press("enter")
      tab.type("First year", "1997")
      tab.click("Add")
      expect librarian.send(Server.journals.providers(id)).total == 1
      tab.click("Add a title")
    }
  })
}

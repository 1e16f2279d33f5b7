import test_tabs { css }
import server/scenarios { anonymous }
import ./account { joined, signed_in }
import ./main { play }

with scenarios

test "a librarian adds journals, and everyone can search the list" with test_tabs {
  play(() => {
    desk = signed_in("admin").open_tab("/")
    expect desk.is_visible("No journals are listed yet.")
    for (title, last_year) in [("Zoology Today", ""), ("Acta Botanica", "2001")] {
      desk.click("Add a journal")
      desk.type("Title", title)
      desk.type("First year", "1990")
      desk.type("Last year", last_year)
      desk.click("Add")
    }

    tab = joined("ann").open_tab("/")
    expect tab.texts(css("tbody td"))
      == ["Acta Botanica", "", "1990–2001", "Zoology Today", "", "1990–present"]
    expect not tab.is_visible("Add a journal")
    tab.type("Search", "zoo")
    expect tab.texts(css("tbody td:first-child")) == ["Zoology Today"]
  })
}

test "a journal needs a title of its own, and years that could be true" {
  play(() => {
    librarian = signed_in("admin")
    acta = Masthead { title: "Acta", first_year: 2027 }
    _ = librarian.send(Server.journals.add(acta))
    for (masthead, refusal) in [
      (Masthead { ..acta, title: " ACTA " }, "A journal with that title is already listed."),
      (Masthead { title: "Annals", first_year: 2028 }, "2028 hasn't begun yet."),
      (
        Masthead { title: "Annals", first_year: 2000, last_year: 1999 },
        "The last year can't come before the first.",
      ),
    ] {
      expect librarian.send(Server.journals.add(masthead)) fails e and e.message == refusal
    }
  })
}

test "faculty can't add a journal, and a visitor can't see them" {
  play(() => {
    adding = Server.journals.add(Masthead { title: "Acta", first_year: 1990 })
    expect joined("ann").send(adding) fails e and e.kind is :forbidden
    expect anonymous().send(Server.journals.list(Query {})) fails e and e.kind is :signed_out
  })
}

import test_tabs { css }
import server/scenarios { anonymous }
import ./account { joined, signed_in }
import ./campus { small_campus }
import ./main { play }

with scenarios

test "a librarian adds journals, and everyone can search the list" with test_tabs {
  play(() => {
    desk = signed_in("admin").open_tab("/journals")
    expect desk.is_visible("No journals are listed yet.")
    for (title, last_year) in [("Zoology Today", ""), ("Acta Botanica", "2001")] {
      desk.click("Add a journal")
      desk.type("Title", title)
      desk.type("First year", "1990")
      desk.type("Last year", last_year)
      desk.click("Add")
      desk.click("Journals")
    }

    tab = joined("ann").open_tab("/journals")
    expect tab.texts(css("tbody td"))
      == ["Acta Botanica", "", "1990–2001", "0", "Zoology Today", "", "1990–present", "0"]
    expect not tab.is_visible("Add a journal")
    tab.type("Search", "zoo")
    expect tab.texts(css("tbody td:first-child")) == ["Zoology Today"]
  })
}

test "a journal needs a title of its own, and years that could be true" {
  play(() => {
    librarian = signed_in("admin")
    acta = Masthead { title: "Acta", first_year: 2027 }
    _ = librarian.send(Server.journals.add(acta))
    for (masthead, refusal) in [
      (Masthead { ..acta, title: " ACTA " }, "A journal with that title is already listed."),
      (Masthead { title: "Annals", first_year: 2028 }, "2028 hasn't begun yet."),
      (
        Masthead { title: "Annals", first_year: 2000, last_year: 1999 },
        "The last year can't come before the first.",
      ),
    ] {
      expect librarian.send(Server.journals.add(masthead)) fails e and e.message == refusal
    }
  })
}

test "faculty can't add a journal, and a visitor can't see them" {
  play(() => {
    adding = Server.journals.add(Masthead { title: "Acta", first_year: 1990 })
    expect joined("ann").send(adding) fails e and e.kind is :forbidden
    expect anonymous().send(Server.journals.list(Query {})) fails e and e.kind is :signed_out
  })
}

test "a librarian renames a journal, and deletes it" with test_tabs {
  play(() => {
    librarian = signed_in("admin")
    id = librarian.send(Server.journals.add(Masthead { title: "Acta", first_year: 1990 }))
    desk = librarian.open_tab("/journals/{id}")
    desk.click("Edit")
    desk.type("Title", "Acta Nova")
    desk.click("Save")
    expect desk.texts(css("h1")) == ["Acta Nova"]
    desk.click("Delete journal")
    desk.click("Delete")
    expect desk.is_visible("No journals are listed yet.")
    desk.back()
    expect desk.is_visible("That journal isn't on the list any more.")
  })
}

test "the list can be sorted by each of its columns" {
  play(() => {
    librarian = small_campus().librarian
    for (sort, titles) in [
      ("-reads", "Zoology Acta Annals"),
      ("subject", "Zoology Acta Annals"),
      ("-first_year", "Zoology Annals Acta"),
    ] {
      expect librarian.send(Server.journals.list(Query { sort })).rows
          .map(it => copy it.title)
          .join(" ")
        == titles
    }
  })
}

test "the list is sorted as people would sort it, and ties go by title" {
  play(() => {
    librarian = small_campus().librarian
    for (title, subject) in [("acta 10", "botany"), ("Ápex", ""), ("Acta 9", "Botany")] {
      _ = librarian.send(Server.journals.add(Masthead { title, subject, first_year: 2021 }))
    }

    for (query, titles) in [
      (Query {}, "Acta, Acta 9, acta 10, Annals, Ápex, Zoology"),
      (Query { sort: "subject" }, "Ápex, Zoology, Acta, Acta 9, acta 10, Annals"),
      (Query { sort: "-first_year" }, "Zoology, Ápex, Annals, acta 10, Acta 9, Acta"),
      (Query { sort: "reads" }, "Acta 9, acta 10, Ápex, Annals, Acta, Zoology"),
      (Query { search: "BOT act", page: 2, page_size: 2 }, "acta 10"),
    ] {
      expect librarian.send(Server.journals.list(query)).rows.map(it => copy it.title).join(", ")
        == titles
    }
  })
}

import test_tabs { css }
import server/scenarios { wait }
import ./account { joined, signed_in }
import ./catalog { Masthead }
import ./main { play }
import ./journals

with scenarios

const annals = Masthead { title: "Annals", first_year: 2024 }

test "a librarian spreads a total and corrects a year, and faculty see the counts" with test_tabs {
  play(() => {
    librarian = signed_in("admin")
    address = "/journals/{librarian.send(Server.journals.add(annals))}"
    desk = librarian.open_tab(address)
    desk.click("Edit the counts")
    desk.type("Total reads", "3002")
    desk.type("From", "2025")
    desk.click("Spread")
    expect ["2024", "2025", "2026", "2027"].map(year => desk.value(year))
      == ["", "1000", "1001", "1001"]
    desk.type("2027", "-1")
    desk.click("Save the counts")
    expect desk.is_visible("Enter a whole number from 0 to a billion.")
    desk.type("2027", "7")
    desk.click("Save the counts")

    tab = joined("ann").open_tab(address)
    expect tab.texts(css(".decades dd")) == ["–", "1,000", "1,001", "7"]
    expect tab.is_visible("In all: 2,008") and not tab.is_visible("Edit the counts")
  })
}

test "a total is spread over the year that was asked for, after a colleague drops an earlier one"
    with test_tabs {
  play(() => {
    librarian = signed_in("admin")
    id = librarian.send(Server.journals.add(annals))
    desk = librarian.open_tab("/journals/{id}")
    desk.click("Edit the counts")
    desk.type("2024", "5")
    later = Masthead { ..annals, first_year: 2025 }
    _ = librarian.send(Server.journals.update(id, Edit.of(annals, later)))
    wait(5s)
    desk.type("Total reads", "100")
    desk.type("From", "2026")
    desk.type("To", "2026")
    desk.click("Spread")
    expect ["2025", "2026", "2027"].map(year => desk.value(year)) == ["", "100", ""]
  })
}

test "however a colleague moves the journal's years, a spread fills just its own" with test_tabs {
  set_time_limit(3m)
  play(() => {
    librarian = signed_in("admin")
    was = Masthead { title: "Annals", first_year: 2021, last_year: 2026 }
    id = librarian.send(Server.journals.add(was))
    desk = librarian.open_tab("/journals/{id}")
    desk.click("Edit the counts")
    typed_year = each(2021, 2023, 2026)
    desk.type("{typed_year}", "5")
    moved = Masthead { ..was, first_year: each(2019, 2021, 2023), last_year: each(2025, 2027) }
    _ = librarian.send(Server.journals.update(id, Edit.of(was, moved)))
    wait(5s)
    desk.type("Total reads", "101")
    desk.type("From", "2024")
    desk.type("To", "2025")
    desk.click("Spread")
    filled = desk.texts(css(".counts .decades label"))
      .map(year => (copy year, desk.value(year)))
      .filter(it => it.1 != "")
    wanted: List<(Text, Text)> = [("{typed_year}", "5"), ("2024", "50"), ("2025", "51")]
    expect filled.sorted() == wanted.sorted()
  })
}

test "no count can be for a year that the journal wasn't published" {
  play(() => {
    librarian = signed_in("admin")
    id = librarian.send(Server.journals.add(annals))
    blank = librarian.send(Server.journals.one(id)).reads
    for year in [2023, 2028] {
      change = Edit.of(blank, [YearReads { year, count: 5 }])
      expect librarian.send(Server.readings.save(id, change)) fails e
        and e.message == "There's a reading count for {year}, when the journal wasn't published."
    }

    _ = librarian.send(Server.readings.save(id, Edit.of(blank, [
      YearReads { year: 2024, count: 5 },
    ])))
    narrowing = Edit.of(annals, Masthead { ..annals, first_year: 2025 })
    expect librarian.send(Server.journals.update(id, narrowing)) fails e
      and e.message.contains("a reading count for 2024")
  })
}

test "two librarians who enter different years both keep theirs" with test_tabs {
  play(() => {
    librarian = signed_in("admin")
    address = "/journals/{librarian.send(Server.journals.add(annals))}"
    (first, second) = (librarian.open_tab(address), librarian.open_tab(address, browser: "other"))
    for (tab, year) in [(first, "2024"), (second, "2025")] {
      tab.click("Edit the counts")
      tab.type(year, "10")
    }

    first.click("Save the counts")
    second.click("Save the counts")
    second.click("Save the counts")  // The first press stops to show the other's change.
    expect second.texts(css(".decades dd")) == ["10", "10", "–", "–"]
  })
}

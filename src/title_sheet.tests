// The figures here are worked out from the table in campus.tests, or in rented_campus.tests.
import test_tabs { css }
import server/scenarios
import ./account { joined }
import ./campus { small_campus }
import ./forecasts
import ./helpers { import_titles }
import ./main { play }
import ./rented_campus { RentedCampus, rented_campus }

with scenarios

test "an imported title gets the sheet's years, gaps and all, and the rest stay" with test_tabs {
  play(() => {
    campus = small_campus()
    desk = campus.librarian.open_tab("/contracts/{campus.archive}")
    desk.add_file(
      "a.csv",
      "text/csv",
      "Title,First year,Last year,Permanent rights\nacta,2021,2021,No\nActa,2027,,\n",
    )
    desk.click("Import a title list")
    desk.type("CSV file", "a.csv")
    desk.click("Import")
    expect desk.is_visible("Imported the years of 1 title.")
    expect campus.librarian.get("/contracts/{campus.archive}/titles.csv").body.lines()[1..]
      == ["Acta,2021,2021,no,", "Acta,2027,,yes,", "Annals,2021,2023,yes,"]
    expect desk.texts(css(".stats dt + dd"))[2] == "2"

    // Bundle still covers Acta, and is now alone in covering 2022, 2023 and 2026.
    expect campus.librarian.send(Server.forecasts.trial([campus.bundle])).totals.reads_lost == 190
  })
}

test "a title list with any mistake changes nothing" {
  play(() => {
    campus = small_campus()
    before = campus.librarian.send(Server.coverage.list(campus.archive))
    good = "Title,First year,Last year,Permanent rights\nActa,2021,,\n"
    for (row, reason) in [
      ("Nature,2021,,", "Row 3: “Nature” isn't on the list of journals."),
      ("Annals,,,", "Row 3: It needs a first year."),
      ("Annals,2022,2021,", "Row 3: The last year can't come before the first."),
      ("Annals,2022,,maybe", "Row 3: Under Permanent rights, write yes or no."),
    ] {
      expect import_titles(campus.librarian, campus.archive, "{good}{row}") fails e
        and e.message == "{reason} Nothing was imported."
    }

    stray = "Title,First year,Last year,,Permanent rights\nActa,2021,,no,\n"
    expect import_titles(campus.librarian, campus.archive, stray) fails e
      and e.message.contains("Row 2: “no” is in a column that has no heading")

    short = "Title,First year,Last year\nActa,2021,\n"
    expect import_titles(campus.librarian, campus.archive, short) fails e
      and e.message.contains("needs a column called Permanent rights")
    expect import_titles(joined("ann"), campus.archive, good) fails e and e.kind is :forbidden
    expect campus.librarian.send(Server.coverage.list(campus.archive)) == before
  })
}

const four_columns = "Title,First year,Last year,Permanent rights\n"
const five_columns = "Title,First year,Last year,Permanent rights,Embargo\n"

fn downloaded(campus: RentedCampus, id: ContractId) -> List<Text> {
  campus.librarian.get("/contracts/{id}/titles.csv").body.lines()[1..].map(it => Text(it))
}

test "an imported embargo is rented, and is in the download and on both screens" with test_tabs {
  play(() => {
    campus = rented_campus()
    _ = import_titles(campus.librarian, campus.gateway, "{five_columns}Alpha,2022,,,3")
    expect campus.librarian.get("/contracts/{campus.gateway}/titles.csv").body.lines()
      == ["Title,First year,Last year,Permanent rights,Embargo", "Alpha,2022,,no,3"]
    tab = joined("ann").open_tab("/contracts/{campus.gateway}")
    expect tab.is_visible("2022–present, 3-year embargo")
    tab.click("Alpha")
    expect tab.is_visible("2022–present, 3-year embargo")
  })
}

test "a blank under Permanent rights means no just when the row has an embargo" {
  play(() => {
    campus = rented_campus()
    rows = "Alpha,2022,,,\nAlpha,2023,,,0\nAlpha,2024,,yes,0\nAlpha,2025,2026,,1\nAlpha,2026,,no,20"
    _ = import_titles(campus.librarian, campus.gateway, "{five_columns}{rows}")
    expect downloaded(campus, campus.gateway) == [
      "Alpha,2022,,yes,",
      "Alpha,2023,,yes,",
      "Alpha,2024,,yes,",
      "Alpha,2025,2026,no,1",
      "Alpha,2026,,no,20",
    ]
  })
}

test "an embargo that isn't 1 to 20 whole years, or says yes to rights, refuses the file" {
  play(() => {
    campus = rented_campus()
    not_whole = "Under Embargo, write whole years from 1 to 20, or leave it blank."
    for (cells, reason) in [
      ("yes,3", "A title with an embargo is only rented, so it can't have permanent rights."),
      (",21", not_whole),
      (",-1", not_whole),
      (",1.5", not_whole),
      (",two", not_whole),
    ] {
      expect import_titles(
        campus.librarian,
        campus.gateway,
        "{five_columns}Old,2020,,,\nAlpha,2022,,{cells}",
      ) fails e and e.message == "Row 3: {reason} Nothing was imported."
      expect downloaded(campus, campus.gateway) == ["Alpha,2022,,no,2"]
    }
  })
}

test "a file with no Embargo column is refused only if it would replace an embargoed row" {
  play(() => {
    campus = rented_campus()
    expect import_titles(
      campus.librarian,
      campus.gateway,
      "{four_columns}Old,2020,,\nalpha,2022,,",
    ) fails e
      and e.message
        == "Row 3: “Alpha” has an embargo, so the file needs a column called Embargo. Nothing was imported."
    expect downloaded(campus, campus.gateway) == ["Alpha,2022,,no,2"]

    _ = import_titles(campus.librarian, campus.publisher, "{four_columns}Alpha,2022,,")
    _ = import_titles(campus.librarian, campus.gateway, "{four_columns}Old,2020,,")
    expect downloaded(campus, campus.gateway) == ["Alpha,2022,,no,2", "Old,2020,,yes,"]

    _ = import_titles(campus.librarian, campus.gateway, "{five_columns}Alpha,2022,,no,")
    expect downloaded(campus, campus.gateway) == ["Alpha,2022,,no,", "Old,2020,,yes,"]
  })
}

// Of two contracts that keep a year, the one whose row was saved first is named.
test "importing a title list's own download changes nothing, not even who is named for a year" {
  play(() => {
    campus = rented_campus()
    librarian = campus.librarian
    _ = import_titles(
      campus.librarian,
      campus.gateway,
      "{five_columns}Alpha,2022,2023,,3\nAlpha,2024,,,1\nOld,2020,,,",
    )
    id = each(campus.gateway, campus.publisher, campus.archive)
    (listing, planning) = (Server.coverage.list(id), Server.forecasts.trial([]))
    before = (librarian.send(listing), librarian.send(planning))
    _ = import_titles(campus.librarian, id, librarian.get("/contracts/{id}/titles.csv").body)
    expect (librarian.send(listing), librarian.send(planning)) == before
  })
}

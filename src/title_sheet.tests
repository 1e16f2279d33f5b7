// The figures here are worked out from the table in campus.tests.
import test_tabs { css }
import server/scenarios
import ./account { joined }
import ./campus { small_campus }
import ./forecasts
import ./journal_sheet { csv_file }
import ./main { play }

with scenarios

test "an imported title gets the sheet's years, gaps and all, and the rest stay" with test_tabs {
  play(() => {
    campus = small_campus()
    desk = campus.librarian.open_tab("/contracts/{campus.archive}")
    desk.add_file(
      "a.csv",
      "text/csv",
      "Title,First year,Last year,Permanent rights\nacta,2021,2021,No\nActa,2027,,\n",
    )
    desk.click("Import a title list")
    desk.type("CSV file", "a.csv")
    desk.click("Import")
    expect desk.is_visible("Imported the years of 1 title.")
    expect campus.librarian.get("/contracts/{campus.archive}/titles.csv").body.lines()[1..]
      == ["Acta,2021,2021,no", "Acta,2027,,yes", "Annals,2021,2023,yes"]
    expect desk.texts(css(".stats dt + dd"))[2] == "2"

    // Bundle still covers Acta, and is now alone in covering 2022, 2023 and 2026.
    expect campus.librarian.send(Server.forecasts.trial([campus.bundle])).totals.reads_lost == 190
  })
}

test "a title list with any mistake changes nothing" {
  play(() => {
    campus = small_campus()
    before = campus.librarian.send(Server.coverage.list(campus.archive))
    good = "Title,First year,Last year,Permanent rights\nActa,2021,,\n"
    for (row, reason) in [
      ("Nature,2021,,", "Row 3: “Nature” isn't on the list of journals."),
      ("Annals,,,", "Row 3: It needs a first year."),
      ("Annals,2022,2021,", "Row 3: The last year can't come before the first."),
      ("Annals,2022,,maybe", "Row 3: Under Permanent rights, write yes or no."),
    ] {
      uploading = Server.title_sheet.upload(campus.archive, csv_file("{good}{row}"))
      expect campus.librarian.send(uploading) fails e
        and e.message == "{reason} Nothing was imported."
    }

    stray = csv_file("Title,First year,Last year,,Permanent rights\nActa,2021,,no,\n")
    expect campus.librarian.send(Server.title_sheet.upload(campus.archive, stray)) fails e
      and e.message.contains("Row 2: “no” is in a column that has no heading")

    short = csv_file("Title,First year,Last year\nActa,2021,\n")
    expect campus.librarian.send(Server.title_sheet.upload(campus.archive, short)) fails e
      and e.message.contains("needs a column called Permanent rights")
    expect joined("ann").send(Server.title_sheet.upload(campus.archive, csv_file(good))) fails e
      and e.kind is :forbidden
    expect campus.librarian.send(Server.coverage.list(campus.archive)) == before
  })
}

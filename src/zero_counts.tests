// A count of 0 says that nobody read a year, and no count says that nobody measured it.
import calls { Edit }
import test_tabs { css }
import extra/data_table { Query }
import server/scenarios { TestClient }
import ../share/years { Year }
import ./account { signed_in }
import ./catalog { Contract, JournalId, Masthead, ReadCount }
import ./contracts
import ./forecasts
import ./journal_sheet { csv_file }
import ./journals
import ./main { play }
import ./readings { YearReads }
import ./title_sheet

with scenarios

fn upload(librarian: TestClient, text: Str) {
  _ = librarian.send(Server.journal_sheet.upload(csv_file(text)))
}

fn id_of(librarian: TestClient, title: Str) -> JournalId {
  listed = librarian.send(Server.journals.list(Query {})).rows
  (listed.first_where(it => it.title == title) else panic("it isn't listed")).id
}

fn counts(librarian: TestClient, id: JournalId) -> List<(Int, Int)> {
  librarian.send(Server.journals.one(id)).reads.filter_map(it => (Int(it.year), Int(try it.count)))
}

fn set_years(librarian: TestClient, id: JournalId, first_year: Year, last_year: Year? = none) {
  was = librarian.send(Server.journals.one(id)).masthead
  _ = librarian.send(Server.journals.update(id, Edit.of(was, Masthead {
    ..was,
    first_year,
    last_year,
  })))
}

fn type_count(librarian: TestClient, id: JournalId, year: Year, count: ReadCount?) {
  was = librarian.send(Server.journals.one(id)).reads
  typed = was.filter(it => it.year != year) + [YearReads { year, count }]
  _ = librarian.send(Server.readings.save(id, Edit.of(was, typed)))
}

test "an imported 0 is a count, which narrowing the years drops and a blank clears" with test_tabs {
  play(() => {
    librarian = signed_in("admin")
    upload(librarian, "Title,First year,2023,2024,2025\nQuiet,2024,0,0,0\nBlank,2024,,,")
    quiet = id_of(librarian, "Quiet")
    expect counts(librarian, quiet) == [(2024, 0), (2025, 0)]

    deal = librarian.send(Server.contracts.add(Contract { name: "Deal", cost: 100 }))
    titles = csv_file("Title,First year,Last year,Permanent rights\nQuiet,2024,,\nBlank,2024,,")
    _ = librarian.send(Server.title_sheet.upload(deal, titles))
    tab = librarian.open_tab("/?cancel={deal}")
    expect tab.texts(css(".headline dt + dd"))[1] == "0"
    expect tab.has_text(css(".alert"), "No reads are recorded for 1 of")
    downloaded = librarian.get("/journals.csv").body
    expect downloaded.contains("Quiet,,2024,,,,0,0\r\n")
    upload(librarian, downloaded)
    expect librarian.get("/journals.csv").body == downloaded

    set_years(librarian, quiet, 2025)
    expect counts(librarian, quiet) == [(2025, 0)]
    set_years(librarian, quiet, 2024)
    expect counts(librarian, quiet) == [(2025, 0)]
    type_count(librarian, quiet, 2024, 7)
    expect set_years(librarian, quiet, 2025) fails e and e.message.contains("count for 2024")

    upload(librarian, "Title,2024,2025\nQuiet,,")
    expect counts(librarian, quiet).is_empty()
    tab.reload()
    expect tab.has_text(css(".alert"), "No reads are recorded for 2 of")
  })
}

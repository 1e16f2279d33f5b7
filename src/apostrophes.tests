// A download marks some cells with an apostrophe, and a title may have one of its own.
import csv
import extra/data_table { Query }
import server/scenarios { TestClient }
import ./account { signed_in }
import ./catalog { Contract, Extent }
import ./contracts
import ./coverage
import ./forecasts
import ./helpers { add_contract, add_journal, import_journals, import_titles }
import ./journal_sheet { Imported }
import ./journals
import ./main { play }

with scenarios

fn titles_and_subjects(reader: TestClient) -> List<(Text, Text)> {
  reader.send(Server.journals.list(Query {})).rows.map(it => (it.title, it.subject)).sorted()
}

// Each row under the headings, with a | between its cells.
fn rows_in(download: Str) -> List<Text> { csv.rows(download, ',')[1..].map(row => row.join("|")) }

test "both imports find a title that begins with an apostrophe, and so does an earlier download" {
  play(() => {
    librarian = signed_in("admin")
    _ = add_journal(librarian, "'900 Transnazionale", 2017)
    deal = librarian.send(Server.contracts.add(Contract { name: "Deal", cost: 1 }))
    spelling = each("'900 Transnazionale", "''900 Transnazionale")
    titles = "Title,First year,Last year,Permanent rights\n{spelling},2017,,"
    expect import_titles(librarian, deal, titles) == 1
    expect import_journals(librarian, "Title,First year,2026\n{spelling},2017,40")
      == Imported { updated: 1 }
    expect librarian.send(Server.forecasts.trial([deal])).totals.reads_lost == 40
  })
}

test "a new title and subject keep their apostrophes, and the list's download changes nothing" {
  play(() => {
    librarian = signed_in("admin")
    _ = import_journals(librarian, "Title,Subject,First year\n'90s,'70s film,2017")
    expect titles_and_subjects(librarian) == [("'90s", "'70s film")]

    for title in ["90s", "=Sum", "007", "'Tis"] { _ = add_journal(librarian, title, 2017) }
    downloaded = librarian.get("/journals.csv").body
    expect import_journals(librarian, downloaded) == Imported { updated: 5 }
    expect librarian.get("/journals.csv").body == downloaded
    expect titles_and_subjects(librarian)
      == [("'90s", "'70s film"), ("'Tis", ""), ("007", ""), ("90s", ""), ("=Sum", "")]
  })
}

test "a title list and a forecast mark their words as the journal list does" {
  play(() => {
    librarian = signed_in("admin")
    ids = ["=Sum", "007", "'90s"].map(
      title => add_journal(librarian, title, 2026, subject: "+Plus")
    )
    whole = Extent { first_year: 2026 }
    deal = add_contract(librarian, Contract { name: "=Deal", cost: 1 }, whole, ids)
    spelled: List<Text> = ["''90s", "'007", "'=Sum"]

    title_list = librarian.get("/contracts/{deal}/titles.csv").body
    expect rows_in(title_list).sorted() == spelled.map(title => "{title}|2026||yes|")
    before = librarian.send(Server.coverage.list(deal))
    expect import_titles(librarian, deal, title_list) == 3
    expect librarian.send(Server.coverage.list(deal)) == before

    expect rows_in(librarian.get("/forecast.csv").body).sorted() == spelled.flat_map(title => [
      "{title}|'+Plus|2026|2027|Kept by a contract|'=Deal|0",
      "{title}|'+Plus|New issues||Kept by a contract|'=Deal|",
    ])
    expect rows_in(librarian.get("/journals.csv").body).sorted()
      == spelled.map(title => "{title}|'+Plus|2026|||")
  })
}

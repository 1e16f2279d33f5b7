// A download marks some cells with an apostrophe, and a title may have one of its own.
import extra/data_table { Query }
import server/scenarios { TestClient }
import ./account { signed_in }
import ./catalog { Contract, JournalId, Masthead }
import ./contracts
import ./forecasts
import ./helpers { add_journal, import_journals, import_titles }
import ./journal_sheet { Imported }
import ./journals
import ./main { play }

with scenarios

fn listed(reader: TestClient) -> List<(Text, Text)> {
  reader.send(Server.journals.list(Query {})).rows.map(it => (it.title, it.subject)).sorted()
}

test "both imports find a title that begins with an apostrophe, and so does an earlier download" {
  play(() => {
    librarian = signed_in("admin")
    _ = add_journal(librarian, "'900 Transnazionale", 2017)
    deal = librarian.send(Server.contracts.add(Contract { name: "Deal", cost: 1 }))
    spelling = each("'900 Transnazionale", "''900 Transnazionale")
    titles = "Title,First year,Last year,Permanent rights\n{spelling},2017,,"
    expect import_titles(librarian, deal, titles) == 1
    expect import_journals(librarian, "Title,First year,2026\n{spelling},2017,40")
      == Imported { updated: 1 }
    expect librarian.send(Server.forecasts.trial([deal])).totals.reads_lost == 40
  })
}

test "a new title and subject keep their apostrophes, and the list's download changes nothing" {
  play(() => {
    librarian = signed_in("admin")
    _ = import_journals(librarian, "Title,Subject,First year\n'90s,'70s film,2017")
    expect listed(librarian) == [("'90s", "'70s film")]

    for title in ["90s", "=Sum", "007", "'Tis"] { _ = add_journal(librarian, title, 2017) }
    downloaded = librarian.get("/journals.csv").body
    expect import_journals(librarian, downloaded) == Imported { updated: 5 }
    expect librarian.get("/journals.csv").body == downloaded
    expect listed(librarian)
      == [("'90s", "'70s film"), ("'Tis", ""), ("007", ""), ("90s", ""), ("=Sum", "")]
  })
}

import random
import test_tabs { css }
import extra/data_table { Query }
import server/scenarios { TestClient, anonymous }
import ./account { joined, signed_in }
import ./campus { small_campus }
import ./helpers { import_journals, type_count }
import ./main { play }

with scenarios

fn listed(client: TestClient) -> List<(Text, Text, Int?, Int)> {
  client.send(Server.journals.list(Query {})).rows
    .map(it => (it.title, it.subject, it.last_year, it.reads))
}

test "a librarian imports journals, and is told of a mistake by its row" with test_tabs {
  play(() => {
    desk = signed_in("admin").open_tab("/journals")
    desk.add_file("bad.csv", "text/csv", "Title,First year\nActa,2020\n\nAnnals,soon\n")
    desk.add_file(
      "good.csv",
      "text/csv",
      "\u{feff}Title; First Year;2026;2019\nActa;2020;1,200;0\n;;;\nAnnals;2000;3;4\n",
    )
    desk.click("Import a spreadsheet")
    expect desk.has_text(css("dialog"), "A blank clears that year's count. A 0 is a count")
    desk.type("CSV file", "bad.csv")
    desk.click("Import")
    expect desk.is_visible("Row 4: “soon” isn't a year. Nothing was imported.")
    desk.type("CSV file", "good.csv")
    desk.click("Import")
    expect desk.is_visible("Added 2 journals, and updated 0.")
    expect desk.texts(css("tbody td:last-child")) == ["1,200", "7"]
  })
}

test "an import changes only what it has a column for" {
  play(() => {
    librarian = small_campus().librarian
    imported = import_journals(librarian, "Title,2022,2023\nAnnals,100,\n")
    expect imported == Imported { updated: 1 }
    expect listed(librarian)[1] == ("Annals", "History", some(2023), 101)
  })
}

test "a file with any mistake changes nothing" {
  play(() => {
    librarian = small_campus().librarian
    before = listed(librarian)
    for (text, reason) in [
      ("", "needs a column called Title"),
      ("Title\n", "nothing under the headings"),
      ("Title,Last yr\nActa,2000\n", "“last yr” isn't one of those"),
      ("Title,2026\nActa,9\n\"Zoology,1\n", "can't be read"),
      ("Title,2026\nActa,9\nACTA,8\n", "Row 3: That title is in an earlier row"),
      ("Title,2026\nActa,9\nNew,8\n", "Row 3: A new journal needs its first year"),
      ("Title,2026\nActa,9\n,8\n", "Row 3: It needs a title"),
      ("Title;2026\nActa;9\nZoology;1,5\n", "Row 3: “1,5” isn't a number of reads"),
      ("Title,First year,\nNew,1990,2005\n", "Row 2: “2005” is in a column that has no heading"),
      ("Title,2026,02026\nActa,9,\n", "“02026” isn't one of those"),
      ("Title,2026\nActa,-9\n", "Row 2: “-9” isn't a number of reads"),
      ("Title,2026\nActa,9\nAnnals,8\n", "Row 3: There's a reading count for 2026"),
    ] {
      expect import_journals(librarian, text) fails e and e.message.contains(reason)
    }

    expect import_journals(librarian, [0xff, 0xfe]) fails e and e.message.contains("UTF-8")
    expect import_journals(joined("ann"), "Title,2026\nActa,9\n") fails e and e.kind is :forbidden
    expect listed(librarian) == before
  })
}

const odd_headings: List<Text> = [
  "", " ", "2025", " 2025", "02025", "+2025", "2025.0", "Subject", "SUBJECT", "Last year", "Notes",
]

test "whatever the headings are, a file is refused or else every cell of it is saved" {
  play(() => {
    librarian = signed_in("admin")
    var accepted = 0
    for first in odd_headings {
      for second in odd_headings {
        title = "Journal {accepted}"
        file = "Title,{first},First year,{second}\n{title},2026,2020,2027"
        _ = import_journals(librarian, file) catch e {
          expect e.kind is :invalid
          continue
        }

        accepted += 1
        rows = librarian.get("/journals.csv").body.lines().map(it => Text(it))
        expect rows.any(
          it => it.starts_with("{title},") and it.contains(",2026") and it.contains(",2027")
        )
      }
    }

    // There are two ways to write the year, two for the subject, and one for the last year.
    expect accepted == 5 * 5 - (2 * 2 + 2 * 2 + 1)
  })
}

test "empty columns, which a spreadsheet often leaves, are no mistake" {
  play(() => {
    file = "Title,,First year, ,\nActa,,2020, ,\n"
    expect import_journals(signed_in("admin"), file) == Imported { added: 1 }
  })
}

test "the list that's downloaded can be uploaded again, and no title runs as a formula" {
  play(() => {
    librarian = small_campus().librarian
    _ = librarian.send(Server.journals.add(Masthead { title: "=Sums, \"etc\"", first_year: 2027 }))
    before = listed(librarian)
    downloaded = librarian.get("/journals.csv")
    expect downloaded.body.starts_with("\u{feff}Title,Subject,First year,Last year,2027,2026,")
    expect downloaded.contains("Annals,History,2021,2023,,,,,4,2,1")
      and downloaded.contains("'=Sums")
    expect import_journals(librarian, downloaded.body) == Imported { updated: 4 }
    expect listed(librarian) == before
    expect anonymous().get("/journals.csv").status() == 401
  })
}

// A spreadsheet or an import treats each of these specially, and the forms accept them all.
const odd_pieces: List<Text> = [
  "", " ", "\t", "\n", "\r", "\r\n", "\u{a0}", "\u{feff}", ",", ";", "|", "\"", "'", "=", "-", "@",
  "0", "true", "é", "e\u{301}",
]

test "whatever was typed in, importing the list's own download changes nothing" {
  set_time_limit(3m)
  play(() => {
    librarian = signed_in("admin")
    var chance = random.new(each(1, 2, 3)), ids = List<JournalId>()
    for number in 0..60 {
      odd = List.filled_by(6, _ => copy odd_pieces[chance.below(odd_pieces.size)])
      id = librarian.send(Server.journals.add(Masthead {
        title: "{odd[0]}{odd[1]}{number}.{odd[2]}",
        subject: odd[3..].join(""),
        first_year: 2020 + chance.below(5),
        last_year: if number % 2 == 0 { 2025 + chance.below(5) } else { none },
      }))

      type_count(librarian, id, 2024, 0)
      if number % 3 > 0 { type_count(librarian, id, 2025, 1_000 * (number % 3 - 1)) }
      ids.push(id)
    }

    before = ids.map(id => librarian.send(Server.journals.one(id)))
    downloaded = librarian.get("/journals.csv").body
    _ = import_journals(librarian, downloaded)
    for i, id in ids { expect librarian.send(Server.journals.one(id)) == before[i] }
    expect librarian.get("/journals.csv").body == downloaded
  })
}

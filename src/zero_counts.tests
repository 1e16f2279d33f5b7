// A count of 0 says that nobody read a year, and no count says that nobody measured it.
import calls { Edit }
import random
import extra/data_table { Query }
import server/scenarios { TestClient }
import ../share/years { Year }
import ./account { signed_in }
import ./catalog { JournalId, Masthead, ReadCount }
import ./helpers { import_journals, type_count }
import ./journals
import ./main { play }
import ./spelling { number_or_blank }

with scenarios

fn journal_titled(librarian: TestClient, title: Str) -> JournalId {
  listed = librarian.send(Server.journals.list(Query {})).rows
  (listed.first_where(it => it.title == title) else panic("it isn't listed")).id
}

fn counts(librarian: TestClient, id: JournalId) -> List<(Int, Int)> {
  librarian.send(Server.journals.one(id)).reads.filter_map(it => (Int(it.year), Int(try it.count)))
}

fn set_years(librarian: TestClient, id: JournalId, first_year: Year, last_year: Year? = none) {
  was = librarian.send(Server.journals.one(id)).masthead
  _ = librarian.send(Server.journals.update(id, Edit.of(was, Masthead {
    ..was,
    first_year,
    last_year,
  })))
}

test "an imported 0 is a count, which narrowing the years drops and a blank clears" {
  play(() => {
    librarian = signed_in("admin")
    file = "Title,First year,2023,2024,2025\nQuiet,2024,0,0,0\nBlank,2024,,,"
    _ = import_journals(librarian, file)
    quiet = journal_titled(librarian, "Quiet")
    expect counts(librarian, quiet) == [(2024, 0), (2025, 0)]

    downloaded = librarian.get("/journals.csv").body
    expect downloaded.contains("Quiet,,2024,,,,0,0\r\n")
    _ = import_journals(librarian, downloaded)
    expect librarian.get("/journals.csv").body == downloaded

    set_years(librarian, quiet, 2025)
    expect counts(librarian, quiet) == [(2025, 0)]
    set_years(librarian, quiet, 2024)
    expect counts(librarian, quiet) == [(2025, 0)]
    type_count(librarian, quiet, 2024, 7)
    expect set_years(librarian, quiet, 2025) fails e and e.message.contains("count for 2024")

    _ = import_journals(librarian, "Title,2024,2025\nQuiet,,")
    expect counts(librarian, quiet).is_empty()
  })
}

test "a 0 in a year that an import cuts off doesn't clear the count there, but a blank does" {
  play(() => {
    librarian = signed_in("admin")
    _ = import_journals(librarian, "Title,First year,2024,2025\nQuiet,2024,7,0")
    expect import_journals(librarian, "Title,First year,2024\nQuiet,2025,0") fails e
      and e.message.contains("count for 2024")
    _ = import_journals(librarian, "Title,First year,2024\nQuiet,2025,")
    expect counts(librarian, journal_titled(librarian, "Quiet")) == [(2025, 0)]
  })
}

// A plain model of one journal. A blank clears a count, a 0 outside the journal's years is ignored
// or dropped, and any other count outside them refuses the change. Scenes are in 2027.
data Model { first: Year, last: Year?, counts: Map<Int, Int> }

fn Model.has_year(self, year: Int) -> Bool { @first <= year <= min(@last else 2027, 2027) }

// Returns none if the change is refused. A cell is none if it's blank.
fn Model.after(self, first: Year, last: Year?, cells: Map<Int, Int?>) -> Model? {
  var next = Model { first, last, counts: Map() }
  for year in 2021..=2029 {
    var count = @counts.get(year)
    if cells.get(year) is some(cell) and (next.has_year(year) or cell != some(0)) { count = cell }
    number = count else continue
    if next.has_year(year) { next.counts[year] = number } else if number != 0 { return none }
  }

  next
}

test "after any imports, edits and typing, a journal has the counts that a plain model does" {
  set_time_limit(3m)
  play(() => {
    librarian = signed_in("admin")
    id = librarian.send(Server.journals.add(Masthead { title: "Quiet", first_year: 2023 }))
    var model = Model { first: 2023, last: none, counts: Map() }, chance = random.new(each(1, 2, 3))
    (firsts, lasts): (List<Year>, List<Year?>) = ([2022, 2023, 2025], [none, 2025, 2026, 2029])
    choices: List<ReadCount?> = [none, none, 0, 0, 0, 7]
    for _ in 0..150 {
      var first = firsts[chance.below(3)], last = lasts[chance.below(4)], cells = Map<Int, Int?>()
      is_accepted = {
        match chance.below(4) {
          0 => set_years(librarian, id, first, last_year: last)
          1 => {
            (first, last) = (model.first, model.last)
            (year, count) = (firsts[2], choices[chance.below(6)])
            cells[year] = count
            type_count(librarian, id, year, count)
          }
          else => {
            var headings = "Title,First year,Last year"
            var row = "Quiet,{first},{number_or_blank(last)}"
            for year in 2021..=2029 {
              if chance.below(2) == 0 { continue }
              count = choices[chance.below(6)]
              cells[year] = count
              headings.add(",{year}")
              row.add(",{number_or_blank(count)}")
            }

            _ = import_journals(librarian, "{headings}\n{row}")
          }
        }

        true
      } catch _ {
        false
      }

      next = model.after(first, last, cells)
      expect is_accepted == (next is not none)
      model = next else model
      expect counts(librarian, id) == model.counts.map((year, count) => (year, count))
    }
  })
}

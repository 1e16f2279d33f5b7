// How a chart of years is drawn when a year is narrower than a pixel.
import random
import test_tabs { BoundingBox, BrowserTab, css, in_row }
import server/scenarios { TestClient, wait }
import ./account { signed_in }
import ./catalog { Contract, ContractId, Extent }
import ./coverage
import ./helpers {
  add_journal, contract_named, import_contract, import_journals, propose, sample_librarian,
}
import ./main { play }

with scenarios, test_tabs

// Returns the sample's Meridian Complete, which now also covers a journal from 1665.
fn add_oldest_journal(librarian: TestClient) -> ContractId {
  meridian = contract_named(librarian, "Meridian Complete")
  id = add_journal(librarian, "Philosophical Transactions", 1665)
  librarian.send(Server.coverage.add(meridian, Int(id), Extent { first_year: 2012 }))
  meridian
}

fn right(box: BoundingBox) -> F64 { box.x + box.width }

// `part` is a selector within the row's first strip, which side by side is proposal A's.
fn in_strip(title: Str, part: Str) -> Text { in_row(title, css(".strip:first-of-type {part}")) }

fn lost_band(tab: BrowserTab, title: Str, years: Str) -> BoundingBox {
  tab.bounding_box(in_strip(title, "[aria-label='{years}: Lost with Meridian Complete'] .band"))
}

test "a journal from 1665 hides no lost year or bar in the other rows" {
  set_time_limit(3m)
  play(() => {
    librarian = sample_librarian()
    meridian = add_oldest_journal(librarian)
    first = propose(librarian, "Meridian", [meridian])
    second = propose(librarian, "Clinical", [contract_named(librarian, "Clinical Core")])
    tab = librarian.open_tab(
      each("/?cancel={meridian}", "/proposals/{first}", "/proposals/{first}/against/{second}")
    )
    expect tab.texts(css(".stats dt + dd"))[1..3] == ["2,351", "52"]

    for width in [390, 768, 1_280] {
      tab.resize(width, 800)
      for title in [
        "Journal of Plant Genomics",
        "Ecology of Inland Waters",
        "Philosophical Transactions",
        "Cell Signaling Reports",
      ] {
        band = lost_band(tab, title, "2027")
        expect band.width >= 3.0 and is_over(band, 2027, 2027, ruler(tab, 1660, 2027), 1.5)
        expect right(band) + 3.0 <= tab.bounding_box(in_strip(title, ".next")).x
      }

      expect lost_band(tab, "Cell Signaling Reports", "1998–2011").width >= 3.0
      bars = tab.bounding_boxes(in_strip("Cell Signaling Reports", ".bars i"))
      expect bars.size == 30 and bars.all(it => it.width >= 1.0)
      for i in 1..=2026 - 1998 {
        expect bars[i].x > bars[i - 1].x and bars[i].height >= bars[i - 1].height
      }
    }
  })
}

test "side by side, Last 10 narrows both proposals' charts, and changes no figure" {
  play(() => {
    librarian = sample_librarian()
    first = propose(librarian, "Meridian", [add_oldest_journal(librarian)])
    second = propose(librarian, "Clinical", [contract_named(librarian, "Clinical Core")])
    tab = librarian.open_tab("/proposals/{first}/against/{second}")
    figures = css("article dd, tbody td:not(.years-cell)")
    before = tab.texts(figures)
    expect tab.attribute("All years", "aria-pressed") == "true" and tab.is_visible("Last 30")
    tab.click("Last 10")
    expect tab.texts(figures) == before
    expect tab.texts(css("th .axis span")) == ["2018", "2020", "2022", "2024", "2026"]

    // A's 1998–2011 is out of range, and B keeps every year.
    row = "Cell Signaling Reports"
    expect tab.texts(in_row(row, css(".stretch .band")))
      == ["Meridian Complete", "Lost", "Meridian Complete"]
    expect tab.attribute(in_strip(row, ".stretch:last-child"), "style") == "left: 90%; width: 10%;"
    expect tab.count(in_row(row, css(".strip:last-of-type .bars i"))) == 10
  })
}

// A journal whose years up to 2037 are kept and lost by turns. It's read in just one year.
data Patchy { title: Text, first_year: Int, read_in: Int, lost: List<(Int, Int)> }

fn draw_journal(edit chance: random.Rng, title: Str, first_year: Int) -> Patchy {
  var lost = List<(Int, Int)>(), year = first_year + chance.below(2)
  while year <= 2037 {
    last = year + [0, 0, 0, 1, 2, 15][chance.below(6)]
    lost.push((year, last))
    year = last + 1 + [1, 2, 6, max((2027 - last) / 2, 1), max(2026 - last, 1)][chance.below(5)]
  }

  Patchy { title, first_year, read_in: 2027 - chance.below(min(2028 - first_year, 40)), lost }
}

// Returns the contract that covers the years to be lost. Another covers the rest.
fn add_patchy(librarian: TestClient, drawn: [Patchy]) -> ContractId {
  var cut = "", rest = ""
  for journal in drawn {
    Patchy { title, first_year, read_in, lost } = journal
    counts = "Title,First year,{read_in}\n{title},{first_year},50"
    _ = import_journals(librarian, counts)
    var kept_from = first_year
    for (first, last) in lost {
      if kept_from < first { rest.add("{title},{kept_from},{first - 1},\n") }
      cut.add("{title},{first},{last},\n")
      kept_from = last + 1
    }

    rest.add("{title},{kept_from},,\n")
  }

  _ = import_contract(librarian, Contract { name: "Rest", cost: 1 }, rest)
  import_contract(librarian, Contract { name: "Cut", cost: 1 }, cut)
}

// Whether `box` is over the years from `first` to `last`, and strays no further than `slack`
// pixels.
fn is_over(box: BoundingBox, first: Int, last: Int, axis: Ruler, slack: F64) -> Bool {
  (box.x - axis.start_of(first)).abs() <= slack
    and (right(box) - axis.start_of(last + 1)).abs() <= slack
}

// The axis that has the labels, which is what a reader goes by.
data Ruler { axis: BoundingBox, first: Int, last: Int }

fn ruler(tab: BrowserTab, first: Int, last: Int) -> Ruler {
  Ruler { axis: tab.bounding_box(css(".axis")), first, last }
}

fn Ruler.start_of(self, year: Int) -> F64 {
  @axis.x + @axis.width * F64(year - @first) / F64(@last - @first + 1)
}

// The chart runs from the year `from` to the chosen one.
fn check_row(tab: BrowserTab, journal: Patchy, from: Int, chosen: Int) {
  (title, axis) = (journal.title, ruler(tab, from, chosen))
  runs = journal.lost
    .map(((first, last)) => (max(first, from), min(last, chosen)))
    .filter(((first, last)) => first <= last)
  lost = in_strip(title, ".stretch .band.lost")
  bands = if tab.count(lost) == 0 { [] } else { tab.bounding_boxes(lost) }
  expect bands.size == runs.size
  new_issues = tab.bounding_box(in_strip(title, ".next"))
  for i, band in bands {
    expect band.width >= 3.0 and is_over(band, runs[i].0, runs[i].1, axis, 1.5)
    expect right(band) + 3.0 <= new_issues.x
  }

  read_in = journal.read_in + chosen - 2027
  if read_in >= from {
    bar = tab.bounding_box(in_strip(title, ".bars i:not([style='height: 0%;'])"))
    expect bar.width >= 1.0 and bar.height >= 10.0 and is_over(bar, read_in, read_in, axis, 1.1)
  }
}

test "whatever years a chart spans, every lost run and every bar shows in its place" {
  set_time_limit(5m)
  play(() => {
    librarian = signed_in("admin")
    oldest = each(1665, 1820, 1950)
    var chance = random.new(oldest)
    drawn = List.filled_by(4, i => {
      draw_journal(
        edit chance,
        "Journal {i}",
        if i == 0 { oldest } else { 2027 - chance.below(70) },
      )
    })

    cut = add_patchy(librarian, drawn)
    (plan, idle) = (propose(librarian, "Plan", [cut]), propose(librarian, "Idle", []))
    tab = librarian.open_tab(each("/?cancel={cut}", "/proposals/{plan}/against/{idle}"))
    for chosen in [2027, 2037] {
      tab.type("Year", "{chosen}")
      for width in [390, 391 + chance.below(378), 769 + chance.below(1_200)] {
        tab.resize(width, 800)
        for (zoom, from) in [
          ("All years", oldest / 10 * 10),
          ("Last 30", chosen - 29),
          ("Last 10", chosen - 9),
        ] {
          tab.click(zoom)
          for journal in drawn { check_row(tab, journal, from, chosen) }
        }
      }
    }
  })
}

// Pointing at a band fails if something else is on top of it there.
test "no kept year is drawn over a lost one" {
  play(() => {
    librarian = signed_in("admin")
    lost: List<(Int, Int)> = [(1670, 1670), (1800, 1801), (2020, 2020), (2027, 2027)]
    cut = add_patchy(librarian, [Patchy { title: "Old", first_year: 1670, read_in: 2027, lost }])
    tab = librarian.open_tab("/?cancel={cut}")
    tab.resize(390, 1_600)  // Scrolling to a band would put its tip away.
    for (first, _) in lost {
      for x in [0.5, 1.5, 2.5] {
        tab.point_at(css("[aria-label^='{first}'] .band.lost"), x, 9.0)
        wait(1s)
        expect tab.texts(css("[role=tooltip]")) is [tip] and tip.starts_with("{first}")
      }
    }
  })
}

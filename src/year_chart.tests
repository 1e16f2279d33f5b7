// How a chart of years is drawn when a year is narrower than a pixel.
import test_tabs { BoundingBox, BrowserTab, css, in_row }
import server/scenarios { TestClient }
import ./account { signed_in }
import ./catalog { ContractId, Extent, Masthead }
import ./coverage
import ./journals
import ./main { play }
import ./proposals { propose }
import ./sample { sample_contract }

with scenarios, test_tabs

// Returns Meridian Complete, which also covers a journal from 1665.
fn load_with_oldest_journal(librarian: TestClient) -> ContractId {
  librarian.send(Server.sample.load())
  meridian = sample_contract(librarian, "Meridian Complete")
  oldest = Masthead { title: "Philosophical Transactions", first_year: 1665 }
  id = librarian.send(Server.journals.add(oldest))
  librarian.send(Server.coverage.add(meridian, Int(id), Extent { first_year: 2012 }))
  meridian
}

fn right(box: BoundingBox) -> F64 { box.x + box.width }

// `part` is a selector within the row's first strip, which side by side is proposal A's.
fn in_strip(title: Str, part: Str) -> Text { in_row(title, css(".strip:first-of-type {part}")) }

fn lost_band(tab: BrowserTab, title: Str, years: Str) -> BoundingBox {
  tab.bounding_box(in_strip(title, "[aria-label='{years}: Lost with Meridian Complete'] .band"))
}

test "a journal from 1665 hides no lost year or bar in the other rows" {
  set_time_limit(3m)
  play(() => {
    librarian = signed_in("admin")
    meridian = load_with_oldest_journal(librarian)
    first = propose(librarian, "Meridian", [meridian])
    second = propose(librarian, "Clinical", [sample_contract(librarian, "Clinical Core")])
    tab = librarian.open_tab(
      each("/?cancel={meridian}", "/proposals/{first}", "/proposals/{first}/against/{second}")
    )
    expect tab.texts(css(".stats dt + dd"))[1..3] == ["2,351", "52"]

    for width in [390, 768, 1_280] {
      tab.resize(width, 800)
      for title in [
        "Journal of Plant Genomics",
        "Ecology of Inland Waters",
        "Philosophical Transactions",
        "Cell Signaling Reports",
      ] {
        band = lost_band(tab, title, "2027")
        expect band.width >= 3.0
        expect right(band) + 3.0 <= tab.bounding_box(in_strip(title, ".next")).x
      }

      expect lost_band(tab, "Cell Signaling Reports", "1998–2011").width >= 3.0
      bars = tab.bounding_boxes(in_strip("Cell Signaling Reports", ".bars i"))
      expect bars.size == 30 and bars.all(it => it.width >= 1.0)
      for i in 1..=2026 - 1998 {
        expect bars[i].x > bars[i - 1].x and bars[i].height >= bars[i - 1].height
      }
    }
  })
}

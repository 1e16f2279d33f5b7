// Where things are on the screen, which only a real browser can tell. The figures are the sample's.
import test_tabs { BoundingBox, BrowserTab, css }
import server/scenarios { TestClient }
import ./account { signed_in }
import ./catalog { ContractId }
import ./forecasts
import ./main { play }
import ./proposals
import ./sample
import ./state { Pitch }

with scenarios, test_tabs

fn sample_librarian() -> TestClient {
  librarian = signed_in("admin")
  librarian.send(Server.sample.load())
  librarian
}

// Whether a figure is wholly in a window of this height, and clear of the page's own bars. A
// contract's price doesn't count.
fn is_in_view(tab: BrowserTab, height: Int, figure: Str) -> Bool {
  bars = tab.bounding_boxes(css(".shell > header, .shell > header nav"))
  tab.bounding_boxes(css("dd", text: figure)).any(box => {
    box.y >= 0.0 and box.y + box.height <= F64(height) and not bars.any(bar => bar.overlaps(box))
  })
}

test "on a phone, a tick's savings and lost reads are in view, down to the last contract" {
  play(() => {
    tab = sample_librarian().open_tab("/")
    tab.resize(390, 800)
    tab.click("Cancel Meridian Complete")
    expect is_in_view(tab, 800, "$312,000") and is_in_view(tab, 800, "2,351")

    tab.hover(css(".ticks label:last-child"))
    expect is_in_view(tab, 800, "$312,000") and is_in_view(tab, 800, "2,351")
    tab.click(css(".ticks label:last-child"))
    expect tab.is_checked(css(".ticks label:last-child input"))
  })
}

test "wherever the contracts have the screen's width, each tick's figures are in view" {
  set_time_limit(3m)
  play(() => {
    librarian = sample_librarian()
    (width, height) = each((320, 568), (390, 800), (800, 390), (1_100, 700))
    pitch = Pitch { title: "Plan", reasons: "A long description. ".repeat(80) }
    id = librarian.send(Server.proposals.create([], pitch, true))
    tab = librarian.open_tab(each("/", "/proposals/{id}"))
    tab.resize(width, height)

    var ticked = List<ContractId>()
    for choice in librarian.send(Server.forecasts.trial([])).choices {
      tab.click("Cancel {choice.name}")
      ticked.push(choice.id)
      totals = librarian.send(Server.forecasts.trial(ticked)).totals
      expect is_in_view(tab, height, "${totals.savings.with_commas()}")
      expect is_in_view(tab, height, totals.reads_lost.with_commas())
    }

    expect not tab.overflows_horizontally(css("main"))
  })
}

// Where the comparison's plot draws each proposal.
import test_tabs { BoundingBox, BrowserTab, css }
import server/scenarios { TestClient, wait }
import ./account { signed_in }
import ./main { play }
import ./proposals { propose }
import ./sample { sample_contract }

with scenarios, test_tabs

fn middle(box: BoundingBox) -> (F64, F64) { (box.x + box.width / 2.0, box.y + box.height / 2.0) }

fn number_in(label: Str) -> F64 {
  label.replace("$", "").replace(",", "").to_float() else panic("it's a number")
}

// Whether a marker is centered on these figures, going by the axes' labels as a reader would.
fn is_at(tab: BrowserTab, marker: BoundingBox, savings: Int, reads: Int) -> Bool {
  (across, up) = (tab.bounding_boxes(css(".amount")), tab.bounding_boxes(css(".level span")))
  (left, right) = (middle(across[0]).0, middle(across[across.size - 1]).0)
  (bottom, top) = (middle(up[0]).1, middle(up[up.size - 1]).1)
  most_saved = number_in(tab.texts(css(".amount"))[across.size - 1])
  most_lost = number_in(tab.texts(css(".level span"))[up.size - 1])
  (x, y) = middle(marker)
  (x - left - (right - left) * F64(savings) / most_saved).abs() <= 1.0
    and (y - bottom - (top - bottom) * F64(reads) / most_lost).abs() <= 1.0
}

fn tip_of(tab: BrowserTab, target: Str) -> List<Text> {
  tab.hover(target)
  wait(1s)
  tab.texts(css("[role=tooltip]"))
}

fn propose_three_cuts(librarian: TestClient, title: Str) -> Text {
  names: List<Text> = ["Clinical Core", "Halden Social Sciences", "Heritage Archive"]
  propose(librarian, title, names.map(name => sample_contract(librarian, name)))
}

test "proposals that tie just short of the target share one marker, left of its line" {
  set_time_limit(3m)
  play(() => {
    librarian = signed_in("admin")
    librarian.send(Server.sample.load())
    _ = propose(librarian, "Meridian", [sample_contract(librarian, "Meridian Complete")])
    first = propose_three_cuts(librarian, "One")
    for title in ["Two", "Three"] { _ = propose_three_cuts(librarian, title) }
    tab = librarian.open_tab("/proposals")
    tab.resize(each(390, 1_280), 800)

    markers = tab.bounding_boxes(css(".point .marker"))
    line = tab.bounding_box(css(".target")).x
    expect markers[1..].all(it => middle(it).0 < line)
    expect tab.texts(css(".point")) == ["1", "×3"]
    expect is_at(tab, markers[0], 312_000, 2_351) and is_at(tab, markers[1], 242_900, 16_259)
    expect tip_of(tab, css(".point", text: "×3"))
      == ["3 proposals each save $242,900 and lose 16,259 reads: “One”, “Two”, “Three”"]
    expect tab.texts(css(".proposal-cell a")) == ["Meridian", "One", "Two", "Three"]
    expect tab.texts(css(".proposal-cell .marker")) == ["1", "2", "3", "4"]

    for title in ["Four", "Five", "Six", "Seven"] { _ = propose_three_cuts(librarian, title) }
    tab.reload()
    expect tab.texts(css(".point")) == ["1", "×7"] and tab.count(css("tbody tr")) == 8
    expect tip_of(tab, css(".point", text: "×7")) == [
      "7 proposals each save $242,900 and lose 16,259 reads: “One”, “Two”, “Three”, “Four”, “Five” and 2 more",
    ]
    tab.click(css(".point", text: "×7"))
    expect tab.address() == "/proposals/{first}"
  })
}

// Where the comparison's plot draws each proposal.
import calls { Edit }
import random
import test_tabs { BoundingBox, BrowserTab, css }
import server/scenarios { TestClient, wait }
import ./account { signed_in }
import ./campus { small_campus }
import ./catalog { Contract, Extent }
import ./contracts
import ./helpers {
  add_contract, add_journal, contract_named, contracts_named, propose, sample_librarian,
}
import ./main { play }
import ./target

with scenarios, test_tabs

fn middle(box: BoundingBox) -> (F64, F64) { (box.x + box.width / 2.0, box.y + box.height / 2.0) }

fn number_in(label: Str) -> F64 {
  label.replace("$", "").replace(",", "").to_float() else panic("it's a number")
}

// Whether a marker is centered on these figures, going by the labels and the grid as a reader
// would.
fn is_at(tab: BrowserTab, marker: BoundingBox, savings: Int, reads: Int) -> Bool {
  (across, up) = (tab.bounding_boxes(css(".amount")), tab.bounding_boxes(css(".level")))
  (left, right) = (middle(across[0]).0, middle(across[across.size - 1]).0)
  (bottom, top) = (middle(up[0]).1, middle(up[up.size - 1]).1)
  most_saved = number_in(tab.texts(css(".amount"))[across.size - 1])
  most_lost = number_in(tab.texts(css(".level span"))[up.size - 1])
  (x, y) = middle(marker)
  (x - left - (right - left) * F64(savings) / most_saved).abs() <= 1.0
    and (y - bottom - (top - bottom) * F64(reads) / most_lost).abs() <= 1.0
}

fn tip_of(tab: BrowserTab, target: Str) -> List<Text> {
  tab.hover(target)
  wait(1s)
  tab.texts(css("[role=tooltip]"))
}

fn propose_three_cuts(librarian: TestClient, title: Str) -> Text {
  names: List<Text> = ["Clinical Core", "Halden Social Sciences", "Heritage Archive"]
  propose(librarian, title, contracts_named(librarian, names))
}

test "the axes have round steps, and each marker has its proposal's place and standing" {
  play(() => {
    tab = small_campus().add_proposals().open_tab("/proposals")
    expect tab.texts(css(".amount")) == ["$0", "$5,000", "$10,000", "$15,000"]
    expect tab.texts(css(".level")) == ["0", "1,000", "2,000", "3,000", "4,000"]
    point = "Everything: saves $10,500, loses 3,516 reads"
    expect tab.attribute(point, "style") == "left: 70%; bottom: 87.9%;"
    expect tab.texts(css(".point .gentlest")) == ["2"]
      and tab.texts(css(".point .outdone")) == ["3"]
    expect tab.attribute(css(".target"), "style")?.starts_with("left: 63.3") == true
  })
}

test "proposals that tie just short of the target share one marker, left of its line" {
  set_time_limit(3m)
  play(() => {
    librarian = sample_librarian()
    _ = propose(librarian, "Meridian", [contract_named(librarian, "Meridian Complete")])
    first = propose_three_cuts(librarian, "One")
    for title in ["Two", "Three"] { _ = propose_three_cuts(librarian, title) }
    tab = librarian.open_tab("/proposals")
    tab.resize(each(390, 1_280), 800)

    markers = tab.bounding_boxes(css(".point .marker"))
    line = tab.bounding_box(css(".target")).x
    expect markers[1..].all(it => middle(it).0 < line)
    expect tab.texts(css(".point")) == ["1", "×3"]
    expect is_at(tab, markers[0], 312_000, 2_351) and is_at(tab, markers[1], 242_900, 16_259)
    expect tip_of(tab, css(".point", text: "×3"))
      == ["3 proposals each save $242,900 and lose 16,259 reads: “One”, “Two”, “Three”"]
    expect tab.texts(css(".proposal-cell a")) == ["Meridian", "One", "Two", "Three"]
    expect tab.texts(css(".proposal-cell .marker")) == ["1", "2", "3", "4"]

    for title in ["Four", "Five", "Six", "Seven"] { _ = propose_three_cuts(librarian, title) }
    tab.reload()
    expect tab.texts(css(".point")) == ["1", "×7"] and tab.count(css("tbody tr")) == 8
    expect tip_of(tab, css(".point", text: "×7")) == [
      "7 proposals each save $242,900 and lose 16,259 reads: “One”, “Two”, “Three”, “Four”, “Five” and 2 more",
    ]
    tab.click(css(".point", text: "×7"))
    expect tab.address() == "/proposals/{first}"
  })
}

test "a crowd's ties share a marker" {
  play(() => {
    librarian = sample_librarian()
    id = librarian.send(Server.contracts.add(Contract { name: "𝔸".repeat(300), cost: 1_000 }))
    for _ in 0..30 { _ = propose(librarian, "Plan", [id]) }
    tab = librarian.open_tab("/proposals")
    tab.resize(1_280, 800)
    expect tab.texts(css(".point")) == ["×30"]
  })
}

test "for a later year, a tie's tip gives estimates, and it opens the oldest for that year" {
  play(() => {
    librarian = sample_librarian()
    meridian = contract_named(librarian, "Meridian Complete")
    first = propose(librarian, "One", [meridian])
    _ = propose(librarian, "Two", [meridian])
    _ = propose(librarian, "Three", [contract_named(librarian, "Heritage Archive")])
    tab = librarian.open_tab("/proposals?year=2032")
    expect tab.texts(css(".point")) == ["×2", "3"]
    expect tip_of(tab, css(".point", text: "×2"))
      == ["2 proposals each save $312,000 and lose 9,683 estimated reads: “One”, “Two”"]
    tab.click(css(".point", text: "×2"))
    expect tab.address() == "/proposals/{first}?year=2032"
    expect tab.texts(css("h1")) == ["One"] and tab.value("Year") == "2032"
  })
}

// The costs are close to the target, and there are few enough figures that many proposals tie.
test "each proposal has a marker at its own figures, on its own side of the target" {
  set_time_limit(3m)
  play(() => {
    (librarian, goal) = (signed_in("admin"), each(900, 250_000, 40_000_000))
    _ = librarian.send(Server.target.set(Edit.of(0, goal)))
    var chance = random.new(goal), counts = Map<(Int, Int), Int>()
    for number in 0..6 {
      cost = [goal - goal / 200, goal, goal / 2, goal + goal / 200][chance.below(4)]
      reads = [0, 70, 4_000][chance.below(3)]
      journal = add_journal(librarian, "Journal {number}", 2027, counts: [reads])
      deal = Contract { name: "Deal {number}", cost }
      id = add_contract(librarian, deal, Extent { first_year: 2027 }, [journal])
      for _ in 0..[1, 1, 2, 5][chance.below(4)] {
        _ = propose(librarian, "Plan", [id])
        counts.get_or_insert((cost, reads), 0) += 1
      }
    }

    tab = librarian.open_tab("/proposals")
    for width in [390, 391 + chance.below(1_500)] {
      tab.resize(width, 800)
      (markers, labels) = (tab.bounding_boxes(css(".point .marker")), tab.texts(css(".point")))
      line = tab.bounding_box(css(".target")).x
      expect markers.all(it => counts.any((figures, _) => is_at(tab, it, figures.0, figures.1)))
      expect markers.size == counts.size

      // The markers are in the table's order, and one that stands alone has its row's number.
      var row = 1
      for i, (savings, reads) in counts.keys().sorted_by(it => (-it.0, it.1)) {
        count = counts.get((savings, reads)) else panic("it's a key")
        expect is_at(tab, markers[i], savings, reads)
        expect (middle(markers[i]).0 > line - 0.05) == (savings >= goal)
        expect labels[i] == if count == 1 { "{row}" } else { "×{count}" }
        row += count
      }
    }
  })
}

// Where things are on the screen, which only a real browser can tell. The figures are the sample's.
import test_tabs { BrowserTab, css }
import server/scenarios { TestClient }
import ./account { joined_as, signed_in }
import ./catalog { Contract, ContractId, PaidYears }
import ./forecasts
import ./helpers { contract_named, contracts_named, import_journals, propose, sample_librarian }
import ./main { play }
import ./proposals
import ./state { Pitch }
import ./contracts

with scenarios, test_tabs

// Whether a figure is wholly in a window of this height, and clear of the page's own bars. A
// contract's price doesn't count.
fn is_in_view(tab: BrowserTab, height: Int, figure: Str) -> Bool {
  shows_whole(tab, height, css("dd", text: figure))
}

fn shows_whole(tab: BrowserTab, height: Int, target: Str) -> Bool {
  bars = tab.bounding_boxes(css(".shell > header, .shell > header nav"))
  tab.bounding_boxes(target).any(box => {
    box.y >= 0.0 and box.y + box.height <= F64(height) and not bars.any(bar => bar.overlaps(box))
  })
}

// Ticks every contract. After each, that year's savings and reads lost have to be in view.
fn tick_each_in_view(
  reader: TestClient,
  tab: BrowserTab,
  height: Int,
  year: Int,
  check_more: fn(),
) {
  var ticked = List<ContractId>()
  for choice in reader.send(Server.forecasts.trial([])).choices {
    tab.click("Cancel {choice.name}")
    ticked.push(choice.id)
    totals = reader.send(Server.forecasts.trial(ticked, year: year)).totals
    expect is_in_view(tab, height, "${totals.savings.with_commas()}")
    expect is_in_view(tab, height, totals.reads_lost.with_commas())
    check_more()
  }

  expect not tab.overflows_horizontally(css("main"))
}

test "on a phone, a tick's savings and lost reads are in view, down to the last contract" {
  play(() => {
    tab = sample_librarian().open_tab("/")
    tab.resize(390, 800)
    tab.click("Cancel Meridian Complete")
    expect is_in_view(tab, 800, "$312,000") and is_in_view(tab, 800, "2,351")

    tab.hover(css(".ticks label:last-child"))
    expect is_in_view(tab, 800, "$312,000") and is_in_view(tab, 800, "2,351")
    tab.click(css(".ticks label:last-child"))
    expect tab.is_checked(css(".ticks label:last-child input"))
  })
}

test "on a phone, the year can be chosen, and stays in view with the figures while someone ticks" {
  set_time_limit(3m)
  play(() => {
    librarian = sample_librarian()
    (width, height) = each((320, 568), (390, 800))
    id = propose(librarian, "Plan", [])
    tab = librarian.open_tab(each("/", "/proposals/{id}"))
    tab.resize(width, height)
    tab.type("Year", "2037")
    tick_each_in_view(librarian, tab, height, 2037, () => {
      expect shows_whole(tab, height, css(".year-picker select")) and tab.value("Year") == "2037"
    })
  })
}

test "on a phone, a later year's chart fits with its new issues, and no label runs into another" {
  set_time_limit(3m)
  play(() => {
    tab = sample_librarian().open_tab("/?cancel=1")
    tab.resize(390, 800)
    for year in ["2031", "2034", "2037"] {
      tab.type("Year", year)
      expect tab.bounding_boxes(css(".stretch, .next.band"))
        .all(it => it.x >= 0.0 and it.x + it.width <= 390.0)
      expect tab.count(css(".next.band")) == 25 and not tab.overflows_horizontally(css("main"))
      labels = tab.bounding_boxes(css(".phone-axis span, .phone-axis .next"))
      expect List
        .filled_by(labels.size - 1, i => labels[i].overlaps(labels[i + 1]))
        .all(it => not it)
    }

    tab.click("Last 10")
    expect tab.texts(css(".phone-axis span")) == ["2028", "2030", "2032", "2034", "2036"]
    expect tab.attribute(css(".phone-axis span", text: "2028"), "style") == "left: 0%;"
    expect tab.attribute(css(".phone-axis .shade"), "style") == "width: 100%;"
  })
}

test "wherever the contracts have the screen's width, each tick's figures are in view" {
  set_time_limit(3m)
  play(() => {
    librarian = sample_librarian()
    (width, height) = each((320, 568), (390, 800), (800, 390), (1_100, 700))
    pitch = Pitch { title: "Plan", reasons: "A long description. ".repeat(80) }
    id = librarian.send(Server.proposals.create([], pitch, true))
    tab = librarian.open_tab(each("/", "/proposals/{id}"))
    tab.resize(width, height)
    tick_each_in_view(librarian, tab, height, 2027, () => {})
  })
}

// Whether the cards' eight figures are on one line, from left to right, with none cut or wrapped.
fn are_in_one_line(tab: BrowserTab) -> Bool {
  boxes = tab.bounding_boxes(css("article dd"))
  boxes.size == 8
    and boxes.all(box => box.y == boxes[0].y and box.height == boxes[0].height)
    and List.filled_by(7, i => boxes[i].x + boxes[i].width < boxes[i + 1].x).all(it => it)
    and not tab.overflows_horizontally(css("article:first-child dl"))
    and not tab.overflows_horizontally(css("article:last-child dl"))
}

const four_contracts: List<Text> = [
  "Academic Gateway",
  "Chemical Society Package",
  "Halden Social Sciences",
  "Heritage Archive",
]

test "side by side on a wide screen, the two proposals' figures are on one line" {
  play(() => {
    librarian = sample_librarian()
    first = propose(librarian, "One", [contract_named(librarian, "Meridian Complete")])
    second = propose(librarian, "Four", contracts_named(librarian, four_contracts))
    tab = librarian.open_tab("/proposals/{first}/against/{second}")
    tab.resize(1_280, 800)
    expect tab.texts(css("article dd"))
      == ["$312,000", "2,351", "51", "7", "$260,700", "10,919", "560", "8"]
    expect are_in_one_line(tab)
  })
}

test "the figures stay on one line, whichever card has more words or longer numbers" {
  set_time_limit(3m)
  play(() => {
    librarian = sample_librarian()
    _ = librarian.send(Server.contracts.add(Contract { name: "Dear", cost: 12_000_000 }))
    counts = "Title,2027\nCell Signaling Reports,12000000"
    _ = import_journals(librarian, counts)
    short = propose(librarian, "None", [])
    six = contracts_named(librarian, four_contracts + ["Dear", "Meridian Complete"])
    long = propose(librarian, "Long words ".repeat(25), six)

    tab = librarian.open_tab(
      each("/proposals/{short}/against/{long}", "/proposals/{long}/against/{short}")
    )
    for width in [1_024, 1_280, 1_920] {
      tab.resize(width, 800)
      expect are_in_one_line(tab)
      tab.type("Year", "2028")
      expect are_in_one_line(tab)
      tab.type("Year", "2027")
    }
  })
}

// Whether the comparison's table has all of its columns in view, without scrolling sideways.
fn has_figures_in_view(tab: BrowserTab, width: Int) -> Bool {
  cells = tab.bounding_boxes(css("tbody td"))
  not cells.is_empty() and cells.all(box => box.x + box.width <= F64(width))
}

test "a contract's long name hides none of the comparison's figures" {
  play(() => {
    librarian = sample_librarian()
    name = "𝔸".repeat(300)
    id = librarian.send(Server.contracts.add(Contract { name, cost: 1_000 }))
    for _ in 0..30 { _ = propose(librarian, "Plan", [id]) }
    tab = librarian.open_tab("/proposals")
    tab.resize(1_280, 800)
    expect has_figures_in_view(tab, 1_280)
  })
}

test "the longest name and address are shown whole, and hide no figure on any screen" {
  set_time_limit(3m)
  play(() => {
    librarian = sample_librarian()
    label = "w".repeat(61)
    email: Text = "{"w".repeat(64)}@{label}.{label}.{label}.edu"
    author = joined_as("W".repeat(100), email)
    long = propose(author, "Long", contracts_named(author, four_contracts))
    short = propose(librarian, "Short", [contract_named(librarian, "Meridian Complete")])
    width = each(390, 1_024, 1_280)
    tab = librarian.open_tab("/proposals")
    tab.resize(width, 800)
    expect has_figures_in_view(tab, width)
    tab.type("Year", "2037")
    expect has_figures_in_view(tab, width)
    for address in [
      "/proposals",
      "/proposals/{long}",
      "/proposals/{long}/against/{short}",
      "/proposals/{short}/against/{long}",
    ] {
      tab.visit(address)
      box = tab.bounding_box(css(".email", text: email))
      expect box.x >= 0.0 and box.x + box.width <= F64(width)
      expect not tab.overflows_horizontally(css(".email", text: email))
      expect not tab.overflows_horizontally(css("main"))
      expect not tab.bounding_boxes(css("dd, .plot")).any(figure => figure.overlaps(box))
      if width > 390 and address.contains("against") { expect are_in_one_line(tab) }
    }
  })
}

// Whether the list for adding a year needs no scrolling sideways, and has its buttons in view.
fn fits(tab: BrowserTab, width: Int, height: Int) -> Bool {
  not tab.overflows_horizontally(css("dialog"))
    and not tab.overflows_horizontally(css(".offers"))
    and tab.bounding_boxes(css("dialog td, dialog label, dialog li, dialog button"))
      .all(box => box.x >= 0.0 and box.x + box.width <= F64(width))
    and tab.bounding_boxes(css("dialog .alert, dialog footer"))
      .all(box => box.y >= 0.0 and box.y + box.height <= F64(height))
}

fn long_name(number: Int) -> Text { "{number}".pad_end(300).replace(" ", "W") }

test "on a phone, 2,450 contracts with the longest names get a year, with no scrolling sideways" {
  set_time_limit(5m)
  play(() => {
    librarian = signed_in("admin")
    permanent = PaidYears { first: 2020, last: 2025 }
    for number in 1..=2_450 {
      _ = librarian.send(Server.contracts.add(Contract {
        name: long_name(number),
        cost: 1,
        permanent,
      }))
    }

    (tab, late) = (librarian.open_tab("/contracts"), librarian.open_tab("/contracts"))
    (width, height) = each((320, 568), (390, 800))
    for opened in [copy late, copy tab] {
      opened.resize(width, height)
      opened.click("Add a year of rights")
    }

    expect tab.texts(css("dialog tbody td"))[..3] == [long_name(1), "2020–2025", "2020–2026"]
    expect fits(tab, width, height) and not tab.overflows_horizontally(css("main"))
    tab.click(long_name(25))
    expect tab.is_visible("2,449 of 2,450 ticked")
    tab.click(css("dialog nav button", text: "98"))
    expect tab.is_checked(long_name(2_450)) and fits(tab, width, height)
    tab.click(css("dialog nav button", text: "1"))
    tab.click(long_name(25))
    tab.click("Confirm")
    expect tab.is_visible("2,450 contracts were changed.")
    expect librarian.send(Server.contracts.list())
      .all(it => it.contract.permanent == PaidYears { first: 2020, last: 2026 })

    late.click("Confirm")
    expect late.is_visible("And 2,440 more.") and fits(late, width, height)
  })
}

test "the list for adding a year fits any screen, with a long name that can't be ticked" {
  play(() => {
    librarian = sample_librarian()
    permanent = PaidYears { first: 2020, last: 2027 }
    _ = librarian.send(Server.contracts.add(Contract { name: long_name(1), cost: 1, permanent }))
    tab = librarian.open_tab("/contracts")
    tab.click("Add a year of rights")
    expect not tab.is_focused("Search this list")  // or a phone's keyboard would cover the list
    for (width, height) in [(320, 568), (800, 390), (1_280, 800)] {
      tab.resize(width, height)
      expect fits(tab, width, height)
    }
  })
}

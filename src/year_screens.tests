// Choosing a year, through the page. The figures are worked out from the table in
// rented_campus.tests.
import test_tabs { BrowserTab, css, role }
import server/scenarios
import ./account { joined }
import ./helpers { headline, propose, sample_librarian }
import ./main { play }
import ./proposals
import ./rented_campus { rented_campus }

with scenarios, test_tabs

test "the planner and a proposal give the chosen year's figures, with today's reads lost" {
  play(() => {
    (_, ann) = (rented_campus(), joined("ann"))
    tab = ann.open_tab(each("/", "/proposals/{propose(ann, "Plan", [])}"))
    expect tab.texts(css(".year-picker option")) == List.filled_by(11, i => "{2027 + i}")
    tab.click("Cancel Publisher")
    today = headline(tab)
    expect tab.value("Year") == "2027" and today[2..4] == ["60", "19.4% of today's reading"]
    expect not tab.screen().lower_ascii().contains("estimate")

    tab.type("Year", "2030")
    tab.reload()
    expect tab.value("Year") == "2030" and tab.address().contains("year=2030")
    expect tab.has_text(css(".estimates"), "Looking ahead to 2030")
    expect tab.texts(css(".headline dt"))[1] == "Estimated reads lost"
    expect headline(tab) == [
      "$1,000",
      "Meets the $1,000 target",
      "110",
      "44.0% of the 250 held in 2030",
      "Reads lost today: 60",
      "2",
      "In 1 journal",
      "1 journal",
      "On top of the years lost",
    ]
    expect tab.texts(css(".ticks small")) == [
      "Keeping it restores 110 estimated reads",
      "Canceling it loses 40 estimated reads",
      "Canceling it loses 70 estimated reads",
    ]

    tab.type("Year", "2027")
    expect headline(tab) == today and not tab.address().contains("year")
    expect tab.is_checked("Cancel Publisher")
  })
}

test "the figures are dimmed until the chosen year's have come" {
  play(() => {
    librarian = rented_campus().librarian
    id = propose(librarian, "Plan", [])
    tab = librarian.open_tab(
      each("/", "/proposals", "/proposals/{id}", "/proposals/{id}/against/{id}")
    )
    expect tab.count(css(".stale, .behind")) == 0
    tab.set_network(:offline)
    tab.type("Year", "2030")
    expect tab.value("Year") == "2030" and tab.count(css(".stale, .behind")) == 1
    expect tab.count(css(".estimates")) == 0
  })
}

test "a later year's chart runs to it, marks the years to come, and links to its download" {
  play(() => {
    campus = rented_campus()
    campus.add_beta(none)
    tab = campus.librarian.open_tab("/?cancel={campus.publisher}")
    expect tab.count(css(".to-come")) == 0

    tab.type("Year", "2029")
    expect tab.texts(css(".legend li"))[3..5] == ["Not held in 2029", "Not begun yet: 2028–2029"]
    expect tab.texts(css("thead th"))[3] == "Est. reads lost"
    lost = css(`[aria-label="2028–2029: Lost with Publisher"]`)
    expect tab.attribute(lost, "style") == "left: 80%; width: 20%;"  // of 2020 to 2029
    expect tab.attribute(lost, "data-tip") == "2028–2029: Lost with Publisher (110 estimated reads)"
    expect tab.count(css(".years .shade")) == 3
    expect tab.attribute(css("tbody tr:first-child .shade"), "style") == "width: 20%;"
    expect tab.attribute("Download every journal", "href")
      == "/forecast.csv?cancel={campus.publisher}&year=2029"

    tab.click("Beta")
    expect tab.is_visible("As it would be in 2029. Not begun yet: 2028–2029.")
    expect tab.texts(css(".stretches strong")) == ["2024–2027", "2028–2029", "New issues"]
    expect tab.texts(css(".stretches small"))
      == ["Kept by Gateway", "Not held in 2029", "Not held in 2029"]
  })
}

test "the comparison's figures, standings and warnings are for the chosen year" {
  play(() => {
    (campus, ann, bo) = (rented_campus(), joined("ann"), joined("bo"))
    _ = (propose(ann, "Ann's", [campus.publisher]), propose(bo, "Bo's", [campus.archive]))
    tab = bo.open_tab("/proposals")
    expect tab.texts(css("tbody a")) == ["Ann's", "Bo's"]
    expect tab.texts(css("tbody td:nth-child(5)")) == ["60", "100"]
    standings: List<Text> = ["Meets the target with least loss", "Meets the target", "Outdone"]
    expect tab.texts(css("tbody .badge")) == standings

    tab.type("Year", "2030")
    expect tab.texts(css("tbody a")) == ["Bo's", "Ann's"]
    expect tab.texts(css("tbody td:nth-child(5)")) == ["40", "110"]
    expect tab.texts(css("tbody .badge")) == standings
    expect tab.texts(css("figcaption")) == ["Estimated reads lost in 2030 (lower is better)"]
    expect tab.is_visible("Ann's: saves $1,000, loses 110 estimated reads")

    tab.type("Year", "2032")
    expect tab.texts(css("tbody tr:first-child td"))[4..6] == ["0", "5"]
    expect tab.texts(css(".warning")) == ["Counts missing"]
    expect tab.has_text(css("tbody tr:first-child"), "Counts missing")
  })
}

test "side by side has the chosen year's figures and years" {
  play(() => {
    (campus, ann) = (rented_campus(), joined("ann"))
    (first, second) = (propose(ann, "A", [campus.publisher]), propose(ann, "B", [campus.archive]))
    tab = ann.open_tab("/proposals/{first}/against/{second}")
    tab.type("Year", "2030")
    expect tab.has_text(css(".estimates"), "Looking ahead to 2030")
    expect tab.texts(css("article dd")) == ["$1,000", "110", "2", "1", "$1,000", "40", "5", "0"]
    expect tab.texts(css("tbody td:not(.years-cell)")) == ["Alpha", "110", "0", "Old", "0", "40"]
    expect tab.is_visible(role(:img, "2029–2030: Lost with Publisher"))
    expect tab.count(css(".years .shade")) == 4
  })
}

test "each screen shows 2037, and refuses an address with a year that isn't on offer" {
  play(() => {
    librarian = rented_campus().librarian
    id = propose(librarian, "Plan", [])
    path = each("/", "/proposals", "/proposals/{id}", "/proposals/{id}/against/{id}")
    tab = librarian.open_tab("{path}?year=2037")
    expect tab.has_text(css(".estimates"), "Looking ahead to 2037")
    tab.visit("{path}?year=2027")
    expect tab.value("Year") == "2027" and tab.count(css(".estimates")) == 0
    for year in ["2026", "2038", "2030.5", "soon", "9".repeat(18), "9".repeat(30)] {
      tab.visit("{path}?year={year}")
      expect tab.is_visible("That year can't be shown. Choose one from 2027 to 2037.")
    }

    tab.click(css("nav a", text: "Proposals"))
    expect tab.address() == "/proposals" and tab.value("Year") == "2027"
  })
}

fn is_for_2030(tab: BrowserTab) -> Bool {
  tab.value("Year") == "2030" and tab.has_text(css(".estimates"), "Looking ahead to 2030")
}

test "the year follows a reader from the comparison to side by side and a proposal, and reloads" {
  play(() => {
    (campus, ann, bo) = (rented_campus(), joined("ann"), joined("bo"))
    (anns, _) = (propose(ann, "Ann's", [campus.publisher]), propose(bo, "Bo's", [campus.archive]))
    before = ann.send(Server.proposals.one(anns))
    tab = bo.open_tab("/proposals")
    tab.type("Year", "2030")
    tab.reload()
    tab.click(css("tbody tr:first-child input"))
    tab.click(css("tbody tr:last-child input"))
    for target in ["Compare two", "Ann's"] {
      expect is_for_2030(tab)
      tab.click(target)
      expect is_for_2030(tab)
      tab.reload()
    }

    expect is_for_2030(tab) and headline(tab)[2] == "110"
    expect ann.send(Server.proposals.one(anns)) == before
    expect ann.open_tab("/proposals/{anns}").value("Year") == "2027"
  })
}

test "every other way between those screens keeps the year" {
  play(() => {
    (campus, ann) = (rented_campus(), joined("ann"))
    tab = ann.open_tab("/?cancel={campus.publisher}&year=2030")
    tab.click("Save as a proposal")
    tab.type("Title", "Plan")
    for target in [
      "Save",
      "Try a variation",
      "Clear the ticks",
      css("nav a", text: "Proposals"),
      "Start a proposal",
      css("nav a", text: "Proposals"),
      css("nav a", text: "Planner"),
      css("nav a", text: "Proposals"),
      css(".brand"),
      css("nav a", text: "Proposals"),
      css(".point"),
      css("nav a", text: "Proposals"),
      css("tbody a"),
    ] {
      tab.click(target)
      expect is_for_2030(tab)
    }

    tab.click("Delete proposal")
    tab.click("Delete")
    expect tab.address() == "/proposals?year=2030"

    // The bar's links follow a year that's chosen on the screen, too.
    tab.type("Year", "2031")
    tab.click(css("nav a", text: "Planner"))
    expect tab.address() == "/?year=2031"
  })
}

test "the year is forgotten on going to a screen that has none" {
  play(() => {
    tab = sample_librarian().open_tab("/")
    tab.type("Year", "2030")
    expect is_for_2030(tab)
    for section in ["Journals", "Planner"] { tab.click(css("nav a", text: section)) }
    expect tab.value("Year") == "2027" and tab.address() == "/"
  })
}

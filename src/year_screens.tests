// Choosing a year, through the page. The figures are worked out from the table in
// rented_campus.tests.
import test_tabs { BrowserTab, css }
import server/scenarios
import ./account { joined }
import ./forecasts { headline }
import ./main { play }
import ./proposals { propose }
import ./rented_campus { rented_campus }

with scenarios, test_tabs

test "the planner and a proposal give the chosen year's figures, with today's reads lost" {
  play(() => {
    (_, ann) = (rented_campus(), joined("ann"))
    tab = ann.open_tab(each("/", "/proposals/{propose(ann, "Plan", [])}"))
    expect tab.texts(css(".year-picker option")) == List.filled_by(11, i => "{2027 + i}")
    tab.click("Cancel Publisher")
    today = headline(tab)
    expect tab.value("Year") == "2027" and today[2..4] == ["60", "19.4% of today's reading"]
    expect not tab.screen().lower_ascii().contains("estimate")

    tab.type("Year", "2030")
    tab.reload()
    expect tab.value("Year") == "2030" and tab.address().contains("year=2030")
    expect tab.has_text(css(".estimates"), "Looking ahead to 2030")
    expect tab.texts(css(".headline dt"))[1] == "Estimated reads lost"
    expect headline(tab) == [
      "$1,000",
      "Meets the $1,000 target",
      "110",
      "44.0% of the 250 held in 2030",
      "Reads lost today: 60",
      "2",
      "In 1 journal",
      "1 journal",
      "On top of the years lost",
    ]
    expect tab.texts(css(".ticks small")) == [
      "Keeping it restores 110 estimated reads",
      "Canceling it loses 40 estimated reads",
      "Canceling it loses 70 estimated reads",
    ]

    tab.type("Year", "2027")
    expect headline(tab) == today and not tab.address().contains("year")
    expect tab.is_checked("Cancel Publisher")
  })
}

test "the figures are dimmed until the chosen year's have come" {
  play(() => {
    tab = rented_campus().librarian.open_tab("/")
    tab.set_network(:offline)
    tab.type("Year", "2030")
    expect tab.value("Year") == "2030" and tab.count(css(".stale")) == 1
    expect tab.count(css(".estimates")) == 0
  })
}

test "a later year's chart runs to it, marks the years to come, and links to its download" {
  play(() => {
    campus = rented_campus()
    campus.add_beta(none)
    tab = campus.librarian.open_tab("/?cancel={campus.publisher}")
    expect tab.count(css(".to-come")) == 0

    tab.type("Year", "2029")
    expect tab.texts(css(".legend li"))[3..5] == ["Not held in 2029", "Not begun yet: 2028–2029"]
    expect tab.texts(css("thead th"))[3] == "Estimated reads lost"
    lost = css(`[aria-label="2028–2029: Lost with Publisher"]`)
    expect tab.attribute(lost, "style") == "left: 80%; width: 20%;"  // of 2020 to 2029
    expect tab.attribute(lost, "data-tip") == "2028–2029: Lost with Publisher (110 estimated reads)"
    expect tab.count(css(".years .shade")) == 3
    expect tab.attribute(css("tbody tr:first-child .shade"), "style") == "width: 20%;"
    expect tab.attribute("Download every journal", "href")
      == "/forecast.csv?cancel={campus.publisher}&year=2029"

    tab.click("Beta")
    expect tab.is_visible("As it would be in 2029. Not begun yet: 2028–2029.")
    expect tab.texts(css(".stretches strong")) == ["2024–2027", "2028–2029", "New issues"]
    expect tab.texts(css(".stretches small"))
      == ["Kept by Gateway", "Not held in 2029", "Not held in 2029"]
  })
}

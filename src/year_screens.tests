// Choosing a year, through the page. The figures are worked out from the table in
// rented_campus.tests.
import test_tabs { BrowserTab, css }
import server/scenarios
import ./account { joined }
import ./forecasts { headline }
import ./main { play }
import ./proposals { propose }
import ./rented_campus { rented_campus }

with scenarios, test_tabs

test "the planner and a proposal give the chosen year's figures, with today's reads lost" {
  play(() => {
    (_, ann) = (rented_campus(), joined("ann"))
    tab = ann.open_tab(each("/", "/proposals/{propose(ann, "Plan", [])}"))
    expect tab.texts(css(".year-picker option")) == List.filled_by(11, i => "{2027 + i}")
    tab.click("Cancel Publisher")
    today = headline(tab)
    expect tab.value("Year") == "2027" and today[2..4] == ["60", "19.4% of today's reading"]
    expect not tab.screen().lower_ascii().contains("estimate")

    tab.type("Year", "2030")
    tab.reload()
    expect tab.value("Year") == "2030" and tab.address().contains("year=2030")
    expect tab.has_text(css(".estimates"), "Looking ahead to 2030")
    expect tab.texts(css(".headline dt"))[1] == "Estimated reads lost in 2030"
    expect headline(tab) == [
      "$1,000",
      "Meets the $1,000 target",
      "110",
      "44.0% of the 250 that would be held",
      "Reads lost today: 60",
      "2",
      "In 1 journal",
      "1 journal",
      "On top of the years lost",
    ]
    expect tab.texts(css(".ticks small")) == [
      "Keeping it restores 110 estimated reads",
      "Canceling it loses 40 estimated reads",
      "Canceling it loses 70 estimated reads",
    ]

    tab.type("Year", "2027")
    expect headline(tab) == today and not tab.address().contains("year")
    expect tab.is_checked("Cancel Publisher")
  })
}

test "the figures are dimmed until the chosen year's have come" {
  play(() => {
    tab = rented_campus().librarian.open_tab("/")
    tab.set_network(:offline)
    tab.type("Year", "2030")
    expect tab.value("Year") == "2030" and tab.count(css(".stale")) == 1
    expect tab.count(css(".estimates")) == 0
  })
}

// The figures here are worked out from the table in campus.tests.
import calls { Edit }
import test_tabs { BrowserTab, css }
import server/scenarios
import ./campus { small_campus }
import ./catalog { Masthead, PaidYears }
import ./forecasts
import ./helpers { change_contract }
import ./journals
import ./main { play }

with scenarios

fn titles(tab: BrowserTab) -> List<Text> { tab.texts(css(".journal-cell button")) }

// Opens the planner with Bundle and Archive canceled.
fn open_chart() -> BrowserTab {
  campus = small_campus()
  campus.librarian.open_tab("/?cancel={campus.bundle}-{campus.archive}")
}

test "every year that's kept names its contract, and the worst hit come first" with test_tabs {
  play(() => {
    tab = open_chart()
    expect titles(tab) == ["Acta", "Annals", "Zoology"]
    expect tab.texts(css("tbody td:nth-child(3)")) == ["4", "2", "0"]
    expect tab.texts(css("tbody td:nth-child(4)")) == ["510", "6", "0"]
    expect tab.texts(css(".stretch .band"))
      == ["", "Lost", "Bundle", "Lost", "Old deal", "Lost", "Single"]
    expect tab.count(css(".next.lost")) == 1 and tab.count(css(".next.subscribed")) == 1

    tab.click("Cancel Archive")
    tab.click("Acta")
    expect tab.texts(css(".stretches strong"))
      == ["2021", "2022–2023", "2024–2025", "2026–2027", "New issues"]
    expect tab.texts(css(".stretches small")) == [
      "Not held today",
      "Kept by Archive",
      "Kept by permanent rights from Bundle",
      "Lost with Bundle",
      "Lost with Bundle",
    ]
    expect tab.texts(css(".stretches .number")) == ["5 reads", "30 reads", "120 reads", "480 reads"]
  })
}

test "a stretch is drawn over its own years, with a bar for each one's reads" with test_tabs {
  play(() => {
    tab = open_chart()
    owned = `[aria-label="2024–2025: Kept by permanent rights from Bundle"]`
    expect tab.attribute(css(owned), "style") == "left: 50%; width: 25%;"  // of 2020 to 2027
    expect tab.attribute(css("{owned} i:first-child"), "style") == "height: 13%;"  // 40 of 320
    expect tab.attribute(css("{owned} i:last-child"), "style") == "height: 25%;"

    tab.click("Last 10")
    expect tab.attribute(css(owned), "style") == "left: 60%; width: 20%;"
    expect tab.attribute(css("th .axis span", text: "2024"), "style") == "left: 60%;"
  })
}

test "the chart can be searched, filtered and sorted, which leaves the totals alone"
    with test_tabs {
  play(() => {
    tab = open_chart()
    tab.click("Only those affected")
    expect titles(tab) == ["Acta", "Annals"]
    tab.click("Only those affected")
    tab.click("Years lost")
    expect titles(tab) == ["Zoology", "Annals", "Acta"]
    tab.type("Search", "history")
    expect titles(tab) == ["Annals"]
    expect tab.texts(css(".headline dt + dd"))[1] == "516"
    tab.visit("/?filter=subject:Biology")
    expect titles(tab) == ["Zoology"]
  })
}

test "a subject that's typed with a stray space is the same subject" {
  play(() => {
    librarian = small_campus().librarian
    _ = librarian.send(Server.journals.add(Masthead {
      title: "Ferns",
      subject: "Botany ",
      first_year: 2000,
    }))

    forecast = librarian.send(Server.forecasts.trial([], Query { filter: "subject:Botany" }))
    expect forecast.subjects == ["Biology", "Botany", "History"]
    expect forecast.journals.rows.map(it => copy it.title) == ["Acta", "Ferns"]
  })
}

test "a journal whose past is all owned is still affected, unless it ceases this year" {
  play(() => {
    campus = small_campus()
    librarian = campus.librarian
    change_contract(campus.librarian, campus.bundle, it => {
      it.permanent = PaidYears { first: 2022, last: 2027 }
    })

    affected = Server.forecasts.trial([campus.bundle], Query { filter: "affected:yes" })
    expect librarian.send(affected).journals.rows.map(it => (it.title, it.years_lost))
      == [("Acta", 0)]

    acta = librarian.send(Server.journals.one(campus.acta)).masthead
    ceasing = Edit.of(acta, Masthead { ..acta, last_year: 2027 })
    _ = librarian.send(Server.journals.update(campus.acta, ceasing))
    expect librarian.send(affected).journals.total == 0
  })
}

// The example in README.md, step by step. Scenes begin in 2027, which is the year of its figures.
import test_tabs { BrowserTab, css }
import server/scenarios
import ./account { signed_in }
import ./main { play }

with scenarios, test_tabs

fn figures(tab: BrowserTab) -> List<Text> { tab.texts(css(".headline dt + dd")) }

fn save_as(tab: BrowserTab, title: Str) {
  tab.click("Save as a proposal")
  tab.type("Title", title)
  tab.click("Save")
}

test "the README's example goes from the sample to a forecast, two proposals and a comparison" {
  play(() => {
    tab = signed_in("admin").open_tab("/")
    tab.click("Load a sample library")
    expect tab.count(css(".ticks label")) == 8

    tab.click("Cancel Meridian Complete")
    expect figures(tab) == ["$312,000", "2,351", "51", "7 journals"]
    expect tab.is_visible("Meets the $250,000 target")
    tab.click("Cell Signaling Reports")
    expect tab.texts(css(".stretches strong")) == ["1998–2011", "2012–2026", "2027", "New issues"]
    expect tab.texts(css(".stretches small")) == [
      "Lost with Meridian Complete",
      "Kept by permanent rights from Meridian Complete",
      "Lost with Meridian Complete",
      "Lost with Meridian Complete",
    ]
    tab.click("Close")
    save_as(tab, "One big cut")

    tab.click(css("nav a", text: "Planner"))
    tab.click("Cancel Academic Gateway")
    tab.click("Cancel Chemical Society Package")
    tab.click("Cancel Halden Social Sciences")
    tab.click("Cancel Heritage Archive")
    expect figures(tab)[..2] == ["$260,700", "10,919"]
    save_as(tab, "Four small cuts")

    tab.click(css("nav a", text: "Proposals"))
    expect tab.texts(css(".proposal-cell a, td .badge")) == [
      "One big cut",
      "Meets the target with least loss",
      "Four small cuts",
      "Meets the target",
      "Outdone",
    ]
    for row in ["first", "last"] { tab.click(css("tbody tr:{row}-child input")) }
    tab.click("Compare two")
    expect tab.texts(css("article h2")) == ["A: One big cut", "B: Four small cuts"]

    tab.type("Year", "2032")
    expect tab.texts(css("article dl > :nth-child(2) dd")) == ["9,683", "20,198"]
  })
}

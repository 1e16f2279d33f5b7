// The figures here are worked out from the table in campus.tests.
import test_tabs { css }
import server/scenarios { becomes_true, wait }
import ./account { joined, signed_in }
import ./campus { small_campus }
import ./helpers { change_contract, headline }
import ./main { play }

with scenarios

test "the figures follow the ticks, and survive a reload" with test_tabs {
  play(() => {
    _ = small_campus()
    tab = joined("ann").open_tab("/")
    expect tab.texts(css(".ticks .name")) == ["Bundle", "Archive", "Single"]
    expect tab.texts(css(".headline dt + dd")) == ["$0", "0", "0", "0 journals"]

    tab.click("Cancel Bundle")
    expect headline(tab) == [
      "$9,000",
      "$500 short of the target",
      "480",
      "13.2% of today's reading",
      "2",
      "In 1 journal",
      "1 journal",
      "On top of the years lost",
    ]

    tab.click("Cancel Archive")
    tab.reload()
    expect headline(tab)[..6] == [
      "$10,000",
      "Meets the $9,500 target",
      "516",
      "14.2% of today's reading",
      "6",
      "In 2 journals",
    ]

    tab.click("Cancel Archive")
    tab.click("Cancel Single")
    expect headline(tab)[..3] == ["$9,500", "Meets the $9,500 target", "3,480"]
    tab.click("Clear the ticks")
    expect headline(tab)[0] == "$0" and not tab.is_checked("Cancel Bundle")
  })
}

test "each contract says what hangs on it, given the other ticks" with test_tabs {
  play(() => {
    tab = small_campus().librarian.open_tab("/")
    expect tab.texts(css(".ticks small")) == [
      "Canceling it loses 480 reads",
      "Canceling it loses 6 reads",
      "Canceling it loses 3,000 reads",
    ]
    tab.click("Cancel Bundle")
    expect tab.texts(css(".ticks small"))[..2]
      == ["Keeping it restores 480 reads", "Canceling it loses 36 reads"]
  })
}

test "an open planner follows a librarian's changes" with test_tabs {
  play(() => {
    campus = small_campus()
    tab = joined("ann").open_tab("/?cancel={campus.bundle}-{campus.single}")
    change_contract(campus.librarian, campus.single, contract => { contract.has_ended = true })
    expect becomes_true(
      5s,
      () => headline(tab)[..3] == ["$9,000", "$500 short of the target", "480"],
    )
    expect not tab.is_visible("Cancel Single")
  })
}

test "a contract that's ticked twice saves once, and an unknown one saves nothing" {
  play(() => {
    campus = small_campus()
    ticks = [campus.archive, campus.archive, ContractId(999)]
    expect campus.librarian.send(Server.forecasts.trial(ticks)).totals
      == Totals { savings: 1_000, reads_lost: 6, years_lost: 2, journals_hit: 1 }
  })
}

test "a new year is covered by a running contract, but not by its permanent rights" {
  play(() => {
    campus = small_campus()
    wait(24h * 306)  // It's now January 1, 2028.
    librarian = signed_in("admin")
    expect librarian.send(Server.forecasts.trial([])).totals.years_lost == 0
    acta = copy librarian.send(Server.forecasts.trial([campus.bundle])).journals.rows[0]
    expect acta.stretches[2..].map(it => (it.first, it.last, it.verdict.outcome.name))
      == [(2024, 2025, "owned"), (2026, 2028, "lost")]
  })
}

test "the reads of a year that isn't held aren't part of today's reading" {
  play(() => {
    expect small_campus().librarian.send(Server.forecasts.trial([])).held_reads == 630 + 7 + 3_000
  })
}

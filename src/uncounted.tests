// The warning that a journal loses only years that nobody has counted.
import test_tabs { css }
import extra/data_table { Query }
import server/scenarios { TestClient }
import ./account { joined, signed_in }
import ./campus { small_campus }
import ./catalog { Contract, ContractId, Extent, PaidYears }
import ./forecasts
import ./helpers {
  add_contract, add_journal, contract_named, import_contract, import_journals, propose,
  sample_librarian,
}
import ./journals
import ./library { Totals }
import ./main { play }
import ./rented_campus { rented_campus }

with scenarios

// The reads lost, and how many journals are warned of.
fn loss(reader: TestClient, canceled: ContractId, year: Int) -> (Int, Int) {
  totals = reader.send(Server.forecasts.trial([canceled], year: year)).totals
  (totals.reads_lost, totals.journals_uncounted)
}

// What the planner, the proposal's screen, side by side and the comparison's tip each warn of.
// It saves two proposals, so a scene can only ask once.
fn warnings(reader: TestClient, canceled: ContractId, year: Int) -> List<Text> {
  (plan, idle) = (propose(reader, "Plan", [canceled]), propose(reader, "Idle", []))
  tab = reader.open_tab("/?cancel={canceled}&year={year}")
  var said = tab.texts(css(".alert.warning"))
  for address in ["/proposals/{plan}", "/proposals/{idle}/against/{plan}"] {
    tab.visit("{address}?year={year}")
    said.append(tab.texts(css(".alert.warning")))
  }

  tab.visit("/proposals?year={year}")
  badge = css(".badge", text: "Counts missing")
  if tab.count(badge) > 0 { said.push(tab.attribute(badge, "data-tip") else "") }
  said
}

fn on_each_screen(reason: Str) -> List<Text> {
  List.filled_by(4, _ => "More reading may be lost than this shows. {reason}")
}

// January began in 2025, and its only contract has rights from then to `last_paid`.
fn add_january(librarian: TestClient, last_paid: Int) -> ContractId {
  id = add_journal(librarian, "January", 2025)
  _ = import_journals(librarian, "Title,2025,2026\nJanuary,500,900")
  deal = Contract { name: "Deal", cost: 1, permanent: PaidYears { first: 2025, last: last_paid } }
  add_contract(librarian, deal, Extent { first_year: 2025 }, [id])
}

// ## Where it's shown

test "ticking a contract whose lost years have no count brings up the warning" with test_tabs {
  play(() => {
    campus = small_campus()
    librarian = campus.librarian
    campus.add_uncounted(campus.single)
    tab = librarian.open_tab("/?cancel={campus.bundle}")
    expect tab.count(css(".alert")) == 0
    tab.click("Cancel Single")
    expect tab.has_text(css(".alert"), "In 1 journal, none of the lost years has a reading count.")

    _ = propose(librarian, "Plan", [campus.single])
    tab.click("Proposals")
    expect tab.is_visible("Counts missing")
  })
}

test "each screen with a figure for reads lost warns just when that loss is uncounted"
    with test_tabs {
  play(() => {
    campus = small_campus()
    librarian = campus.librarian
    campus.add_uncounted(campus.single)
    ticked = each(campus.single, campus.bundle)
    (plan, idle) = (propose(librarian, "Plan", [ticked]), propose(librarian, "Idle", []))
    for address in [
      "/?cancel={ticked}",
      "/proposals",
      "/proposals/{plan}",
      "/proposals/{plan}/against/{idle}",
      "/proposals/{idle}/against/{plan}",
    ] {
      warnings = librarian.open_tab(address)
        .texts(css(".warning"))
        .count(it => it == "Counts missing" or it.contains("In 1 journal, none of"))
      expect warnings == if ticked == campus.single { 1 } else { 0 }
    }
  })
}

test "side by side, only the card whose lost years have no count warns" with test_tabs {
  play(() => {
    (campus, ann) = (small_campus(), joined("ann"))
    campus.add_uncounted(campus.archive)
    (first, second) = (propose(ann, "A", [campus.archive]), propose(ann, "B", [campus.bundle]))
    tab = ann.open_tab("/proposals/{first}/against/{second}")
    expect tab.texts(css("article")).map(it => it.contains("In 1 journal, none of"))
      == [true, false]
  })
}

test "losing only a year that has no count yet is warned of on every screen" with test_tabs {
  play(() => {
    librarian = signed_in("admin")
    deal = add_january(librarian, 2026)
    expect loss(librarian, deal, 2027) == (0, 1)

    tab = librarian.open_tab("/")
    expect tab.texts(css(".ticks small")) == ["No recorded reads depend on it alone"]
    tab.click("Cancel Deal")
    expect tab.texts(css(".headline dt + dd"))[1..3] == ["0", "1"]
    expect warnings(librarian, deal, 2027)
      == on_each_screen("In 1 journal, none of the lost years has a reading count.")
  })
}

// ## What counts as a count

test "one count among the lost years, even a 0, is enough for no warning" with test_tabs {
  play(() => {
    librarian = signed_in("admin")
    (last_paid, for_2027, years_lost, reads_lost) = each((2026, "0", 1, 0), (2025, "", 2, 900))
    deal = add_january(librarian, last_paid)
    _ = import_journals(librarian, "Title,2027\nJanuary,{for_2027}")
    expect librarian.send(Server.forecasts.trial([deal])).totals.years_lost == years_lost
    expect loss(librarian, deal, 2027) == (reads_lost, 0)
    expect warnings(librarian, deal, 2027).is_empty()
  })
}

test "imported zeros are counts, so their loss is only warned of once they're cleared"
    with test_tabs {
  play(() => {
    librarian = signed_in("admin")
    journals = "Title,First year,2023,2024,2025\nQuiet,2024,0,0,0\nBlank,2024,,,"
    _ = import_journals(librarian, journals)
    titles = "Quiet,2024,,\nBlank,2024,,"
    deal = import_contract(librarian, Contract { name: "Deal", cost: 100 }, titles)
    tab = librarian.open_tab("/?cancel={deal}")
    expect tab.texts(css(".headline dt + dd"))[1] == "0"
    expect tab.has_text(css(".alert"), "In 1 journal, none of")

    _ = import_journals(librarian, "Title,2024,2025\nQuiet,,")
    tab.reload()
    expect tab.has_text(css(".alert"), "In 2 journals, none of")
  })
}

// ## Looking ahead

test "looking ahead warns once a ceased journal's counts have run out" with test_tabs {
  play(() => {
    librarian = signed_in("admin")
    id = add_journal(librarian, "Ceased", 2020, last_year: 2024, counts: [20, 20, 20, 20, 20])
    whole = Extent { first_year: 2020 }
    deal = add_contract(librarian, Contract { name: "Deal", cost: 1 }, whole, [id])
    expect [2027, 2031, 2032].map(year => loss(librarian, deal, year))
      == [(100, 0), (20, 0), (0, 1)]

    // Its lost years do have counts, but not ones that an estimate for 2032 uses.
    expect warnings(librarian, deal, 2032)
      == on_each_screen("In 1 journal, none of the lost years has a count to base an estimate on.")
  })
}

test "a loss whose counts have run out still has its years and savings in the totals" {
  play(() => {
    campus = rented_campus()
    expect campus.librarian.send(Server.forecasts.trial([campus.archive], year: 2032)).totals
      == Totals { savings: 1_000, years_lost: 5, journals_hit: 1, journals_uncounted: 1 }
  })
}

test "looking ahead warns once a young journal's lost years are older than any it has today" {
  play(() => {
    librarian = signed_in("admin")
    id = add_journal(librarian, "Young", 2022, counts: [100, 100, 100, 100, 100, 100])
    oldest = Extent { first_year: 2022, last_year: 2024 }
    deal = add_contract(librarian, Contract { name: "Deal", cost: 1 }, oldest, [id])
    expect [2027, 2029, 2030].map(year => loss(librarian, deal, year))
      == [(300, 0), (100, 0), (0, 1)]
  })
}

// ## The sample

test "canceling Meridian Complete is only warned of once this year's counts are cleared" {
  play(() => {
    librarian = sample_librarian()
    meridian = contract_named(librarian, "Meridian Complete")
    expect [2027, 2032].map(year => loss(librarian, meridian, year)) == [(2_351, 0), (9_683, 0)]

    listed = librarian.send(Server.journals.list(Query { page_size: 50 })).rows
    _ = import_journals(librarian, "Title,2027\n{listed.map(it => "{it.title},").join("\n")}")
    expect loss(librarian, meridian, 2027) == (1_210, 2)
  })
}

test "canceling Heritage Archive isn't warned of today, but is for 2032" with test_tabs {
  play(() => {
    librarian = sample_librarian()
    heritage = contract_named(librarian, "Heritage Archive")
    reason = "In 1 journal, none of the lost years has a count to base an estimate on."
    (year, figures, said): (Int, (Int, Int), List<Text>) =
      each((2027, (2_224, 0), []), (2032, (1_587, 1), on_each_screen(reason)))
    expect loss(librarian, heritage, year) == figures
    expect warnings(librarian, heritage, year) == said
  })
}

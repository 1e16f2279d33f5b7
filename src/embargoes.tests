// The figures here are worked out from the table in rented_campus.tests.
import calls { Edit }
import test_tabs { css, role }
import server/scenarios { wait }
import ./account { signed_in }
import ./catalog { Contract, ContractId, Extent, PaidYears }
import ./coverage
import ./forecasts
import ./helpers { add_contract, add_journal, change_contract, fates }
import ./main { play }
import ./rented_campus { RentedCampus, rented_campus }

with scenarios

test "an embargo withholds the newest years and the new issues" {
  play(() => {
    campus = rented_campus()
    forecast = campus.librarian.send(Server.forecasts.trial([campus.publisher]))
    expect fates(forecast, "Alpha") == [
      "2022-2025 subscribed Gateway",
      "2026-2026 owned Publisher",
      "2027-2027 lost Publisher",
      "new lost Publisher",
    ]
    expect (forecast.totals.savings, forecast.totals.reads_lost) == (1_000, 60)
    expect forecast.choices.map(it => (it.name, it.reads_at_stake))
      == [("Publisher", 60), ("Archive", 100), ("Gateway", 0)]
  })
}

test "an embargo moves every January, until it reaches the row's last year" {
  play(() => {
    campus = rented_campus()
    (last_year, in_2030) = each((none, 2028), (some(2026), 2026))
    campus.add_beta(last_year)
    ticking = Server.forecasts.trial([campus.gateway])
    expect fates(campus.librarian.send(ticking), "Beta")
      == ["2024-2025 lost Gateway", "2026-2027 not_held", "new not_held"]

    wait(24h * (306 + 366 + 365))  // It's now January 1, 2030.
    expect fates(signed_in("admin").send(ticking), "Beta")
      == ["2024-{in_2030} lost Gateway", "{in_2030 + 1}-2030 not_held", "new not_held"]
  })
}

test "an embargoed row is only rented, even if its contract gains permanent rights" {
  play(() => {
    campus = rented_campus()
    librarian = campus.librarian
    campus.add_beta(none)
    paid = PaidYears { first: 2020, last: 2027 }
    change_contract(librarian, campus.gateway, it => { it.permanent = paid })
    expect fates(librarian.send(Server.forecasts.trial([campus.gateway])), "Beta")[0]
      == "2024-2025 lost Gateway"

    line = copy librarian.send(Server.coverage.list(campus.gateway)).rows[0]
    owned = Extent { ..line.extent, has_rights: true }
    expect librarian.send(Server.coverage.update(line.id, Edit.of(line.extent, owned))) fails e
      and e.message.contains("only rented")
    expect librarian.send(Server.coverage.add(campus.archive, Int(campus.alpha), owned)) fails e
      and e.message.contains("only rented")
  })
}

test "an embargo that reaches back past the row's first year leaves it covering nothing" {
  play(() => {
    campus = rented_campus()
    librarian = campus.librarian
    line = copy librarian.send(Server.coverage.list(campus.gateway)).rows[0]
    longer = Extent { ..line.extent, embargo: each(6, 20) }
    _ = librarian.send(Server.coverage.update(line.id, Edit.of(line.extent, longer)))
    expect fates(librarian.send(Server.forecasts.trial([campus.publisher])), "Alpha")[0]
      == "2022-2026 owned Publisher"
  })
}

fn extents(campus: RentedCampus, id: ContractId) -> List<Extent> {
  campus.librarian.send(Server.coverage.list(id)).rows.map(it => it.extent)
}

test "the row's form takes an embargo of 1 to 20, with blank or 0 for none" with test_tabs {
  play(() => {
    campus = rented_campus()
    desk = campus.librarian.open_tab("/contracts/{campus.gateway}")
    desk.click("Edit Alpha, 2022–present, 2-year embargo")
    for typed in ["21", "-1", "1.5"] {
      desk.type("Embargo", typed)
      desk.click("Save")
      expect desk.count(css(".field-error")) == 1
      expect extents(campus, campus.gateway)[0].embargo == 2
    }

    (typed, embargo, shown) = each(
      ("1", some(1), "2022–present, 1-year embargo"),
      ("20", some(20), "2022–present, 20-year embargo"),
      ("0", none, "2022–present"),
      ("", none, "2022–present"),
    )
    desk.type("Embargo", typed)
    desk.click("Save")
    expect extents(campus, campus.gateway)
      == [Extent { first_year: 2022, has_rights: false, embargo }]
    expect desk.texts(css("tbody td")) == ["Alpha", shown, ""]
    desk.click("Alpha")
    expect desk.texts(css(".providers li > span")) == ["2022–present", shown]
  })
}

test "the form refuses an embargo while its box for permanent rights is ticked" with test_tabs {
  play(() => {
    campus = rented_campus()
    desk = campus.librarian.open_tab("/contracts/{campus.publisher}")
    desk.click("Edit Alpha, 2022–present")
    desk.type("Embargo", "1")
    desk.click("Save")
    expect desk.is_visible(
      "A title with an embargo is only rented, so it can't have permanent rights."
    )
    expect extents(campus, campus.publisher) == [Extent { first_year: 2022 }]

    desk.click("The contract's permanent rights apply to these years")
    desk.click("Save")
    expect desk.texts(css("tbody td"))
      == ["Alpha", "2022–present, 1-year embargo", "Don't apply", ""]
  })
}

test "a contract with no permanent rights has no box to untick, and takes an embargo"
    with test_tabs {
  play(() => {
    campus = rented_campus()
    desk = campus.librarian.open_tab("/contracts/{campus.archive}")
    (typed, embargo) = each(("4", some(4)), ("0", none))
    desk.click("Add a title")
    desk.type(css("#journal"), "alp")
    desk.click(role(:option, "Alpha"))
    desk.type("First year", "2023")
    desk.type("Embargo", typed)
    desk.click("Add")

    // An embargo that was typed and then changed leaves no trace.
    desk.click("Edit Old, 2020–present")
    desk.type("Embargo", "5")
    desk.type("Last year", "2019")
    desk.click("Save")
    desk.type("Embargo", typed)
    desk.type("Last year", "")
    desk.click("Save")
    expect extents(campus, campus.archive) == [
      Extent { first_year: 2023, has_rights: embargo is none, embargo },
      Extent { first_year: 2020, has_rights: embargo is none, embargo },
    ]
  })
}

test "a row with an embargo of 0 is the same as one with none, and with 1 it's another" {
  play(() => {
    librarian = signed_in("admin")
    (journal, plain) = (add_journal(librarian, "Alpha", 2026), Extent { first_year: 2026 })
    deal = add_contract(librarian, Contract { name: "Deal", cost: 1 }, plain, [journal])
    expect librarian.send(Server.coverage.add(deal, Int(journal), Extent {
      ..plain,
      embargo: 0,
    })) fails e and e.message == "The contract already covers those years of that journal."

    rented = Extent { ..plain, has_rights: false, embargo: 1 }
    librarian.send(Server.coverage.add(deal, Int(journal), rented))
    expect librarian.send(Server.coverage.list(deal)).rows.map(it => it.extent) == [plain, rented]
  })
}

test "the form goes by whether the contract has permanent rights when it's sent" with test_tabs {
  play(() => {
    campus = rented_campus()
    paid = PaidYears { first: 2020, last: 2024 }
    (at_first, when_sent) = each<(PaidYears?, PaidYears?)>((paid, none), (none, paid))
    change_contract(campus.librarian, campus.archive, it => { it.permanent = at_first })
    desk = campus.librarian.open_tab("/contracts/{campus.archive}")
    desk.click("Edit Old, 2020–present")
    desk.type("Embargo", "4")
    change_contract(campus.librarian, campus.archive, it => { it.permanent = when_sent })
    wait(5s)
    desk.click("Save")

    // With a box to untick, it's refused until that's done.
    expect extents(campus, campus.archive)
      == if when_sent is none {
        [Extent { first_year: 2020, has_rights: false, embargo: 4 }]
      } else {
        [Extent { first_year: 2020 }]
      }
  })
}

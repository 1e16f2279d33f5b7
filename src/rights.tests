// Adding a year of rights, by direct calls, to the library in paying_campus.tests.
import tasks
import server/scenarios { TestClient, anonymous, kill, start, wait }
import ./account { joined, signed_in }
import ./contracts
import ./coverage
import ./forecasts
import ./helpers { change_contract, contract_named, fates, propose, sample_librarian }
import ./main { play }
import ./paying_campus { PayingCampus, paying_campus, with_rights }
import ./people { invited }
import ./proposals

with scenarios

fn all_ticked(librarian: TestClient) -> List<Tick> {
  librarian.send(Server.rights.offers())
    .map(it => Tick { id: it.id, first: it.paid.first, last: it.paid.last })
}

fn confirm(librarian: TestClient, ticks: List<Tick>) -> ConfirmationResult {
  librarian.send(Server.rights.add_year(ticks))
}

test "a confirmation changes nothing but the ticked contracts' last years" {
  play(() => {
    campus = paying_campus()
    change_contract(campus.librarian, campus.society, it => {
      (it.vendor, it.note) = ("Press", "Paid in May")
    })

    var expected = campus.contracts()
    titles = campus.librarian.send(Server.coverage.list(campus.publisher))
    expect confirm(campus.librarian, []) == :added(0) and campus.contracts() == expected

    (clerk, _) = invited("clerk", :librarian)
    expect confirm(clerk, all_ticked(clerk)) == :added(2)
    expected[0].contract.permanent = PaidYears { first: 2022, last: 2025 }
    expected[1].contract.permanent = PaidYears { first: 2022, last: 2027 }
    expect campus.contracts() == expected
    expect campus.librarian.send(Server.coverage.list(campus.publisher)) == titles
  })
}

test "the list goes by name, whatever the case, and with numbers in order" {
  play(() => {
    librarian = signed_in("admin")
    for name in ["Zed", "Deal 10", "Études", "alpha", "Deal 2"] {
      _ = librarian.send(Server.contracts.add(with_rights(name, 2025)))
    }

    expect librarian.send(Server.rights.offers()).map(it => copy it.name)
      == ["alpha", "Deal 2", "Deal 10", "Études", "Zed"]
  })
}

test "a saved proposal uses the new year at once, and a title that's left out stays out" {
  play(() => {
    (campus, ann) = (paying_campus(), joined("ann"))
    id = propose(ann, "Drop Publisher", [campus.publisher])
    expect ann.send(Server.proposals.one(id)).forecast.totals.reads_lost == 90
    expect ann.send(Server.proposals.one(id, year: 2030)).forecast.totals.reads_lost == 210

    tick = Tick { id: campus.publisher, first: 2022, last: 2026 }
    expect confirm(campus.librarian, [tick]) == :added(1)
    today = ann.send(Server.proposals.one(id)).forecast
    later = ann.send(Server.proposals.one(id, year: 2030)).forecast
    expect (today.totals.reads_lost, later.totals.reads_lost) == (30, 180)
    expect (today.totals.savings, later.totals.savings) == (1_000, 1_000)
    expect fates(today, "Alpha") == ["2022-2027 owned Publisher", "new lost Publisher"]
    expect fates(today, "Beta") == ["2022-2027 lost Publisher", "new lost Publisher"]
  })
}

test "on the sample, a year for every contract cuts the loss from canceling Meridian Complete" {
  play(() => {
    librarian = sample_librarian()
    meridian = contract_named(librarian, "Meridian Complete")
    expect librarian.send(Server.forecasts.trial([meridian])).totals.reads_lost == 2_351
    expect librarian.send(Server.rights.offers()).map(it => copy it.name) == [
      "Chemical Society Package",
      "Engineering Library",
      "Halden Social Sciences",
      "Land and Policy Review",
      "Meridian Complete",
    ]

    expect confirm(librarian, all_ticked(librarian)) == :added(5)
    expect librarian.send(Server.forecasts.trial([meridian])).totals.reads_lost == 1_210
    expect librarian.send(Server.forecasts.trial([meridian], year: 2032)).totals.reads_lost == 8_745
  })
}

type Meanwhile = end | delete | extend | shorten | move_first_year | drop_rights

test "nothing is saved if a ticked contract has ended, gone or had its rights changed" {
  play(() => {
    campus = paying_campus()
    ticks = all_ticked(campus.librarian)
    meanwhile = each(Meanwhile.all)
    match meanwhile {
      :end => change_contract(campus.librarian, campus.society, it => { it.has_ended = true })
      :delete => campus.delete_society()
      :extend => expect confirm(campus.librarian, [ticks[1]]) == :added(1)
      :shorten => change_contract(campus.librarian, campus.society, it => {
        it = with_rights("Society", 2023)
      })
      :move_first_year => change_contract(campus.librarian, campus.society, it => {
        it.permanent = PaidYears { first: 2021, last: 2024 }
      })
      :drop_rights =>
        change_contract(campus.librarian, campus.society, it => { it.permanent = none })
    }

    obstacle: Obstacle = match meanwhile {
      :end => :ended
      :delete => :deleted
      else => :changed
    }

    before = campus.contracts()
    expect confirm(campus.librarian, ticks) == :refused([Conflict { id: campus.society, obstacle }])
    expect campus.contracts() == before

    // It only matters while it's ticked.
    expect confirm(campus.librarian, [ticks[0]]) == :added(1)
  })
}

test "rights that reach the current year get no more until the next has begun" {
  play(() => {
    campus = paying_campus()
    _ = confirm(campus.librarian, all_ticked(campus.librarian))
    expect campus.librarian.send(Server.rights.offers()).map(it => it.extended)
      == [none, some(PaidYears { first: 2022, last: 2026 })]
    ticks = all_ticked(campus.librarian)
    expect confirm(campus.librarian, ticks)
      == :refused([Conflict { id: campus.publisher, obstacle: :paid_up }])
    expect campus.last_years() == (2025, 2027)

    wait(24h * 306)  // It's now January 1, 2028.
    january = PayingCampus { ..campus, librarian: signed_in("admin") }
    expect confirm(january.librarian, ticks) == :added(2)
    expect january.last_years() == (2026, 2028)
  })
}

test "a contract that's in one confirmation several times gets one year at most" {
  play(() => {
    campus = paying_campus()
    tick = Tick { id: campus.society, first: 2022, last: 2024 }
    expect confirm(campus.librarian, [tick, Tick { ..tick, last: 2025 }])
      == :refused([Conflict { id: campus.society, obstacle: :changed }])
    expect confirm(campus.librarian, [tick, tick]) == :added(1)
    expect campus.last_years() == (2025, 2026)
  })
}

test "of several confirmations of one list at once, just one is saved, and a new cost stays" {
  play(() => {
    (campus, (clerk, _)) = (paying_campus(), invited("clerk", :librarian))
    ticks = all_ticked(clerk)
    change_contract(campus.librarian, campus.society, it => { it.cost = 7 })
    outcomes = simulate(only: [], () => {
      tasks.map_index(4, i => confirm(if i < 2 { clerk } else { campus.librarian }, ticks))
    })

    expect outcomes.count(it => it == :added(2)) == 1
    expect outcomes.count(it => it is :refused(both) and both.size == 2) == 3
    expect campus.last_years() == (2025, 2027) and campus.contracts()[0].contract.cost == 7
  })
}

test "a confirmation is saved whole and once, even if the server crashes or its disk fails" {
  play(() => {
    campus = paying_campus()
    ticks = all_ticked(campus.librarian)
    _ = simulate(() => campus.librarian.post_call(Server.rights.add_year(ticks)))
    kill()
    start([])
    was_saved = campus.last_years() == (2025, 2027)
    expect was_saved or campus.last_years() == (2024, 2026)
    expect (confirm(campus.librarian, ticks) is :refused(_)) == was_saved
    expect campus.last_years() == (2025, 2027)
  })
}

test "faculty and visitors can't add a year" {
  play(() => {
    campus = paying_campus()
    (before, ticks) = (campus.contracts(), all_ticked(campus.librarian))
    expect confirm(joined("ann"), ticks) fails e and e.kind is :forbidden
    expect confirm(anonymous(), ticks) fails e and e.kind is :signed_out
    expect campus.contracts() == before
  })
}

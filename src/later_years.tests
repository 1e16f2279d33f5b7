// The figures here are worked out from the table in rented_campus.tests.
import server/scenarios { TestClient, wait }
import ./account { joined, signed_in }
import ./catalog { ContractId }
import ./comparison
import ./forecasts { Forecast }
import ./helpers { contract_named, fates, propose, sample_librarian }
import ./library { Totals }
import ./main { play }
import ./proposals
import ./rented_campus { rented_campus }
import ./side_by_side

with scenarios

fn forecast_for(reader: TestClient, year: Int, canceled: List<ContractId>) -> Forecast {
  reader.send(Server.forecasts.trial(canceled, year: year))
}

test "a later year moves the embargo and the reading, but not the permanent rights" {
  play(() => {
    campus = rented_campus()
    forecast = forecast_for(campus.librarian, 2030, [campus.publisher])
    expect fates(forecast, "Alpha")
      == ["2022-2028 subscribed Gateway", "2029-2030 lost Publisher", "new lost Publisher"]
    expect forecast.journals.rows[0].stretches.flat_map(it => copy it.reads)
      == [0, 0, 0, 10, 20, 30, 40, 50, 60]
    expect forecast.totals == Totals {
      savings: 1_000,
      reads_lost: 110,
      years_lost: 2,
      journals_hit: 1,
      journals_stopped: 1,
    }

    expect (forecast.held_reads, forecast.reads_lost_today) == (250, 60)
    expect forecast.choices.map(it => (it.name, it.reads_at_stake))
      == [("Publisher", 110), ("Archive", 40), ("Gateway", 70)]
  })
}

test "with the embargoed contract canceled too, only the years paid for are kept" {
  play(() => {
    campus = rented_campus()
    forecast = forecast_for(campus.librarian, 2030, [campus.publisher, campus.gateway])
    expect fates(forecast, "Alpha")
      == ["2022-2026 owned Publisher", "2027-2030 lost Publisher", "new lost Publisher"]
    expect fates(forecast, "Old") == ["2020-2024 subscribed Archive"]
    expect forecast.journals.rows.flat_map(row => row.stretches.map(it => it.reads.sum()))
      == [30, 180, 40]
    expect (forecast.totals.years_lost, forecast.totals.reads_lost) == (4, 180)
  })
}

test "looking ahead shows the years that are kept and lost when that year comes" {
  play(() => {
    campus = rented_campus()
    (last_year, last_lost) = each((none, 2028), (some(2026), 2026))
    campus.add_beta(last_year)
    uncounted = Totals { savings: 300, years_lost: 2, journals_hit: 1, journals_uncounted: 1 }
    expect forecast_for(campus.librarian, 2027, [campus.gateway]).totals == uncounted
    ahead = forecast_for(campus.librarian, 2030, [campus.gateway])
    expect ahead.totals == Totals { ..uncounted, years_lost: last_lost - 2023 }
    expect fates(ahead, "Beta")
      == ["2024-{last_lost} lost Gateway", "{last_lost + 1}-2030 not_held", "new not_held"]

    wait(24h * (306 + 366 + 365))  // It's now January 1, 2030.
    librarian = signed_in("admin")
    arrived = librarian.send(Server.forecasts.trial([campus.gateway]))
    for title in ["Alpha", "Beta", "Old"] { expect fates(arrived, title) == fates(ahead, title) }
    expect forecast_for(librarian, 2040, []).horizon.year == 2040
    expect forecast_for(librarian, 2029, []) fails e and e.message.contains("from 2030 to 2040")
  })
}

test "proposals are judged for the chosen year, and looking changes none of them" {
  play(() => {
    (campus, ann, bo) = (rented_campus(), joined("ann"), joined("bo"))
    (anns, bos) = (propose(ann, "Ann's", [campus.publisher]), propose(bo, "Bo's", [campus.archive]))
    before = ann.send(Server.proposals.one(anns))
    (year, standings) = each(
      (none, "Ann's 60 gentlest, Bo's 100 outdone"),
      (some(2030), "Bo's 40 gentlest, Ann's 110 outdone"),
    )
    expect bo.send(Server.comparison.overview(year)).proposals
        .map(it => "{it.summary.title} {it.summary.totals.reads_lost} {it.standing.name}")
        .join(", ")
      == standings

    pair = bo.send(Server.side_by_side.pair(anns, bos, year: year))
    expect (pair.first.totals.reads_lost, pair.second.totals.reads_lost)
      == if year is none { (60, 100) } else { (110, 40) }
    expect ann.send(Server.proposals.one(anns, year: year)).forecast
      == ann.send(Server.forecasts.trial([campus.publisher], year: year))
    expect ann.send(Server.proposals.one(anns)) == before
  })
}

test "on the sample, two cancellations that lose alike today are far apart in five years" {
  play(() => {
    librarian = sample_librarian()
    for (names, today, in_2032) in [
      ("Meridian Complete", 2_351, 9_683),
      ("Heritage Archive", 2_224, 1_587),
      ("Meridian Complete,Academic Gateway", 5_625, 14_912),
    ] {
      canceled = names.split(',').list().map(name => contract_named(librarian, name))
      expect forecast_for(librarian, 2027, canceled).totals.reads_lost == today
      ahead = forecast_for(librarian, 2032, canceled)
      expect (ahead.reads_lost_today, ahead.totals.reads_lost) == (today, in_2032)
    }
  })
}

#!/usr/bin/env python3
"""Loads a large university's library into the built server, and checks its figures.

The expected figures come from a plain model here, which works on sets of years and shares no code
with the server.
"""
import random

from built_server import THIS_YEAR, ask, call, download, fresh_server, propose, sheet, timed, upload

JOURNALS, CONTRACTS, PROPOSALS = 10_000, 40, 30
YEARS = range(1950, THIS_YEAR + 1)

chance = random.Random(1)


def add_journals():
    """Returns each title's reads by year."""
    reads = {}
    for number in range(JOURNALS):
        first = chance.choice(YEARS)
        reads[f"Journal {number}"] = {y: chance.randrange(500) for y in YEARS if y >= first}
    rows = [[title, min(by), *(by.get(y, "") for y in YEARS)] for title, by in reads.items()]
    file = sheet([["Title", "First year", *YEARS], *rows])
    timed("import", lambda: upload("journal_sheet/upload", file))
    return reads


def add_contract(number, reads):
    """Returns its id, what it costs, and the years of each title that it supplies and owns."""
    paid = range(chance.randrange(1995, 2015), chance.randrange(2015, THIS_YEAR + 1) + 1)
    terms = {"name": f"Deal {number}", "cost": chance.randrange(500_000), "has_ended": number % 9 == 8}
    if number % 2 == 0:
        terms["permanent"] = {"first": paid[0], "last": paid[-1]}
    contract_id = call("contracts/add", contract=terms)

    rows, supplied, owned = [["Title", "First year", "Last year", "Permanent rights"]], {}, {}
    for title in chance.sample(list(reads), 600):
        first, has_rights = chance.choice(YEARS), chance.random() < 0.8
        last = chance.choice([None, chance.randrange(first, THIS_YEAR + 1)])
        rows.append([title, first, last or "", "yes" if has_rights else "no"])
        years = set(range(first, (last or THIS_YEAR) + 1)) & reads[title].keys()
        supplied[title] = set() if terms["has_ended"] else years
        owned[title] = years & set(paid) if has_rights and "permanent" in terms else set()
    upload("title_sheet/upload", sheet(rows), contract_id=contract_id)
    cost = None if terms["has_ended"] else terms["cost"]
    return {"id": contract_id, "cost": cost, "supplied": supplied, "owned": owned}


def expected_totals(reads, contracts, canceled):
    lost = {}
    for contract in contracts:
        if contract["id"] in canceled:
            for title, years in contract["supplied"].items():
                lost.setdefault(title, set()).update(years)
    for contract in contracts:
        for title in contract["owned"].keys() & lost.keys():
            lost[title] -= contract["owned"][title]
            if contract["id"] not in canceled:
                lost[title] -= contract["supplied"][title]
    return {
        "savings": sum(it["cost"] for it in contracts if it["id"] in canceled),
        "reads_lost": sum(reads[title][y] for title, years in lost.items() for y in years),
        "years_lost": sum(len(years) for years in lost.values()),
        "journals_hit": sum(1 for years in lost.values() if years),
    }


def check():
    reads = add_journals()
    contracts = [add_contract(number, reads) for number in range(CONTRACTS)]
    running = [it["id"] for it in contracts if it["cost"] is not None]

    expected = {}
    for number in range(PROPOSALS):
        canceled = chance.sample(running, number + 1)
        proposal_id = propose(canceled, f"Plan {number}")
        expected[proposal_id] = expected_totals(reads, contracts, canceled)

    forecast = ask("proposals/one", id=proposal_id)["forecast"]
    assert expected[proposal_id].items() <= forecast["totals"].items(), forecast["totals"]
    ranked = ask("comparison/overview")["proposals"]
    assert len(ranked) == PROPOSALS
    for summary in (it["summary"] for it in ranked):
        assert expected[summary["id"]].items() <= summary["totals"].items(), summary
    ask("journals/list", query={})
    timed("download", lambda: download(f"/forecast.csv?cancel={running[0]}"))


with fresh_server():
    check()

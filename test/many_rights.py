#!/usr/bin/env python3
"""One confirmation adds a year to as many contracts as a library can have, with the longest text."""
from concurrent.futures import ThreadPoolExecutor

from built_server import THIS_YEAR, ask, call, fresh_server
from full_libraries import CONTRACT_ENTRIES, MAX_ENTRIES

CONTRACTS = MAX_ENTRIES // CONTRACT_ENTRIES
PAID = {"first": THIS_YEAR - 7, "last": THIS_YEAR - 2}

with fresh_server(STET_MEMORY="1G"):
    for number in range(CONTRACTS):
        texts = {"name": f"Deal {number}.".ljust(300, "𝔸"), "vendor": "𝔸" * 100, "note": "𝔸" * 4_000}
        call("contracts/add", contract={**texts, "cost": number, "permanent": PAID})

    expected = call("contracts/list")
    offers = ask("rights/offers")
    assert [it["name"] for it in offers] == [it["contract"]["name"] for it in expected]

    def confirm(_):
        ticks = [{"id": it["id"], **it["paid"]} for it in offers]
        return ask("rights/add_year", ticks=ticks)

    with ThreadPoolExecutor(4) as librarians:
        outcomes = list(librarians.map(confirm, range(4)))
    refused = {"refused": [{"id": it["id"], "obstacle": "changed"} for it in offers]}
    assert (outcomes.count({"added": CONTRACTS}), outcomes.count(refused)) == (1, 3)

    for it in expected:
        it["contract"]["permanent"]["last"] += 1
    assert call("contracts/list") == expected

#!/usr/bin/env python3
"""The comparison works when a crowd shares proposals that each cancel 2,450 long-named contracts."""
from built_server import THIS_YEAR, joined, propose, server_with_mail, timed
from full_libraries import Shape, comparison, expected_totals, fill

shape = Shape("the most contracts", journals=100, contracts=2_450, has_longest_text=True)

with server_with_mail() as log:
    contracts, _ = timed(shape.name, lambda: fill(shape))
    every = list(contracts)
    created = [
        propose(every, author=author)
        for author in [joined(f"member{number}", log) for number in range(28)]
        for _ in range(30)
    ]

    overview = comparison()
    shown = [it["summary"] for it in overview["proposals"]]
    assert sorted(it["id"] for it in shown) == sorted(created[-200:])
    assert (overview["shared_shown"], overview["shared_in_all"]) == (200, 840)
    totals = expected_totals(shape, contracts, set(every), THIS_YEAR)
    assert all(totals.items() <= it["totals"].items() for it in shown)

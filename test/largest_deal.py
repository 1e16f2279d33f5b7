#!/usr/bin/env python3
"""Plans, compares and downloads a library of 55,000 journals that one contract covers."""
from concurrent.futures import ThreadPoolExecutor

from built_server import (
    TITLE_HEADINGS, ask, call, download, fetch, fresh_server, propose, sheet, timed, upload,
)
from old_journals import read_once_a_year, year

JOURNALS = 55_000
TITLES = [f"Journal {number}" for number in range(1, JOURNALS + 1)]
LOST = {
    "savings": 1_000,
    "years_lost": 1_265_000,
    "reads_lost": 1_265_000,
    "journals_hit": 55_000,
    "journals_stopped": 55_000,
    "journals_uncounted": 0,
}
NOTHING_LOST = dict.fromkeys(LOST, 0)
OUTCOMES = [
    f"{year(1950)},{year(1997)},Not held today,,48",
    f"{year(1998)},{year(2019)},Lost,Deal,22",
    f"{year(2020)},{year(2026)},Kept by permanent rights,Deal,7",
    f"{year(2027)},{year(2027)},Lost,Deal,1",
    "New issues,,Lost,Deal,",
]


def rows_of(path):
    return timed(path, lambda: download(path)).decode().splitlines()[1:]


with fresh_server(STET_MEMORY="1G"):  # as README.md says
    upload("journal_sheet/upload", read_once_a_year(JOURNALS, since=year(1950)))
    assert rows_of("/journals.csv") == [f"{title},,{year(1950)},{',1' * 78}" for title in TITLES]
    assert ask("forecasts/trial", canceled=[])["totals"] == NOTHING_LOST

    paid = {"first": year(2020), "last": year(2026)}
    deal = call("contracts/add", contract={"name": "Deal", "cost": 1_000, "permanent": paid})
    title_list = [f"{title},{year(1998)},,yes" for title in TITLES]
    file = sheet([TITLE_HEADINGS, *([row] for row in title_list)])
    assert upload("title_sheet/upload", file, contract_id=deal) == JOURNALS
    assert rows_of(f"/contracts/{deal}/titles.csv") == [f"{row}," for row in title_list]

    forecast = ask("forecasts/trial", canceled=[deal])
    assert forecast["totals"] == LOST, forecast["totals"]
    assert [row["title"] for row in forecast["journals"]["rows"]] == TITLES[:25]

    cancel, keep = propose([deal], "Cancel it"), propose([], "Keep it")
    assert ask("proposals/one", id=cancel)["forecast"] == forecast
    ranked = ask("comparison/overview")["proposals"]
    assert [it["summary"]["totals"] for it in ranked] == [LOST, NOTHING_LOST]
    pair = ask("side_by_side/pair", first_id=cancel, second_id=keep)
    assert (pair["first"]["totals"], pair["second"]["totals"]) == (LOST, NOTHING_LOST)
    assert pair["journals"]["total"] == JOURNALS

    expected = [f"{title},,{outcome}" for title in TITLES for outcome in OUTCOMES]
    assert rows_of(f"/forecast.csv?cancel={deal}") == expected

    with ThreadPoolExecutor(12) as readers:
        at_once = readers.map(lambda _: call("forecasts/trial", canceled=[deal]), range(12))
        assert timed("12 readers at once", lambda: list(at_once)) == [forecast] * 12

    # Ten more years are lost, and each of them takes the count of an earlier one.
    def look_ahead():
        return call("forecasts/trial", canceled=[deal], year=year(2037))

    ahead = timed("ten years ahead", look_ahead)
    assert ahead["totals"] == {**LOST, "years_lost": 1_815_000, "reads_lost": 1_815_000}
    assert ahead["reads_lost_today"] == LOST["reads_lost"]
    with ThreadPoolExecutor(12) as readers:
        assert list(readers.map(lambda _: look_ahead(), range(12))) == [ahead] * 12

    # A download that's under way doesn't hold up an import, or show any of it.
    with fetch(f"/forecast.csv?cancel={deal}") as reply:
        reply.readline()
        file = sheet([TITLE_HEADINGS, *([title, year(1950), "", "no"] for title in TITLES)])
        upload("title_sheet/upload", file, contract_id=deal)
        assert reply.read().decode().splitlines() == expected
    assert call("forecasts/trial", canceled=[deal])["totals"]["years_lost"] == JOURNALS * 78

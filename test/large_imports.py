#!/usr/bin/env python3
"""Imports spreadsheets of up to 10 MB into the built server."""
from built_server import (
    MAX_FILE_BYTES, TITLE_HEADINGS, call, download, fresh_server, refusal, sheet, timed, upload,
)
from old_journals import read_once_a_year, year


def import_journals(file):
    return timed(f"import {len(file):,} bytes", lambda: upload("journal_sheet/upload", file))


def journal_count():
    return call("journals/list", query={})["total"]


def the_download_can_be_imported(count):
    """One old journal gives every row a column for each year since 1665."""
    import_journals(read_once_a_year(count, since=year(2018)))
    call("journals/add", masthead={"title": "The oldest", "first_year": year(1665)})
    listed = download("/journals.csv")
    assert import_journals(listed) == {"added": 0, "updated": count + 1}
    assert download("/journals.csv") == listed


def a_full_file_is_imported_whole_or_not_at_all():
    file = read_once_a_year(55_000, since=year(1950))
    reason = refusal(lambda: import_journals(file[:-1] + b"x"))
    assert "Row 55001: “x” isn't a number of reads. Nothing was imported." in reason, reason
    assert journal_count() == 0

    too_large = read_once_a_year(60_000, since=year(1950))
    assert len(file) < MAX_FILE_BYTES < len(too_large)
    reason = refusal(lambda: import_journals(too_large))
    assert "That file is too large." in reason, reason
    assert journal_count() == 0

    assert import_journals(file) == {"added": 55_000, "updated": 0}
    assert journal_count() == 55_000


def a_file_that_would_pass_the_limit_is_refused_whole():
    limit = "A library has room for 250,000 entries"
    shortest_rows = sheet([["Title", "First year"], *([f"{n:x}", 2000] for n in range(900_000))])
    assert limit in refusal(lambda: import_journals(shortest_rows))
    assert journal_count() == 0

    import_journals(sheet([["Title", "First year"], ["A", 2000], ["B", 2000]]))
    deal = call("contracts/add", contract={"name": "Deal", "cost": 1})

    def import_titles(titles):
        file = sheet([TITLE_HEADINGS, *([title, 2000, "", ""] for title in titles)])
        return timed("import titles", lambda: upload("title_sheet/upload", file, contract_id=deal))

    room = 250_000 - 2 - 100
    for row_count in [room + 1, 1_100_000]:
        assert limit in refusal(lambda: import_titles("A" * row_count))
        assert call("contracts/one", id=deal)["title_count"] == 0
    assert import_titles("A" * room) == 1

    # B's rows only fit once A's have been replaced, by the file's last row.
    assert import_titles("B" * (room - 1) + "A") == 2


for count in [6_000, 24_000]:
    with fresh_server():
        the_download_can_be_imported(count)

with fresh_server():
    a_full_file_is_imported_whole_or_not_at_all()

with fresh_server():
    a_file_that_would_pass_the_limit_is_refused_whole()

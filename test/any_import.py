#!/usr/bin/env python3
"""Any valid spreadsheet is imported whole, whatever its shape.

A file's size says little about what importing it takes, so this fills files of each shape, from
tall and narrow to short and wide, and reads back what was saved.
"""
import random

from built_server import (
    MAX_FILE_BYTES, THIS_YEAR, TITLE_HEADINGS, call, download, fresh_server, sheet, timed, upload,
)

MAX_ROWS = 120_000
ALL_YEARS = THIS_YEAR - 1665 + 1

chance = random.Random(1)


def fill(headings, row_numbered):
    """Returns as many rows as fit in a file, and that file."""
    rows, lines = [], [sheet([headings])]
    size = len(lines[0])
    while len(rows) < MAX_ROWS:
        row = row_numbered(len(rows))
        line = sheet([row])
        size += 1 + len(line)
        if size > MAX_FILE_BYTES:
            break
        rows.append(row)
        lines.append(line)
    return rows, b"\n".join(lines)


def samples(rows):
    return [rows[0], chance.choice(rows), rows[-1]]


def saved_journal(title):
    [listed] = call("journals/list", query={"search": title.split()[0]})["rows"]
    return listed["id"], call("journals/one", id=listed["id"])["reads"]


def import_journals(name, year_count, counts, padding="", prefix="j"):
    """Each count is drawn from `counts`. Returns the titles."""
    years = range(THIS_YEAR - year_count + 1, THIS_YEAR + 1)
    rows, file = fill(
        ["Title", "First year", *years],
        lambda n: [f"{prefix}{n}. {padding}".strip(), 1665, *chance.choices(counts, k=year_count)],
    )
    imported = timed(name, lambda: upload("journal_sheet/upload", file))
    assert imported == {"added": len(rows), "updated": 0}, imported
    for title, _, *cells in samples(rows):
        saved = [it.get("count") for it in saved_journal(title)[1]]
        assert saved == [None] * (ALL_YEARS - year_count) + [int(it) if it else None for it in cells]
    return [row[0] for row in rows]


def import_title_list(name, titles, rows_each):
    def row_numbered(n):
        first = chance.randrange(1665, THIS_YEAR)
        return [titles[n // rows_each % len(titles)], first, first + 1, chance.choice(["yes", "no"])]

    contract_id = call("contracts/add", contract={"name": name, "cost": 1})
    rows, file = fill(TITLE_HEADINGS, row_numbered)
    for _ in ["added", "replaced"]:
        count = timed(name, lambda: upload("title_sheet/upload", file, contract_id=contract_id))
        assert count == len({row[0] for row in rows})
    assert call("contracts/one", id=contract_id)["title_count"] == count


def add_a_year(titles):
    """The file is small, but each journal in it is saved again with all of its counts."""
    file = sheet([["Title", THIS_YEAR], *([title, 77] for title in titles)])
    imported = timed("one more year", lambda: upload("journal_sheet/upload", file))
    assert imported == {"added": 0, "updated": len(titles)}, imported
    for title in samples(titles):
        assert saved_journal(title)[1][-1] == {"year": THIS_YEAR, "count": 77}


with fresh_server():
    titles = import_journals("no counts", 0, [])
    import_title_list("a row for each title", titles, rows_each=1)

with fresh_server():
    titles = import_journals("the longest titles", 1, ["5"], padding="𝔸" * 290)
    import_title_list("the longest titles", titles, rows_each=1)

with fresh_server():
    titles = import_journals("blank cells", ALL_YEARS, [""] * 99 + ["1"])
    import_title_list("every row for one title", titles, rows_each=MAX_ROWS)

with fresh_server():
    import_journals("the largest counts", chance.randrange(2, ALL_YEARS), ["1000000000", "999999"])

# This one's download is just over the limit, so it goes back in two parts.
with fresh_server():
    import_journals("nothing but zeros", ALL_YEARS - 3, ["0"])
    with_zeros = download("/journals.csv")
    assert len(with_zeros) > MAX_FILE_BYTES
    lines = with_zeros.splitlines(keepends=True)
    for rows in [lines[1 : len(lines) // 2], lines[len(lines) // 2 :]]:
        upload("journal_sheet/upload", b"".join([lines[0], *rows]))
    assert download("/journals.csv") == with_zeros

with fresh_server():
    year_counts = [65, 257, ALL_YEARS]
    add_a_year([
        title
        for count in year_counts
        for title in import_journals(f"{count} years", count, "0123456789", prefix=f"y{count}j")
    ])

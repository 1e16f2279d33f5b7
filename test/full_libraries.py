"""Libraries that are as large as the app allows, each in another way, and what must work on them.

The expected figures come from a plain model, in which a set of years is a number with a bit for
each.
"""
import csv
import io
import json
import random
from collections import defaultdict
from dataclasses import dataclass

from built_server import (
    MAX_FILE_BYTES, THIS_YEAR, TITLE_HEADINGS, ask, call, fetch, joined, propose, refusal,
    server_with_mail, sheet, timed, upload,
)

MAX_ENTRIES, CONTRACT_ENTRIES, PROPOSALS = 250_000, 100, 30
OLDEST = 1665
YEARS = [THIS_YEAR, THIS_YEAR + 10]  # the ones that are chosen

# A browser has to read all of it. Chromium's tab crashed on one of 590 MB.
MAX_COMPARISON_BYTES = 10_000_000

chance = random.Random(1)


@dataclass
class Shape:
    """The room that's left after the journals and contracts goes to rows of title lists."""

    name: str
    journals: int
    contracts: int = 1
    first_year: int = OLDEST
    reads: int = 0  # of each year of each journal
    has_longest_text: bool = False
    is_patchy: bool = False  # Each row of a title list is for just one year.

    def text(self, start, max_chars):
        """Each of the letters that it's padded with takes four bytes."""
        return start.ljust(max_chars, "𝔸") if self.has_longest_text else start

    def title(self, number):
        return self.text(f"Journal {number}.", 300)


def upload_in_parts(export, headings, rows, **arguments):
    file = bytearray(sheet([headings]))
    for row in rows:
        line = b"\n" + sheet([row])
        if len(file) + len(line) > MAX_FILE_BYTES:
            upload(export, file, **arguments)
            file = bytearray(sheet([headings]))
        file += line
    upload(export, file, **arguments)


def add_journals(shape):
    years = range(shape.first_year, THIS_YEAR + 1) if shape.reads else []
    counts = [",".join(str(shape.reads) for _ in years)] if years else []
    rows = (
        [shape.title(n), shape.text(f"Subject {n}.", 100), shape.first_year, *counts]
        for n in range(shape.journals)
    )
    upload_in_parts("journal_sheet/upload", ["Title", "Subject", "First year", *years], rows)


def span(first, last):
    return ((1 << max(last - first + 1, 0)) - 1) << first - OLDEST


def add_contract(shape, number, journal_numbers):
    """Returns its id, and for each chosen year, the years of each journal that it supplies."""
    terms = {"name": shape.text(f"Deal {number}.", 300), "note": shape.text("", 4_000), "cost": 1}
    paid = {"first": OLDEST, "last": THIS_YEAR - 1}  # Every row is left out of these rights.
    contract_id = call("contracts/add", contract={**terms, "permanent": paid})
    rows, supplied = [], {chosen: defaultdict(int) for chosen in YEARS}
    for journal in journal_numbers:
        first, last = sorted(chance.choices(range(shape.first_year, THIS_YEAR + 1), k=2))
        last = first if shape.is_patchy else last
        embargo = chance.randint(1, 20) if not shape.is_patchy and chance.random() < 0.1 else ""
        rows.append([shape.title(journal), first, "" if embargo else last, "no", embargo])
        for chosen in YEARS:
            supplied[chosen][journal] |= span(first, chosen - embargo if embargo else last)
    if rows:
        headings = [*TITLE_HEADINGS, "Embargo"]
        upload_in_parts("title_sheet/upload", headings, rows, contract_id=contract_id)
    return contract_id, supplied


def fill(shape):
    """Returns what each contract supplies, by its id, and how many rows the first one has."""
    add_journals(shape)
    room = MAX_ENTRIES - shape.journals - shape.contracts * CONTRACT_ENTRIES
    each = room // shape.contracts
    assert each * shape.contracts == room
    covered = [row % shape.journals for row in range(each)]
    return dict(add_contract(shape, number, covered) for number in range(shape.contracts)), each


def expected_totals(shape, contracts, canceled, chosen):
    held, kept = defaultdict(int), defaultdict(int)
    for contract_id, supplied in contracts.items():
        for journal, years in supplied[chosen].items():
            held[journal] |= years
            kept[journal] |= 0 if contract_id in canceled else years
    lost = [years & ~kept[journal] for journal, years in held.items()]
    counted = span(shape.first_year + chosen - THIS_YEAR, chosen)
    return {
        "savings": len(canceled),
        "years_lost": sum(years.bit_count() for years in lost),
        "reads_lost": sum((years & counted).bit_count() for years in lost) * shape.reads,
    }


def comparison(year=None):
    overview = ask("comparison/overview", year=year)
    size = len(json.dumps(overview, ensure_ascii=False).encode())
    assert size <= MAX_COMPARISON_BYTES, f"the comparison is {size:,} bytes"
    return overview


def sum_over_rows(path, amount):
    with fetch(path) as reply:
        rows = csv.reader(io.TextIOWrapper(reply, "utf-8-sig", newline=""))
        next(rows)
        return timed(f"  {path.split('?')[0]}", lambda: sum(map(amount, rows)))


def check_catalog(shape, first_contract, row_count):
    for query in [{}, {"sort": "-subject"}, {"sort": "reads", "search": "journal", "page": 9**9}]:
        listed = ask("journals/list", query={"page_size": 1_000, **query})
        assert listed["total"] == shape.journals
    for typed in ["", "journal"]:
        assert ask("journals/matching", typed=typed)["total"] == shape.journals
    last_title = shape.title(shape.journals - 1)
    assert ask("journals/matching", typed=last_title)["offered"][0]["title"] == last_title
    first_journal = call("journals/list", query={})["rows"][0]["id"]
    ask("journals/one", id=first_journal)
    assert len(ask("journals/providers", id=first_journal)["rows"]) <= 25
    assert len(ask("contracts/list")) == shape.contracts
    ask("contracts/one", id=first_contract)
    for query in [{}, {"sort": "-extent.first_year", "search": "journal"}]:
        covered = ask("coverage/list", contract_id=first_contract, query=query)
        assert (covered["total"], len(covered["rows"])) == (row_count, min(row_count, 25))
    assert sum_over_rows("/journals.csv", lambda _: 1) == shape.journals
    assert sum_over_rows(f"/contracts/{first_contract}/titles.csv", lambda _: 1) == row_count


def check_plans(shape, contracts, crowd):
    """The admin and each of `crowd` share as many proposals as they may."""
    every = list(contracts)
    choices = [every, [], every[1:], chance.sample(every, len(every) // 2)]
    saved_choices = {}
    for author in [None, *crowd]:
        for number in range(PROPOSALS):
            choice = number if number < len(choices) else 0
            title, reasons = shape.text(f"Plan {number}", 300), shape.text("", 4_000)
            saved_choices[propose(choices[choice], title, reasons, author)] = choice

    for chosen in YEARS:
        print(f" {chosen}:")
        totals = [expected_totals(shape, contracts, set(canceled), chosen) for canceled in choices]
        expected = {saved: totals[choice].items() for saved, choice in saved_choices.items()}
        check_figures(shape, chosen, every, totals[0], expected)


def check_figures(shape, chosen, every, all_canceled, expected):
    """`expected` has each proposal's totals by its id, in the order that they were saved."""
    for query in [{}, {"sort": "-title", "search": "subject", "page_size": 1_000}]:
        forecast = ask("forecasts/trial", canceled=every, query=query, year=chosen)
        assert all_canceled.items() <= forecast["totals"].items(), forecast["totals"]
        assert forecast["journals"]["total"] == shape.journals

    first, second, *_ = expected
    one = ask("proposals/one", id=first, year=chosen)
    assert expected[first] <= one["forecast"]["totals"].items()
    ranked = [it["summary"] for it in comparison(chosen)["proposals"]]
    pair = ask(
        "side_by_side/pair", first_id=first, second_id=second, query={"page_size": 1_000}, year=chosen
    )
    assert {it["id"] for it in ranked} == {*list(expected)[:PROPOSALS], *list(expected)[-200:]}
    assert len(ranked) == PROPOSALS + 200
    for summary in [*ranked, pair["first"], pair["second"]]:
        assert expected[summary["id"]] <= summary["totals"].items(), summary["totals"]

    def years_lost(row):
        return int(row[3]) - int(row[2]) + 1 if row[4] == "Lost" else 0

    address = f"/forecast.csv?cancel={'-'.join(map(str, every))}&year={chosen}"
    assert sum_over_rows(address, years_lost) == all_canceled["years_lost"]


def check_changes(shape, first_contract):
    one_more = {"title": "One more", "first_year": THIS_YEAR}
    reason = refusal(lambda: call("journals/add", masthead=one_more))
    assert f"{MAX_ENTRIES:,} entries" in reason, reason

    rows = ([shape.title(n), 7] for n in range(shape.journals))
    timed("  import", lambda: upload_in_parts("journal_sheet/upload", ["Title", THIS_YEAR], rows))
    ticks = [{"id": it["id"], **it["paid"]} for it in ask("rights/offers")]
    assert ask("rights/add_year", ticks=ticks) == {"added": shape.contracts}
    ask("contracts/delete", seen=call("contracts/one", id=first_contract))
    call("journals/add", masthead=one_more)


def check(shape):
    with server_with_mail() as log:
        contracts, row_count = timed(shape.name, lambda: fill(shape))
        check_catalog(shape, min(contracts), row_count)
        check_plans(shape, contracts, [joined(f"member{n}", log) for n in range(7)])
        check_changes(shape, min(contracts))

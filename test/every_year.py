#!/usr/bin/env python3
"""Checks what the built server says of every year of every journal, against a plain model.

The proofs take src/meaning.stet's word for what the brief means, and stop at a query's result. This
has its own reading of the brief, and goes from the imports to the pages of the chart and the
download. The years are few, so that contracts often meet or just miss.
"""
import csv
import io
import random
from dataclasses import dataclass, field

from built_server import (
    THIS_YEAR, TITLE_HEADINGS, call, download, fresh_server, sheet, upload,
)

JOURNALS, CONTRACTS = 400, 7
PAST = range(THIS_YEAR - 9, THIS_YEAR + 1)
NEXT_YEAR = THIS_YEAR + 1
LABELS = {
    "Kept by a contract": "subscribed",
    "Kept by permanent rights": "owned",
    "Lost": "lost",
    "Not held today": "not_held",
}

chance = random.Random(1)


@dataclass
class Journal:
    """`years` has next year if new issues are due. The last two give contracts' names by year."""

    years: range
    reads: dict
    suppliers: dict = field(default_factory=dict)
    owners: dict = field(default_factory=dict)

    def fate(self, year, canceled):
        """Returns the outcome, and the names that may be given for it."""
        suppliers, owners = self.suppliers.get(year, set()), self.owners.get(year, set())
        if suppliers - canceled:
            return "subscribed", suppliers - canceled
        if owners:
            return "owned", owners
        return ("lost", suppliers) if suppliers else ("not_held", {""})

    def years_that_are(self, outcome, canceled):
        return {year for year in self.years if self.fate(year, canceled)[0] == outcome}

    def reads_in(self, years):
        return sum(self.reads.get(year, 0) for year in years)


def some_years():
    """Returns a first year, a cell for the last, and the years up to next year that they span."""
    first = chance.choice(PAST)
    last = chance.choice(["", chance.randrange(first, NEXT_YEAR + 2)])
    return first, last, range(first, min(last or NEXT_YEAR, NEXT_YEAR) + 1)


def add_journals():
    journals, rows = {}, [["Title", "First year", "Last year", *PAST]]
    for number in chance.sample(range(JOURNALS), JOURNALS):
        first, last, years = some_years()
        most = chance.choice([0, 3, 999, 999])  # Nobody reads some of them.
        reads = {y: chance.randint(0, most) for y in years if y in PAST and chance.random() < 0.7}
        journals[f"Journal {number}"] = Journal(years, reads)
        rows.append([f"Journal {number}", first, last, *(reads.get(y, "") for y in PAST)])
    upload("journal_sheet/upload", sheet(rows))
    return journals


def add_contract(number, journals):
    """Returns its id and its terms. A journal may have several of its rows, which may overlap."""
    terms = {"name": f"Deal {number}", "cost": chance.randrange(9_999), "has_ended": number > 4}
    first_paid, last_paid = sorted(chance.choices(PAST, k=2))
    paid = range(first_paid, last_paid + 1) if number % 3 else []
    if paid:
        terms["permanent"] = {"first": first_paid, "last": last_paid}
    contract_id = call("contracts/add", contract=terms)

    rows = [TITLE_HEADINGS]
    for title in chance.choices(list(journals), k=JOURNALS // 2):
        (first, last, years), has_rights = some_years(), chance.random() < 0.7
        rows.append([title, first, last, "yes" if has_rights else "no"])
        for year in years:
            if not terms["has_ended"]:
                journals[title].suppliers.setdefault(year, set()).add(terms["name"])
            if has_rights and year in paid:
                journals[title].owners.setdefault(year, set()).add(terms["name"])
    upload("title_sheet/upload", sheet(rows), contract_id=contract_id)
    return contract_id, terms


def check_years(journals, canceled, said):
    """`said` has a title, a year, an outcome and a contract for each, in the order of the titles."""
    in_order = sorted(journals, key=lambda title: int(title.split()[1]))
    assert [it[:2] for it in said] == [(t, year) for t in in_order for year in journals[t].years]
    for title, year, outcome, contract in said:
        expected, names = journals[title].fate(year, canceled)
        assert outcome == expected and contract in names, (title, year, outcome, contract)


def all_rows(export, query, **arguments):
    rows = []
    for page in range(1, JOURNALS):
        listed = call(export, query={**query, "page": page}, **arguments)["journals"]
        rows += listed["rows"]
        if len(rows) >= listed["total"]:
            return rows


def check_chart(journals, canceled, ids):
    said = []
    for row in all_rows("forecasts/trial", {"sort": "title"}, canceled=ids):
        title = row["title"]
        for stretch in row["stretches"]:
            years, verdict = range(stretch["first"], stretch["last"] + 1), stretch["verdict"]
            assert stretch["reads"] == [journals[title].reads.get(year, 0) for year in years]
            said += [(title, year, verdict["outcome"], verdict["contract"]) for year in years]
        if verdict := row.get("new_issues"):
            said.append((title, NEXT_YEAR, verdict["outcome"], verdict["contract"]))
    check_years(journals, canceled, said)

    lost = {title: it.years_that_are("lost", canceled) for title, it in journals.items()}
    affected = all_rows("forecasts/trial", {"filter": "affected:yes"}, canceled=ids)
    assert sorted(row["title"] for row in affected) == sorted(t for t in lost if lost[t])
    assert [row["reads_lost"] for row in affected] == sorted(
        (journals[t].reads_in(lost[t]) for t in lost if lost[t]), reverse=True
    )


def check_download(journals, canceled, ids):
    text = download(f"/forecast.csv?cancel={'-'.join(map(str, ids))}").decode("utf-8-sig")
    said = []
    for row in csv.DictReader(io.StringIO(text, newline="")):
        years = [NEXT_YEAR]
        if row["From"] != "New issues":
            years = range(int(row["From"]), int(row["To"]) + 1)
            assert int(row["Reads a year"]) == journals[row["Title"]].reads_in(years)
        said += [(row["Title"], year, LABELS[row["Outcome"]], row["Contract"]) for year in years]
    check_years(journals, canceled, said)


def check_figures(journals, running, canceled, ids):
    def reads_that_are(outcome, ticks):
        return sum(it.reads_in(it.years_that_are(outcome, ticks)) for it in journals.values())

    forecast = call("forecasts/trial", canceled=ids)
    lost = [(it, it.years_that_are("lost", canceled)) for it in journals.values()]
    hit = [it for it, years in lost if years - {NEXT_YEAR}]
    assert forecast["totals"] == {
        "savings": sum(running[name] for name in canceled & running.keys()),
        "reads_lost": reads_that_are("lost", canceled),
        "years_lost": sum(len(years - {NEXT_YEAR}) for _, years in lost),
        "journals_hit": len(hit),
        "journals_stopped": sum(NEXT_YEAR in years for _, years in lost),
        "journals_uncounted": sum(not it.reads for it in hit),
    }, forecast["totals"]
    assert forecast["held_reads"] == sum(reads_that_are(it, set()) for it in ["subscribed", "owned"])
    assert {it["name"]: it["reads_at_stake"] for it in forecast["choices"]} == {
        name: reads_that_are("lost", canceled | {name}) - reads_that_are("lost", canceled - {name})
        for name in running
    }


def check_pair(journals, ids_by_name, first, second):
    first_id, second_id = (
        call(
            "proposals/create",
            canceled=[ids_by_name[name] for name in names], pitch={"title": "Plan"}, is_shared=True,
        )
        for names in [first, second]
    )
    rows = all_rows("side_by_side/pair", {}, first_id=first_id, second_id=second_id)
    assert sorted(row["title"] for row in rows) == sorted(
        title for title, it in journals.items()
        if it.years_that_are("lost", first) != it.years_that_are("lost", second)
    )


def check():
    journals = add_journals()
    contracts = [add_contract(number, journals) for number in range(CONTRACTS)]
    ids_by_name = {terms["name"]: contract_id for contract_id, terms in contracts}
    running = {terms["name"]: terms["cost"] for _, terms in contracts if not terms["has_ended"]}

    earlier = set()
    for size in range(CONTRACTS + 1):
        canceled = set(chance.sample(list(ids_by_name), size))  # Some of these have ended.
        ids = [ids_by_name[name] for name in sorted(canceled)]
        check_chart(journals, canceled, ids)
        check_download(journals, canceled, ids)
        check_figures(journals, running, canceled, ids)
        check_pair(journals, ids_by_name, earlier, canceled & running.keys())
        earlier = canceled & running.keys()


with fresh_server():
    check()

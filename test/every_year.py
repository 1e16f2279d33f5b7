#!/usr/bin/env python3
"""Checks what the built server says of every year of every journal, against a plain model.

The proofs take src/meaning.stet's word for what the brief means, and stop at a query's result. This
has its own reading of the brief, and goes from the imports to the pages of the chart and the
download, for this year and for later ones. The years are few, so that contracts often meet or just
miss.
"""
import csv
import io
import random
from dataclasses import dataclass, field

from built_server import (
    THIS_YEAR, TITLE_HEADINGS, call, download, fresh_server, propose, sheet, upload,
)

JOURNALS, CONTRACTS = 400, 7
PAST = range(THIS_YEAR - 9, THIS_YEAR + 1)
LAST_ON_OFFER = THIS_YEAR + 10
LABELS = {
    "Kept by a contract": "subscribed",
    "Kept by permanent rights": "owned",
    "Lost": "lost",
}

chance = random.Random(1)


@dataclass
class Row:
    """A row of a contract's titles. `last` and `embargo` are their cells, which may be blank."""

    terms: dict
    first: int
    last: object
    has_rights: bool
    embargo: object

    def covers(self, year, chosen):
        is_withheld = self.embargo and year > chosen - self.embargo
        return self.first <= year <= (self.last or year) and not is_withheld

    def is_paid_for(self, year):
        paid = self.terms.get("permanent")
        return self.has_rights and paid and paid["first"] <= year <= paid["last"]


@dataclass
class Record:
    """A journal as it was imported."""

    first: int
    last: object
    counts: dict
    rows: list = field(default_factory=list)

    def seen_in(self, chosen):
        years = range(self.first, min(self.last or chosen + 1, chosen + 1) + 1)
        moved = {year + chosen - THIS_YEAR: count for year, count in self.counts.items()}
        journal = Journal(years, moved)
        for year in years:
            rows = [row for row in self.rows if row.covers(year, chosen)]
            journal.suppliers[year] = {it.terms["name"] for it in rows if not it.terms["has_ended"]}
            journal.owners[year] = {it.terms["name"] for it in rows if it.is_paid_for(year)}
        return journal


@dataclass
class Journal:
    """A journal in the chosen year.

    `years` has the one after that if new issues are due. The last two give contracts' names by year.
    """

    years: range
    reads: dict
    suppliers: dict = field(default_factory=dict)
    owners: dict = field(default_factory=dict)

    def fate(self, year, canceled):
        """Returns the outcome, and the names that may be given for it."""
        suppliers, owners = self.suppliers.get(year, set()), self.owners.get(year, set())
        if suppliers - canceled:
            return "subscribed", suppliers - canceled
        if owners:
            return "owned", owners
        return ("lost", suppliers) if suppliers else ("not_held", {""})

    def years_that_are(self, outcome, canceled):
        return {year for year in self.years if self.fate(year, canceled)[0] == outcome}

    def reads_in(self, years):
        return sum(self.reads.get(year, 0) for year in years)


def some_years():
    """Returns a first year, and a cell for the last."""
    first = chance.choice(PAST)
    latest = chance.choice([THIS_YEAR + 2, LAST_ON_OFFER + 2])
    return first, chance.choice(["", chance.randint(first, latest)])


def add_journals():
    journals, rows = {}, [["Title", "First year", "Last year", *PAST]]
    for number in chance.sample(range(JOURNALS), JOURNALS):
        first, last = some_years()
        years = range(first, (last or THIS_YEAR) + 1)
        most = chance.choice([0, 3, 999, 999])  # Nobody reads some of them.
        reads = {y: chance.randint(0, most) for y in years if y in PAST and chance.random() < 0.7}
        journals[f"Journal {number}"] = Record(first, last, reads)
        rows.append([f"Journal {number}", first, last, *(reads.get(y, "") for y in PAST)])
    upload("journal_sheet/upload", sheet(rows))
    return journals


def add_contract(number, journals):
    """Returns its id and its terms. A journal may have several of its rows, which may overlap."""
    terms = {"name": f"Deal {number}", "cost": chance.randrange(9_999), "has_ended": number > 4}
    first_paid, last_paid = sorted(chance.choices(PAST, k=2))
    if number % 3:
        terms["permanent"] = {"first": first_paid, "last": last_paid}
    contract_id = call("contracts/add", contract=terms)

    rows = [[*TITLE_HEADINGS, "Embargo"]]
    for title in chance.choices(list(journals), k=JOURNALS // 2):
        (first, last), embargo = some_years(), chance.choice(["", "", "", 0, 1, 2, 5, 20])
        rights = chance.choice(["", "no"] if embargo else ["", "no", "yes"])
        rows.append([title, first, last, rights, embargo])
        journals[title].rows.append(Row(terms, first, last, rights != "no" and not embargo, embargo))
    upload("title_sheet/upload", sheet(rows), contract_id=contract_id)
    return contract_id, terms


def check_years(journals, canceled, said):
    """`said` has a title, a year, an outcome and a contract for each, in the order of the titles."""
    in_order = sorted(journals, key=lambda title: int(title.split()[1]))
    assert [it[:2] for it in said] == [(t, year) for t in in_order for year in journals[t].years]
    for title, year, outcome, contract in said:
        expected, names = journals[title].fate(year, canceled)
        assert outcome == expected and contract in names, (title, year, outcome, contract)


def all_rows(export, query, **arguments):
    rows = []
    for page in range(1, JOURNALS):
        listed = call(export, query={**query, "page": page}, **arguments)["journals"]
        rows += listed["rows"]
        if len(rows) >= listed["total"]:
            return rows


def check_chart(journals, chosen, canceled, ids):
    said = []
    for row in all_rows("forecasts/trial", {"sort": "title"}, canceled=ids, year=chosen):
        title = row["title"]
        for stretch in row["stretches"]:
            years, verdict = range(stretch["first"], stretch["last"] + 1), stretch["verdict"]
            assert stretch["reads"] == [journals[title].reads.get(year, 0) for year in years]
            said += [(title, year, verdict["outcome"], verdict["contract"]) for year in years]
        if verdict := row.get("new_issues"):
            said.append((title, chosen + 1, verdict["outcome"], verdict["contract"]))
    check_years(journals, canceled, said)

    lost = {title: it.years_that_are("lost", canceled) for title, it in journals.items()}
    affected = all_rows("forecasts/trial", {"filter": "affected:yes"}, canceled=ids, year=chosen)
    assert sorted(row["title"] for row in affected) == sorted(t for t in lost if lost[t])
    assert [row["reads_lost"] for row in affected] == sorted(
        (journals[t].reads_in(lost[t]) for t in lost if lost[t]), reverse=True
    )


def check_download(journals, chosen, canceled, ids):
    text = download(f"/forecast.csv?cancel={'-'.join(map(str, ids))}&year={chosen}")
    is_later = chosen > THIS_YEAR
    labels = {**LABELS, f"Not held in {chosen}" if is_later else "Not held today": "not_held"}
    reads_heading = f"Estimated reads a year in {chosen}" if is_later else "Reads a year"
    said = []
    for row in csv.DictReader(io.StringIO(text.decode("utf-8-sig"), newline="")):
        years = [chosen + 1]
        if row["From"] != "New issues":
            years = range(int(row["From"]), int(row["To"]) + 1)
            assert int(row[reads_heading]) == journals[row["Title"]].reads_in(years)
        said += [(row["Title"], year, labels[row["Outcome"]], row["Contract"]) for year in years]
    check_years(journals, canceled, said)


def check_figures(journals, today, chosen, running, canceled, ids):
    def reads_that_are(outcome, ticks):
        return sum(it.reads_in(it.years_that_are(outcome, ticks)) for it in journals.values())

    new_issues = chosen + 1
    forecast = call("forecasts/trial", canceled=ids, year=chosen)
    lost = [(it, it.years_that_are("lost", canceled)) for it in journals.values()]
    hit = [(it, years - {new_issues}) for it, years in lost if years - {new_issues}]
    assert forecast["totals"] == {
        "savings": sum(running[name] for name in canceled & running.keys()),
        "reads_lost": reads_that_are("lost", canceled),
        "years_lost": sum(len(years - {new_issues}) for _, years in lost),
        "journals_hit": len(hit),
        "journals_stopped": sum(new_issues in years for _, years in lost),
        "journals_uncounted": sum(not years & it.reads.keys() for it, years in hit),
    }, forecast["totals"]
    assert forecast["reads_lost_today"] == sum(
        it.reads_in(it.years_that_are("lost", canceled)) for it in today.values()
    )
    assert forecast["held_reads"] == sum(reads_that_are(it, set()) for it in ["subscribed", "owned"])
    assert {it["name"]: it["reads_at_stake"] for it in forecast["choices"]} == {
        name: reads_that_are("lost", canceled | {name}) - reads_that_are("lost", canceled - {name})
        for name in running
    }


def check_pair(journals, chosen, first, first_id, second, second_id):
    rows = all_rows("side_by_side/pair", {}, first_id=first_id, second_id=second_id, year=chosen)
    assert sorted(row["title"] for row in rows) == sorted(
        title for title, it in journals.items()
        if it.years_that_are("lost", first) != it.years_that_are("lost", second)
    )


def check():
    records = add_journals()
    contracts = [add_contract(number, records) for number in range(CONTRACTS)]
    ids_by_name = {terms["name"]: contract_id for contract_id, terms in contracts}
    running = {terms["name"]: terms["cost"] for _, terms in contracts if not terms["has_ended"]}
    today = {title: it.seen_in(THIS_YEAR) for title, it in records.items()}

    earlier = set(), propose([])
    for size in range(CONTRACTS + 1):
        canceled = set(chance.sample(list(ids_by_name), size))  # Some of these have ended.
        ids = [ids_by_name[name] for name in sorted(canceled)]
        ticked = canceled & running.keys()
        latest = ticked, propose([ids_by_name[name] for name in sorted(ticked)])
        for chosen in [THIS_YEAR, THIS_YEAR + 1 + size, LAST_ON_OFFER]:
            journals = {title: it.seen_in(chosen) for title, it in records.items()}
            check_chart(journals, chosen, canceled, ids)
            check_download(journals, chosen, canceled, ids)
            check_figures(journals, today, chosen, running, canceled, ids)
            check_pair(journals, chosen, *earlier, *latest)
        earlier = latest


with fresh_server():
    check()

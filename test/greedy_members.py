#!/usr/bin/env python3
"""Anyone may join, so no member's requests may take a large library's server from the rest."""
import contextlib
import select
import socket
import time
import urllib.parse
from concurrent.futures import ThreadPoolExecutor

from built_server import (
    THIS_YEAR, TITLE_HEADINGS, URL, Refused, call, download, fetch, joined, propose,
    server_with_mail, sheet, timed, upload,
)
from old_journals import read_once_a_year, year

JOURNALS = 55_000
SERVER = urllib.parse.urlsplit(URL)


def fill():
    """Returns the id of a contract that covers every journal."""
    upload("journal_sheet/upload", read_once_a_year(JOURNALS, since=year(1950)))
    terms = {"name": "Deal", "cost": 1, "permanent": {"first": year(2020), "last": year(2026)}}
    deal = call("contracts/add", contract=terms)
    rows = ([f"Journal {n + 1}", year(1998), "", ""] for n in range(JOURNALS))
    upload("title_sheet/upload", sheet([TITLE_HEADINGS, *rows]), contract_id=deal)
    return deal


def send(request_line, headers):
    """Returns the connection, which takes in very little of a reply that isn't read."""
    line = socket.socket()
    line.setsockopt(socket.SOL_SOCKET, socket.SO_RCVBUF, 2_048)
    line.settimeout(120)
    line.connect((SERVER.hostname, SERVER.port))
    headers = {"Host": SERVER.netloc, "Origin": URL, **headers}
    head = "".join(f"{name}: {value}\r\n" for name, value in headers.items())
    line.sendall(f"{request_line} HTTP/1.1\r\n{head}\r\n".encode())
    return line


@contextlib.contextmanager
def stalled(path, cookies):
    """Asks for a download with each cookie, and doesn't read it."""
    lines = [send(f"GET {path}", {"Cookie": cookie}) for cookie in cookies]
    try:
        unanswered, patience = set(lines), 60
        while unanswered and (answered := select.select(unanswered, [], [], patience)[0]):
            unanswered, patience = unanswered - set(answered), 2
        yield
    finally:
        for line in lines:
            line.close()


def a_librarian_can_import():
    """This saves every journal again, as it was."""
    rows = ([f"Journal {n + 1}", 1] for n in range(JOURNALS))
    imported = upload("journal_sheet/upload", sheet([["Title", THIS_YEAR], *rows]))
    assert imported == {"added": 0, "updated": JOURNALS}


def read_whole(path, cookie):
    with fetch(path, headers={"Cookie": cookie}) as reply:
        return reply.read()


def check_download(path, deal, members):
    whole = download(path)
    with stalled(path, members[:1] * 60):
        a_librarian_can_import()
        assert download(path) == whole

    with stalled(path, members * 5):
        a_librarian_can_import()
        assert call("forecasts/trial", canceled=[deal])["totals"]["journals_hit"] == JOURNALS

    # The stalled ones have gone, and a whole committee that reads its downloads gets them all.
    with ThreadPoolExecutor(len(members) * 4) as readers:
        assert all(readers.map(lambda cookie: read_whole(path, cookie) == whole, members * 4))


def seconds_for(export, **arguments):
    """The time until it's answered, or refused as too large."""
    start = time.monotonic()
    try:
        call(export, **arguments)
    except Refused as refused:
        assert str(refused).startswith("413"), refused
    return time.monotonic() - start


def check_is_cheap(export, **arguments):
    """It's tried up to three times, since the machine may be busy."""
    def is_cheap():
        seconds = seconds_for(export, **arguments)
        return seconds < 0.5 or seconds < 15 * seconds_for("forecasts/trial", canceled=[])

    assert any(is_cheap() for _ in range(3)), f"{export} is slow for {str(arguments):.80}"


def long_queries():
    for size in [15_000, 60_000, 120_000, 500_000, 1_900_000]:
        numbers = range(size // 2)
        yield {"search": "a" * size}
        yield {"search": " ".join(f"{n:x}" for n in numbers)[:size]}
        yield {"filter": ",".join(f"subject:{n}" for n in numbers)[:size]}
        yield {"sort": ",".join(f"{n:x}" for n in numbers)[:size]}


def check_long_queries(deal):
    cancel, keep = propose([deal]), propose([])
    for query in long_queries():
        check_is_cheap("forecasts/trial", canceled=[deal], query=query)
        check_is_cheap("proposals/one", id=cancel, query=query)
        check_is_cheap("side_by_side/pair", first_id=cancel, second_id=keep, query=query)
        check_is_cheap("journals/list", query=query)
        check_is_cheap("journals/matching", typed=query.get("search", ""))
        check_is_cheap("coverage/list", contract_id=deal, query=query)


def the_longest_forms_are_saved(deal):
    """Each letter is sent as 12 bytes, which is twice what a browser takes for any."""
    def terms(letter):
        return {"name": letter * 300, "vendor": letter * 100, "note": letter * 4_000, "cost": 1}

    contract_id = call("contracts/add", contract=terms("𝔸"))
    saved = call("contracts/one", id=contract_id)["contract"]
    call("contracts/update", id=contract_id, change={"was": saved, "now": terms("𝔹")})
    propose([deal] * 2_500, title="𝔸" * 300, reasons="𝔸" * 4_000)


# README.md says that this library needs 1 GB.
with server_with_mail(STET_MEMORY="1G") as log:
    deal = fill()
    members = [joined(f"member{number}", log) for number in range(12)]
    for path in [f"/forecast.csv?cancel={deal}", "/journals.csv", f"/contracts/{deal}/titles.csv"]:
        timed(path, lambda: check_download(path, deal, members))
    the_longest_forms_are_saved(deal)
    timed("long queries", lambda: check_long_queries(deal))

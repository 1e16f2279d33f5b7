"""Starts the built server for a script, and calls it as its admin or as someone who has joined."""
import contextlib
import datetime
import json
import os
import re
import subprocess
import tempfile
import time
import urllib.error
import urllib.request

URL = os.environ["URL"]
THIS_YEAR = datetime.datetime.now(datetime.timezone.utc).year
MAX_FILE_BYTES = 10_000_000
TITLE_HEADINGS = ["Title", "First year", "Last year", "Permanent rights"]

browser = urllib.request.build_opener(
    urllib.request.ProxyHandler({}), urllib.request.HTTPCookieProcessor()
)


class Refused(Exception):
    """Its text is the reply's status and body."""


def fetch(path, body=None, headers={}):
    request = urllib.request.Request(f"{URL}{path}", body, {"Origin": URL, **headers})
    try:
        return browser.open(request, timeout=120)
    except urllib.error.HTTPError as error:
        raise Refused(f"{error.code} {error.read().decode()}") from None


def post(export, body, content_type, headers={}):
    with fetch(f"/_calls/{export}", body, {"Content-Type": content_type, **headers}) as reply:
        return json.load(reply)


def call(export, cookie=None, **arguments):
    """The admin is the caller, unless there's a cookie from `joined`."""
    headers = {"Cookie": cookie} if cookie else {}
    return post(export, json.dumps(arguments).encode(), "application/json", headers)


def joined(name, log):
    """Returns a new faculty member's cookie."""
    cookies = urllib.request.HTTPCookieProcessor()
    visitor = urllib.request.build_opener(urllib.request.ProxyHandler({}), cookies)

    def join(**more):
        details = {"name": name, "email": f"{name}@example.com", "password": "a-long-password"}
        body = json.dumps({**details, **more}).encode()
        headers = {"Origin": URL, "Content-Type": "application/json"}
        visitor.open(urllib.request.Request(f"{URL}/_calls/account/join", body, headers)).close()

    log.read()
    join()
    logged, deadline = "", time.monotonic() + 60
    while not (mailed := re.search(r"mail: +(\w{4}-\w{4}-\w{4})", logged)):
        assert time.monotonic() < deadline, logged
        time.sleep(0.05)
        logged += log.read()
    join(code=mailed[1])
    return "; ".join(f"{it.name}={it.value}" for it in cookies.cookiejar)


def propose(canceled, title="Plan", reasons="", author=None):
    """Shares a proposal, and returns its id. `author` is a cookie, as for `call`."""
    pitch = {"title": title, "reasons": reasons}
    return call("proposals/create", author, canceled=canceled, pitch=pitch, is_shared=True)


def sheet(rows):
    return "\n".join(",".join(map(str, row)) for row in rows).encode()


def upload(export, file, **arguments):
    part = "--cut\r\nContent-Disposition: form-data; name="
    start = (
        f'{part}"arguments"\r\n\r\n{json.dumps({**arguments, "file": 1})}\r\n'
        f'{part}"file"; filename="a.csv"\r\nContent-Type: text/csv\r\n\r\n'
    )
    body = start.encode() + file + b"\r\n--cut--\r\n"
    return post(export, body, "multipart/form-data; boundary=cut")


def download(path):
    with fetch(path) as reply:
        return reply.read()


def refusal(work):
    try:
        work()
    except Refused as refused:
        return str(refused)
    raise AssertionError("it was accepted")


def timed(name, work):
    start = time.monotonic()
    result = work()
    print(f"{name}: {time.monotonic() - start:.2f} s", flush=True)
    return result


def ask(export, **arguments):
    """Like `call`, and prints how long it took."""
    return timed(f"  {export}", lambda: call(export, **arguments))


def wait_until_up():
    for _ in range(1_200):
        try:
            return browser.open(f"{URL}/healthz")
        except OSError:
            time.sleep(0.1)
    raise TimeoutError("the server didn't start")


@contextlib.contextmanager
def fresh_server(log=None, **more_settings):
    """Its library is empty, and the admin is signed in. `log` is a file for what it logs."""
    email, password = "admin@example.com", "a-long-password"
    with tempfile.TemporaryDirectory(dir=".") as folder:
        settings = {"ADMIN_EMAIL": email, "ADMIN_PASSWORD": password, "DATA": f"{folder}/data"}
        settings.update(more_settings)
        server = subprocess.Popen([os.environ["PROGRAM"]], env={**os.environ, **settings}, stderr=log)
        try:
            wait_until_up()
            call("account/sign_in", email=email, password=password)
            yield
        finally:
            server.terminate()
            server.wait()


@contextlib.contextmanager
def server_with_mail(**more_settings):
    """A fresh server that people can join. Gives the log that `joined` reads their codes from."""
    with tempfile.NamedTemporaryFile(dir=".") as log_file, open(log_file.name) as log:
        with fresh_server(log_file, SMTP="log", **more_settings):
            yield log

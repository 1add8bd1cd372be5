"""Starts the built server for a script, and calls it as its first admin."""
import contextlib
import json
import os
import pathlib
import subprocess
import tempfile
import time
import urllib.error
import urllib.request

SITE = f"http://127.0.0.1:{os.environ['PORT']}"
browser = urllib.request.build_opener(
    urllib.request.ProxyHandler({}), urllib.request.HTTPCookieProcessor()
)


def call(name, **arguments):
    headers = {"Content-Type": "application/json", "Origin": SITE}
    request = urllib.request.Request(f"{SITE}/_calls/{name}", json.dumps(arguments).encode(), headers)
    try:
        return json.load(browser.open(request, timeout=30))
    except urllib.error.HTTPError as refusal:
        raise RuntimeError(f"{name}: {refusal.read().decode()}") from None


def publish(title, sizes, lines):
    id = call("drafts/add", title=title)
    blank = call("drafts/one", id=id)["manuscript"]
    call("drafts/publish", id=id, change={"was": blank, "now": {**blank, "sizes": sizes, "lines": lines}})
    return id


def correct(pattern, block, line, text, stitches, is_rewording=False, shown=None):
    """Corrects a line that every size knits, for them all. `shown` is how it reads now in each size,
    which saves fetching a large pattern."""
    place = {"block": block, "line": line}
    wordings = shown or line_now(pattern, place)
    seen = {"pattern_id": pattern, "place": place, "wordings": wordings}
    proposal = {"sizes": list(range(len(wordings))), "text": text, "stitches": stitches}
    call("corrections/post", seen=seen, proposal={**proposal, "reason": "My slip.", "is_rewording": is_rewording})


def line_now(pattern, place):
    sheet = call("patterns/one", id=pattern)["sheet"]
    posted = [it["wordings"] for it in sheet["corrections"] if it["place"] == place]
    published = [grade["blocks"][place["block"]]["lines"][place["line"]] for grade in sheet["grades"]]
    return posted[-1] if posted else published


def wait_for_server():
    for _ in range(300):
        try:
            return browser.open(f"{SITE}/healthz", timeout=1)
        except OSError:
            time.sleep(0.1)
    raise RuntimeError("the server didn't start")


@contextlib.contextmanager
def serving():
    """Gives a function that stops the server, and returns its log."""
    with tempfile.TemporaryDirectory() as folder:
        settings = {
            "DATA": f"{folder}/data",
            "ADMIN_EMAIL": "ina@example.com",
            "ADMIN_PASSWORD": "a-long-password",
        }
        log = pathlib.Path(folder, "log")
        with log.open("w") as stderr:
            server = subprocess.Popen(
                ["timeout", "300", os.environ["PROGRAM"]], env={**os.environ, **settings}, stderr=stderr
            )

        def stop():
            server.terminate()
            server.wait()
            return log.read_text("utf-8")

        try:
            wait_for_server()
            call("account/sign_in", email="ina@example.com", password="a-long-password")
            yield stop
        finally:
            stop()

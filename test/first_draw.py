#!/usr/bin/env python3
"""Loads screens from the built server, since a plain test doesn't draw them there. It fails if one
arrives undrawn, or if the server logs a panic."""
import re
import urllib.request

from built_server import SITE, browser, call, serving

SLEEVE = """Cast on. [40 (44, 48) sts]
# Arm [3 (4, 5) times]
M1, knit to end, m1. [+2 sts]
Knit. [+0 sts]
# Gusset [0 (0, 2) times]
M1, knit to end. [+1 st]
# Top [2 times]
Decrease evenly. [-20 (22, 24) sts]
# End
Cast off. [0 sts]"""


def publish():
    id = call("drafts/add", title="Sleeve")
    blank = call("drafts/one", id=id)["manuscript"]
    call("drafts/publish", id=id, change={"was": blank, "now": {**blank, "sizes": "S, M, L", "lines": SLEEVE}})
    return id


def drawn(path):
    """The words on a screen before any script has run."""
    request = urllib.request.Request(SITE + path, headers={"Accept": "text/html"})
    document = browser.open(request, timeout=30).read().decode()
    screen = re.search(r"<main\b.*</main>", re.sub(r"<script\b.*?</script>", "", document, flags=re.S), re.S)
    return re.sub(r"<[^>]*>", "", screen[0]) if screen else ""


def expect(path, words):
    assert words in drawn(path), f"{path} arrived without {words!r}"


with serving() as stop:
    pattern = publish()
    project = call("projects/start", pattern_id=pattern, size=1)
    for path in ["/", "/patterns", f"/patterns/{pattern}", f"/projects/{project}"]:
        expect(path, "Sleeve")

    log = stop()
    assert "panic" not in log.lower() and "without server-side rendering" not in log, log

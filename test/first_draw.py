#!/usr/bin/env python3
"""Loads screens from the built server, since a plain test doesn't draw them there. It fails if one
arrives undrawn, or if the server logs a panic."""
import pathlib
import re
import urllib.request

from built_server import SITE, browser, call, correct, publish, serving

SLEEVE = """Cast on. [40 (44, 48) sts]
# Arm [3 (4, 5) times]
M1, knit to end, m1. [+2 sts]
Knit. [+0 sts]
# Gusset [0 (0, 2) times]
M1, knit to end. [+1 st]
# Top [2 times]
Decrease evenly. [-20 (22, 24) sts]
# End
Cast off. [0 sts]"""

# Stet leaves a screen to the browser if one of its queries takes Staff.
STAFF_SCREENS = {"/studio", "/drafts/{id}", "/people"}


def drawn(path):
    """The words on a screen before any script has run."""
    request = urllib.request.Request(SITE + path, headers={"Accept": "text/html"})
    document = browser.open(request, timeout=30).read().decode()
    screen = re.search(r"<main\b.*</main>", re.sub(r"<script\b.*?</script>", "", document, flags=re.S), re.S)
    return re.sub(r"<[^>]*>", "", screen[0]) if screen else ""


def expect(path, words):
    assert words in drawn(path), f"{path} arrived without {words!r}"


def expect_every_screen(pattern, project):
    """Loads each address that the page has, so a new screen is tried too."""
    screens = {
        "/": ("/", "Sleeve"),
        "/account": ("/account", "Your name"),
        "/forgot-password": ("/forgot-password", "password"),
        "/patterns": ("/patterns", "Patterns"),
        "/patterns/{id}": (f"/patterns/{pattern}", "Sleeve"),
        "/projects/{id}": (f"/projects/{project}", "Sleeve"),
        "/reset": ("/reset", "password"),
    }
    source = pathlib.Path(__file__).resolve().parent.parent / "site" / "src"
    addresses = {
        address
        for file in source.rglob("*.stet")
        for address in re.findall(r'\sat "(/[^"]*)"', file.read_text("utf-8"))
    }
    assert addresses == screens.keys() | STAFF_SCREENS, "list each screen here"

    for path, words in screens.values():
        expect(path, words)
    expect(f"/patterns/{pattern}?show=rows", "Decrease evenly.")
    expect(f"/patterns/{pattern}?show=corrections", "Sleeve")


def check_every_state(pattern, project):
    """Brings out each part that the screens can show."""

    def change(name, **arguments):
        call(f"projects/{name}", seen=call("projects/one", id=project)["position"], **arguments)

    def check(words):
        expect(f"/projects/{project}", words)
        expect_every_screen(pattern, project)

    check("No corrections for size M")
    change("move_to", rows_done=3, edition=0)
    correct(pattern, 0, 0, "Cast on.", "40 (46, 48)")
    correct(pattern, 1, 0, "M2, knit to end, m2.", "+4")
    correct(pattern, 3, 0, "Decrease evenly.", "-20 (21, 24)")
    check("Undo 3 rows")
    expect(f"/patterns/{pattern}?show=corrections", "My slip.")

    change("set_left_in", fix_index=0, is_left_in=True)
    correct(pattern, 1, 0, "M2 at each end.", "+4", is_rewording=True)
    correct(pattern, 1, 1, "Knit across.", "+0", is_rewording=True)
    check("Before it was reworded")

    notes = call("projects/one", id=project)["notes"]
    call("projects/save_notes", id=project, change={"was": notes, "now": {"label": "Left", "text": "Tight."}})
    call("patterns/set_retired", seen={"id": pattern, "is_retired": False}, is_retired=True)
    check("This pattern has been retired.")
    expect("/", "Retired")

    change("move_to", rows_done=12, edition=5)
    check("Off the needles")


with serving() as stop:
    pattern = publish("Sleeve", "S, M, L", SLEEVE)
    project = call("projects/start", pattern_id=pattern, size=1)
    for path in ["/", "/patterns", f"/patterns/{pattern}", f"/projects/{project}"]:
        expect(path, "Sleeve")
    check_every_state(pattern, project)

    # Stet doesn't draw a screen of over 512 KB, so a tile has to be small.
    for _ in range(99):
        call("projects/start", pattern_id=publish("Sleeve", "S, M, L", SLEEVE), size=1)
    assert (drawn("/").count("Sleeve"), drawn("/patterns").count("Sleeve")) == (100, 99)

    log = stop()
    assert "panic" not in log.lower() and "without server-side rendering" not in log, log

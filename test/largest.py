#!/usr/bin/env python3
"""Runs the built server at every limit at once: 12 sizes, 5,000 rows, 500 corrections and 100
projects. It fails if a count is wrong, or if the list of projects takes too long."""
import time

from built_server import call, serving

SIZES, LINES, REPEATS, PROJECTS = 12, 500, 10, 100
ROWS = LINES * REPEATS


def publish(line_count=LINES, repeats=REPEATS):
    id = call("drafts/add", title="Hap")
    blank = call("drafts/one", id=id)["manuscript"]
    sizes = ", ".join(f"Size {size}" for size in range(SIZES))
    lines = f"# Lace [{repeats} times]\n" + "Knit. [+1 st]\n" * line_count
    call("drafts/publish", id=id, change={"was": blank, "now": {**blank, "sizes": sizes, "lines": lines}})
    return id


def correct(pattern, line, was, now, stitches="+1", is_rewording=False):
    wordings = [{"text": was, "count": {"change": 1}}] * SIZES
    seen = {"pattern_id": pattern, "place": {"block": 0, "line": line}, "wordings": wordings}
    proposal = {"sizes": list(range(SIZES)), "text": now, "stitches": stitches, "is_rewording": is_rewording}
    call("corrections/post", seen=seen, proposal=proposal)


def check_projects(pattern, rows_done, edition, rows_to_undo):
    """Starts as many projects as one person may have, and returns the last one's id."""
    for project in call("projects/list"):
        call("projects/remove", seen=call("projects/one", id=project["id"])["position"])
    for _ in range(PROJECTS):
        id = call("projects/start", pattern_id=pattern, size=SIZES - 1)
        call("projects/move_to", seen={"id": id, "moves": 0}, rows_done=rows_done, edition=edition)

    began = time.monotonic()
    listed = call("projects/list")
    seconds = time.monotonic() - began
    print(f"listed {len(listed)} projects in {seconds:.2f} s")
    assert [project["rows_to_undo"] for project in listed] == [rows_to_undo] * PROJECTS
    assert seconds < 10
    return id


def check():
    pattern = publish()
    for line in range(LINES - 1):
        correct(pattern, line, "Knit.", "Purl.")

    # Each row adds a stitch, so this would take only the last row of the last size to 10,000.
    try:
        correct(pattern, LINES - 1, "Knit.", "Purl.", "+500 (" + "500, " * (SIZES - 2) + "501)")
        raise AssertionError("a total over the limit was posted")
    except RuntimeError as refusal:
        assert "In size Size 11, row 5000 would end with 10,000" in str(refusal), refusal
    correct(pattern, LINES - 1, "Knit.", "Purl.", "+500")
    try:
        correct(pattern, 0, "Purl.", "Slip.")
        raise AssertionError("a correction over the limit was posted")
    except RuntimeError as refusal:
        assert "no room for more corrections" in str(refusal), refusal

    # Each project has missed only the last correction, which is to row 500 and its repeats.
    id = check_projects(pattern, ROWS, LINES - 1, 4501)

    # The last row is one of the wrong ones, so going back over it has to be confirmed.
    try:
        call("projects/back_a_row", seen={"id": id, "moves": 1}, is_confirmed=False)
        raise AssertionError("a wrong row was forgotten unasked")
    except RuntimeError as refusal:
        assert "has just been corrected" in str(refusal), refusal
    call("projects/back_a_row", seen={"id": id, "moves": 1}, is_confirmed=True)
    assert len(call("projects/one", id=id)["knitted"]) == ROWS - 1


def check_rewordings():
    pattern = publish()
    for line in range(LINES):
        correct(pattern, line, "Knit.", "Knit across.", is_rewording=True)
    id = check_projects(pattern, ROWS, 0, 0)
    call("projects/back_a_row", seen={"id": id, "moves": 1}, is_confirmed=False)

    # This time one line has them all, and is then corrected back to the first of them.
    longest = [f"{number:x>400}" for number in range(LINES)]
    pattern = publish(line_count=5, repeats=999)
    for was, now in zip(["Knit."] + longest, longest[:-1]):
        correct(pattern, 0, was, now, is_rewording=True)
    correct(pattern, 0, longest[-2], longest[0])
    check_projects(pattern, 4995, 2, 4995)

    # The most work for the links: half make one chain, and the rest keep joining a new text to it.
    pattern, was = publish(line_count=5, repeats=999), "Knit."
    posts = [(f"Chart {number}.", True) for number in range(LINES // 2)]
    for number in range(LINES // 4):
        posts += [(f"Lace {number}.", False), (f"Chart {number}.", True)]
    for now, is_rewording in posts:
        correct(pattern, 0, was, now, is_rewording=is_rewording)
        was = now
    check_projects(pattern, 4995, 0, 0)


with serving():
    check()
    check_rewordings()

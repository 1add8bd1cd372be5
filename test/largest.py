#!/usr/bin/env python3
"""Runs the built server at every limit at once: 12 sizes, 5,000 rows, 500 corrections and 100
projects. It fails if a count is wrong, or if the list of projects takes too long."""
import time

from built_server import call, correct, publish, serving

SIZES, LINES, REPEATS, PROJECTS = 12, 500, 10, 100
ROWS = LINES * REPEATS


def hap(line_count=LINES, repeats=REPEATS):
    """The title, sizes and lines of a pattern in which each row adds a stitch."""
    sizes = ", ".join(f"Size {size}" for size in range(SIZES))
    return "Hap", sizes, f"# Lace [{repeats} times]\n" + "Knit. [+1 st]\n" * line_count


def reading(text):
    """One of its lines, in every size."""
    return [{"text": text, "count": {"change": 1}}] * SIZES


def check_projects(pattern, rows_done, edition, rows_to_undo):
    """Starts as many projects as one person may have, and returns the last one's id."""
    for project in call("projects/list"):
        call("projects/remove", seen=call("projects/one", id=project["id"])["position"])
    for _ in range(PROJECTS):
        id = call("projects/start", pattern_id=pattern, size=SIZES - 1)
        call("projects/move_to", seen={"id": id, "moves": 0}, rows_done=rows_done, edition=edition)

    began = time.monotonic()
    listed = call("projects/list")
    seconds = time.monotonic() - began
    print(f"listed {len(listed)} projects in {seconds:.2f} s")
    assert [project["rows_to_undo"] for project in listed] == [rows_to_undo] * PROJECTS
    assert seconds < 10
    return id


def check():
    pattern = publish(*hap())
    for line in range(LINES - 1):
        correct(pattern, 0, line, "Purl.", "+1", shown=reading("Knit."))

    # Each row adds a stitch, so this would take only the last row of the last size to 10,000.
    try:
        too_many = "+500 (" + "500, " * (SIZES - 2) + "501)"
        correct(pattern, 0, LINES - 1, "Purl.", too_many)
        raise AssertionError("a total over the limit was posted")
    except RuntimeError as refusal:
        assert "In size Size 11, row 5000 would end with 10,000" in str(refusal), refusal
    correct(pattern, 0, LINES - 1, "Purl.", "+500")
    try:
        correct(pattern, 0, 0, "Slip.", "+1")
        raise AssertionError("a correction over the limit was posted")
    except RuntimeError as refusal:
        assert "no room for more corrections" in str(refusal), refusal

    # Each project has missed only the last correction, which is to row 500 and its repeats.
    id = check_projects(pattern, ROWS, LINES - 1, 4501)

    # The last row is one of the wrong ones, so going back over it has to be confirmed.
    try:
        call("projects/back_a_row", seen={"id": id, "moves": 1}, is_confirmed=False)
        raise AssertionError("a wrong row was forgotten unasked")
    except RuntimeError as refusal:
        assert "has just been corrected" in str(refusal), refusal
    call("projects/back_a_row", seen={"id": id, "moves": 1}, is_confirmed=True)
    assert len(call("projects/one", id=id)["knitted"]) == ROWS - 1


def check_rewordings():
    pattern = publish(*hap())
    for line in range(LINES):
        correct(pattern, 0, line, "Knit across.", "+1", is_rewording=True, shown=reading("Knit."))
    id = check_projects(pattern, ROWS, 0, 0)
    call("projects/back_a_row", seen={"id": id, "moves": 1}, is_confirmed=False)

    # This time one line has them all, and is then corrected back to the first of them.
    longest = [f"{number:x>400}" for number in range(LINES)]
    pattern = publish(*hap(line_count=5, repeats=999))
    for was, now in zip(["Knit."] + longest, longest[:-1]):
        correct(pattern, 0, 0, now, "+1", is_rewording=True, shown=reading(was))
    correct(pattern, 0, 0, longest[0], "+1")
    check_projects(pattern, 4995, 2, 4995)

    # The most work for the links: half make one chain, and the rest keep joining a new text to it.
    pattern, was = publish(*hap(line_count=5, repeats=999)), "Knit."
    posts = [(f"Chart {number}.", True) for number in range(LINES // 2)]
    for number in range(LINES // 4):
        posts += [(f"Lace {number}.", False), (f"Chart {number}.", True)]
    for now, is_rewording in posts:
        correct(pattern, 0, 0, now, "+1", is_rewording=is_rewording, shown=reading(was))
        was = now
    check_projects(pattern, 4995, 0, 0)


with serving():
    check()
    check_rewordings()

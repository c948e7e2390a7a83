#!/usr/bin/env python3
"""Times the reports and restores on the plans that are hardest for them. Loading those takes a few
minutes, so the gate doesn't run this. After `stet build`:

    DATA=$(mktemp -d) PROGRAM=tmp/main PORT=8190 kit/bin/with-database slow/worst_plans.py
"""
import sys
from concurrent.futures import ThreadPoolExecutor
from pathlib import Path

sys.dont_write_bytecode = True
sys.path.insert(0, str(Path(__file__).parent.parent / "test"))
from report_model import check_reports, chutes_by_code, report
from service import ALL_CODES, MAX_ENTRIES, add, apply_all, approve, must, remove, replace, restore, run, timed

PREFIXES = [""] + [f"{n:05}" for n in range(1, 2 * MAX_ENTRIES - 1, 2)]


def own_chutes(letter):
    return {prefix: f"{letter}{at:031}" for at, prefix in enumerate(PREFIXES)}


def replace_all(rows):
    apply_all([replace(at + 1, prefix, chute) for at, (prefix, chute) in enumerate(rows)])


def check_most_runs_and_chutes():
    """Every code moves, nearly each is a run of its own, and each entry has its own chute."""
    old, new = own_chutes("A"), own_chutes("B")
    apply_all([add(prefix, chute) for prefix, chute in old.items()])
    approve(moved=ALL_CODES)
    replace_all(new.items())
    assert check_reports("/draft", chutes_by_code(old), chutes_by_code(new)) == ALL_CODES
    with ThreadPoolExecutor(20) as pool:
        paths = ["/draft/moves", "/draft/chutes"] * 10
        timed("20 pages at once", lambda: list(pool.map(lambda path: must(200, path), paths)))
    approve(moved=ALL_CODES)
    check_reports("/versions/2", chutes_by_code(old), chutes_by_code(new))


def check_widest_entries():
    """Each entry is a range that's just inside the one before it, so all but two are idle."""
    replace_all((prefix, "C") for prefix in PREFIXES)
    ranges = [f"{n:05}-{99_999 - n:05}" for n in range(MAX_ENTRIES - 1)]
    replace_all((prefix, "C") for prefix in [""] + ranges)
    check_reports("/draft", chutes_by_code(own_chutes("B")), ["C"] * ALL_CODES)
    assert [entry["id"] for entry in report("/draft/idle")["items"]] == list(range(3, 1003))
    approve(moved=ALL_CODES)


def check_restore(version):
    restore(version, moved=ALL_CODES)
    assert must(200, "/versions/latest/plan.csv") == must(200, f"/versions/{version}/plan.csv")


def check_restores():
    """Each restore rewrites every row of the draft: first in place, and then under other ids."""
    check_restore(1)
    apply_all([remove(at + 1) for at in range(MAX_ENTRIES)])
    apply_all([add(prefix, chute) for prefix, chute in own_chutes("D").items()])
    approve(moved=ALL_CODES)
    check_restore(2)


run(check_most_runs_and_chutes, check_widest_entries, check_restores)
